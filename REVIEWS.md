# Reviews

## 2027-01-08, at 51945e8
I found no bug in the library, and one small one in the demo.

### Bug: the demo's `save` replaces a link, and silently leaves the real save out of date
1. Make a folder `kept`, give the demo `save kept/night`, and run `ln -s kept/night current`.
2. Give a new run `resume current`, `press 25 230`, `turn 1`, `move 30 25`, `release`,
   `press 30 -75`, `turn 2`, `move 94 28`, `release`, `save current`. It prints just `Snap!`
3. Give a new run `resume kept/night`, `look`.

**The right answer** is four callouts, since 3 and 4 are joined, or else a refusal of the save in
step 2. `resume current` read kept/night, and a `save` that prints nothing says that it worked.

**It printed** all six, as dealt. `current` had become an ordinary file, with the only copy of the
join. So someone who links her save into a folder that's backed up gets no more backups, and no
warning. It replaces any link to an ordinary file, even the system's link to standard output if
that's redirected and the user may write there, so try this only in a scratch folder.

### For the owner to decide
README.md or NOTES.md allows each of these.
- **A piece can go without a number, on a table with one for every piece.** This is the open
  question in NOTES.md. Give the demo `ann: 6`, `chat 5 30000 3`, `press 125 230`, `move 900 900`,
  `release`, `wait 30`, `chat 6 30000 3`, `press 900 900`, `move 125 230`, `release`, `look`. Only
  five of the six have a callout until Ann's suggestion ends. If the second `chat` gives a rest of
  `INT64_MAX`, no wait helps, even without Ann.
- **One look at the whole table can leave the screen without numbers for a whole rest.** With 100 by
  50 pieces and 999 callouts, a frame at 0 shows everything. A screen of 190 exposed pieces then had
  no callout at 1,000, and got them at 31,000.
- **The previous version calls a new save `damaged`.** If she goes back to it, she's told that a
  good save is ruined, and may start over on top of it.
- **In the demo, a viewer's name can write a file.** `ann:3` is chat, but `save me:3`, from a viewer
  called "save me", saves to the file `me:3`.

### What I tried
- A model of my own, written from NOTES.md with the code's tie-breaks, against the C calls: 40,000
  random sessions of 400 actions. They had many ties, chains of snaps, `piece_at_shape`, and changes
  of settings and saves in the middle of a drag. Every answer matched, and valgrind was clean on 100
  of them.
- 3 million made-up saves with good checksums. The 27,522 that opened were played on and saved
  again, with no crash and no lost piece. A save from the previous version opens.
- 200,000 frames with changing settings, in steady memory. Four threads reading one table. Null
  slices, the largest settings, and a piece left with only its tab on the table.
- The demo, with odd names and numbers, and files reached through a link.
- Slow cases, none of which a real stream would meet. One drop that makes 999,999 joins with 10,000
  suggestions open takes 79 s, and one that makes 9,999 takes 0.6 s. A frame of 160,000 gathered
  pieces of 1 by 65,535 takes 2.3 s. The demo takes 50 s over 100,000 viewers' open suggestions.

## 2027-01-08, at 597936b
I looked where the review above didn't. I found no bug in the code, and one in README.md's advice.

### Bug: README.md doesn't warn that a stopped `save` can lose the table
It says that running out of memory is survived inside `jigsaw_TRY`, and "If that stops a call that
changes a table, don't use that table again." It also says that `save` "changes nothing".
1. With a zeroed `jigsaw_Heap heap`, deal 100 by 100 pieces inside `jigsaw_TRY(&heap, …)`.
2. Set `heap.limit = heap.size + 100000`, and call `save` inside `jigsaw_TRY(&heap, …)`. It stops
   with `Memory`.
3. Set `heap.limit = 0`, and `save` again in the same way. Then call `cluster_count`.

**The right answer,** going by README.md, is a save and 10,000, since the stopped call only read the
table. Or else README.md should say that the table is lost.

**It gave** `jigsaw_HEAP_LOST`, and then `cluster_count` ended the game with a segmentation fault.
So a game that plays on after a failed save loses all that she has done since the last good one.
A stopped `pieces_in_view` does the same, and so does a stopped `resume` of a second table in that
heap. jigsaw_rt.h does warn of this, and with `NULL` for the heap, README.md's advice holds.

### For the owner to decide
The documents rule out neither of these.
- **The demo's `save` replaces any ordinary file, and doesn't keep its mode.** `save notes.txt`
  silently replaces a text file. A save of mode 664 becomes 600, so a backup that runs as another
  user can no longer read it. A hard link to it keeps the old save, as in the bug with links above.
- **The demo's `gather` can hide a piece under another.** Give it `ann: 1`, `gather`, `wait 121`,
  `bob: 2`, `gather`, `look`. Piece 2 lands on 1, which is still in the tray, and 1's callout is no
  longer shown.

### What I tried
All of it was on the release build, and nothing else went wrong.
- 20 whole games of 1,750 to 10,890 pieces, with 500 viewers, gathering and changes of settings.
  I checked each credit, each reused number's rest and the labels' order. A twin table, saved and
  resumed about 17,000 times in all on a moved clock, gave the same answers throughout.
- 224 deals, from 1 by 1 to 1,000 by 1,000, with the least and greatest sizes, tabs and snapping
  distances. Each piece was exposed, could be lifted, and didn't snap where it lay. Over 500 seeds,
  true neighbors got consecutive callouts about as often as chance gives. No size of square piece
  from 8 to 300 made a frame of 10,000 take over about 5 ms.
- Failing each allocation of ten calls in turn, inside `jigsaw_TRY` with no heap, on a stack of
  80 KB. Each stopped cleanly, and those that only read left the table as it was.
- 107,000 saves with a huge number spliced in and a good checksum. None asked for a block over
  16 KB. Calling the table from inside `piece_at_shape`'s callback.
- The C tests at `-O0`, with `-flto`, linked statically and with sanitizers, and the header as C++.
- The demo with CRLF, a zero byte, odd numbers and file names, a doubled save, and its own output.
