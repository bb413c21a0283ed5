# Notes

## Rules that must always hold
1. Pieces join only when they are true neighbors, equally turned and within snapping distance.
2. Joined pieces keep their exact relative positions, and never come apart.
3. A callout never switches to another piece while a suggestion uses it, even if it's been retired.
4. Each join credits at most one viewer: the one who suggested it first, whatever she was holding at
   the time. What she holds makes no difference to whether a suggestion is taken, either, apart from
   what it hides in a frame.
5. No piece is ever lost or doubled, and I pick up the piece that I see on top.
6. Only exposed loose pieces show a callout, and no two show the same one.
7. Nothing that chat types or the mouse does can crash the game. No setting, point, piece or callout
   can abort it, unless memory runs out.
8. When numbers are short, chat can't hold on to a number by naming it after it has rested.
9. A resumed table answers every later call just as the saved one would have, apart from her empty
   hand and the moved clock. Later versions open today's saves.
10. No bytes given as a save can crash or hang the game, or lose or double a piece. They never give
    a table that breaks one of these rules, or has a cluster whose pieces aren't connected by true
    neighbors.
11. A save that's cut short, has bytes added or has any one byte changed is refused.
12. Giving a table the settings that it already has changes no later answer.
13. A change of settings never moves, joins or parts any pieces.
14. A save that's made as README.md shows keeps the table, even if memory runs out.
15. The demo's `save` never destroys a symbolic link, or contents that aren't a save. If it prints
    nothing, the file that the name leads to has the new save. If it fails, every file is as it was,
    with no draft left behind.
16. On the demo's own puzzle, its `gather` never hides a callout that was showing.

## Other rules
These are the ones that neither SPEC.md nor README.md gives.

**Pieces**
- Pieces are dealt apart from each other, in rings around an empty space for the picture.
- Only the pieces that she dropped, or that a snap has moved, look for a fit. A neighbor snaps even
  if other pieces lie on it.
- If two clusters of the same size join, the one that she didn't drop keeps its place and its height
  in the stack.
- Gathering a joined piece brings its whole cluster.

**Callouts**
- A number's rest starts at the first frame that doesn't show it, whatever the reason: its piece may
  be joined or covered, even by what she's carrying, or it may be retired. It has *rested* at any
  time that's at least `callout_rest_ms` later, unless a frame has shown it since. So a number in
  the latest frame has never rested.
- A retired number that's in range again stays retired until a frame hands it out. A number in range
  is *available* if it has rested and no suggestion uses it. An exposed piece with no number gets
  the first of these that there is:
  1. the lowest retired number that was last its own, and is in range but not available
  2. the lowest retired number that's available
  3. the lowest number that no piece has had
  4. another piece's available number: a joined piece's first, and then the one hidden longest

**Suggestions**
- "First" is the order in which suggestions reached the library, whatever their times say. So a
  "try 12" beats a later exact pair, and saved suggestions come before any made after resuming.
- A pair earns a join if its pieces are true neighbors and that join brings them together, along any
  of its seams.
- A suggestion keeps its callouts and its place, and can earn its join, for just as long as it's
  open, even if those numbers rest or are retired.
- Naming a retired number is `unknown_callout`. On a table with more pieces than `highest_callout`,
  naming one that has rested by the suggestion's time is `stale_callout`, even if an open suggestion
  uses it.
- A viewer who has the limit of suggestions open, or more since it was lowered, is `too_many` until
  they're below it.
- If there are several reasons to refuse a suggestion, the first of these is given:
  `unknown_callout`, `same_piece`, `already_joined`, `stale_callout`, `repeated`, `too_many`.
- `dismiss` goes by the piece or the pair alone, so dismissing 4 and 4 leaves "try 4" open.

**Settings and saves**
- If several settings are out of range, the one that's named is the first in the header's order,
  with the puzzle's before the chat's.
- A made-up save with a cluster that the pointer can't reach is `damaged`, since that's a lost
  piece. One that only gives a viewer repeated or too many suggestions is taken as it is.

**The demo**
- `gather` takes the suggested pieces that are loose, in the order that they were named. After them,
  it takes every other loose piece whose center is in the tray, where x is from -100 to 459 and y
  from 330 to 389. Those go from left to right by their centers, with the lower in the stack first
  in a tie. Joined pieces stay put, and if no loose piece is suggested, nothing moves.
- `resume` replaces the table and the viewers' names, and leaves the clock alone. If `save` or
  `resume` fails, it says why and plays on. It names the file as she typed it, even if that's a
  link.
- A file is one of its saves if it begins with the whole line `jigsaw demo`. So `save` refuses one
  that's been cut shorter than that, unless it's empty. It also refuses a file that it can't read,
  with the system's reason.
- A file that it replaces keeps its owner and its group where the system allows. An access control
  list isn't copied.
- A line with a colon and then a space is chat, even if it begins with `save` or `resume`. A file's
  name may have any other colon.
- `chat` takes just three whole numbers. One that's too large for 64 bits is out of range. If one is
  out of range, it says which and plays on.
