# Notes

## Open questions
None.

## Rules that must always hold
1. Pieces join only when they are true neighbors, equally turned and within snapping distance.
2. Joined pieces keep their exact relative positions, and never come apart.
3. A callout never switches to another piece while a suggestion uses it, even if it's been retired.
4. Each join credits at most one viewer: the one who suggested it first, whatever she was holding at
   the time. What she holds makes no difference to whether a suggestion is taken, either, apart from
   what it hides in a frame.
5. No piece is ever lost or doubled, and I pick up the piece that I see on top.
6. Only exposed loose pieces show a callout, and no two show the same one.
7. Nothing that chat types or the mouse does can crash the game. No setting, point, piece or callout
   can abort it, unless memory runs out.
8. When numbers are short, chat can't hold on to a number by naming it after it has rested.
9. A resumed table answers every later call just as the saved one would have, apart from her empty
   hand and the moved clock. Later versions open today's saves.
10. No bytes given as a save can crash or hang the game, or lose or double a piece. They never give
    a table that breaks one of these rules, or has a cluster whose pieces aren't connected by true
    neighbors.
11. A save that's cut short, has bytes added or has any one byte changed is refused.
12. Giving a table the settings that it already has changes no later answer.
13. A change of settings never moves, joins or parts any pieces.
14. A save that's made as README.md shows keeps the table, even if memory runs out.
15. The demo's `save` never destroys a symbolic link, or contents that aren't a save. If it prints
    nothing, the file that the name leads to has the new save. If it fails, every file is as it was,
    with no draft left behind.
16. On the demo's own puzzle, its `gather` never hides a callout that was showing.

## Other rules
- Pieces are dealt apart from each other, in rings around an empty space for the picture.
- In a join, the larger cluster keeps its place and its height in the stack. In a tie, the one that
  she didn't drop does.
- A drop joins the nearest fit first, and goes on from where that leaves the pieces. So a snap can
  bring another neighbor within reach, or take one out of it.
- Only the pieces that she dropped, or that a snap has moved, look for a fit. A neighbor snaps even
  if other pieces lie on it.
- A loose piece is exposed when its center is in view and under no other piece's body. Tabs don't
  hide it, and neither does being lifted.
- A piece keeps its callout, even when it's hidden or joined, until it's retired, or every number is
  taken and another piece needs one. Joined pieces' numbers go first, and then the one hidden
  longest.
- A callout isn't reused until it has been off the screen for `callout_rest_ms`. If none is spare,
  an exposed piece goes without.
- On a table with more pieces than `highest_callout`, a suggestion is refused as `stale_callout` if
  either of its numbers has rested. That's when its time is at least `callout_rest_ms` after the
  first frame that didn't show the number, and no frame has shown it since. A number in the latest
  frame has never rested. It makes no difference why a number left the screen, so a joined or
  covered piece's number rests too, even under what she's carrying.
- That holds even if an open suggestion uses the number. The open one keeps its callouts and its
  place, and can still earn its join.
- A suggestion is a pair ("12 fits 47") or one piece ("try 12"), which stands for that piece's first
  join.
- "First" is the order in which suggestions reached the library, whatever their times say. So a
  "try 12" beats a later exact pair.
- A pair earns a join if its pieces are true neighbors and that join brings them together, along any
  of its seams.
- A wrong pair is taken like a right one, so that a refusal gives nothing away. It ends without
  credit once its pieces are in one cluster.
- If there are several reasons to refuse a suggestion, the first of these is given:
  `unknown_callout`, `same_piece`, `already_joined`, `stale_callout`, `repeated`, `too_many`.
- The game decides when a wrong suggestion ends, by expiring, dismissing or withdrawing it. Until
  then, or until a join settles it, it holds on to its callouts.
- A suggestion that has ended earns nothing.
- `dismiss` goes by the piece or the pair alone. If no open suggestion has just those pieces, it
  ends nothing, so dismissing 4 and 4 leaves "try 4" open.
- If several settings are out of range, `new` names the first in the header's order, with the
  puzzle's before the chat's. So does `set_chat_rules`, and then it changes nothing.
- The chat's settings can change at any moment. Her hand stays as it was, and the open suggestions
  stay open, in order.
- A rest that has begun keeps its start, and is measured by the new length.
- A viewer who has the new limit of suggestions open, or more, is `too_many` until they're below it.
- Lowering `highest_callout` retires the numbers above it. A retired number stands for no piece, so
  naming it is `unknown_callout`, and its piece is numbered like any that has none. An open
  suggestion that uses it still lists it, and can still earn its join.
- A retired number rests from the first frame that doesn't show it, like any other. If it's in range
  again, it stays retired until a frame hands it out. While it's resting or in a suggestion, it
  counts as taken, and can only go back to its last piece. That piece gets it ahead of any other
  number, if it's exposed and has none, or the lowest if there are several. After that it's handed
  out like a new number, lowest first.
- Gathering lays clusters out in rows, and a joined piece brings its whole cluster. The demo gathers
  the suggested pieces that are loose, in the order that they were named. After them, it takes every
  other loose piece whose center is in the tray, where x is from -100 to 459 and y from 330 to 389.
  Those go from left to right by their centers, with the lower in the stack first in a tie. Joined
  pieces stay put, and if no loose piece is suggested, nothing moves.
- A cluster that she held when the table was saved is resumed where it was, on top. Resuming joins
  nothing and credits nobody, even where pieces lie in a perfect fit.
- Resuming moves every time that the table remembers by the time of resuming minus the time of
  saving. A time that would pass either end of the clock's range stops at that end. So does a rest's
  start, and rule 8 goes by the moved time.
- Saved suggestions keep their viewers and callouts, and come before any made later.
- Bytes that don't begin with a save's first eight are `not_a_save`. Any other refusal is `damaged`.
- A made-up save with a cluster that the pointer can't reach is `damaged`, since that's a lost
  piece. One that only gives a viewer repeated or too many suggestions is taken as it is.
- The demo's `resume` replaces the table and the viewers' names, and leaves its clock alone. If
  `save` or `resume` fails, it says why and plays on. It names the file as she typed it, even if
  that's a link.
- The demo takes a file for one of its saves if it begins with the whole line `jigsaw demo`. So
  `save` refuses one that's been cut shorter than that, unless it's empty. It also refuses a file
  that it can't read, with the system's reason.
- A file that the demo replaces keeps its mode, and its owner and its group where the system allows.
  An access control list isn't copied.
- In the demo, a line with a colon and then a space is chat, even if it begins with `save` or
  `resume`. A file's name may have any other colon.
- The demo's `chat` takes just three whole numbers. One that's too large for 64 bits is out of
  range. If one is out of range, it says which and plays on.
