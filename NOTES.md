# Notes

## Open questions
- **Should a number rest while what she's carrying covers it?** Now it does, since a rest goes by
  the frames alone. So when numbers are short, a cluster that she holds over 12 for the whole of
  `callout_rest_ms` makes "try 12" stale, just as if she had left it there. We could keep such a
  number from resting, but then it couldn't go to a piece that's in view.

## Rules that must always hold
1. Pieces join only when they are true neighbors, equally turned and within snapping distance.
2. Joined pieces keep their exact relative positions, and never come apart.
3. A callout never switches to another piece while a suggestion uses it.
4. Each join credits at most one viewer: the one who suggested it first, whatever she was holding at
   the time. What she holds makes no difference to whether a suggestion is taken, either, apart from
   what it hides in a frame.
5. No piece is ever lost or doubled, and I pick up the piece that I see on top.
6. Only exposed loose pieces show a callout, and no two show the same one.
7. Nothing that chat types or the mouse does can crash the game. No setting, point, piece or callout
   can abort it, unless memory runs out.
8. When numbers are short, chat can't hold on to a number by naming it after it has rested.

## Other rules
- Pieces are dealt apart from each other, in rings around an empty space for the picture.
- In a join, the larger cluster keeps its place and its height in the stack. In a tie, the one that
  she didn't drop does.
- A drop joins the nearest fit first, and goes on from where that leaves the pieces. So a snap can
  bring another neighbor within reach, or take one out of it.
- Only the pieces that she dropped, or that a snap has moved, look for a fit. A neighbor snaps even
  if other pieces lie on it.
- A loose piece is exposed when its center is in view and under no other piece's body. Tabs don't
  hide it, and neither does being lifted.
- A piece keeps its callout, even when it's hidden or joined, until every number is taken and
  another piece needs one. Joined pieces' numbers go first, and then the one hidden longest.
- A callout isn't reused until it has been off the screen for `callout_rest_ms`. If none is spare,
  an exposed piece goes without.
- On a table with more pieces than `highest_callout`, a suggestion is refused as `stale_callout` if
  either of its numbers has rested. That's when its time is at least `callout_rest_ms` after the
  first frame that didn't show the number, and no frame has shown it since. A number in the latest
  frame has never rested. It makes no difference why a number left the screen, so a joined or
  covered piece's number rests too.
- That holds even if an open suggestion uses the number. The open one keeps its callouts and its
  place, and can still earn its join.
- A suggestion is a pair ("12 fits 47") or one piece ("try 12"), which stands for that piece's first
  join.
- "First" is the order in which suggestions reached the library, whatever their times say. So a
  "try 12" beats a later exact pair.
- A pair earns a join if its pieces are true neighbors and that join brings them together, along any
  of its seams.
- A wrong pair is taken like a right one, so that a refusal gives nothing away. It ends without
  credit once its pieces are in one cluster.
- If there are several reasons to refuse a suggestion, the first of these is given:
  `unknown_callout`, `same_piece`, `already_joined`, `stale_callout`, `repeated`, `too_many`.
- The game decides when a wrong suggestion ends, by expiring, dismissing or withdrawing it. Until
  then, or until a join settles it, it holds on to its callouts.
- A suggestion that has ended earns nothing.
- `dismiss` goes by the piece or the pair alone. If no open suggestion has just those pieces, it
  ends nothing, so dismissing 4 and 4 leaves "try 4" open.
- If several settings are out of range, `new` names the first in the header's order, with the
  puzzle's before the chat's.
- Gathering lays clusters out in rows, and a joined piece brings its whole cluster. The demo gathers
  only the suggested pieces that are loose, in the order that they were named.
