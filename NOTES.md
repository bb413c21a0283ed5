# Notes

## Open questions
- **How does a viewer suggest adding a piece to a cluster?** Only loose pieces get callouts, so two
  numbers can't say that. A suggestion is therefore either a pair ("12 fits 47") or one piece
  ("try 12"), which stands for that piece's first join.
- **Should an exact pair beat an earlier "try 12"?** The spec says "first", so it doesn't.
- **What does it mean to gather?** Here the game names some pieces, and their clusters are laid out
  in tidy rows on top of everything else.
- **When does a wrong suggestion end?** Until it does, it holds on to its callouts. The game
  decides, by expiring, dismissing or withdrawing it.

## Rules that must always hold
1. Pieces join only when they are true neighbors, equally turned and within snapping distance.
2. Joined pieces keep their exact relative positions, and never come apart.
3. A callout never switches to another piece while a suggestion uses it.
4. Each join credits at most one viewer: the one who suggested it first.
5. No piece is ever lost or doubled, and I pick up the piece that I see on top.
6. Only exposed loose pieces show a callout, and no two show the same one.
7. Nothing that chat types or the mouse does can crash the game.
