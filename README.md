# Streamed Jigsaw Table

A library for a C game: a table of jigsaw pieces that snap into clusters, with callouts that let a
stream's viewers suggest joins. The game keeps the pictures, the mouse, the chat and the clock.

## Build it, and run the demo
```sh
stet build --lib c jigsaw.stet -o dist/c
cc -O2 -iquote dist/c hosts/c/demo.c dist/c/jigsaw_rt.c dist/c/libjigsaw.a -pthread -o dist/demo
dist/demo < hosts/c/stream.txt
```
[The demo](hosts/c/demo.c) is a small game without a window, and a good place to start your own. It
plays [a scripted stream](hosts/c/stream.txt), and prints lines such as `Snap! ann called it.`

## Use it
dist/c/jigsaw.h describes each call. Their names begin with `jigsaw_Table_`.

| When | Call |
|-|-|
| A puzzle starts | `new` deals the pieces. They're numbered from 0, a row of the picture at a time. |
| Each frame | `pieces_in_view` lists what to draw, from the bottom up, and `show_callouts` lists the numbers to draw over that. `expire` ends old suggestions. |
| She presses the button | `piece_at` finds the piece, or `piece_at_shape` if you know its real outline. Then `lift` it. |
| She moves or turns it | `drag` and `turn` |
| She lets go | `drop` returns the joins, each with the viewer who suggested it first. She's finished when `cluster_count` is 1. |
| She tidies up | `gather` lays the pieces that you name out in rows. |
| A viewer shouts | `suggest_piece` for "try 12", or `suggest_pair` for "12 fits 47" |
| You moderate | `suggestions`, `dismiss` and `withdraw` |

- Free each list that you're given, and the table, with its `jigsaw_drop_…` function.
- While a call is changing a table, no other thread may use it.
- A puzzle is a grid of up to 1,000 by 1,000 pieces. Positions are whole numbers, and turns are
  quarter turns.
- A bad point, piece or callout is refused. Running out of memory aborts the game, unless the call
  is inside `jigsaw_TRY`. So does giving `new` or `dismiss` a struct that's outside the header's
  ranges.

With 10,000 pieces, the calls for one frame of a 4K screen take about half a millisecond, or about
4 ms with every piece in view. Each frame looks at every piece, so with a million, that screen takes
about 25 ms. [load.c](hosts/c/load.c) measures these.

## What's proved
- Pieces join only in a drop, and only if they're true neighbors, equally turned and within
  snapping distance at the moment that they join.
- Joined pieces never come apart. They're drawn equally turned, and exactly as far apart as they are
  in the picture.
- No call gives a callout to another piece while an open suggestion uses it.
- A join credits at most one viewer, who had an open suggestion about the cluster that it made. The
  function that picks the viewer picks the earliest suggestion of that join, and leaves none to earn
  it again. That a drop reports that very viewer is only tested.
- Each piece that reaches into a view is listed exactly once, with lower pieces first. `piece_at`
  finds a piece whenever a body is under the pointer, and no body there lies higher. Working out
  a piece's rectangle, and whether that meets a view or a point, is only tested.
- Only loose pieces show a callout, and two pieces never show the same one.
- No index or sum goes out of range.

## What's only tested
Random sessions compare the library with a slow, plain model after each action. They and the
examples cover the rest:
- that a drop makes every join that it should, nearest first
- where lifting, dragging, turning and gathering leave the pieces, and where the deal puts them
- which pieces are exposed, that they get callouts, and how long a callout rests before it's reused
- which suggestions are refused, and which ones `dismiss`, `withdraw` and `expire` end
- `piece_at_shape`, and calling the library from C

Three things are assumed, and checked at run time: that the deal has a spot for every piece, that a
point on a piece is near its picture, and that nobody makes 2^56 moves.
