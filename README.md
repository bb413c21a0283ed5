# Streamed Jigsaw Table

This is a library for a C game in which a streamer solves a huge jigsaw, while her viewers shout out
pieces to try. It knows where each piece lies, and snaps true neighbors together. It gives the
pieces short numbers for viewers to call them by, and says who first suggested each join. Your game
keeps the pictures, the mouse, the chat and the clock. The library is written in Stet.

## The words that it uses
- A piece's *body* is its rectangle, without its tabs. Pieces are *true neighbors* if they share a
  side in the picture.
- Joined pieces make a *cluster*, which moves as one. A piece that's joined to no other is *loose*.
- A loose piece is *exposed* if its center is in view and under no other piece's body. Tabs don't
  hide it, and neither does being lifted.
- A *callout* is the short number that you draw on an exposed piece. Your game knows the piece by
  another number, which viewers shouldn't see, since it tells where the piece belongs.
- A viewer's *suggestion* names two callouts ("12 fits 47") or one ("try 12"). It's *open* until a
  join settles it or your game ends it.
- There may be more pieces than callouts, so those are reused. But viewers see the stream late, so a
  callout that leaves the screen *rests* for `callout_rest_ms` before another piece can have it.
- If you lower `highest_callout`, the callouts above it are *retired*, and stand for no piece.

What's exposed and what's resting go by the views and times that you give `show_callouts`.

## Make a first join
This whole program is in [hosts/c/first_join.c](hosts/c/first_join.c).
```c
// Deals a puzzle of two pieces, and credits the viewer who says that they fit.
#include <inttypes.h>
#include <stdio.h>
#include "jigsaw.h"

int main(void) {
  const char *names[] = {"Ann", "Bob"};  // A viewer's id is the position of their name here.
  jigsaw_Puzzle puzzle = {
    .columns = 2, .rows = 1, .piece_width = 60, .piece_height = 50, .tab = 12, .snap_distance = 15,
  };
  jigsaw_ChatRules rules = {
    .highest_callout = 99, .callout_rest_ms = 30000, .suggestions_per_viewer = 3,
  };
  jigsaw_TableOrBadSetting made = jigsaw_Table_new(&puzzle, &(jigsaw_Deal){.seed = 1}, &rules);
  if (made.kind == jigsaw_TableOrBadSetting_failed) return 1;
  jigsaw_Table table = made.ok;

  // A game does this for each frame, and draws the numbers.
  int64_t now = 0;
  jigsaw_Rect screen = {.left = -400, .top = -300, .right = 400, .bottom = 300};
  jigsaw_LabelList labels = jigsaw_Table_show_callouts(&table, &screen, now);
  for (size_t i = 0; i < labels.size; i++) {
    jigsaw_Label label = labels.data[i];
    printf("Callout %" PRId64 " is on piece %" PRId64 ".\n", label.callout, label.piece);
  }
  jigsaw_drop_LabelList(&labels);

  // Bob types "1 fits 2".
  uint64_t bob = 1;
  jigsaw_NothingOrRefusal heard = jigsaw_Table_suggest_pair(&table, bob, 1, 2, now);
  if (heard.kind == jigsaw_NothingOrRefusal_failed) return 1;

  // The streamer lifts piece 1 by its corner, and drops it near the right side of piece 0.
  jigsaw_Rect first = jigsaw_Table_sprite(&table, 0).ok.body;
  jigsaw_Rect second = jigsaw_Table_sprite(&table, 1).ok.body;
  jigsaw_Table_lift(&table, 1, &(jigsaw_Point){second.left, second.top});
  jigsaw_Table_drag(&table, &(jigsaw_Point){first.right + 4, first.top + 3});
  jigsaw_JoinListOrProblem joins = jigsaw_Table_drop(&table);
  if (joins.kind == jigsaw_JoinListOrProblem_failed) return 1;
  for (size_t i = 0; i < joins.ok.size; i++) {
    jigsaw_Join join = joins.ok.data[i];
    printf("Piece %" PRId64 " joined piece %" PRId64 ". %s earned it.\n", join.piece, join.neighbor,
           join.viewer.is_some ? names[join.viewer.value] : "Nobody");
  }
  jigsaw_drop_JoinList(&joins.ok);
  jigsaw_drop_Table(&table);
}
```
You need `stet` and a C compiler. These commands, in this folder, build the library and run
the program:
```sh
stet build --lib c jigsaw.stet -o dist/c
cc -O2 -iquote dist/c hosts/c/first_join.c dist/c/jigsaw_rt.c dist/c/libjigsaw.a -pthread \
  -o dist/first_join
dist/first_join
```
The program prints:
```text
Callout 1 is on piece 1.
Callout 2 is on piece 0.
Piece 1 joined piece 0. Bob earned it.
```
For a game that you'll ship, use `stet release` in place of `stet build`. That runs the proofs and
the library's tests first.

## Run the demo
[The demo](hosts/c/demo.c) is a small game without a window, and a good place to start your own.
Once you've built the library, these commands have it play [a scripted stream](hosts/c/stream.txt):
```sh
cc -O2 -iquote dist/c hosts/c/demo.c dist/c/jigsaw_rt.c dist/c/libjigsaw.a -pthread -o dist/demo
dist/demo < hosts/c/stream.txt
```
It prints lines such as `Snap! ann called it.` [events.h](hosts/c/events.h) lists the lines that it
takes. `save FILE` and `resume FILE` keep the table and the viewers' names from one run to the next,
and `chat HIGHEST REST_MS SUGGESTIONS` changes the chat's settings.

## Use it in your game
dist/c/jigsaw.h describes each call. Their names begin with `jigsaw_Table_`.

| When | Call |
|-|-|
| A puzzle starts | `new` deals the pieces. They're numbered from 0, a row of the picture at a time. |
| Each frame | `pieces_in_view` lists what to draw, from the bottom up, and `show_callouts` lists the numbers to draw over that. `expire` ends old suggestions. |
| She zooms out too far to read numbers | Draw none, and give `show_callouts` an empty view. |
| She presses the button | `piece_at` finds the piece, or `piece_at_shape` if you know its real outline. Then `lift` it. |
| She moves or turns it | `drag` and `turn` |
| She lets go | `drop` returns the joins, each with the viewer who suggested it first. She's finished when `cluster_count` is 1. |
| She tidies up | `gather` lays the pieces that you name out in rows. |
| A viewer shouts | `suggest_piece` for "try 12", or `suggest_pair` for "12 fits 47" |
| You moderate | `suggestions` lists the open ones. `dismiss` ends those of a piece or a pair, and `withdraw` ends a viewer's. |
| She changes the chat's settings | `set_chat_rules` takes all three, even in the middle of a drag. |
| She stops, or each minute | `save` returns bytes for you to store. It works at any moment, and changes nothing. |
| The next stream starts | `resume` makes a table from those bytes. `puzzle` and `chat_rules` give any table's settings, so that you can cut the picture again. |

- Free each list that you're given, a save's bytes and the table, each with its `jigsaw_drop_…`
  function.
- While a call is changing a table, no other thread may use it.
- A puzzle is a grid of up to 1,000 by 1,000 pieces. Positions are whole numbers, and turns are
  quarter turns.
- The header gives each setting's range. If one is outside it, `new` says which, and there's no
  table to free. `set_chat_rules` says which too, and changes nothing. `suggestions_per_viewer` and
  `callout_rest_ms` go up to `INT64_MAX`.
- Give `save` and `resume` the time by your clock, which may have started again. The break doesn't
  count toward a rest or a suggestion's age. Her hand is empty afterward.
- A save has your viewers' ids, so keep whatever tells you their names with it. If `resume` says
  `not_a_save` or `damaged`, there's no table to free. Earlier versions' saves open, but the
  versions from before `set_chat_rules` refuse this one's.
- A bad point, piece or callout is refused, or in `dismiss` ends nothing.

## What's proved
`stet prove --thorough` proves these rules for every input, from the claims in the library's code.

**Joins**
- Pieces join only in a drop, and only if they're true neighbors, equally turned and within
  snapping distance. A drop's first join goes by where she left the pieces, and each later one by
  where the snaps so far have left them. Nothing else in a drop moves a piece.
- In each join, the larger cluster keeps its place and its height in the stack.
- A drop snaps whenever a piece that she held has such a fit. It always ends, and by then no piece
  that she dropped, or that a snap has shifted, has a fit left. It turns nothing, and moves nothing
  outside the cluster that it makes.
- A drop reports every join that it makes, once. `cluster_count` starts at the number of pieces,
  goes down by one for each join, and is 1 just when they're all joined.
- Joined pieces never come apart. They're drawn equally turned, and exactly as far apart as they are
  in the picture.
- Every cluster is connected by true neighbors, and the pointer can reach one of its pieces, if only
  by a tab.

**Suggestions and credit**
- Each join that `drop` returns credits the viewer whose open suggestion of it arrived first, or
  nobody if there was none. A wrong pair earns nothing, and "try 12" earns only that piece's first
  join.
- A suggestion is taken, and goes last in line, unless one of the reasons in `jigsaw_Refusal`
  applies. A refusal gives that reason and changes nothing. It never depends on whether a pair is
  right. What she holds only matters if it keeps a number off the screen.
- A suggestion stays open, in its order, until its one piece is joined, its pair is in one cluster,
  or the game ends it. `dismiss`, `withdraw` and `expire` end just the ones that they name.

**Callouts**
- Only exposed pieces show a callout, at their centers, and two never show the same one.
- Every exposed piece gets one, unless each number is on the screen, in a suggestion or resting.
  Retired numbers count too, so once you've lowered `highest_callout` and raised it again, a piece
  can go without even if there's a number for every piece.
- An empty view shows no number, hands none out and takes none from its piece.
- No number goes to another piece while an open suggestion uses it, or before its rest is over, even
  if it's been retired.
- A piece loses its number in just two ways. A change of settings can retire it. Or an exposed piece
  can take it, if no number is free and no suggestion uses it.
- If the puzzle has more pieces than `highest_callout`, counting joined ones, a new suggestion can't
  name a number whose rest is over. Otherwise none is refused for that.

**The view and the pointer**
- A piece's rectangle covers just its own part of the picture, however it's turned.
- Each piece whose body or tabs may reach into a view is listed exactly once, with lower pieces
  first. `piece_at` finds the last of them whose body is under the pointer, or none if there's none.

**Moving pieces**
- Lifting brings a cluster to the top without moving it, and it stays on top while she holds it.
  Dragging moves it just as the pointer moved, and turning takes it around the pointer.
- Gathering lays the named clusters out in rows, in order and as they're turned, above all the rest.
  None is left under another cluster's body or tabs.
- These four calls leave every other piece as it was. They're refused only if her hand is full or
  empty when it shouldn't be, a piece is unknown or not under the pointer, or the pointer or a row
  would be off the table. Then they change nothing.
- The `Problem` that any call gives is one that really applies.

**Settings**
- `new` makes a table with the settings that it's given if they're all in range, and refuses if not.
- `set_chat_rules` takes the new ones if they're all in range. If not, it names the first that
  isn't, and changes nothing. Giving a table the settings that it already has changes nothing.
- A change leaves the pieces, her hand, the open suggestions and each rest's start as they were.
  Numbers above the new highest are retired, and stand for no piece. The others keep their pieces.
- No other call changes a table's settings. The rules above go by the latest ones, so a shorter rest
  also shortens those that have begun.

**Saves**
- Any table can be saved, and its save resumes. The new table has the same settings, and each piece
  has the same place, turn, cluster number, callout and order in the stack. The same suggestions are
  open, in the same order, each retired number has the same last piece, and her hand is empty.
- Each rest's start and each suggestion's time moves by the time of resuming minus the time of
  saving, and stops at the end of the clock's range.
- A save that's cut short, added to or has one byte changed is refused. A refusal is `not_a_save`
  just when the bytes don't begin with a save's first eight.
- Whatever the bytes, `resume` ends, and doesn't abort unless memory runs out. If it gives a table,
  all that's proved here holds of that too. For example, each piece is in one cluster, no two share
  a callout, and no suggestion's number stands for another piece.

No index or sum goes out of range. Unless memory runs out, no setting aborts `new`, and no point
aborts finding or lifting a piece. The proofs take the claims of Stet's own library as given.
jigsaw.h lists the `every method` claims as not proved, but `stet prove` does prove them.

## What's only tested
`stet test --thorough --scripts` runs the tests. Their random sessions compare the library with a
slow, plain model after each action. Those and the examples cover the rest:
- that a drop joins the nearest fit first. The proof of credit takes the joins in whatever order
  they're made.
- where the deal puts the pieces, and how it turns and stacks them
- which pieces get the spare callouts when they run short, and which number is reused first
- which piece gets a retired number that's in range again, and that its last piece can have it back
  without waiting
- that labels are listed once each, from the top down
- `piece_at_shape`: which pieces it asks about, in what order, at which point, and what it returns
- which setting `new` names when it refuses
- that a resumed table answers later calls just as the saved one would have. What it starts with is
  proved, and the sessions save and resume at random, even in the middle of a drag.
- that earlier saves still open, and how long saving, resuming and changing the settings take
- what's lost when memory runs out in a call that changes no table. The tests compile `try_to_save`
  from this page, and refuse each block that those calls ask for.
- the demo and its files, and the first program on this page, which they build and run as shown
- calling the library from C. test/hosts.sh also checks that no call has a condition on its
  arguments that would abort the game.

One thing is assumed, and checked at run time: that nobody makes 2^56 moves.

## How fast it is
With 10,000 pieces, the calls for one frame of a 4K screen take about half a millisecond, or about
4 ms with every piece in view. Each frame looks at every piece, so with a million, that screen takes
about 25 ms. [load.c](hosts/c/tests/load.c) measures these. Each new suggestion looks at every open
one, so the first 100,000 take about 0.1 ms each if none ends. Changing the settings takes under
0.1 ms with 10,000 pieces, and about 12 ms if it retires a million numbers.

load.c measures saves too. Each open suggestion adds about 25 bytes. A retired number takes as
much room as it did before.

| Pieces | The table | Size | Saving | Resuming |
|-|-|-:|-:|-:|
| 10,000 | just dealt, with 999 callouts | 244 KB | 0.8 ms | 1.5 ms |
| 10,000 | the same, after 10,000 viewers have shouted | 498 KB | 2.5 ms | 2.5 ms |
| 10,000 | with a callout for every piece | 369 KB | 1.2 ms | 2.3 ms |
| 10,000 | finished | 17 KB | 0.05 ms | 0.3 ms |
| 1,000,000 | just dealt, with 999 callouts | 27 MB | 200 ms | 380 ms |
| 1,000,000 | with a callout for every piece | 41 MB | 210 ms | 580 ms |
| 1,000,000 | finished | 1 MB | 9 ms | 32 ms |

## Rarer cases
- The library can't know when numbers are too small to read. If `show_callouts` is given a wide
  view, even for one frame, it can hand them all out, and they have to rest before other pieces get
  them. With 5,000 pieces, 999 callouts and a rest of 30 seconds, one look at the whole table left
  only 33 of a screen's 209 exposed pieces with a number for those 30 seconds. So while she's zoomed
  out too far to read numbers, draw none, and ask for callouts with an empty view,
  `&(jigsaw_Rect){0}`. Keep doing so for each frame, since that's how the library learns that the
  numbers are off the screen. `pieces_in_view` still takes the real view.
- Lowering `highest_callout` retires the numbers above it. An open suggestion still lists the number
  that the viewer typed, so go by its pieces. If you raise it again, a retired number goes to
  another piece only once it has rested and no suggestion uses it.
- The demo's `save` replaces only an empty file or one of the demo's saves, even a damaged one, and
  keeps its permissions. A new file has mode 600. It saves through symbolic links, which stay, and
  refuses one that leads nowhere. Other hard links to a replaced file may keep the old save.

## If memory runs out
That aborts the game, unless the call is inside `jigsaw_TRY(heap, …)`, which stops the call and
gives `jigsaw_OUT_OF_MEMORY`. A stopped call has no result, and it loses any table that it changes.
Those are the calls whose table isn't `const`, such as `show_callouts`. What else it loses depends
on the heap that you gave it:
- **With a heap, it loses everything that was made with that heap:** each table, list and save's
  bytes. That's so even if it only read the table, as `save` and `pieces_in_view` do, or was making
  another, as `new` and `resume` do. The heap's memory is freed, and later calls with that heap give
  `jigsaw_HEAP_LOST`. What was made with another heap, or with none, is kept.
- **With `NULL` for the heap, it loses nothing else,** so a table that it only read is kept. But the
  memory that the call held is leaked, and so is a lost table's.

Don't use or free anything that's lost, since that can crash the game.

A call that changes a table, or frees a table or a list, has to use the heap that it was made with,
or none if it had none. A call that only reads a table needn't. So **to keep the table, give each
save a heap of its own.** That leaks nothing, and works whether or not the table has a heap:
```c
jigsaw_TryStatus try_to_save(const jigsaw_Table *table, int64_t now) {
  jigsaw_Heap scratch = {0};
  jigsaw_U8List bytes;
  jigsaw_TryStatus status = jigsaw_TRY(&scratch, bytes = jigsaw_Table_save(table, now));
  if (status == jigsaw_RETURNED) store(bytes.data, bytes.size);  // Your own code writes them out.
  jigsaw_free_heap(&scratch);  // This frees the bytes too.
  return status;
}
```
If that stops, play on and save again later. The same way works for `pieces_in_view`, `suggestions`
and `piece_at_shape`. Give `new` or `resume` a fresh heap too, but if it makes a table, that's the
table's heap. Keep it, at the same address, for as long as you keep the table.
