# backpack

This library keeps the inventory of a game that's written in C. Players carry shaped items in grids,
some items stack, and some are bags with grids of their own. The game keeps the art and the dragging,
and asks the library to pick up, move, tidy, craft or loot. It gets back the moves that were made, or
the reason why nothing was.

## A first program
Save this as game.c in the project's folder. It picks up 30 arrows, and then tries to craft an axe.

```c
#include <stdio.h>
#include "backpack.h"

#define SHAPE(drawing) {drawing, sizeof drawing - 1, 0}

enum { ARROW, AXE };
static const backpack_Kind kinds[] = {
  [ARROW] = {.shape = SHAPE("#/#"), .weight = 1, .max_stack = 20},
  [AXE] = {.shape = SHAPE("##/#./#."), .weight = 9, .max_stack = 1},
};

int main(void) {
  backpack_Bag bag = {.width = 6, .height = 4, .weight_limit = 50};
  backpack_InventoryOrBadKind made = backpack_Inventory_new((backpack_KindSlice){kinds, 2}, &bag);
  if (made.kind != backpack_InventoryOrBadKind_ok) return 1;

  backpack_MoveListOrRefusal result = backpack_Inventory_pick_up(&made.ok, ARROW, 30);
  if (result.kind != backpack_MoveListOrRefusal_ok) return 1;
  for (size_t at = 0; at < result.ok.size; at++) {
    if (result.ok.data[at].kind != backpack_Move_added) continue;
    backpack_Item item = result.ok.data[at].added;
    printf("Item %d is %d arrows at (%d, %d).\n", (int)item.id, (int)item.count, (int)item.spot.x,
           (int)item.spot.y);
  }
  backpack_drop_MoveList(&result.ok);

  backpack_Amount cost = {.kind = ARROW, .count = 35};
  backpack_Recipe recipe = {.ingredients = {&cost, 1, 0}, .product = {.kind = AXE, .count = 1}};
  result = backpack_Inventory_craft(&made.ok, &recipe);
  if (result.kind == backpack_MoveListOrRefusal_ok) {
    backpack_drop_MoveList(&result.ok);
  } else if (result.failed.kind == backpack_Refusal_missing) {
    printf("An axe needs %d more arrows.\n", (int)result.failed.missing.count);
  }

  backpack_drop_Inventory(&made.ok);
}
```

Build the library, and then compile and run the program.

```sh
stet release backpack.stet --lib c -o dist/c
cc -O2 -iquote dist/c game.c dist/c/libbackpack.a -pthread -o dist/game
dist/game
```

It prints these lines.

```text
Item 1 is 20 arrows at (0, 0).
Item 2 is 10 arrows at (1, 0).
An axe needs 5 more arrows.
```

For a longer example, compile hosts/c/demo.c in place of game.c. It plays a short adventure, loots a
chest, buys a larger backpack and draws its bags.

## Using an inventory
The game lists its kinds of item once, and then names each by its position in that list. In a shape,
`#` is filled, `.` is empty and `/` starts the next row. A kind with a `.bag` has a grid of its own,
with a weight limit, and may take only items with certain tags. A spot is a bag's id (`backpack_root`
for the backpack), an x and a y from the top left, and a turn.

The name of each call begins with `backpack_Inventory_`, and dist/c/backpack.h describes them in full.
NOTES.md has the smaller rules, such as which spot a pickup chooses.

| Call | What it does |
|-|-|
| `pick_up` | It tops up matching stacks, and then finds room in suitable bags within their weight limits. |
| `place`, `remove` | They add a stack at an exact spot, or take from one for good. |
| `move`, `rotate` | They move or turn an item. A bag takes its contents along. |
| `split`, `merge` | They start a new stack from part of one, or pour one into another. |
| `tidy` | It merges one bag's stacks, and packs that bag with the largest items first. |
| `craft` | It trades ingredients from any bags for a product, or changes nothing. |
| `set_backpack` | It changes the backpack's size, weight limit and tags, and leaves every item as it is. |
| `check_move`, `check_craft` | They say whether the action would be refused, and why, without doing it. |
| `items`, `item`, `item_at`, `count_of`, `load` | They read the inventory. `load` is the weight of what's in a bag. |

A move is `added`, `moved`, `recounted` or `removed`. Apply all of an action's moves before you draw,
since a tidy's items trade places at once. Free each list with its `backpack_drop_` function, and
don't use an inventory from another thread while an action is running on it.

A bad id, kind, count or position is an ordinary refusal. A turn that isn't one of the four, a shape
that isn't UTF-8, or running out of memory ends the process. To carry on instead, make the call inside
`backpack_TRY`, which takes a `backpack_Heap` to keep track of its memory. Even then, every inventory
that was made with that heap is lost.

### Changing the backpack
`set_backpack` takes a `backpack_Bag`, as `new` does, and a success has no moves. Every item keeps its
id and its spot, so columns come and go at the right, and rows at the bottom.

**It's refused if the new backpack can't hold everything where it lies:** as `not_accepted` for its
tags, `out_of_bounds` for its size or `too_heavy` for its limit. The old backpack then stays. So check
the result when a strength potion wears off. If it's `too_heavy`, have the player drop something, and
call again. `load` of `backpack_root` says how much they carry.

### Saving and loading
Saving is left to the game. Store the list that `items` returns, and the backpack that you last gave to
`new` or successfully to `set_backpack`, since no call reads that back. To load a save, take these steps.

1. Make a new inventory with the same kinds and the stored backpack.
2. `place` each item, but only once its bag has been placed. `items` lists the oldest first, so it can
   list contents before their bag. Begin with what's in `backpack_root`, and then do each bag's contents.
3. Each item gets a new id, which is in the `added` move that `place` returns. Keep a map from old ids
   to new ones, and use it for the bag in each spot, and for any ids that the game has stored itself.

### Handing items over
A chest, a corpse or a camp is an inventory too. These calls take the giver and then the receiver.

| Call | What it does |
|-|-|
| `transfer` | It puts some or all of an item at an exact spot in the receiver. |
| `check_transfer` | It says whether that would be refused, and why, without doing it. |
| `pour` | It merges one of the giver's stacks into one of the receiver's. |
| `send` | It hands over as many of an item as a pickup would accept, to where it would put them. |
| `send_all` | It sends each item that's directly in one bag, oldest first, and passes over any that's refused. |

A bag goes with everything in it, just as it was packed. What arrives gets the receiver's next ids.
A success returns a `backpack_Receipt`, which has `giver_moves`, `receiver_moves` and `handovers`, and
`backpack_drop_Receipt` frees all three. A handover is a `giver_id`, a `receiver_id` and the `count`
that went from one to the other, so the game can keep a sword's name and enchantment with it.

The backpacks may differ, but the two lists of kinds have to be equal, in order and in every detail.
Otherwise each call is refused as `different_kinds`.

**If you use heaps, make both inventories with the same one.** Nothing checks that they share a heap.
Handing over between two heaps appears to succeed, but it can corrupt the receiver unnoticed.

**Don't pass one inventory as both the giver and the receiver.** That isn't a refusal: `transfer`,
`pour`, `send` and `send_all` stop with "an edited argument overlaps another" before they change
anything. As with a bad turn, that ends the process unless the call is in `backpack_TRY`, where it
loses that heap's inventories. `check_transfer` only reads, and answers as if the receiver were a copy
of the giver. Within one inventory, use `move`, `split` or `merge`.

## Limits and timings
A grid is at most 65,535 squares each way, a stack holds at most 2^31 - 1, and a weight or a weight
limit is at most 2^32 - 1.

**A craft searches among at most twelve filled bags.** A bag can pay for a craft only if the same recipe
uses up everything in it. A craft and its preview are `missing` something only if there's no way to pay,
and never ask for more than the player lacks. That holds if the recipe needs at most one bag, or if at
most twelve of the player's bags are of the recipe's kinds and have something in them. Empty bags and
other items don't count toward the twelve. Beyond that, a craft may overlook a way to pay, and so ask
for too much.

Each inventory, even an empty chest, has its own copy of the kinds. With 2,000 kinds of 2 by 3 squares,
that's about 1.5 MB, so a game with many kinds should only make a chest when it's needed.

A pickup that wouldn't fit by area in empty bags, or is over the backpack's limit by itself, is refused
at once. Any other takes about 250 bytes for each one-square stack that it tries, even if it's then
refused. So limit the count yourself if your bags have millions of squares.

Each action but `place` works on a copy of the inventory, so its time grows with the number of items.
hosts/c/large.c measured these times on one machine, for an inventory of 100,000 stacks.

| Job | Time |
|-|-|
| Moving one item, or changing the backpack | Under 15 ms |
| Tidying the backpack | Under 0.1 s |
| Loading a save, with one `place` for each item | Under 0.1 s |
| Looting a chest of 20,000 stacks, whether or not they fit | About 0.1 s |

A few things are slower when they number in the thousands. Those are the different kinds in a tidy, the
different mixes of shape, tags and weight in a `send_all`, and the depth of bags. Handing over bags that
were nested 3,000 deep took about 0.3 s, which grows with the square of the depth.

## What's proved, and what's tested
These are proved, for every list of kinds and every series of actions.

These things always hold:
- No two items share a square, and none sticks out of its bag. An item's squares are those of the
  drawing that the game gave, in the item's turn.
- Every item is in a bag that exists and whose tags accept it, and no bag is inside itself at any depth.
- No bag is over its weight limit, counting the bags inside it, and no stack is over its kind's size.
- The kinds stay as the game gave them, only `set_backpack` changes the backpack, and no id is used twice.
- `items`, `item_at`, `count_of` and `load` agree with `item`, and `items` lists each item once,
  oldest first.

This is what an action does:
- A refused action changes nothing, so a craft that can't be placed leaves every ingredient as it was.
- Moving, rotating, splitting, merging and tidying never change how many of any kind the player owns.
- A placement or a pickup adds exactly the count given, a removal takes exactly that, and a craft
  trades exactly its ingredients for its product. The player had all of them before it began.
- A placement, move, rotation, split, merge or removal that succeeds does just what was asked. The
  items end at the right spots with the right counts, and every other item is as it was.
- A pickup or a craft moves nothing. Only stacks of the kind that's picked up or made appear or grow,
  and only ingredients shrink or disappear.
- A tidy changes nothing outside its bag, moves nothing in or out, and leaves at most one stack of each
  kind there that isn't full.
- A game that applies the returned moves in order has exactly the library's items. Each move is right
  about the spot or the count that it starts from, and changes something.
- `check_move` and `check_craft` give the answer that the action would, with the same reason.

This is what changing the backpack does:
- A success has no moves, and the backpack is then the one given. Nothing else that the inventory stores
  changes, so every item is as it was, no id is used up, and nothing is left of the old backpack.
- It succeeds exactly when the new backpack bears the load, and accepts and has space for each item
  that's directly in it, where that item lies. "Has space" is the library's own check of the edges.
  That check is proved to let nothing stick out, but only tested to allow everything that fits.
- The same backpack is never refused. Nor is one with the same tags that's at least as wide, as high and
  as strong.

This is what handing over does:
- It never changes how many of any kind the two own together, and a refusal changes neither. All that
  always holds still does in both.
- Each list of moves is right for its inventory, as above.
- Each handover is between items of one kind. Every item loses or gains just what the handovers say,
  and none that was already there moves.
- A bag brings all of its contents, at any depth, each in one piece and at its old position and turn.
  The giver loses nothing but what was named, and the contents of bags that have gone.
- A transfer that succeeds puts the count at the spot, and its arrivals get consecutive new ids. A pour
  that succeeds moves all that the other stack has room for, and a send at least one.
- `check_transfer` gives the answer that `transfer` would, with the same reason.

Apart from `set_backpack`, no action is proved to succeed when it should. A library that refused them
all would meet the proofs, and so would a `send_all` that sent nothing. These are only tested:
- A list of kinds, or an action other than `set_backpack`, is refused only when it should be.
- A refusal gives the right reason, and names the right item, bag or amount. That includes what "Limits
  and timings" says of `missing`.
- After a change of backpack, each call answers as it would in an inventory made with the new one.
- A pickup or a craft tops up stacks before it starts new ones, and chooses the stacks and spots that
  NOTES.md says. A craft uses up the stacks and bags that it says, too.
- A tidy pours and packs as NOTES.md says, and tidying again changes nothing.
- A send hands over the right count to the right places, `send_all` does what a series of sends would,
  and a bag's contents arrive and are reported in the right order.

tests/ has examples, and compares random games with a slow, plain model after every action: the items,
the squares, the loads, the moves and the reason for a refusal. Half of the games have invented kinds,
with lopsided and ragged shapes, weights in the billions and tags in the high bits. Their bags are at
most 5 squares by 4, and the backpack changes during play. In some, two players hand items back and
forth, and the handovers are compared too.
Other tests compare `missing` with a search through every part payment, a send with the largest pickup,
and `send_all` with a series of sends. test/hosts.sh runs the C callers and the program above, and checks
test.c and the demo for leaks. large.c allows five seconds for each job on very large inventories, such
as loading, looting or crafting with each of eight layouts of 100,000 items. To run every check, use
`stet prove --thorough` and then `stet test --thorough --scripts`.

It's also proved that no index is out of range, no sum overflows and no lookup in the library's own
records fails. Three numbers are checked at run time instead, and would end the process on reaching
2^63: the next id, the total that `count_of` adds up, and the depth of a bag. So is the number of
items directly in one bag, whose limit of 2^32 - 1 is more than any bag has squares. The proofs take the
claims of Stet's standard library as given, including ten that Stet itself only assumes. They're about
calls that return, and don't limit a call's time or memory.

dist/c/backpack.h lists one claim as "not proved": that the kinds stay the same, no id is used twice and
only `set_backpack` changes the backpack. `stet prove` does prove it, for each call.

## Where things are
backpack.stet has the calls, and the rest of the library is in src/.

- stash.stet has the few changes that every action is made of. It rests on grid.stet for the squares, and
  on nesting.stet for the tree of bags, whose weights are in loads.stet.
- pickup.stet, stacks.stet, tidy.stet, crafting.stet and exchange.stet (handing over) have the actions,
  which can only change an inventory through stash.stet.
- openings.stet keeps track of where a pickup may find room, and contents.stet finds what's in many bags
  at once. owed.stet has what a craft still has to pay, and whole_bags.stet chooses the bags that it empties.
- changes.stet, screen.stet and ledger.stet have no code that runs. They define the terms that the claims
  use: what can become of one item, what a game would draw from the moves, and what the handovers say.
  nesting_proofs.stet and exchange_proofs.stet have the lemmas.

In tests/, game.tests has the kinds and helpers that the examples share, model.tests has the slow model,
and player.tests makes the random moves for play_alone.tests and play_together.tests.
