# backpack

A grid inventory for a game written in C, with shaped items, stacks, bags within bags, automatic
placement, crafting and looting. The game keeps the art and the dragging. It asks the library for an
action, and gets back the moves that were made, or the reason why nothing was.

## Build it, and run the demo

    stet release backpack.stet --lib c -o dist/c
    cc -O2 -iquote dist/c hosts/c/demo.c dist/c/libbackpack.a -pthread -o dist/demo
    dist/demo

The demo, hosts/c/demo.c, plays a short adventure, loots a chest, buys a larger backpack and draws its
bags. The smallest caller is:

```c
#include <stdio.h>
#include "backpack.h"

#define SHAPE(drawing) {drawing, sizeof drawing - 1, 0}

enum { ARROW, AXE };
static const backpack_Kind kinds[] = {
  [ARROW] = {.shape = SHAPE("#/#"), .weight = 1, .max_stack = 20},
  [AXE] = {.shape = SHAPE("##/#./#."), .weight = 9, .max_stack = 1},
};

int main(void) {
  backpack_Bag bag = {.width = 6, .height = 4, .weight_limit = 50};
  backpack_InventoryOrBadKind made = backpack_Inventory_new((backpack_KindSlice){kinds, 2}, &bag);
  if (made.kind != backpack_InventoryOrBadKind_ok) return 1;

  backpack_MoveListOrRefusal result = backpack_Inventory_pick_up(&made.ok, ARROW, 30);
  if (result.kind == backpack_MoveListOrRefusal_ok) {
    printf("%zu moves\n", result.ok.size);  // 2 moves, for a stack of 20 and a stack of 10
    backpack_drop_MoveList(&result.ok);
  } else if (result.failed.kind == backpack_Refusal_too_heavy) {
    puts("That's too heavy.");
  }

  backpack_drop_Inventory(&made.ok);
}
```

In a shape, `#` is filled, `.` is empty and `/` starts the next row. A kind with a `.bag` has a grid
of its own, with a weight limit, and may take only items with certain tags. A spot is a bag's id
(`backpack_root` for the backpack), an x and a y from the top left, and a turn.

## The calls
Each name begins with `backpack_Inventory_`, and dist/c/backpack.h describes them in full.

| Call | What it does |
|-|-|
| `pick_up` | Tops up matching stacks, and then finds room in suitable bags within their weight limits |
| `place`, `remove` | Adds a stack at an exact spot, or takes from one for good |
| `move`, `rotate` | Moves or turns an item. A bag takes its contents along |
| `split`, `merge` | Starts a new stack from part of one, or pours one into another |
| `tidy` | Merges one bag's stacks, and packs it with the largest items first |
| `craft` | Trades ingredients from any bags for a product, or changes nothing |
| `set_backpack` | Changes the backpack's size, weight limit and tags, and leaves every item as it is |
| `check_move`, `check_craft` | Says whether the action would be refused, and why, without doing it |
| `items`, `item`, `item_at`, `count_of`, `load` | Reads the inventory |

A move is `added`, `moved`, `recounted` or `removed`. Apply all of an action's moves before you draw,
since a tidy's items trade places at once. Free each list with its `backpack_drop_` function, and
don't use an inventory from another thread while an action is running on it.

A bad id, kind, count or position is an ordinary refusal. A turn that isn't one of the four, a shape
that isn't UTF-8, or running out of memory ends the process, unless the call is in `backpack_TRY`.
Even then, every inventory that was made with that call's heap is lost.

Each action but `place` works on a copy of the inventory, so its time grows with the number of items. Among
100,000 stacks, one move took under 15 ms and a tidy under 100 ms (hosts/c/large.c). Some things grow
with the square of a number, which only shows in the thousands: a tidy of 5,000 different kinds took
0.4 s, and a pickup into bags nested 3,000 deep 0.15 s.

`place` takes no longer in a large inventory, apart from a step for each bag around the spot. So a game
can load a save by placing each item again, with each bag before its contents. Loading 100,000 stacks
took under 0.1 s (hosts/c/freezes.c).

A pickup that wouldn't fit by area in empty bags, or is over the backpack's limit by itself, is refused
at once. Any other takes about 250 bytes for each one-square stack that it tries, even if it's then
refused. So limit the count yourself if your bags have millions of squares.

## Crafting with bags
A bag can pay for a craft only if the same recipe uses up everything in it. A craft and its preview are
`missing` something only if there's no way to pay, and never ask for more than the player lacks.

**That holds if the recipe needs at most one bag, or if at most twelve of the player's bags are of the
recipe's kinds and have something in them.** Empty bags and other items don't count toward the twelve.
Beyond that, a craft may overlook a way to pay, and so ask for too much. Trying every choice of twelve
bags took under 2 ms.

## Changing the backpack
`set_backpack` takes a `backpack_Bag`, as `new` does, and a success has no moves. Every item keeps its
id and its spot, so columns come and go at the right, and rows at the bottom. No call reads the backpack
back, so keep the one that you last set. Among 100,000 stacks, a change took about 10 ms.

**It's refused if the new backpack can't hold everything where it lies:** as `not_accepted` for its
tags, `out_of_bounds` for its size or `too_heavy` for its limit. The old backpack then stays. So check
the result when a strength potion wears off. If it's `too_heavy`, have the player drop something, and
call again. `load` of `backpack_root` says how much they carry.

## Handing items over
A chest, a corpse or a camp is an inventory too. These calls take the giver and then the receiver.

| Call | What it does |
|-|-|
| `transfer` | Puts some or all of an item at an exact spot in the receiver |
| `check_transfer` | Says whether that would be refused, and why, without doing it |
| `pour` | Merges one of the giver's stacks into one of the receiver's |
| `send` | Hands over as many of an item as a pickup would accept, to where it would put them |
| `send_all` | Sends each item that's directly in one bag, oldest first, passing over any that's refused |

A bag goes with everything in it, just as it was packed. What arrives gets the receiver's next ids.
A success returns a `backpack_Receipt`, which has `giver_moves`, `receiver_moves` and `handovers`, and
`backpack_drop_Receipt` frees all three. A handover is a `giver_id`, a `receiver_id` and the `count`
that went from one to the other, so the game can keep a sword's name and enchantment with it.

The backpacks may differ, but the two lists of kinds have to be equal, in order and in every detail.
Otherwise each call is refused as `different_kinds`. If you use heaps with `backpack_TRY`, make both
inventories with the same one.

**Don't pass one inventory as both the giver and the receiver.** That isn't a refusal: `transfer`,
`pour`, `send` and `send_all` stop with "an edited argument overlaps another" before they change
anything. As with a bad turn, that ends the process unless the call is in `backpack_TRY`, where it
loses that heap's inventories. `check_transfer` only reads, and answers as if the receiver were a copy
of the giver. Within one inventory, use `move`, `split` or `merge`.

Transferring a bag of 20,000 stacks or bags took under 20 ms. Bags nested 3,000 deep took 0.3 s, which
grows with the square of the depth.

`send_all` copies the inventories once, and remembers where it has found no room. Sending 20,000 stacks
to a receiver with 100,000 took under 0.1 s, whether or not they fit (hosts/c/freezes.c). It goes through
the receiver's squares once for each shape, and through its bags once for each mix of shape, tags and
weight, so thousands of those are slower.

## What's proved, and what's tested
These are proved, for every list of kinds and every series of actions.

What always holds:
- No two items share a square, and none sticks out of its bag. An item's squares are those of the
  drawing that the game gave, in the item's turn.
- Every item is in a bag that exists and whose tags accept it, and no bag is inside itself at any depth.
- No bag is over its weight limit, counting the bags inside it, and no stack is over its kind's size.
- The kinds stay as the game gave them, only `set_backpack` changes the backpack, and no id is used twice.
- `items`, `item_at`, `count_of` and `load` agree with `item`, and `items` lists each item once,
  oldest first.

What an action does:
- A refused action changes nothing, so a craft that can't be placed leaves every ingredient as it was.
- Moving, rotating, splitting, merging and tidying never change how many of any kind the player owns.
- A placement or a pickup adds exactly the count given, a removal takes exactly that, and a craft
  trades exactly its ingredients for its product. The player had all of them before it began.
- A placement, move, rotation, split, merge or removal that succeeds does just what was asked. The
  items end at the right spots with the right counts, and every other item is as it was.
- A pickup or a craft moves nothing. Only stacks of the kind that's picked up or made appear or grow,
  and only ingredients shrink or disappear.
- A tidy changes nothing outside its bag, moves nothing in or out, and leaves at most one stack of each
  kind there that isn't full.
- A game that applies the returned moves in order has exactly the library's items. Each move is right
  about the spot or the count that it starts from, and changes something.
- `check_move` and `check_craft` give the answer that the action would, with the same reason.

What changing the backpack does:
- A success has no moves, and the backpack is then the one given. Nothing else that the inventory stores
  changes, so every item is as it was, no id is used up, and nothing is left of the old backpack.
- It succeeds exactly when the new backpack bears the load, and accepts and has space for each item
  that's directly in it, where that item lies. "Has space" is the library's own check of the edges.
  That check is proved to let nothing stick out, but only tested to allow everything that fits.
- The same backpack is never refused. Nor is one with the same tags that's at least as wide, as high and
  as strong.

What handing over does:
- It never changes how many of any kind the two own together, and a refusal changes neither. All that
  always holds still does in both.
- Each list of moves is right for its inventory, as above.
- Each handover is between items of one kind. Every item loses or gains just what the handovers say,
  and none that was already there moves.
- A bag brings all of its contents, at any depth, each in one piece and at its old position and turn.
  The giver loses nothing but what was named, and the contents of bags that have gone.
- A transfer that succeeds puts the count at the spot, and its arrivals get consecutive new ids. A pour
  that succeeds moves all that the other stack has room for, and a send at least one.
- `check_transfer` gives the answer that `transfer` would, with the same reason.

Apart from `set_backpack`, no action is proved to succeed when it should. A library that refused them
all would meet the proofs, and so would a `send_all` that sent nothing. These are only tested:
- When a list of kinds, or an action other than `set_backpack`, is refused.
- The reason for any refusal, and which item, bag or amount it names. That includes what "Crafting with
  bags" says of `missing`.
- That after a change of backpack, each call answers as it would in an inventory made with the new one.
- That a pickup or a craft tops up stacks before it starts new ones, which stacks and spots it chooses,
  and which stacks and bags a craft uses up.
- How a tidy packs, which stacks it pours into which, and that tidying again changes nothing.
- How many a send hands over and where they go, that `send_all` does what a series of sends would, and
  the order in which a bag's contents arrive and are reported.

tests/ has examples, and compares random games with a slow, plain model after every action: the items,
the squares, the loads, the moves and the reason for a refusal. Half of the games have invented kinds,
with lopsided and ragged shapes, weights in the billions and tags in the high bits. Their bags are at
most 5 squares by 4, and the backpack changes during play. In some, two players hand items back and
forth, and the handovers are compared too.
Other tests compare `missing` with a search through every part payment, a send with the largest pickup,
and `send_all` with a series of sends. test/hosts.sh runs the C callers, and checks the tests and the demo
for leaks. Two of them use very large inventories: freezes.c allows five seconds for loading, looting or
crafting with each of eight layouts of 100,000 items.

It's also proved that no index is out of range, no sum overflows and no lookup in the library's own
records fails. Three numbers are checked at run time instead, and would end the process on reaching
2^63: the next id, the total that `count_of` adds up, and the depth of a bag. The proofs take the
claims of Stet's standard library as given, including ten that Stet itself only assumes. They're about
calls that return, and don't limit a call's time or memory.

dist/c/backpack.h lists one claim as "not proved": that the kinds stay the same, no id is used twice and
only `set_backpack` changes the backpack. `stet prove` does prove it, for each call.

NOTES.md has the smaller rules.

## Where things are
backpack.stet has the calls. In src/, stash.stet has the few changes that every action is made of,
on top of grid.stet (squares) and nesting.stet (bags and weights). pickup.stet, stacks.stet,
tidy.stet, crafting.stet and exchange.stet (handing over) can only change an inventory through those.
whole_bags.stet chooses the bags that a craft empties, and openings.stet where a pickup looks for room.

changes.stet, screen.stet and ledger.stet have no code that runs. They define the terms that the claims
use: what can become of one item, what a game would draw from the moves, and what the handovers say.
exchange_proofs.stet has the lemmas for exchange.stet.
