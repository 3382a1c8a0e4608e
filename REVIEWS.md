# Reviews

## 2027-01-07, of c485127
I called the release build from C, and found two bugs. Neither loses or duplicates an item.

### Bugs
**1. `send_all` takes minutes on a large receiver whose bags are full.** The kinds are a herb (`#`,
weight 1, stacks of 10, a plant) and a box (`#`, weight 1, 200 by 100 inside, limit 4,000,000, plants
only). The receiver is 400 by 400 with a limit of 2,000,000. It picks up 5 boxes, and then 1,000,000
herbs, which fill them. A chest of 400 by 400 picks up 200,000 herbs, and sends all of its 20,000 stacks.
- Right: a few seconds at most. Picking up those herbs in the same receiver takes 0.03 s. The ticket on
  handing over allows 10 s for 2,000 stacks, and README.md gives 1.5 s for those, to a receiver with 100,000.
- Seen: it succeeds after **108 s**. With 2,000 stacks, it takes 10.0 to 10.4 s.

These sizes are the tickets', and far beyond an ordinary chest. Other cases, with no boxes:

| Receiver | Stacks sent | Time |
|-|-|-|
| 400 by 250, full with 100,000 stacks | 2,000, or 20,000 | 9.8 s, or 105 s, to answer `no_room` |
| 400 by 400, with 100,000 stacks and room | 2,000, or 20,000 | 1.4 s, or 12.5 s |
| 500 by 500, empty | 20,000, or 100,000 | 0.4 s, or 28 s |

**2. `missing` can ask for more than the player lacks.** The kinds are a coin (`#`, weight 0, stacks of
100), a sack (`#`, weight 1, 2 by 2 inside, limit 50) and a herb. Place three sacks in a backpack of 5
by 5 with a limit of 100, and then 4 coins in the first and 2 in each of the others. Craft a herb from
3 sacks and 4 coins.
- Right: `missing` 1 sack. backpack.h says "the recipe needs this many more", and with one more empty
  sack the craft succeeds. NOTES.md allows a craft to overlook a way to pay, but this way is one that it finds.
- Seen: `craft` and `check_craft` say `missing` **2** sacks. With the 4 coins in the last sack, they say 1.

### For the owner to decide
I tried each of these known gaps. They behave as README.md or NOTES.md says, but could hurt a player.
- **A potion can't wear off while the player is loaded.** With a limit of 60 and a load of 44, set the
  limit to 100 and pick up 3 ore. Setting 60 again is `too_heavy`, and the player can go on picking up
  to 100. Unless the game forces a drop, the potion lasts for good. This is NOTES.md's open question.
- **A wild count can end the game's process.** In the ticket's backpack of 65,535 by 65,535, picking up
  50,000,000 herbs took 1.3 GB. Picking up 2^31 - 1 ran out of a 200 MB heap, which loses its inventories.
- **A pickup can say `no_room` when there is room,** as for four `##/#.` hooks in an empty 4 by 3 bag.
- **Deep nesting makes `send_all` slow.** Refusing 100 stacks took 6.6 s, with bags 3,000 deep and no
  weight to spare.

### What I tried without finding a bug
- 1.6 million random calls on two inventories, compared with a model that I wrote from NOTES.md: the
  items, handovers and reasons, under the address sanitizer. They covered every action, with gapped
  shapes, ties, weightless kinds, changes of backpack, and ids, counts and positions at the 64-bit limits.
  They left out crafts that need a bag and are short on the first try.
- Kinds that are overwritten and freed after `new`, junk in their padding, no kinds, malformed shapes,
  four threads previewing moves at once, and a new limit at the load and one under it.

Two things only read wrongly. NOTES.md says that a tidy pours newer stacks into the oldest with room, but
it leaves full ones alone, so 7 and then 10 stay 7 and 10. And the generated backpack.h lists the claim
that only `set_backpack` changes the backpack as "not proved", though the prover refuses a call that breaks it.

## 2027-01-07, of 45e1f40
I called the release build from C, and looked where the review above didn't. The code hasn't changed
since then. I found three more bugs, and only the first shows at an ordinary size. None loses or
duplicates an item.

The kinds below are all `#`: a herb (weight 1, stacks of 10, a plant), a gem (weight 1, stacks of 10),
a pouch (weight 1, 2 by 2 inside, limit 30, plants only) and a sack (weight 4, 3 by 3 inside, limit 80).

### Bugs
**1. `missing` can name a kind that the player has enough of.** In a backpack of 5 by 5 with a limit of
100, place a sack, a pouch in that sack, 1 herb in that pouch, and then an empty pouch in the backpack.
Craft something from 1 sack, 1 pouch, 1 herb and 1 gem, listed in that order.
- Right: `missing` 1 gem. NOTES.md says that it names the first kind that's short. Add just a gem, and
  the craft succeeds, so this isn't a way to pay that the library overlooks.
- Seen: `craft` and `check_craft` say `missing` 1 **sack**. The player who fetches a sack is only then
  told about the gem.

This is akin to bug 2 above, where only the count was wrong, but it needs no weightless items.

**2. Loading a large saved game takes minutes.** In a backpack of 400 by 400, pick up 1,000,000 herbs,
which is the ticket's 100,000 stacks. Store `items`, and `place` each one in a new inventory, as NOTES.md
says to. No other call restores the spots.
- Right: a few seconds at most. Picking up the same stacks takes 0.03 s.
- Seen: **358 s**, on a machine that was running other trials. 20,000 stacks took 8 s, and 2,000 took
  0.05 s. README.md says that each action's time grows with the items, but not what that does to loading.

**3. Refusing a craft that needs one bag is very slow among many full bags.** Give the sack a weight of 1
and an inside of 1 by 1. In a backpack of 500 by 100 with weight to spare, pick up 50,000 sacks and then
500,000 herbs, which fill them. Craft a herb from 1 sack.
- Right: `missing` 1 sack, within a second or so. Filling the sacks takes 0.06 s.
- Seen: that answer, after **28 to 32 s**. With 20,000 sacks it took 4 s, and with 1,000 it took 4 ms.
  README.md warns only of a craft that uses up many bags, and gives 0.3 s for 20,000. That figure holds,
  though using up 100,000 took 37 s.

### For the owner to decide
README.md or NOTES.md allows each of these, but they could hurt a player.
- **Looting across two heaps can silently lose the player's items.** README.md says to use one heap, but
  nothing checks it. I made a chest with heap A and a player with heap B, and sent all of the chest's 30
  herbs in `backpack_TRY` with A. That succeeded. A later call on the chest, with a bad turn, lost A.
  Calls on the player still returned normally, but read freed memory, as the address sanitizer showed.
  Once the game had reused that memory, `count_of` gave 0 herbs.
- **Carrying more can make a craft fail.** Take bug 1's items, with 4 herbs in the inner pouch. A recipe
  for 1 sack, 1 pouch and 4 herbs succeeds. With one more herb loose in the backpack, it's `missing` a
  sack. NOTES.md's example of this gap has weightless coins, but ordinary items meet it too.
- **A craft can say `no_room` when its ingredients would make room.** A backpack of 2 by 1 holds a pouch
  with 3 herbs, and a newer stack of 3 herbs beside it. Crafting a one-square potion from 3 herbs is
  `no_room`. If the loose stack is the older one, it succeeds, and the player can't see which is older.
- **Placing saved items in the order of `items` can fail.** If herbs were moved into a pouch that's newer
  than they are, placing them is `not_a_bag`. NOTES.md says to place bags first, but the game has to sort
  them and map the ids itself, and README.md doesn't mention saving.
- **Every chest has its own copy of the kinds.** With 2,000 kinds of 2 by 3 squares, 1,000 empty chests
  took 1.5 GB.
- **Transferring from an inventory to itself ends the process,** just after `check_transfer` has allowed it.

### What I tried without finding a bug
- 2.4 million previews of crafts among nested pouches and sacks, compared with a search through every way
  to pay. None was allowed that couldn't be paid for, and no recipe for at most one bag was wrongly
  refused. 125 that needed several bags overlooked a way to pay. Adding an ingredient that the player
  lacked to a recipe that worked gave bug 1 in 64 cases.
- A short game of pickups, crafts, tidies and handovers under 6,000 heap limits, with the address
  sanitizer. Each run either stopped cleanly or gave the same outcomes as with no limit.
- Four threads with their own inventories, a coroutine with a 16 KB stack, and 1.2 million placements and
  removals, over which neither time nor memory grew.
- A backpack of 2 by 65,535, a tidy of 86,000 items of three shapes, and recipes of no lines and of a million.
- README.md's example as C99, with link-time optimization and linked statically, the header as C++, and
  the demo against the release.
