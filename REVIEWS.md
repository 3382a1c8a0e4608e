# Reviews

## 2027-01-07, of c485127
I called the release build from C, and found two bugs. Neither loses or duplicates an item.

### Bugs
**1. `send_all` takes minutes on a large receiver whose bags are full.** The kinds are a herb (`#`,
weight 1, stacks of 10, a plant) and a box (`#`, weight 1, 200 by 100 inside, limit 4,000,000, plants
only). The receiver is 400 by 400 with a limit of 2,000,000. It picks up 5 boxes, and then 1,000,000
herbs, which fill them. A chest of 400 by 400 picks up 200,000 herbs, and sends all of its 20,000 stacks.
- Right: a few seconds at most. Picking up those herbs in the same receiver takes 0.03 s. The ticket on
  handing over allows 10 s for 2,000 stacks, and README.md gives 1.5 s for those, to a receiver with 100,000.
- Seen: it succeeds after **108 s**. With 2,000 stacks, it takes 10.0 to 10.4 s.

These sizes are the tickets', and far beyond an ordinary chest. Other cases, with no boxes:

| Receiver | Stacks sent | Time |
|-|-|-|
| 400 by 250, full with 100,000 stacks | 2,000, or 20,000 | 9.8 s, or 105 s, to answer `no_room` |
| 400 by 400, with 100,000 stacks and room | 2,000, or 20,000 | 1.4 s, or 12.5 s |
| 500 by 500, empty | 20,000, or 100,000 | 0.4 s, or 28 s |

**2. `missing` can ask for more than the player lacks.** The kinds are a coin (`#`, weight 0, stacks of
100), a sack (`#`, weight 1, 2 by 2 inside, limit 50) and a herb. Place three sacks in a backpack of 5
by 5 with a limit of 100, and then 4 coins in the first and 2 in each of the others. Craft a herb from
3 sacks and 4 coins.
- Right: `missing` 1 sack. backpack.h says "the recipe needs this many more", and with one more empty
  sack the craft succeeds. NOTES.md allows a craft to overlook a way to pay, but this way is one that it finds.
- Seen: `craft` and `check_craft` say `missing` **2** sacks. With the 4 coins in the last sack, they say 1.

### For the owner to decide
I tried each of these known gaps. They behave as README.md or NOTES.md says, but could hurt a player.
- **A potion can't wear off while the player is loaded.** With a limit of 60 and a load of 44, set the
  limit to 100 and pick up 3 ore. Setting 60 again is `too_heavy`, and the player can go on picking up
  to 100. Unless the game forces a drop, the potion lasts for good. This is NOTES.md's open question.
- **A wild count can end the game's process.** In the ticket's backpack of 65,535 by 65,535, picking up
  50,000,000 herbs took 1.3 GB. Picking up 2^31 - 1 ran out of a 200 MB heap, which loses its inventories.
- **A pickup can say `no_room` when there is room,** as for four `##/#.` hooks in an empty 4 by 3 bag.
- **Deep nesting makes `send_all` slow.** Refusing 100 stacks took 6.6 s, with bags 3,000 deep and no
  weight to spare.

### What I tried without finding a bug
- 1.6 million random calls on two inventories, compared with a model that I wrote from NOTES.md: the
  items, handovers and reasons, under the address sanitizer. They covered every action, with gapped
  shapes, ties, weightless kinds, changes of backpack, and ids, counts and positions at the 64-bit limits.
  They left out crafts that need a bag and are short on the first try.
- Kinds that are overwritten and freed after `new`, junk in their padding, no kinds, malformed shapes,
  four threads previewing moves at once, and a new limit at the load and one under it.

Two things only read wrongly. NOTES.md says that a tidy pours newer stacks into the oldest with room, but
it leaves full ones alone, so 7 and then 10 stay 7 and 10. And the generated backpack.h lists the claim
that only `set_backpack` changes the backpack as "not proved", though the prover refuses a call that breaks it.
