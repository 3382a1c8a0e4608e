# Notes

## Rules that must always hold
1. Moving, rotating, splitting, merging and tidying never change how many of anything I own, and
   handing over never changes how many the two inventories own together.
2. My items never overlap, and never stick out of their bag.
3. No bag ends up inside itself, however deeply my bags are nested.
4. A refused action changes nothing in any inventory, and uses up no ids. So if a crafted item can't
   be placed, every ingredient stays where it was.
5. A pickup gives me exactly what I picked up, and a craft trades exactly the recipe's ingredients
   for its product.
6. No bag is over its weight limit, counting the bags inside it, or holds what it isn't made for.
7. The moves and handovers that the game is told about are exactly what happened, so the screen never
   lies, and my sword keeps its name and its enchantment.
8. A bag is handed over with all of its contents, or not at all.
9. Only `set_backpack` changes the backpack. It never adds, loses or moves an item, and uses up no ids.
   Every call then answers just as it would for an inventory that was made with the new backpack and
   has the same items and ids.
10. Within the limit that README.md gives, a craft is `missing` something only if there's no way to pay
    for it, and never asks for more than I lack.

## Other rules
### Items and bags
- Ids count up from 1. "Oldest" means the lowest id.
- Two stacks match if they're of the same kind. Bags don't stack.
- A shape may have holes and gaps, which other items can use, but no empty row or column at its edge.
- A bag's own weight counts against the bags around it, and not against its own limit. A load may be
  exactly the limit.
- A bag takes anything, or only kinds that have one of the tags that it lists. That covers what's
  directly in it, and not what's in the bags inside it.
- A bag that's placed or picked up arrives empty, and only an empty bag can be removed.
- A new backpack is refused for the first of these, whichever items are at fault: `not_accepted`,
  `out_of_bounds` and `too_heavy`. Nothing is moved to fit it, even if there's room.

### Moving, splitting and merging
- Rotating is a quarter turn clockwise that keeps the top left of the box around the item in place.
  The item isn't nudged to make it fit.
- If several things are wrong with a spot, the reason is the first of `not_a_bag`, `inside_itself`,
  `not_accepted`, `out_of_bounds`, `blocked` and `too_heavy`. A bad id, kind or count comes before those.
  `too_heavy` names the innermost bag that would be over, counting all that a moved or transferred bag
  holds.
- `blocked` names one of the items in the way. If any of them is a matching stack, it names the smallest
  such stack, so the game can `merge`.
- A move to where the item already is succeeds, with no moves.
- A split has to leave at least one behind. A merge moves all that the other stack has room for, and
  is refused if that's too heavy.

### Picking up and tidying
- A pickup is all or nothing. If it only partly fits, the game can ask again for fewer.
- A pickup tops up the oldest stacks first. It starts new ones in bags that list tags, and then in the
  backpack and other bags, oldest first. It uses only the bags that were there when it began.
- A new stack takes the first spot in reading order where it fits, in the first turn clockwise from
  upright that fits there. Nothing is moved and no other packing is tried, so a pickup may succeed after
  a tidy, and an empty 4 by 3 bag refuses four `##/#.` hooks, which a player could fit by hand.
- A pickup is refused for the first of these: `not_accepted` if no bag takes the kind, `no_room` if
  those that do would have too few squares even when empty, `too_heavy` for the backpack if it alone
  is over that limit, `too_heavy` for a bag whose limit kept some out of a place that had space, and
  otherwise `no_room`.
- A tidy leaves full stacks alone, and pours each of the others into the oldest that has room. So stacks
  of 7 and then 10, of a kind that stacks to 10, stay 7 and 10.
- A tidy packs each item as a pickup would place it. Of those with as many squares, the earlier kind goes
  first, then the fuller stack, then the older. If that doesn't fit everything, the stacks are still
  merged, but nothing is moved.

### Crafting
A craft makes up to three tries to pay, and keeps the first that does. It doesn't try another way to pay
if the product then has no room.
- **The usual order.** It uses the smallest stacks first, and the oldest of equal ones. It uses a bag only
  if that's empty once the other ingredients are gone, and uses the innermost bags first.
- **The least loaded bags.** It starts again with the bags that the recipe needs along with all that's in
  them, the least loaded first. Of equal loads, the innermost comes first, and then the oldest.
- **Every choice of bags.** Within the limit that README.md gives, it goes through the filled bags in that
  same order, and gives up each one if there's then still a way to pay. It uses those and their contents
  first, and pays the rest as usual.
- If there's no way to pay, `missing` goes by the part payment that pays most of the recipe's first kind,
  then most of its second, and so on. It names the first kind that this leaves short, and by how many.
- A recipe may have no ingredients. It may list a kind twice, and then needs both amounts, which count at
  the kind's first place.

### Handing over
- Handing over is refused first for `different_kinds`, then for the giver's id, then for the count, and
  then for what's wrong in the receiver. Kinds are compared as the game gave them, so `##/#` differs
  from `##/#.`.
- A bag arrives first, and then what's directly in it, oldest first, with each inner bag followed at once
  by its own contents. The giver's moves remove them in the opposite order.
- A pour follows the rules of a merge, but its two ids may be equal, since each inventory has its own.
- If none of an item fit, a send is refused as a pickup of one would be. A bag weighs as much as it does
  with its contents.
- A stack that's sent is one move for the giver, however many of the receiver's stacks it goes into.
- In a `send_all`, a later item may go into a bag that has just arrived. If every item is refused, so is
  the call, for the oldest one's reason, but an empty bag succeeds with no moves.
