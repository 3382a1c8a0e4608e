# Notes

## Rules that must always hold
1. Moving, rotating, splitting, merging and tidying never change how many of anything I own.
2. My items never overlap, and never stick out of their bag.
3. No bag ends up inside itself, however deeply my bags are nested.
4. If an action is refused, nothing has changed. In particular, if a crafted item can't be placed,
   every ingredient stays where it was.
5. A pickup gives me exactly what I picked up, and a craft trades exactly the recipe's ingredients
   for its product.
6. No bag is over its weight limit, counting the bags inside it, or holds what it isn't made for.
7. The moves that the game is told about are exactly what happened, so the screen never lies.
8. Handing over never changes how many of any kind the two inventories own together, and a refusal
   changes neither. The rules above hold in each of them.
9. A bag is handed over with all of its contents, or not at all.
10. The handovers are exactly what happened, so my sword keeps its name and its enchantment.
11. Changing the backpack never adds, loses or moves an item, and uses up no ids.
12. After a change, every call answers just as it would for an inventory that was made with the new
    backpack and has the same items and ids.
13. No other call changes the backpack.
14. Within the limit that README.md gives, a craft is `missing` something only if there's no way to pay
    for it, and never asks for more than I lack.

## Other rules
- Ids count up from 1 and are never used again. "Oldest" means the lowest id.
- Two stacks match if they're of the same kind. Bags don't stack.
- A shape may have holes and gaps, which other items can use, but no empty row or column at its edge.
- A grid is at most 65,535 squares each way, a stack holds at most 2^31 - 1, and a weight or a limit
  is at most 2^32 - 1.
- A bag's own weight counts against the bags around it, and not against its own limit.
- A bag takes anything, or only kinds that have one of the tags that it lists. That covers what's
  directly in it, and not what's in the bags inside it.
- A bag that's placed or picked up arrives empty, and only an empty bag can be removed.
- Saving is left to the game. It can store `items`, and `place` them again with each bag before its
  contents. They get new ids. It has to store the backpack that it last set, too.
- Rotating is a quarter turn clockwise that keeps the top left of the box around the item in place.
  The item isn't nudged to make it fit.
- Moving onto a matching stack is refused as `blocked`, which names that stack, so the game can `merge`.
  That holds whatever else is in the way, and of several matching stacks it names the smallest.
- If several things are wrong with a spot, the reason is the first of `not_a_bag`, `inside_itself`,
  `not_accepted`, `out_of_bounds`, `blocked` and `too_heavy`. A bad id, kind or count comes before those.
  `blocked` names one of the items in the way, and `too_heavy` the innermost bag that would be over.
- A move to where the item already is succeeds, with no moves.
- A split has to leave at least one behind. A merge moves all that the other stack has room for, and
  is refused if that's too heavy.
- A pickup is all or nothing. If it only partly fits, the game can ask again for fewer.
- A pickup tops up the oldest stacks first. It starts new ones in bags that list tags, and then in the
  backpack and other bags, oldest first. It uses only the bags that were there when it began.
- A new stack takes the first spot in reading order where it fits, in the first turn clockwise from
  upright that fits there. Nothing is moved to make room, so a pickup may succeed after a tidy.
- A pickup doesn't search for a packing, so an empty 4 by 3 bag refuses four `##/#.` hooks, which a
  player could fit by hand.
- A pickup is refused for the first of these: `not_accepted` if no bag takes the kind, `no_room` if
  those that do would have too few squares even when empty, `too_heavy` for the backpack if it alone
  is over that limit, `too_heavy` for a bag whose limit kept some out of a place that had space, and
  otherwise `no_room`.
- A tidy covers one bag, and not those inside it. If packing the largest first doesn't fit everything,
  the stacks are still merged, but nothing is moved. Tidying again changes nothing.
- A tidy pours newer stacks into the oldest that has room. It packs each item as a pickup would place it.
  Of those with as many squares, the earlier kind goes first, then the fuller stack, then the older.
- A craft uses the smallest stacks first, and the oldest of equal ones. It doesn't try other stacks if
  the product then has no room. It uses a bag only if that's empty once the other ingredients are gone,
  and uses the innermost bags first.
- If that leaves a craft short, it starts again with the bags that the recipe needs along with all that's
  in them, the least loaded first. Of equal loads, the innermost comes first, and then the oldest.
- If it's still short, it tries every choice of the filled bags. Going through them in that same order,
  it gives up each one if there's then still a way to pay. It uses those and their contents first, and
  pays the rest as usual. It skips this if more than twelve filled bags are of the recipe's kinds.
- If there's no way to pay, `missing` goes by the part payment that pays most of the recipe's first kind,
  then most of its second, and so on. It names the first kind that this leaves short, and by how many.
  A kind that's listed twice counts at its first place.
- A recipe may have no ingredients, and may list a kind twice. Its product can't be one of the
  ingredients that pay for it.
- Handing over is refused first for `different_kinds`, then for the giver's id, then for the count, and
  then for what's wrong in the receiver. Kinds are compared as the game gave them, so `##/#` differs
  from `##/#.`.
- A bag's contents keep their counts, positions and turns, and aren't unpacked or merged on the way.
  For a transfer, `too_heavy` names the innermost bag that the bag and all its contents would overload.
- What arrives gets the receiver's next ids: a bag, and then what's directly in it, oldest first, with
  each inner bag followed at once by its own contents. The giver's moves remove them in the opposite
  order. A refusal uses up no ids.
- A pour follows the rules of a merge, but its two ids may be equal, since each inventory has its own.
- A send hands over the largest count that a pickup would accept, to where that pickup would put them.
  If none fit, it's refused as a pickup of one would be. A bag weighs as much as it does with its contents.
- A stack that's sent is one move for the giver, however many of the receiver's stacks it goes into.
- `send_all` is a series of sends, oldest first, so a later item may go into a bag that has just arrived.
  It passes over those that are refused. If all are, it's refused for the oldest one's reason, but an
  empty bag succeeds with no moves.
- A new backpack that can't hold what I carry, where it lies, is refused. So a strength potion can't wear
  off while I carry more than my usual limit: the game has to make me drop something, or try again later.
- A new backpack is refused for the first of these, whichever items are at fault: `not_accepted` if it
  doesn't take something that's directly in it, `out_of_bounds` if something would stick out, and
  `too_heavy` for the backpack if its load is over the new limit. A load that's exactly the limit is fine.
- Nothing is moved to fit a smaller backpack, even if there's room. The game can move or tidy first.
