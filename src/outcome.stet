// What an action tells the game: the moves that it made, or why it was refused.

import ./catalog { Amount, KindId }
import ./grid { ItemId, Spot }
import ./nesting { Item }

// One change to one item.
pub type Move =
  // A new stack or bag has appeared.
  | added(Item)
  // An item has moved or turned. A bag's contents go with it, and keep their spots inside it.
  // A tidy moves its items all at once, so one may be reported on squares that a later one leaves.
  | moved(Journey)
  // A stack has grown or shrunk.
  | recounted(Recount)
  // A stack or an empty bag is gone. This is how it was just before.
  | removed(Item)

pub data Journey { id: ItemId, from: Spot, to: Spot }
pub data Recount { id: ItemId, from: Int, to: Int }

// `count` went from one of the giver's items to one of the receiver's.
pub data Handover { giver_id: ItemId, receiver_id: ItemId, count: Int }

// What an action on two inventories did. The handovers are in order of arrival.
pub data Receipt { giver_moves: List<Move>, receiver_moves: List<Move>, handovers: List<Handover> }

// Why an action was refused. Nothing has changed.
pub type Refusal =
  // The game's list of kinds has no such position.
  | no_such_kind(KindId)
  // No item has this id.
  | no_such_item(ItemId)
  // No item has this id, or the item isn't a bag.
  | not_a_bag(ItemId)
  // The count is less than 1, or more than the stack has or can hold.
  | bad_count
  // The bag would end up inside itself.
  | inside_itself
  // The bag doesn't take that kind. For a pickup, no bag does. A new backpack doesn't take
  // something that's directly in the old one.
  | not_accepted
  // The item would stick out of the bag, or some item would stick out of a new backpack.
  | out_of_bounds
  // The item would overlap this one. If it would overlap stacks of its own kind, it's the smallest.
  | blocked(ItemId)
  // This bag would be over its weight limit. It may be one further out than the one that was named.
  | too_heavy(ItemId)
  // The bag can't be removed while it holds something.
  | not_empty
  // The two ids aren't different stacks of the same kind.
  | not_matching
  // The stack has no room for more.
  | stack_full
  // No bag that takes the kind has space for it.
  | no_room
  // The recipe needs this many more of a kind. A bag only counts if the recipe empties it.
  | missing(Amount)
  // The giver and the receiver weren't made with equal lists of kinds.
  | different_kinds
