// A grid inventory for a game written in C.
//
// Each action returns the moves that it made, or the reason why it was refused.

// A panic would end the game's process, so every index and sum has to be proved safe.
must only panic explicitly

import ./src/catalog { BadKind, Bag, Catalog, Kind, KindId }
import ./src/changes { has_grown, has_moved, is_kept_to, is_topped_up }
import ./src/crafting { Recipe }
import ./src/exchange { Exchange }
import ./src/grid { ItemId, Spot, Square }
import ./src/ledger {
  are_numbered_from, bring_all_contents, has_given, has_received, is_one_pour, match_in_kind,
  only_gives, only_gives_from,
}
import ./src/nesting { Item, backpack_id, weight_in }
import ./src/outcome { Move, Receipt, Refusal }
import ./src/pickup
import ./src/screen { tell_the_story }
import ./src/shapes { clockwise }
import ./src/stacks
import ./src/stash { Stash, the_grid_matches_the_drawings }
import ./src/tidy

// The id of the outermost bag.
export const root: ItemId = backpack_id

// All that one player carries, or that a chest holds.
pub type Inventory { stash: Stash }
  // No move is left over, to be reported with the next action.
  claim @stash.is_between_actions()
  // The kinds never change, no id is used again, and only `set_backpack` changes the backpack.
  claim every pub method except [set_backpack] { @stash.follows(old @stash) }

// Makes an empty inventory, which keeps its own copy of the kinds. From then on, a kind is named by
// its position in `kinds`.
export fn Inventory.new(kinds: [Kind], backpack: Bag) -> Inventory fails BadKind {
  claim if succeeds {
    result.stash.catalog.kinds == kinds and result.stash.nesting.backpack == backpack
  }

  claim if succeeds {
    every id: ItemId { result.item(id) is none }
  }

  Inventory { stash: Stash.new(Catalog.new(kinds), backpack) }
}

// Returns the item that has this id, if there is one.
export fn Inventory.item(self, id: ItemId) -> Item? { @stash.nesting.item(id) }

// Returns the id of the item that covers a square, if any does.
export fn Inventory.item_at(self, bag: ItemId, x: Int, y: Int) -> ItemId? {
  claim every id: ItemId {
    (result == id) == @stash.is_drawn_on(id, Square { bag, x, y })
  } by {
    the_grid_matches_the_drawings(@stash, id, Square { bag, x, y })
  }

  @stash.grid.owners.get(Square { bag, x, y })
}

// Returns every item in every bag, oldest first.
export fn Inventory.items(self) -> List<Item> {
  claim every item in result { @item(item.id) == item }
  claim every id: ItemId {
    if @item(id) is some(item) { result.has(item) }
  }

  claim every at in 1..result.size { result[at - 1].id < result[at].id }

  @stash.nesting.items_where(_ => true)
}

// Returns how many of a kind the player owns, in all bags.
export fn Inventory.count_of(self, kind: KindId) -> Int {
  claim result == @owned(kind)

  @stash.nesting.count_of(kind)
}

spec fn Inventory.owned(self, kind: KindId) -> Int { @stash.total(kind) }

spec fn Inventory.has_gained(self, count: Int, kind: KindId, before: Inventory) -> Bool {
  every each: KindId {
    @owned(each) == before.owned(each) + if each == kind { count } else { 0 }
  }
}

spec fn Inventory.next_id(self) -> ItemId { @stash.nesting.next_id }

// Whether every item but these is just as it was, and no other has come or gone.
spec fn Inventory.differs_only_at(self, ids: [ItemId], before: Inventory) -> Bool {
  every id: ItemId { ids.has(id) or @item(id) == before.item(id) }
}

// Whether a game that showed `before`, and then followed the moves, would show exactly this.
spec fn Inventory.is_told_by(self, moves: [Move], before: Inventory) -> Bool {
  tell_the_story(moves, before.stash.nesting.entries, @stash.nesting.entries)
}

// Returns the weight of all that's in a bag, at any depth, or none if the id isn't a bag's.
export fn Inventory.load(self, bag: ItemId) -> u32? {
  claim (result is none) == (@stash.nesting.bag(bag) is none)
  claim if result is some(load) { load == weight_in(@stash.nesting.entries, bag) }

  @stash.nesting.load(bag)
}

// Puts a new stack, or a new empty bag, exactly at `spot`.
export fn Inventory.place(edit self, kind: KindId, count: Int, spot: Spot) -> List<Move>
    fails Refusal {
  claim if fails { identical(self, old self) } else { @is_told_by(result, old self) }
  claim if succeeds { @has_gained(count, kind, old self) }
  spec id = (old self).next_id()
  claim if succeeds {
    (old self).item(id) is none and @item(id) == Item { id, kind, count, spot }
  }

  claim @differs_only_at([id], old self)

  @stash.add_in_place(kind, count, spot)
  @stash.take_moves()
}

// Finds room for `count` of a kind, and takes all of them or none. It tops up matching stacks,
// oldest first, and then starts new ones: first in bags that are made for the kind, and then in the
// backpack and other bags that take anything.
export fn Inventory.pick_up(edit self, kind: KindId, count: Int) -> List<Move> fails Refusal {
  claim if fails { identical(self, old self) } else { @is_told_by(result, old self) }
  claim if succeeds { @has_gained(count, kind, old self) }
  claim every id: ItemId { is_topped_up((old self).item(id), @item(id), kind) }

  @keep(pickup.pick_up(@stash, kind, count))
}

// Moves an item to any spot in any bag, and turns it as the spot says.
export fn Inventory.move(edit self, id: ItemId, to: Spot) -> List<Move> fails Refusal {
  claim if fails { identical(self, old self) } else { @is_told_by(result, old self) }
  claim every kind: KindId { @owned(kind) == (old self).owned(kind) }
  claim if succeeds { has_moved((old self).item(id), @item(id), to) }
  claim @differs_only_at([id], old self)
  spec preview = (old self).check_move(id, to)
  claim if fails reason { preview == reason } else { preview is none }

  @keep(@stash.moved(id, to))
}

// Gives an item a quarter turn clockwise. The top left of the box around it stays where it is.
export fn Inventory.rotate(edit self, id: ItemId) -> List<Move> fails Refusal {
  claim if fails { identical(self, old self) } else { @is_told_by(result, old self) }
  claim every kind: KindId { @owned(kind) == (old self).owned(kind) }
  claim if succeeds {
    (old self).item(id) is some(was)
      and has_moved(was, @item(id), Spot { ..was.spot, turn: clockwise(was.spot.turn) })
  }

  claim @differs_only_at([id], old self)

  spot = @stash.item(id).spot
  @move(id, Spot { ..spot, turn: clockwise(spot.turn) })
}

// Returns the reason why `move` would be refused, or none if it would succeed. This changes
// nothing, so a game can ask while the player is still dragging.
export fn Inventory.check_move(self, id: ItemId, to: Spot) -> Refusal? {
  _ = @stash.moved(id, to) catch refusal { return refusal }
  none
}

// Takes `count` from a stack to start a new one at `to`. At least one has to stay behind.
export fn Inventory.split(edit self, id: ItemId, count: Int, to: Spot) -> List<Move> fails Refusal {
  claim if fails { identical(self, old self) } else { @is_told_by(result, old self) }
  claim every kind: KindId { @owned(kind) == (old self).owned(kind) }
  spec new_id = (old self).next_id()
  claim if succeeds {
    (old self).item(id) is some(was)
      and 1 <= count < was.count
      and has_grown(was, @item(id), -count)
      and @item(new_id) == Item { id: new_id, kind: was.kind, count, spot: to }
  }

  claim (old self).item(new_id) is none and @differs_only_at([id, new_id], old self)

  @keep(stacks.split(@stash, id, count, to))
}

// Moves as many as the stack `into` has room for from the stack `from`, which is removed if that
// leaves none.
export fn Inventory.merge(edit self, from: ItemId, into: ItemId) -> List<Move> fails Refusal {
  claim if fails { identical(self, old self) } else { @is_told_by(result, old self) }
  claim every kind: KindId { @owned(kind) == (old self).owned(kind) }
  spec poured = stacks.pourable(old @stash, from, into)
  claim if succeeds {
    poured >= 1
      and has_grown((old self).item(from), @item(from), -poured)
      and has_grown((old self).item(into), @item(into), poured)
  }

  claim @differs_only_at([from, into], old self)

  @keep(stacks.merge(@stash, from, into))
}

// Merges the stacks in one bag, and packs its items from the top left, largest first. If they don't
// all fit that way, they stay where the player put them. Nothing enters or leaves the bag.
export fn Inventory.tidy(edit self, bag: ItemId) -> List<Move> fails Refusal {
  claim if fails { identical(self, old self) } else { @is_told_by(result, old self) }
  claim every kind: KindId { @owned(kind) == (old self).owned(kind) }
  claim every id: ItemId { is_kept_to((old self).item(id), @item(id), bag) }
  claim if succeeds { tidy.is_merged(@stash, bag) }

  @keep(tidy.tidy(@stash, bag))
}

// Takes `count` from a stack for good, as when they're used, sold or dropped. A bag has to be
// empty.
export fn Inventory.remove(edit self, id: ItemId, count: Int) -> List<Move> fails Refusal {
  claim if fails { identical(self, old self) } else { @is_told_by(result, old self) }
  claim if succeeds {
    (old self).item(id) is some(was) and @has_gained(-count, was.kind, old self)
  }

  claim if succeeds {
    count >= 1 and has_grown((old self).item(id), @item(id), -count)
  }

  claim @differs_only_at([id], old self)

  @keep(@stash.reduced(id, count))
}

// Uses up the recipe's ingredients, from any bags, and then finds room for its product as `pick_up`
// does. The product may use the space and weight that they freed. If it can't be placed, every
// ingredient stays where it was.
export fn Inventory.craft(edit self, recipe: Recipe) -> List<Move> fails Refusal {
  claim if fails { identical(self, old self) } else { @is_told_by(result, old self) }
  claim if succeeds {
    every kind: KindId {
      @owned(kind) == (old self).owned(kind) - recipe.uses_up(kind) + recipe.makes(kind)
    }
  }

  // The totals alone would let a product pay for itself, if it's also an ingredient.
  claim if succeeds {
    every kind: KindId { (old self).owned(kind) >= recipe.uses_up(kind) }
  }

  claim every id: ItemId { recipe.allows((old self).item(id), @item(id)) }
  spec preview = (old self).check_craft(recipe)
  claim if fails reason { preview == reason } else { preview is none }

  @keep(crafting.craft(@stash, recipe))
}

// Returns the reason why `craft` would be refused, or none if it would succeed. This changes
// nothing.
export fn Inventory.check_craft(self, recipe: Recipe) -> Refusal? {
  _ = crafting.craft(@stash, recipe) catch refusal { return refusal }
  none
}

// Gives the inventory another backpack, and leaves every item just as it is, so there are no moves.
// It's refused if the new one can't hold them like that: as `not_accepted` for its tags, or else
// `out_of_bounds` for its size, or else `too_heavy` for its limit.
export fn Inventory.set_backpack(edit self, backpack: Bag) -> List<Move> fails Refusal {
  claim if fails { identical(self, old self) } else { result.is_empty() }
  claim if succeeds { @stash.nesting.backpack == backpack }
  claim every id: ItemId { @item(id) == (old self).item(id) }
  claim identical(@stash.catalog, old @stash.catalog) and @next_id() == (old self).next_id()

  // Nothing else is kept of either backpack, so later calls can't tell that there was a change.
  claim @stash.differs_only_in_backpack(old @stash)
  claim succeeds == (old @stash).would_suit(backpack)

  // A player is never refused the backpack that they have, or a better one.
  claim if is_at_least(backpack, old @stash.nesting.backpack) { succeeds }

  @keep(@stash.with_backpack(backpack))
}

// Whether a bag is as large and as strong as another, and has the same tags or takes anything.
spec fn is_at_least(bag: Bag, other: Bag) -> Bool {
  bag.width >= other.width
    and bag.height >= other.height
    and bag.weight_limit >= other.weight_limit
    and (bag.only_tags == 0 or bag.only_tags == other.only_tags)
}

// What holds after every call that hands over. Nothing is made or lost, the receipt is exactly what
// happened to the two inventories, and each bag has brought its contents. The receiver keeps its
// kinds and its backpack, and uses no id again.
spec fn is_fair_handover(
  receipt: Receipt,
  giver_before: Inventory,
  giver: Inventory,
  receiver_before: Inventory,
  receiver: Inventory,
) -> Bool {
  is_conserved = every kind: KindId {
    giver.owned(kind) + receiver.owned(kind)
      == giver_before.owned(kind) + receiver_before.owned(kind)
  }

  is_conserved
    and giver.is_told_by(receipt.giver_moves, giver_before)
    and receiver.is_told_by(receipt.receiver_moves, receiver_before)
    and has_given(giver_before.stash, giver.stash, receipt.handovers)
    and has_received(receiver_before.stash, receiver.stash, receipt.handovers)
    and match_in_kind(receipt.handovers, giver_before.stash, receiver.stash)
    and bring_all_contents(receipt.handovers, giver_before.stash, receiver.stash)
    and receiver.stash.follows(receiver_before.stash)
}

// Hands `count` of an item over to another inventory, and puts them exactly at `to` there. A bag
// goes with everything in it. The giver and the receiver mustn't be the same inventory.
export fn Inventory.transfer(
  edit self,
  edit receiver: Inventory,
  id: ItemId,
  count: Int,
  to: Spot,
) -> Receipt fails Refusal {
  claim if fails {
    identical(self, old self) and identical(receiver, old receiver)
  } else {
    is_fair_handover(result, old self, self, old receiver, receiver)
  }

  claim only_gives(old @stash, @stash, id)
  spec new_id = (old receiver).next_id()
  claim if succeeds {
    (old self).item(id) is some(was)
      and has_grown(was, @item(id), -count)
      and receiver.item(new_id) == Item { id: new_id, kind: was.kind, count, spot: to }
      and result.handovers.first()?.giver_id == id
  }

  claim if succeeds { are_numbered_from(result.handovers, new_id) }
  spec preview = (old self).check_transfer(old receiver, id, count, to)
  claim if fails reason { preview == reason } else { preview is none }

  @keep_both(edit receiver, exchange.transfer(@stash, receiver.stash, id, count, to))
}

// Returns the reason why `transfer` would be refused, or none if it would succeed. This changes
// nothing.
export fn Inventory.check_transfer(
  self,
  receiver: Inventory,
  id: ItemId,
  count: Int,
  to: Spot,
) -> Refusal? {
  _ = exchange.transfer(@stash, receiver.stash, id, count, to) catch refusal { return refusal }
  none
}

// Hands over as many as the receiver's stack `into` has room for from the stack `from`, which is
// removed if that leaves none.
export fn Inventory.pour(edit self, edit receiver: Inventory, from: ItemId, into: ItemId) -> Receipt
    fails Refusal {
  claim if fails {
    identical(self, old self) and identical(receiver, old receiver)
  } else {
    is_fair_handover(result, old self, self, old receiver, receiver)
  }

  claim only_gives(old @stash, @stash, from)
  claim if succeeds {
    is_one_pour(result.handovers, old @stash, from, old receiver.stash, into)
  }

  @keep_both(edit receiver, exchange.pour(@stash, receiver.stash, from, into))
}

// Hands over as many of an item as the receiver's `pick_up` would accept, to where it would put
// them. The rest stay. If none fit, it's refused as a pickup of one would be. A bag weighs as much
// as it does with its contents.
export fn Inventory.send(edit self, edit receiver: Inventory, id: ItemId) -> Receipt fails Refusal {
  claim if fails {
    identical(self, old self) and identical(receiver, old receiver)
  } else {
    is_fair_handover(result, old self, self, old receiver, receiver)
  }

  claim only_gives(old @stash, @stash, id)
  claim if succeeds { result.handovers.first()?.giver_id == id }

  @keep_both(edit receiver, exchange.send(@stash, receiver.stash, id))
}

// Sends each item that's directly in a bag, oldest first, and passes over any that's refused. If
// they all are, so is the call, for the oldest one's reason. An empty bag succeeds with no moves.
export fn Inventory.send_all(edit self, edit receiver: Inventory, bag: ItemId) -> Receipt
    fails Refusal {
  claim if fails {
    identical(self, old self) and identical(receiver, old receiver)
  } else {
    is_fair_handover(result, old self, self, old receiver, receiver)
  }

  claim only_gives_from(old @stash, @stash, bag)

  @keep_both(edit receiver, exchange.send_all(@stash, receiver.stash, bag))
}

// An action is given a copy of the stash. This keeps the one that it returns, and so ends it.
fn Inventory.keep(edit self, take changed: Stash) -> List<Move> {
  @stash = changed
  @stash.take_moves()
}

fn Inventory.keep_both(edit self, edit receiver: Inventory, take done: Exchange) -> Receipt {
  Receipt {
    giver_moves: @keep(take done.giver),
    receiver_moves: receiver.keep(take done.receiver),
    handovers: take done.handovers,
  }
}
