// What a list of handovers says about two inventories, for claims to use.

import ./catalog { KindId }
import ./changes { count_in, is_depleted, is_replenished }
import ./grid { ItemId, Spot }
import ./nesting { Item, backpack_id }
import ./outcome { Handover }
import ./stash { Stash }

pub spec fn given_by(handovers: [Handover], id: ItemId) -> Int {
  handovers.sum(each => if each.giver_id == id { each.count } else { 0 })
}

pub spec fn received_by(handovers: [Handover], id: ItemId) -> Int {
  handovers.sum(each => if each.receiver_id == id { each.count } else { 0 })
}

// How many of a kind were handed over.
pub spec fn total_handed_over(handovers: [Handover], giver: Stash, kind: KindId) -> Int {
  handovers.sum(each => if giver.kind_of(each.giver_id) == kind { each.count } else { 0 })
}

// Whether each of the giver's items has lost just what the handovers say, and is otherwise as it
// was.
pub spec fn has_given(before: Stash, after: Stash, handovers: [Handover]) -> Bool {
  every id: ItemId {
    is_depleted(before.get(id), after.get(id))
      and count_in(after.get(id)) == count_in(before.get(id)) - given_by(handovers, id)
  }
}

// Whether each of the receiver's items has gained just what the handovers say, and is new or is
// otherwise as it was.
pub spec fn has_received(before: Stash, after: Stash, handovers: [Handover]) -> Bool {
  every id: ItemId {
    is_replenished(before.get(id), after.get(id))
      and count_in(after.get(id)) == count_in(before.get(id)) + received_by(handovers, id)
  }
}

// Whether each handover took at least one from an item that the giver had, to an item of the same
// kind that the receiver now has.
pub spec fn match_in_kind(handovers: [Handover], giver: Stash, receiver: Stash) -> Bool {
  every each in handovers {
    each.count >= 1
      and giver.kind_of(each.giver_id) is some(kind)
      and receiver.kind_of(each.receiver_id) == kind
  }
}

// Whether there's just one handover, of as much of `from` as `into` had room for.
pub spec fn is_one_pour(
  handovers: [Handover],
  giver: Stash,
  from: ItemId,
  receiver: Stash,
  into: ItemId,
) -> Bool {
  [poured] = handovers else return false
  target = receiver.get(into) else return false
  kind = receiver.catalog.kinds.get(target.kind) else return false
  poured.giver_id == from
    and poured.receiver_id == into
    and poured.count == min(count_in(giver.get(from)), kind.max_stack - target.count)
}

// Whether the receiver's ids count up from `first`.
pub spec fn are_numbered_from(handovers: [Handover], first: ItemId) -> Bool {
  every at, each in handovers { each.receiver_id == first + at }
}

// Whether each bag that was handed over brought all that the giver had in it. An inner bag is then
// among the handovers too, so this reaches every depth.
pub spec fn bring_all_contents(handovers: [Handover], giver: Stash, receiver: Stash) -> Bool {
  every bag in handovers, id: ItemId {
    if giver.get(id) is some(item) and item.spot.bag == bag.giver_id {
      has_arrived(item, bag.receiver_id, handovers, receiver)
    }
  }
}

// Whether all of an item was handed over in one piece, to the same position and turn in `bag`.
pub spec fn has_arrived(item: Item, bag: ItemId, handovers: [Handover], receiver: Stash) -> Bool {
  opaque

  any each in handovers {
    each.giver_id == item.id
      and each.count == item.count
      and receiver.get(each.receiver_id)?.spot == Spot { ..item.spot, bag }
  }
}

// Whether one of the giver's items is untouched, or else the bag that it was in has gone.
spec fn stays_with_its_bag(before: Stash, after: Stash, id: ItemId) -> Bool {
  after.get(id) == before.get(id)
    or (before.get(id) is some(was)
      and was.spot.bag != backpack_id
      and after.get(was.spot.bag) is none)
}

// Whether the giver has lost nothing but some of one item, and what was in a bag that has gone.
pub spec fn only_gives(before: Stash, after: Stash, id: ItemId) -> Bool {
  every other: ItemId { other == id or stays_with_its_bag(before, after, other) }
}

// The same, for all the items that are directly in one bag.
pub spec fn only_gives_from(before: Stash, after: Stash, bag: ItemId) -> Bool {
  every id: ItemId {
    before.get(id)?.spot.bag == bag or stays_with_its_bag(before, after, id)
  }
}

pub proof fn the_rest_is_untouched(before: Stash, after: Stash, id: ItemId, other: ItemId) {
  require only_gives(before, after, id)
  decreases before.nesting.rank(other)
  claim before.nesting.lies_in(other, id) or after.get(other) == before.get(other)

  if before.nesting.item(other) is some(item) {
    the_rest_is_untouched(before, after, id, item.spot.bag)
  }
}

// Whether every item is still where it was.
pub spec fn keeps_spots(before: Stash, after: Stash) -> Bool {
  every id: ItemId {
    if before.get(id) is some(was) { after.get(id)?.spot == was.spot }
  }
}

pub proof fn arrivals_last(first: [Handover], second: [Handover], before: Stash, after: Stash) {
  require keeps_spots(before, after)
  claim every item: Item, bag: ItemId {
    if has_arrived(item, bag, first, before) { has_arrived(item, bag, first + second, after) }
  }

  claim every item: Item, bag: ItemId {
    if has_arrived(item, bag, second, after) { has_arrived(item, bag, first + second, after) }
  }
}
