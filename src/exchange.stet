// Handing items over from one inventory to another.
//
// Each action first puts the item itself in the receiver. `complete` then brings anything that's
// inside it, and takes it all from the giver.

import ./catalog { KindId }
import ./changes { has_grown }
import ./grid { ItemId, Spot }
import ./ledger { given_by, has_given, has_received, match_in_kind, received_by, total_in }
import ./nesting { Item }
import ./outcome { Handover, Refusal }
import ./pickup { Bookmarks, Share, are_shared_out, only_tops_up, share_of, stow }
import ./stacks { count_to_merge }
import ./stash { Stash }

// The two inventories after an action, and what passed between them.
pub data Exchange { giver: Stash, receiver: Stash, handovers: List<Handover> }

// Whether nothing was made or lost since the two were `giver` and `receiver`.
pub spec fn Exchange.conserves(self, giver: Stash, receiver: Stash) -> Bool {
  every kind: KindId {
    @giver.total(kind) + @receiver.total(kind) == giver.total(kind) + receiver.total(kind)
  }
}

// Whether the handovers are exactly what has happened since then.
pub spec fn Exchange.is_accounted_for(self, giver: Stash, receiver: Stash) -> Bool {
  has_given(giver, @giver, @handovers)
    and has_received(receiver, @receiver, @handovers)
    and match_in_kind(@handovers, giver, @receiver)
}

spec fn Exchange.is_fair(self, giver: Stash, receiver: Stash) -> Bool {
  @giver.continues(giver)
    and @receiver.continues(receiver)
    and @conserves(giver, receiver)
    and @is_accounted_for(giver, receiver)
}

pub fn transfer(
  take giver: Stash,
  take receiver: Stash,
  id: ItemId,
  count: Int,
  to: Spot,
) -> Exchange fails Refusal {
  claim if succeeds { result.is_fair(old giver, old receiver) }

  check_kinds(giver, receiver)
  item = giver.item(id)
  if not 1 <= count <= item.count { fail :bad_count }

  // A bag's contents arrive one by one, so the first limit that they break may not be the
  // innermost.
  innermost = receiver.nesting.first_overloaded(to.bag, count * giver.nesting.weight_of_one(id))
  share = Share { id: receiver.nesting.next_id, count }
  complete(giver, receiver.added(item.kind, count, to), proof_only(old receiver), id, count, [
    share,
  ]) catch :too_heavy(bag) {
    fail :too_heavy(innermost else bag)
  }
}

pub fn pour(take giver: Stash, take receiver: Stash, from: ItemId, into: ItemId) -> Exchange
    fails Refusal {
  claim if succeeds { result.is_fair(old giver, old receiver) }

  check_kinds(giver, receiver)
  source = giver.item(from)
  target = receiver.item(into)
  count = count_to_merge(receiver, source, target)
  complete(giver, receiver.increased(into, count), proof_only(old receiver), from, count, [
    Share { id: into, count },
  ])
}

pub fn send(take giver: Stash, take receiver: Stash, id: ItemId) -> Exchange fails Refusal {
  claim if succeeds { result.is_fair(old giver, old receiver) }

  check_kinds(giver, receiver)
  var bookmarks: Bookmarks = Map()
  (sent, reason) = send_what_fits(giver, receiver, edit bookmarks, id)
  if sent.handovers.is_empty() { fail reason }
  sent
}

pub fn send_all(take giver: Stash, take receiver: Stash, bag: ItemId) -> Exchange fails Refusal {
  claim if succeeds { result.is_fair(old giver, old receiver) }

  check_kinds(giver, receiver)
  if giver.nesting.bag(bag) is none { fail :not_a_bag(bag) }

  items = giver.nesting.contents(bag)
  var done = Exchange { giver, receiver, handovers: [] }
  var bookmarks: Bookmarks = Map(), oldest_reason: Refusal? = none
  for item in items {
    invariant done.is_fair(old giver, old receiver)

    spec before = done
    (sent, reason) = send_what_fits(take done.giver, take done.receiver, edit bookmarks, item.id)
    spec step = sent
    done = Exchange {
      giver: take sent.giver,
      receiver: take sent.receiver,
      handovers: take done.handovers + sent.handovers,
    }

    proof fair_in_turn(old giver, old receiver, before, step, done)
    if oldest_reason is none { oldest_reason = reason }
  }

  if done.handovers.is_empty() and oldest_reason is some(reason) { fail reason }
  done
}

spec fn Exchange.joins(self, first: Exchange, second: Exchange) -> Bool {
  identical(@giver, second.giver)
    and identical(@receiver, second.receiver)
    and @handovers == first.handovers + second.handovers
}

proof fn fair_in_turn(
  giver: Stash,
  receiver: Stash,
  first: Exchange,
  second: Exchange,
  both: Exchange,
) {
  require first.is_fair(giver, receiver) and second.is_fair(first.giver, first.receiver)
  require both.joins(first, second)
  claim both.is_fair(giver, receiver)

  prove every id: ItemId {
    given_by(both.handovers, id) == given_by(first.handovers, id) + given_by(second.handovers, id)
  }

  prove every id: ItemId {
    received_by(both.handovers, id)
      == received_by(first.handovers, id) + received_by(second.handovers, id)
  }

  prove has_given(giver, both.giver, both.handovers)
  prove has_received(receiver, both.receiver, both.handovers)
  prove match_in_kind(first.handovers, giver, both.receiver)
  prove match_in_kind(second.handovers, giver, both.receiver)
}

// Also returns the reason why any stayed behind. It doesn't fail if they all did, so a caller can
// carry on without having kept copies of the inventories.
fn send_what_fits(
  take giver: Stash,
  take receiver: Stash,
  edit bookmarks: Bookmarks,
  id: ItemId,
) -> (Exchange, Refusal) fails Refusal {
  proved require giver.catalog.kinds == receiver.catalog.kinds
  claim if succeeds { result.0.is_fair(old giver, old receiver) }

  item = giver.item(id)
  weight = giver.nesting.weight_of_one(id)
  (stowed, haul) = stow(receiver, edit bookmarks, item.kind, weight, item.count, needed: 1)
  if haul.left == item.count {
    return (Exchange { giver, receiver: stowed, handovers: [] }, haul.reason)
  }

  (
    complete(giver, stowed, proof_only(old receiver), id, item.count - haul.left, haul.shares),
    haul.reason,
  )
}

fn check_kinds(giver: Stash, receiver: Stash) fails Refusal {
  if giver.catalog.kinds != receiver.catalog.kinds { fail :different_kinds }
}

// Finishes handing over `count` of an item, which the receiver has taken in `shares` since
// `before`.
fn complete(
  take giver: Stash,
  take receiver: Stash,
  before: ProofOnly<Stash>,
  id: ItemId,
  count: Int,
  shares: [Share],
) -> Exchange fails Refusal {
  proved require receiver.continues(before)
  proved require giver.kind_of(id) is some(kind)
    and receiver.nesting.has_gained(count, kind, before.nesting)
    and only_tops_up(before, receiver, kind)
    and are_shared_out(before, receiver, shares, kind, count)
  claim if succeeds { result.is_fair(old giver, before) }

  outer = as_handovers(shares, id)
  prove has_received(before, receiver, outer) and match_in_kind(outer, giver, receiver)

  (filled, inner) = copy_contents(giver, receiver, outer)
  emptied = take_out(giver, inner).reduced(id, count)
  spec handovers = outer + inner
  prove every each: ItemId {
    given_by(handovers, each) == given_by(inner, each) + if each == id { count } else { 0 }
  }

  prove every each: ItemId {
    received_by(handovers, each) == received_by(outer, each) + received_by(inner, each)
  }

  prove has_given(old giver, emptied, handovers)
  prove has_received(before, filled, handovers)
  prove match_in_kind(outer, old giver, filled)
  prove match_in_kind(handovers, old giver, filled)
  Exchange { giver: emptied, receiver: filled, handovers: outer + inner }
}

fn as_handovers(shares: [Share], giver_id: ItemId) -> List<Handover> {
  claim every id: ItemId { received_by(result, id) == share_of(shares, id) }
  claim every id: ItemId {
    given_by(result, id) == if id == giver_id { shares.sum(share => share.count) } else { 0 }
  }

  shares.map(share => Handover { giver_id, receiver_id: share.id, count: share.count })
}

// One of the giver's items, and the receiver's bag that it's to go in.
data Parcel { item: Item, bag: ItemId }

// Gives the receiver all that's inside the items that have arrived, at any depth. It doesn't
// recurse, since deeply nested bags would overflow the game's stack.
fn copy_contents(giver: Stash, take receiver: Stash, arrived: [Handover]) -> (Stash, List<Handover>)
    fails Refusal {
  claim if succeeds { has_copies(old receiver, result.0, result.1, giver) }

  var waiting = List<Parcel>(), handovers = List<Handover>()
  for handover in arrived {
    invariant every parcel in waiting { giver.get(parcel.item.id) == parcel.item }

    queue_contents(edit waiting, giver, handover)
  }

  while waiting.pop() is some(Parcel { item, bag }) {
    invariant every parcel in waiting { giver.get(parcel.item.id) == parcel.item }
    invariant has_copies(old receiver, receiver, handovers, giver)

    handover = Handover {
      giver_id: item.id,
      receiver_id: receiver.nesting.next_id,
      count: item.count,
    }

    receiver = receiver.added(item.kind, item.count, Spot { ..item.spot, bag })
    handovers.push(handover)
    queue_contents(edit waiting, giver, handover)
  }

  (receiver, handovers)
}

spec fn has_copies(before: Stash, after: Stash, handovers: [Handover], giver: Stash) -> Bool {
  after.continues(before)
    and has_received(before, after, handovers)
    and match_in_kind(handovers, giver, after)
    and every kind: KindId {
      after.total(kind) == before.total(kind) + total_in(handovers, giver, kind)
    }
}

// Pushes what's directly in an item that has arrived, so that the oldest is popped first.
fn queue_contents(edit waiting: List<Parcel>, giver: Stash, arrived: Handover) {
  for item in reverse giver.nesting.contents(arrived.giver_id) {
    waiting.push(Parcel { item, bag: arrived.receiver_id })
  }
}

// Takes what was handed over from the giver. Going backward empties each bag before it's removed.
fn take_out(take giver: Stash, handovers: [Handover]) -> Stash fails Refusal {
  claim if succeeds {
    result.continues(old giver) and has_given(old giver, result, handovers)
  }

  claim if succeeds {
    every kind: KindId {
      result.total(kind) == (old giver).total(kind) - total_in(handovers, old giver, kind)
    }
  }

  for at, handover in reverse handovers {
    invariant giver.continues(old giver) and has_given(old giver, giver, handovers[at..])
    invariant every kind: KindId {
      giver.total(kind) == (old giver).total(kind) - total_in(handovers[at..], old giver, kind)
    }

    prove giver.get(handover.giver_id) is none
      or giver.kind_of(handover.giver_id) == (old giver).kind_of(handover.giver_id)
    giver = giver.reduced(handover.giver_id, handover.count)
  }

  giver
}
