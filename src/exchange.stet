// Handing items over from one inventory to another.
//
// Each action first puts the item itself in the receiver. `complete` then brings anything that's
// inside it, and takes it all from the giver.

part exchange_proofs

import ./catalog { KindId }
import ./changes { has_grown }
import ./contents { Finder }
import ./grid { ItemId, Spot }
import ./ledger {
  are_numbered_from, arrivals_last, bring_all_contents, given_by, has_arrived, has_given,
  has_received, is_one_pour, match_in_kind, only_gives, only_gives_from, received_by,
  the_rest_is_untouched, total_handed_over,
}
import ./nesting { Item, no_bag_is_inside_itself }
import ./openings { Cargo }
import ./outcome { Handover, Refusal }
import ./pickup { Series, Share, are_shared_out, hopeless, only_tops_up, share_of, stow }
import ./stacks { count_to_merge }
import ./stash { Stash }

// The two inventories after an action, and what passed between them.
pub data Exchange { giver: Stash, receiver: Stash, handovers: List<Handover> }

// Whether nothing was made or lost since the two were `giver` and `receiver`.
spec fn Exchange.conserves(self, giver: Stash, receiver: Stash) -> Bool {
  every kind: KindId {
    @giver.total(kind) + @receiver.total(kind) == giver.total(kind) + receiver.total(kind)
  }
}

// Whether the handovers are exactly what has happened since then.
spec fn Exchange.is_accounted_for(self, giver: Stash, receiver: Stash) -> Bool {
  has_given(giver, @giver, @handovers)
    and has_received(receiver, @receiver, @handovers)
    and match_in_kind(@handovers, giver, @receiver)
}

spec fn Exchange.is_fair(self, giver: Stash, receiver: Stash) -> Bool {
  @giver.continues(giver)
    and @receiver.continues(receiver)
    and @conserves(giver, receiver)
    and @is_accounted_for(giver, receiver)
    and bring_all_contents(@handovers, giver, @receiver)
}

pub fn transfer(
  take giver: Stash,
  take receiver: Stash,
  id: ItemId,
  count: Int,
  to: Spot,
) -> Exchange fails Refusal {
  claim if succeeds { result.is_fair(old giver, old receiver) }
  claim if succeeds { only_gives(old giver, result.giver, id) }
  spec new_id = (old receiver).nesting.next_id
  claim if succeeds {
    (old giver).get(id) is some(was)
      and has_grown(was, result.giver.get(id), -count)
      and result.receiver.get(new_id) == Item { id: new_id, kind: was.kind, count, spot: to }
      and result.handovers.first()?.giver_id == id
  }

  claim if succeeds { are_numbered_from(result.handovers, new_id) }

  check_kinds(giver, receiver)
  item = giver.item(id)
  if not 1 <= count <= item.count { fail :bad_count }

  // A bag's contents arrive one by one, so the first limit that they break may not be the
  // innermost.
  innermost = receiver.nesting.first_overloaded(to.bag, count * giver.nesting.weight_of_one(id))
  shares = [Share { id: receiver.nesting.next_id, count }]
  before: ProofOnly<Stash> = proof_only(receiver)
  var finder = Finder.new()
  complete(
    giver,
    receiver.added(item.kind, count, to),
    before,
    id,
    count,
    shares,
    edit finder,
  ) catch :too_heavy(bag) {
    fail :too_heavy(innermost else bag)
  }
}

pub fn pour(take giver: Stash, take receiver: Stash, from: ItemId, into: ItemId) -> Exchange
    fails Refusal {
  claim if succeeds { result.is_fair(old giver, old receiver) }
  claim if succeeds { only_gives(old giver, result.giver, from) }
  claim if succeeds {
    is_one_pour(result.handovers, old giver, from, old receiver, into)
  }

  check_kinds(giver, receiver)
  source = giver.item(from)
  target = receiver.item(into)
  count = count_to_merge(receiver, source, target)
  shares = [Share { id: into, count }]
  var finder = Finder.new()
  topped_up = receiver.increased(into, count)
  complete(giver, topped_up, proof_only(old receiver), from, count, shares, edit finder)
}

pub fn send(take giver: Stash, take receiver: Stash, id: ItemId) -> Exchange fails Refusal {
  claim if succeeds { result.is_fair(old giver, old receiver) }
  claim if succeeds { only_gives(old giver, result.giver, id) }
  claim if succeeds { result.handovers.first()?.giver_id == id }

  check_kinds(giver, receiver)
  cargo = cargo_of(giver, id)
  if hopeless_for_one(receiver, cargo) is some(refusal) { fail refusal }

  (stowed, haul) = stow(receiver, cargo)
  if haul.left == cargo.count { fail haul.reason }

  var finder = Finder.new()
  count = cargo.count - haul.left
  complete(giver, stowed, proof_only(old receiver), id, count, haul.shares, edit finder)
}

pub fn send_all(take giver: Stash, take receiver: Stash, bag: ItemId) -> Exchange fails Refusal {
  claim if succeeds { result.is_fair(old giver, old receiver) }
  claim if succeeds { only_gives_from(old giver, result.giver, bag) }

  check_kinds(giver, receiver)
  if giver.nesting.bag(bag) is none { fail :not_a_bag(bag) }

  items = giver.nesting.contents(bag)
  oldest = items.first() else return Exchange { giver, receiver, handovers: [] }

  var series = Series.new(receiver), finder = Finder.new()
  var done = Exchange { giver, receiver, handovers: [] }, first_reason = Refusal.no_room
  for item in items {
    invariant done.is_fair(old giver, old receiver) and only_gives_from(old giver, done.giver, bag)
    invariant finder.covers(done.giver.nesting)

    spec before = done
    (sent, reason) =
      send_what_fits(take done.giver, take done.receiver, item.id, edit series, edit finder)
    spec step = sent
    done = Exchange {
      giver: take sent.giver,
      receiver: take sent.receiver,
      handovers: take done.handovers + sent.handovers,
    }

    proof fair_in_turn(old giver, old receiver, before, step, done, item)
    if item.id == oldest.id { first_reason = reason }
  }

  if not done.handovers.is_empty() { return done }

  // Nothing has changed, so this is what a send of the oldest item would say.
  fail hopeless_for_one(done.receiver, cargo_of(done.giver, oldest.id)) else first_reason
}

// Also returns the reason why any stayed behind. It doesn't fail if they all did, so a caller can
// carry on without having kept copies of the inventories.
fn send_what_fits(
  take giver: Stash,
  take receiver: Stash,
  id: ItemId,
  edit series: Series,
  edit finder: Finder,
) -> (Exchange, Refusal) fails Refusal {
  proved require giver.catalog.kinds == receiver.catalog.kinds and finder.covers(giver.nesting)
  claim if succeeds { finder.covers(result.0.giver.nesting) }
  claim if succeeds { result.0.is_fair(old giver, old receiver) }
  claim if succeeds { only_gives(old giver, result.0.giver, id) }

  cargo = cargo_of(giver, id)
  (stowed, haul) = series.stow(receiver, cargo)
  count = cargo.count - haul.left
  if count == 0 {
    return (Exchange { giver, receiver: stowed, handovers: [] }, haul.reason)
  }

  sent = complete(giver, stowed, proof_only(old receiver), id, count, haul.shares, edit finder)
  (sent, haul.reason)
}

fn cargo_of(giver: Stash, id: ItemId) -> Cargo fails Refusal {
  item = giver.item(id)
  Cargo { kind: item.kind, weight: giver.nesting.weight_of_one(id), count: item.count }
}

// A send needs room for just one, so it's refused as a pickup of one would be.
fn hopeless_for_one(receiver: Stash, cargo: Cargo) -> Refusal? {
  require receiver.catalog.has(cargo.kind)

  hopeless(receiver, Cargo { ..cargo, count: 1 })
}

fn check_kinds(giver: Stash, receiver: Stash) fails Refusal {
  if giver.catalog.kinds != receiver.catalog.kinds { fail :different_kinds }
}

// Finishes handing over `count` of an item, which the receiver has taken in `shares` since
// `before`.
fn complete(
  take giver: Stash,
  take receiver: Stash,
  before: ProofOnly<Stash>,
  id: ItemId,
  count: Int,
  shares: [Share],
  edit finder: Finder,
) -> Exchange fails Refusal {
  proved require receiver.continues(before) and finder.covers(giver.nesting)
  proved require giver.kind_of(id) is some(kind)
    and receiver.nesting.has_gained(count, kind, before.nesting)
    and only_tops_up(before, receiver, kind)
    and are_shared_out(before, receiver, shares, kind, count)
  claim if succeeds {
    result.is_fair(old giver, before) and finder.covers(result.giver.nesting)
  }

  claim if succeeds { only_gives(old giver, result.giver, id) }
  claim if succeeds { has_grown((old giver).get(id), result.giver.get(id), -count) }
  claim if succeeds {
    result.handovers.size >= shares.size
      and (every at, share in shares {
        result.handovers[at] == Handover { giver_id: id, receiver_id: share.id, count: share.count }
      })
      and are_numbered_from(result.handovers[shares.size..], (old receiver).nesting.next_id)
  }

  claim if succeeds and (old giver).nesting.bag(id) is none { result.handovers.size == shares.size }

  outer = as_handovers(shares, id)
  prove has_received(before, receiver, outer) and match_in_kind(outer, giver, receiver)

  (filled, inner) = copy_contents(giver, receiver, outer, edit finder)
  emptied = take_out(giver, inner).reduced(id, count)
  spec handovers = outer + inner
  prove every each: ItemId {
    given_by(handovers, each) == given_by(inner, each) + if each == id { count } else { 0 }
  }

  prove every each: ItemId {
    received_by(handovers, each) == received_by(outer, each) + received_by(inner, each)
  }

  prove has_given(old giver, emptied, handovers)
  prove has_received(before, filled, handovers)
  prove match_in_kind(outer, old giver, filled)
  prove match_in_kind(handovers, old giver, filled)
  prove every each in inner { each.count <= given_by(inner, each.giver_id) }
  prove every each in inner { each.giver_id != id }
  proof contents_leave_with_their_bag(old giver, emptied, id, outer, inner)
  Exchange { giver: emptied, receiver: filled, handovers: outer + inner }
}

fn as_handovers(shares: [Share], giver_id: ItemId) -> List<Handover> {
  claim every id: ItemId { received_by(result, id) == share_of(shares, id) }
  claim every id: ItemId {
    given_by(result, id) == if id == giver_id { shares.sum(share => share.count) } else { 0 }
  }

  shares.map(share => Handover { giver_id, receiver_id: share.id, count: share.count })
}

// One of the giver's items, and the receiver's bag that it's to go in.
data Parcel { item: Item, bag: ItemId }

// Gives the receiver all that's inside the items that have arrived, at any depth. It doesn't
// recurse, since deeply nested bags would overflow the game's stack.
fn copy_contents(
  giver: Stash,
  take receiver: Stash,
  arrived: [Handover],
  edit finder: Finder,
) -> (Stash, List<Handover>) fails Refusal {
  proved require finder.covers(giver.nesting)
  proved require every each in arrived { giver.get(each.giver_id) is not none }
  claim finder.covers(giver.nesting)
  claim if succeeds { has_copies(old receiver, result.0, result.1, giver) }
  claim if succeeds { are_carried_whole(result.1, giver, arrived + result.1) }
  claim if succeeds { bring_all_contents(arrived + result.1, giver, result.0) }
  claim if succeeds { are_numbered_from(result.1, (old receiver).nesting.next_id) }
  spec has_no_bag = every each in arrived { giver.nesting.bag(each.giver_id) is none }
  claim if succeeds and has_no_bag { result.1.is_empty() }

  var waiting = List<Parcel>(), handovers = List<Handover>()
  for at, handover in arrived {
    invariant finder.covers(giver.nesting)
    invariant every parcel in waiting { is_carried(parcel.item, giver, arrived) }
    invariant none_is_forgotten(arrived[..at], waiting, giver, receiver)

    queue_contents(edit waiting, giver, handover, edit finder)
  }

  while waiting.pop() is some(Parcel { item, bag }) {
    invariant finder.covers(giver.nesting)
    invariant has_copies(old receiver, receiver, handovers, giver)
    invariant every parcel in waiting { is_carried(parcel.item, giver, arrived + handovers) }
    invariant are_carried_whole(handovers, giver, arrived + handovers)
    invariant none_is_forgotten(arrived + handovers, waiting, giver, receiver)
    invariant are_numbered_from(handovers, (old receiver).nesting.next_id)
    invariant receiver.nesting.next_id == (old receiver).nesting.next_id + handovers.size
    invariant if has_no_bag { waiting.is_empty() and handovers.is_empty() }

    spec before = receiver
    handover = Handover {
      giver_id: item.id,
      receiver_id: receiver.nesting.next_id,
      count: item.count,
    }

    receiver = receiver.added(item.kind, item.count, Spot { ..item.spot, bag })
    proof arrivals_last(arrived + handovers, [handover], before, receiver)
    handovers.push(handover)
    prove has_arrived(item, bag, arrived + handovers, receiver)
    queue_contents(edit waiting, giver, handover, edit finder)
  }

  (receiver, handovers)
}

// Pushes what's directly in an item that has arrived, so that the oldest is popped first.
fn queue_contents(
  edit waiting: List<Parcel>,
  giver: Stash,
  arrived: Handover,
  edit finder: Finder,
) {
  proved require finder.covers(giver.nesting) and giver.get(arrived.giver_id) is not none
  claim finder.covers(giver.nesting)
  claim every parcel: Parcel {
    waiting.has(parcel)
      == ((old waiting).has(parcel)
        or (giver.get(parcel.item.id) == parcel.item
          and parcel.item.spot.bag == arrived.giver_id
          and parcel.bag == arrived.receiver_id))
  }

  items = finder.contents(giver.nesting, arrived.giver_id).reversed()
  waiting.append(items.map(item => Parcel { item, bag: arrived.receiver_id }))
}

// Takes what was handed over from the giver. Going backward empties each bag before it's removed.
fn take_out(take giver: Stash, handovers: [Handover]) -> Stash fails Refusal {
  claim if succeeds {
    result.continues(old giver) and has_given(old giver, result, handovers)
  }

  claim if succeeds {
    every kind: KindId {
      result.total(kind) == (old giver).total(kind) - total_handed_over(handovers, old giver, kind)
    }
  }

  for at, handover in reverse handovers {
    invariant giver.continues(old giver) and has_given(old giver, giver, handovers[at..])
    invariant every kind: KindId {
      giver.total(kind)
        == (old giver).total(kind) - total_handed_over(handovers[at..], old giver, kind)
    }

    prove giver.get(handover.giver_id) is none
      or giver.kind_of(handover.giver_id) == (old giver).kind_of(handover.giver_id)
    giver = giver.reduced(handover.giver_id, handover.count)
  }

  giver
}
