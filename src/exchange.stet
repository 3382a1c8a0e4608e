// Handing items over from one inventory to another.
//
// Each action first puts the item itself in the receiver. `complete` then brings anything that's
// inside it, and takes it all from the giver.

import ./grid { ItemId, Spot }
import ./nesting { Item }
import ./outcome { Handover, Refusal }
import ./pickup { Bookmarks, Share, stow }
import ./stacks { count_to_merge }
import ./stash { Stash }

// The two inventories after an action, and what passed between them.
pub data Exchange { giver: Stash, receiver: Stash, handovers: List<Handover> }

pub fn transfer(
  take giver: Stash,
  take receiver: Stash,
  id: ItemId,
  count: Int,
  to: Spot,
) -> Exchange fails Refusal {
  check_kinds(giver, receiver)
  item = giver.item(id)
  if not 1 <= count <= item.count { fail :bad_count }

  // A bag's contents arrive one by one, so the first limit that they break may not be the
  // innermost.
  innermost = receiver.nesting.first_overloaded(to.bag, count * giver.nesting.weight_of_one(id))
  share = Share { id: receiver.nesting.next_id, count }
  complete(giver, receiver.added(item.kind, count, to), id, count, [share]) catch :too_heavy(bag) {
    fail :too_heavy(innermost else bag)
  }
}

pub fn pour(take giver: Stash, take receiver: Stash, from: ItemId, into: ItemId) -> Exchange
    fails Refusal {
  check_kinds(giver, receiver)
  source = giver.item(from)
  target = receiver.item(into)
  count = count_to_merge(receiver, source, target)
  complete(giver, receiver.increased(into, count), from, count, [Share { id: into, count }])
}

pub fn send(take giver: Stash, take receiver: Stash, id: ItemId) -> Exchange fails Refusal {
  check_kinds(giver, receiver)
  var bookmarks: Bookmarks = Map()
  (sent, reason) = send_what_fits(giver, receiver, edit bookmarks, id)
  if sent.handovers.is_empty() { fail reason }
  sent
}

pub fn send_all(take giver: Stash, take receiver: Stash, bag: ItemId) -> Exchange fails Refusal {
  check_kinds(giver, receiver)
  if giver.nesting.bag(bag) is none { fail :not_a_bag(bag) }

  items = giver.nesting.contents(bag)
  var handovers = List<Handover>(), bookmarks: Bookmarks = Map(), oldest_reason: Refusal? = none
  for item in items {
    (sent, reason) = send_what_fits(giver, receiver, edit bookmarks, item.id)
    giver = take sent.giver
    receiver = take sent.receiver
    handovers.extend(sent.handovers)
    if oldest_reason is none { oldest_reason = reason }
  }

  if handovers.is_empty() and oldest_reason is some(reason) { fail reason }
  Exchange { giver, receiver, handovers }
}

// Also returns the reason why any stayed behind. It doesn't fail if they all did, so a caller can
// carry on without having kept copies of the inventories.
fn send_what_fits(
  take giver: Stash,
  take receiver: Stash,
  edit bookmarks: Bookmarks,
  id: ItemId,
) -> (Exchange, Refusal) fails Refusal {
  item = giver.item(id)
  weight = giver.nesting.weight_of_one(id)
  (stowed, haul) = stow(receiver, edit bookmarks, item.kind, weight, item.count, needed: 1)
  if haul.left == item.count {
    return (Exchange { giver, receiver: stowed, handovers: [] }, haul.reason)
  }

  (complete(giver, stowed, id, item.count - haul.left, haul.shares), haul.reason)
}

fn check_kinds(giver: Stash, receiver: Stash) fails Refusal {
  if giver.catalog.kinds != receiver.catalog.kinds { fail :different_kinds }
}

// Finishes handing over `count` of an item, which the receiver has already taken in `shares`.
fn complete(
  take giver: Stash,
  take receiver: Stash,
  id: ItemId,
  count: Int,
  shares: [Share],
) -> Exchange fails Refusal {
  outer = shares.map(share => Handover { giver_id: id, receiver_id: share.id, count: share.count })
  (filled, inner) = copy_contents(giver, receiver, outer)
  Exchange {
    giver: take_out(giver, inner).reduced(id, count),
    receiver: filled,
    handovers: outer + inner,
  }
}

// One of the giver's items, and the receiver's bag that it's to go in.
data Parcel { item: Item, bag: ItemId }

// Gives the receiver all that's inside the items that have arrived, at any depth. It doesn't
// recurse, since deeply nested bags would overflow the game's stack.
fn copy_contents(giver: Stash, take receiver: Stash, arrived: [Handover]) -> (Stash, List<Handover>)
    fails Refusal {
  var waiting = List<Parcel>(), handovers = List<Handover>()
  for handover in arrived { queue_contents(edit waiting, giver, handover) }

  while waiting.pop() is some(Parcel { item, bag }) {
    handover = Handover {
      giver_id: item.id,
      receiver_id: receiver.nesting.next_id,
      count: item.count,
    }

    receiver = receiver.added(item.kind, item.count, Spot { ..item.spot, bag })
    handovers.push(handover)
    queue_contents(edit waiting, giver, handover)
  }

  (receiver, handovers)
}

// Pushes what's directly in an item that has arrived, so that the oldest is popped first.
fn queue_contents(edit waiting: List<Parcel>, giver: Stash, arrived: Handover) {
  for item in reverse giver.nesting.contents(arrived.giver_id) {
    waiting.push(Parcel { item, bag: arrived.receiver_id })
  }
}

// Takes what was handed over from the giver. Going backward empties each bag before it's removed.
fn take_out(take giver: Stash, handovers: [Handover]) -> Stash fails Refusal {
  for handover in reverse handovers { giver = giver.reduced(handover.giver_id, handover.count) }

  giver
}
