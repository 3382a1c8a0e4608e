// The lemmas behind exchange.stet's claims, and the terms that its loops are described in.

part of exchange

spec fn Exchange.joins(self, first: Exchange, second: Exchange) -> Bool {
  identical(@giver, second.giver)
    and identical(@receiver, second.receiver)
    and @handovers == first.handovers + second.handovers
}

proof fn fair_in_turn(
  giver: Stash,
  receiver: Stash,
  first: Exchange,
  second: Exchange,
  both: Exchange,
  sent: Item,
) {
  require first.is_fair(giver, receiver) and second.is_fair(first.giver, first.receiver)
  require both.joins(first, second)
  require giver.get(sent.id) == sent and only_gives_from(giver, first.giver, sent.spot.bag)
  require only_gives(first.giver, second.giver, sent.id) and first.giver.get(sent.id) is not none
  claim both.is_fair(giver, receiver) and only_gives_from(giver, both.giver, sent.spot.bag)

  prove every id: ItemId {
    given_by(both.handovers, id) == given_by(first.handovers, id) + given_by(second.handovers, id)
  }

  prove every id: ItemId {
    received_by(both.handovers, id)
      == received_by(first.handovers, id) + received_by(second.handovers, id)
  }

  prove has_given(giver, both.giver, both.handovers)
  prove has_received(receiver, both.receiver, both.handovers)
  prove match_in_kind(first.handovers, giver, both.receiver)
  prove match_in_kind(second.handovers, giver, both.receiver)

  // The bag that's being emptied isn't sent itself, so each one that is still had all its contents.
  no_bag_is_inside_itself(first.giver.nesting, sent.id)
  the_rest_is_untouched(first.giver, second.giver, sent.id, sent.spot.bag)
  prove given_by(second.handovers, sent.spot.bag) == 0
  prove every each in second.handovers { each.giver_id != sent.spot.bag }
  prove every each in second.handovers, id: ItemId {
    if giver.get(id)?.spot.bag == each.giver_id { first.giver.get(id) == giver.get(id) }
  }

  arrivals_last(first.handovers, second.handovers, first.receiver, second.receiver)
  prove bring_all_contents(first.handovers + second.handovers, giver, second.receiver)
}

// Whether the receiver has gained just what the handovers say, from items that the giver has.
spec fn has_copies(before: Stash, after: Stash, handovers: [Handover], giver: Stash) -> Bool {
  after.continues(before)
    and has_received(before, after, handovers)
    and match_in_kind(handovers, giver, after)
    and every kind: KindId {
      after.total(kind) == before.total(kind) + total_handed_over(handovers, giver, kind)
    }
}

// Whether the giver has this item directly in one that was handed over.
spec fn is_carried(item: Item, giver: Stash, handovers: [Handover]) -> Bool {
  giver.get(item.id) == item and any each in handovers { each.giver_id == item.spot.bag }
}

spec fn are_carried_whole(inner: [Handover], giver: Stash, all: [Handover]) -> Bool {
  every each in inner {
    giver.get(each.giver_id) is some(item)
      and each.count == item.count
      and is_carried(item, giver, all)
  }
}

// Whether all that's directly in each bag that was handed over has arrived, or is waiting to.
spec fn none_is_forgotten(
  handovers: [Handover],
  waiting: [Parcel],
  giver: Stash,
  receiver: Stash,
) -> Bool {
  every bag in handovers, id: ItemId {
    if giver.get(id) is some(item) and item.spot.bag == bag.giver_id {
      has_arrived(item, bag.receiver_id, handovers, receiver)
        or waiting.has(Parcel { item, bag: bag.receiver_id })
    }
  }
}

proof fn contents_leave_with_their_bag(
  before: Stash,
  after: Stash,
  id: ItemId,
  outer: [Handover],
  inner: [Handover],
) {
  require has_given(before, after, outer + inner)
    and are_carried_whole(inner, before, outer + inner)
  require before.get(id) is not none
    and every each in outer { each.giver_id == id and each.count >= 1 }
  claim only_gives(before, after, id)

  spec all = outer + inner
  prove every each in all { each.count >= 1 and before.get(each.giver_id) is not none }
  prove every each in all { given_by(all, each.giver_id) >= 1 }

  // Bags don't stack, so one that has given anything is gone.
  prove every each in all {
    before.nesting.bag(each.giver_id) is none or after.get(each.giver_id) is none
  }

  prove every other: ItemId {
    other == id or given_by(all, other) == 0 or any each in inner { each.giver_id == other }
  }
}
