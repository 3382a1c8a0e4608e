// Splitting and merging stacks.
//
// Both take from one stack before they add to the other, so that a bag around the two never carries
// the weight twice.

import ./catalog { KindId }
import ./grid { ItemId, Spot }
import ./outcome { Refusal }
import ./stash { Stash }

pub fn split(take stash: Stash, id: ItemId, count: Int, to: Spot) -> Stash fails Refusal {
  claim if succeeds {
    every kind: KindId { result.total(kind) == (old stash).total(kind) }
  }

  stack = stash.item(id)
  if count >= stack.count { fail :bad_count }

  stash.reduced(id, count).added(stack.kind, count, to)
}

pub fn merge(take stash: Stash, from: ItemId, into: ItemId) -> Stash fails Refusal {
  claim if succeeds {
    every kind: KindId { result.total(kind) == (old stash).total(kind) }
  }

  source = stash.item(from)
  target = stash.item(into)
  if from == into or source.kind != target.kind { fail :not_matching }

  count = min(source.count, stash.room_in(target))
  if count == 0 { fail :stack_full }

  stash.reduced(from, count).increased(into, count)
}
