// Splitting and merging stacks.
//
// Both take from one stack before they add to the other, so that a bag around the two never carries
// the weight twice.

import ./catalog { KindId }
import ./changes { has_grown }
import ./grid { ItemId, Spot }
import ./nesting { Item }
import ./outcome { Refusal }
import ./stash { Stash }

pub fn split(take stash: Stash, id: ItemId, count: Int, to: Spot) -> Stash fails Refusal {
  claim if succeeds { result.continues(old stash) }
  claim if succeeds {
    every kind: KindId { result.total(kind) == (old stash).total(kind) }
  }

  spec new_id = (old stash).nesting.next_id
  claim if succeeds {
    (old stash).get(id) is some(was)
      and 1 <= count < was.count
      and has_grown(was, result.get(id), -count)
      and result.get(new_id) == Item { id: new_id, kind: was.kind, count, spot: to }
  }

  claim if succeeds {
    every other: ItemId {
      other == id or other == new_id or result.get(other) == (old stash).get(other)
    }
  }

  stack = stash.item(id)
  if count >= stack.count { fail :bad_count }

  stash.reduced(id, count).added(stack.kind, count, to)
}

// How many of one stack would fit in another.
pub spec fn pourable(stash: Stash, from: ItemId, into: ItemId) -> Int {
  source = stash.get(from) else return 0
  target = stash.get(into) else return 0
  kind = stash.catalog.kinds.get(target.kind) else return 0
  if source.kind == target.kind { min(source.count, kind.max_stack - target.count) } else { 0 }
}

pub fn merge(take stash: Stash, from: ItemId, into: ItemId) -> Stash fails Refusal {
  claim if succeeds { result.continues(old stash) }
  claim if succeeds {
    every kind: KindId { result.total(kind) == (old stash).total(kind) }
  }

  spec poured = pourable(old stash, from, into)
  claim if succeeds {
    poured >= 1
      and has_grown((old stash).get(from), result.get(from), -poured)
      and has_grown((old stash).get(into), result.get(into), poured)
  }

  claim if succeeds {
    every other: ItemId {
      other == from or other == into or result.get(other) == (old stash).get(other)
    }
  }

  source = stash.item(from)
  target = stash.item(into)
  if from == into { fail :not_matching }

  count = count_to_merge(stash, source, target)
  stash.reduced(from, count).increased(into, count)
}

// Returns how many of `source` go into `target`, which is one of this stash's stacks.
pub fn count_to_merge(stash: Stash, source: Item, target: Item) -> Int fails Refusal {
  require stash.catalog.has(target.kind) and target.count >= 0

  if source.kind != target.kind { fail :not_matching }

  count = min(source.count, stash.room_in(target))
  if count == 0 { fail :stack_full }
  count
}
