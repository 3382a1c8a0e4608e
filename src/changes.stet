// What can become of one item in an action, for claims to use. An item that's none doesn't exist.

import ./catalog { KindId }
import ./grid { ItemId, Spot }
import ./nesting { Item }

pub spec fn count_in(item: Item?) -> Int { item?.count else 0 }

// Whether an item is now at `to`, and is otherwise as it was.
pub spec fn has_moved(before: Item?, after: Item?, to: Spot) -> Bool {
  before is some(was) and after == Item { ..was, spot: to }
}

// Whether a stack has `change` more, and is otherwise as it was. If that leaves none, it's gone.
pub spec fn has_grown(before: Item?, after: Item?, change: Int) -> Bool {
  was = before else return false
  now = after else return was.count + change == 0
  now == Item { ..was, count: now.count } and now.count == was.count + change
}

// Whether an item is untouched, or is a stack of `kind` that's new or has grown where it lay.
pub spec fn is_topped_up(before: Item?, after: Item?, kind: KindId) -> Bool {
  now = after else return before is none
  was = before else return now.kind == kind
  now == was
    or (now.kind == kind and now.count > was.count and now == Item { ..was, count: now.count })
}

// Whether an item is untouched, or has shrunk where it lay, or is gone.
pub spec fn is_depleted(before: Item?, after: Item?) -> Bool {
  now = after else return true
  before is some(was) and now.count <= was.count and now == Item { ..was, count: now.count }
}

// Whether an item is untouched, or has grown where it lay, or is new.
pub spec fn is_replenished(before: Item?, after: Item?) -> Bool {
  was = before else return true
  after is some(now) and now.count >= was.count and was == Item { ..now, count: was.count }
}

// Whether an item is untouched, or was in `bag` and hasn't left it or changed its kind.
pub spec fn is_kept_to(before: Item?, after: Item?, bag: ItemId) -> Bool {
  was = before else return after is none
  now = after else return was.spot.bag == bag
  now == was or (was.spot.bag == bag and now.spot.bag == bag and now.kind == was.kind)
}
