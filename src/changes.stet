// What can become of one item in an action, for claims to use. An item that's none doesn't exist.

import ./grid { Spot }
import ./nesting { Item }

// Whether an item is now at `to`, and is otherwise as it was.
pub spec fn has_moved(before: Item?, after: Item?, to: Spot) -> Bool {
  before is some(was) and after == Item { ..was, spot: to }
}

// Whether a stack has `change` more, and is otherwise as it was. If that leaves none, it's gone.
pub spec fn has_grown(before: Item?, after: Item?, change: Int) -> Bool {
  was = before else return false
  now = after else return was.count + change == 0
  now == Item { ..was, count: now.count } and now.count == was.count + change
}
