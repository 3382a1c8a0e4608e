// Finding room for what the player picks up.

import ./catalog { Bag, Kind, KindId }
import ./changes { count_in, is_topped_up }
import ./grid { ItemId, Spot }
import ./nesting { Nesting, backpack_id }
import ./outcome { Refusal }
import ./stash { Stash }

// How many went into one stack.
pub data Share { id: ItemId, count: Int }

// Where a pickup's items went, in order. If any were `left` out, `reason` is why.
pub data Haul { shares: List<Share> = [], left: Int, reason: Refusal }

// The x and y where each kind last fit in each bag. As long as nothing leaves or moves, there's no
// room before that, so a series of pickups needn't search there again.
pub type Bookmarks = Map<(KindId, ItemId), (u16, u16)>

pub fn pick_up(take stash: Stash, kind_id: KindId, count: Int) -> Stash fails Refusal {
  claim if succeeds { result.continues(old stash) }
  claim if succeeds { result.nesting.has_gained(count, kind_id, old stash.nesting) }
  claim if succeeds { only_tops_up(old stash, result, kind_id) }

  kind = stash.catalog.kinds.get(kind_id) else fail :no_such_kind(kind_id)
  if count < 1 { fail :bad_count }

  var bookmarks: Bookmarks = Map()
  (stowed, haul) = stow(stash, edit bookmarks, kind_id, kind.weight, count, needed: count)
  if haul.left > 0 { fail haul.reason }
  stowed
}

// Finds room for as many as it can of `count` that each weigh `weight`. It takes none if there's
// no hope of room for `needed` of them.
pub fn stow(
  take stash: Stash,
  edit bookmarks: Bookmarks,
  kind_id: KindId,
  weight: u32,
  count: Int,
  needed: Int,
) -> (Stash, Haul) fails Refusal {
  require stash.catalog.has(kind_id) and 1 <= needed <= count
  claim if succeeds { result.0.continues(old stash) }
  claim if succeeds {
    result.1.left >= 0
      and result.0.nesting.has_gained(count - result.1.left, kind_id, old stash.nesting)
  }

  claim if succeeds { only_tops_up(old stash, result.0, kind_id) }
  claim if succeeds {
    are_shared_out(old stash, result.0, result.1.shares, kind_id, count - result.1.left)
  }

  kind = stash.catalog.kinds[kind_id]
  bags = suitable_bags(stash.nesting, kind)
  if bags.is_empty() { return (stash, Haul { left: count, reason: :not_accepted }) }

  // Without these, a wild count would fill a large bag, and memory, before it was refused.
  squares = stash.catalog.value.shape(kind_id, :upright).cells.size
  if not could_hold(bags, needed.ceil_div(kind.max_stack), squares) {
    return (stash, Haul { left: count, reason: :no_room })
  }

  if weight > 0 and needed > stash.nesting.backpack.weight_limit / weight {
    return (stash, Haul { left: count, reason: :too_heavy(backpack_id) })
  }

  var shares = List<Share>(), left = count, reason = Refusal.no_room
  for stack in stash.nesting.items_where(
    item => item.kind == kind_id and item.count < kind.max_stack
  ) {
    invariant stash.continues(old stash)
    invariant only_tops_up(old stash, stash, kind_id)
    invariant left >= 0 and stash.nesting.has_gained(count - left, kind_id, old stash.nesting)
    invariant are_shared_out(old stash, stash, shares, kind_id, count - left)
    invariant every id: ItemId { stash.kind_of(id) == (old stash).kind_of(id) }

    prove stash.kind_of(stack.id) == kind_id

    share = bearable(
      stash.nesting,
      stack.spot.bag,
      weight,
      min(left, kind.max_stack - stack.count),
      edit reason,
    )
    if share == 0 { continue }

    spec before = stash
    taken = Share { id: stack.id, count: share }
    stash = stash.increased(stack.id, share)
    proof one_more_share(old stash, before, stash, shares, taken, kind_id, count - left)
    shares.push(taken)
    left -= share
  }

  for (id, bag) in bags {
    invariant stash.continues(old stash)
    invariant only_tops_up(old stash, stash, kind_id)
    invariant left >= 0 and stash.nesting.has_gained(count - left, kind_id, old stash.nesting)
    invariant are_shared_out(old stash, stash, shares, kind_id, count - left)

    (x, y) = bookmarks.get((kind_id, id)) else (0, 0)
    var spot = Spot { bag: id, x, y }
    while left > 0 {
      invariant stash.continues(old stash)
      invariant only_tops_up(old stash, stash, kind_id)
      invariant left >= 0 and stash.nesting.has_gained(count - left, kind_id, old stash.nesting)
      invariant are_shared_out(old stash, stash, shares, kind_id, count - left)

      spot = stash.grid.first_fit(stash.catalog.value, kind_id, bag, spot) else break
      share = bearable(stash.nesting, id, weight, min(left, kind.max_stack), edit reason)
      if share == 0 { break }

      spec before = stash
      taken = Share { id: stash.nesting.next_id, count: share }
      stash = stash.added(kind_id, share, spot)
      proof one_more_share(old stash, before, stash, shares, taken, kind_id, count - left)
      shares.push(taken)
      left -= share
    }

    if spot.x != x or spot.y != y { bookmarks[(kind_id, id)] = (u16(spot.x), u16(spot.y)) }
  }

  (stash, Haul { shares, left, reason })
}

pub spec fn only_tops_up(before: Stash, after: Stash, kind: KindId) -> Bool {
  every id: ItemId { is_topped_up(before.get(id), after.get(id), kind) }
}

// Whether the shares come to `count` of a kind, and are just what each stack has gained.
pub spec fn are_shared_out(
  before: Stash,
  after: Stash,
  shares: [Share],
  kind: KindId,
  count: Int,
) -> Bool {
  opaque

  shares.sum(share => share.count) == count
    and (every share in shares { share.count >= 1 and after.kind_of(share.id) == kind })
    and every id: ItemId {
      count_in(after.get(id)) == count_in(before.get(id)) + share_of(shares, id)
    }
}

pub spec fn share_of(shares: [Share], id: ItemId) -> Int {
  shares.sum(share => if share.id == id { share.count } else { 0 })
}

pub proof fn one_more_share(
  first: Stash,
  before: Stash,
  after: Stash,
  shares: [Share],
  share: Share,
  kind: KindId,
  count: Int,
) {
  require are_shared_out(first, before, shares, kind, count)
  require after.nesting.differs_only_at(share.id, before.nesting)
  require share.count >= 1 and after.kind_of(share.id) == kind
  require count_in(after.get(share.id)) == count_in(before.get(share.id)) + share.count
  claim are_shared_out(first, after, shares + [share], kind, count + share.count)
}

// Returns the bags that take a kind. Those that are made for it come first, so that arrows go in
// the quiver and leave the backpack for what can't. After that, older bags come first.
fn suitable_bags(nesting: Nesting, kind: Kind) -> List<(ItemId, Bag)> {
  var bags = nesting.entries.filter_map((id, entry) => (id, try entry.bag))
  bags.push((backpack_id, nesting.backpack))
  bags.retain(((_, bag)) => bag.accepts(kind))
  bags.sorted_by(((id, bag)) => (bag.only_tags == 0, id))
}

// Whether the bags, if they were empty, would have enough squares for this many stacks.
fn could_hold(bags: [(ItemId, Bag)], stacks: Int, squares_each: Int) -> Bool {
  require squares_each > 0

  var left = stacks
  for (_, bag) in bags {
    most = Int(bag.width) * bag.height / squares_each
    if left <= most { return true }
    left -= most
  }

  false
}

// Returns how many of `wanted` a bag can bear. If that isn't all, it makes weight the `reason`.
fn bearable(nesting: Nesting, bag: ItemId, weight: u32, wanted: Int, edit reason: Refusal) -> Int {
  require 0 <= wanted <= i32.max_value()
  claim 0 <= result <= wanted

  if wanted == 0 { return 0 }

  allowance = nesting.allowance(bag)
  if wanted * weight <= allowance.weight { return wanted }

  reason = :too_heavy(allowance.bag)
  allowance.weight / weight
}
