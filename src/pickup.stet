// Finding room for what the player picks up.

import ./catalog { Bag, Kind, KindId }
import ./changes { count_in, is_topped_up }
import ./grid { ItemId }
import ./nesting { Nesting, backpack_id }
import ./openings { Bookmarks, Cargo, Openings, PassedBags }
import ./outcome { Refusal }
import ./stash { Stash }

// How many went into one stack.
pub data Share { id: ItemId, count: Int }

// Where a pickup's items went, in order. If any were `left` out, `reason` is why.
pub data Haul { shares: List<Share> = [], left: Int, reason: Refusal }

pub fn pick_up(take stash: Stash, kind_id: KindId, count: Int) -> Stash fails Refusal {
  claim if succeeds { result.continues(old stash) }
  claim if succeeds { result.nesting.has_gained(count, kind_id, old stash.nesting) }
  claim if succeeds { only_tops_up(old stash, result, kind_id) }

  kind = stash.catalog.kinds.get(kind_id) else fail :no_such_kind(kind_id)
  if count < 1 { fail :bad_count }

  cargo = Cargo { kind: kind_id, weight: kind.weight, count }
  if hopeless(stash, cargo) is some(reason) { fail reason }

  (stowed, haul) = stow(stash, cargo)
  if haul.left > 0 { fail haul.reason }
  stowed
}

// Returns the reason why the cargo can't all fit, if that's clear without a search. Without this, a
// wild count would fill a large bag, and memory, before it was refused.
pub fn hopeless(stash: Stash, cargo: Cargo) -> Refusal? {
  require stash.catalog.has(cargo.kind) and cargo.count >= 1

  kind = stash.catalog.kinds[cargo.kind]
  backpack = stash.nesting.backpack
  stacks = cargo.count.ceil_div(kind.max_stack)
  squares = stash.catalog.value.shape(cargo.kind, :upright).cells.size

  // The backpack alone is usually large enough, which saves looking for the other bags.
  if not backpack.accepts(kind) or not could_hold([backpack], stacks, squares) {
    bags = suitable_bags(stash.nesting, kind)
    if bags.is_empty() { return :not_accepted }
    if not could_hold(bags, stacks, squares) { return :no_room }
  }

  is_over_limit = cargo.weight > 0 and cargo.count > backpack.weight_limit / cargo.weight
  if is_over_limit { :too_heavy(backpack_id) } else { none }
}

// Finds room for as much of the cargo as it can.
pub inline fn stow(take stash: Stash, cargo: Cargo) -> (Stash, Haul) fails Refusal {
  require stash.catalog.has(cargo.kind) and cargo.count >= 1

  var openings = Openings.new(stash, kind => kind == cargo.kind)
  var bookmarks: Bookmarks = [[], []], passed: PassedBags = [0, 0]
  stow_in(stash, cargo, edit openings, edit bookmarks, edit passed)
}

// Pickups into one stash, with nothing leaving or moving in between. Each goes on from where the
// last one like it stopped.
pub type Series { openings: Openings, by_drawing: Map<Text, Progress> = Map() }

// Kinds that look alike share their bookmarks. With the same tags and weight, they pass the same
// bags.
data Progress { bookmarks: Bookmarks = [[], []], passed: Map<(u64, u32), PassedBags> = Map() }

pub fn Series.new(stash: Stash) -> Series { Series { openings: Openings.new(stash, _ => true) } }

// Puts the cargo where `stow` would. After the first, a haul's reason only covers the places that
// were still to be tried.
pub inline fn Series.stow(edit self, take stash: Stash, cargo: Cargo) -> (Stash, Haul)
    fails Refusal {
  require stash.catalog.has(cargo.kind) and cargo.count >= 1

  @openings.add_arrivals(stash)
  kind = stash.catalog.kinds[cargo.kind]
  edit progress = @by_drawing.get_or_insert_by(kind.shape, () => Progress {})
  edit passed = progress.passed.get_or_insert((kind.tags, cargo.weight), [0, 0])
  stow_in(stash, cargo, edit @openings, edit progress.bookmarks, edit passed)
}

fn stow_in(
  take stash: Stash,
  cargo: Cargo,
  edit openings: Openings,
  edit bookmarks: Bookmarks,
  edit passed: PassedBags,
) -> (Stash, Haul) fails Refusal {
  require stash.catalog.has(cargo.kind) and cargo.count >= 1
  claim if succeeds { result.0.continues(old stash) }
  claim if succeeds {
    result.1.left >= 0
      and result.0.nesting.has_gained(cargo.count - result.1.left, cargo.kind, old stash.nesting)
  }

  claim if succeeds { only_tops_up(old stash, result.0, cargo.kind) }
  claim if succeeds {
    are_shared_out(old stash, result.0, result.1.shares, cargo.kind, cargo.count - result.1.left)
  }

  max_stack = stash.catalog.kinds[cargo.kind].max_stack
  var shares = List<Share>(), left = cargo.count, reason = Refusal.no_room
  while left > 0 and openings.first_stack(stash, cargo.kind) is some(stack) {
    invariant stash.continues(old stash)
    invariant only_tops_up(old stash, stash, cargo.kind)
    invariant left >= 0
      and stash.nesting.has_gained(cargo.count - left, cargo.kind, old stash.nesting)
    invariant are_shared_out(old stash, stash, shares, cargo.kind, cargo.count - left)

    wanted = min(left, max_stack - stack.count)
    share = bearable(stash.nesting, stack.spot.bag, cargo.weight, wanted, edit reason)
    if share < left { openings.pass_stack(cargo.kind) }
    if share == 0 { continue }

    spec before = stash
    taken = Share { id: stack.id, count: share }
    stash = stash.increased(stack.id, share)
    proof one_more_share(old stash, before, stash, shares, taken, cargo.kind, cargo.count - left)
    shares.push(taken)
    left -= share
  }

  while left > 0
      and openings.first_spot(stash, cargo.kind, edit bookmarks, edit passed) is some(spot) {
    invariant stash.continues(old stash)
    invariant only_tops_up(old stash, stash, cargo.kind)
    invariant left >= 0
      and stash.nesting.has_gained(cargo.count - left, cargo.kind, old stash.nesting)
    invariant are_shared_out(old stash, stash, shares, cargo.kind, cargo.count - left)

    share = bearable(stash.nesting, spot.bag, cargo.weight, min(left, max_stack), edit reason)
    if share == 0 {
      openings.pass_bag(edit passed)
      continue
    }

    spec before = stash
    taken = Share { id: stash.nesting.next_id, count: share }
    stash = stash.added(cargo.kind, share, spot)
    proof one_more_share(old stash, before, stash, shares, taken, cargo.kind, cargo.count - left)
    shares.push(taken)
    left -= share
  }

  (stash, Haul { shares, left, reason })
}

pub spec fn only_tops_up(before: Stash, after: Stash, kind: KindId) -> Bool {
  every id: ItemId { is_topped_up(before.get(id), after.get(id), kind) }
}

// Whether the shares come to `count` of a kind, and are just what each stack has gained.
pub spec fn are_shared_out(
  before: Stash,
  after: Stash,
  shares: [Share],
  kind: KindId,
  count: Int,
) -> Bool {
  opaque

  shares.sum(share => share.count) == count
    and (every share in shares { share.count >= 1 and after.kind_of(share.id) == kind })
    and every id: ItemId {
      count_in(after.get(id)) == count_in(before.get(id)) + share_of(shares, id)
    }
}

pub spec fn share_of(shares: [Share], id: ItemId) -> Int {
  shares.sum(share => if share.id == id { share.count } else { 0 })
}

pub proof fn one_more_share(
  first: Stash,
  before: Stash,
  after: Stash,
  shares: [Share],
  share: Share,
  kind: KindId,
  count: Int,
) {
  require are_shared_out(first, before, shares, kind, count)
  require after.nesting.differs_only_at(share.id, before.nesting)
  require share.count >= 1 and after.kind_of(share.id) == kind
  require count_in(after.get(share.id)) == count_in(before.get(share.id)) + share.count
  claim are_shared_out(first, after, shares + [share], kind, count + share.count)
}

// Returns the bags that take a kind.
fn suitable_bags(nesting: Nesting, kind: Kind) -> List<Bag> {
  var bags = nesting.entries.filter_map((_, entry) => entry.bag())
  bags.push(nesting.backpack)
  bags.retain(bag => bag.accepts(kind))
  bags
}

// Whether the bags, if they were empty, would have enough squares for this many stacks.
fn could_hold(bags: [Bag], stacks: Int, squares_each: Int) -> Bool {
  require squares_each > 0

  var left = stacks
  for bag in bags {
    most = Int(bag.width) * bag.height / squares_each
    if left <= most { return true }
    left -= most
  }

  false
}

// Returns how many of `wanted` a bag can bear. If that isn't all, it makes weight the `reason`.
fn bearable(nesting: Nesting, bag: ItemId, weight: u32, wanted: Int, edit reason: Refusal) -> Int {
  require 0 <= wanted <= i32.max_value()
  claim 0 <= result <= wanted

  if wanted == 0 { return 0 }

  allowance = nesting.allowance(bag)
  if wanted * weight <= allowance.weight { return wanted }

  reason = :too_heavy(allowance.bag)
  allowance.weight / weight
}
