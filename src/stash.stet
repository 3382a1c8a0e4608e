// All that a player owns, and the few small changes that every action is made of.
//
// A change takes the stash and returns the new one, so one that's refused can't leave a
// half-changed stash behind. An action makes its changes to a copy, which is only kept if they all
// succeed. Only `add_in_place` works on the original.

import ./catalog { Bag, Catalog, KindId }
import ./changes { has_grown, has_moved }
import ./grid { Grid, ItemId, Spot, Square, covers, covers_as_drawn, is_within }
import ./nesting { Entry, Item, Nesting, backpack_id, follows_in_turn, weight_in }
import ./outcome { Journey, Move, Recount, Refusal }
import ./screen { tell_the_story }
import ./shapes { fills }

pub type Stash {
  pub readonly catalog: Frozen<Catalog>,
  pub readonly nesting: Nesting,
  pub readonly grid: Grid = Grid.new(),
  // What the current action has done so far.
  pub readonly moves: List<Move> = [],
  // The items as they were when that action began. It only exists in proofs.
  pub readonly start: ProofOnly<Map<ItemId, Entry>>,
}
  claim tell_the_story(@moves, @start, @nesting.entries)
  claim are_lawful(@catalog.value, @nesting)
  // The grid names exactly the item that's on each square. A square has one owner, so nothing
  // overlaps.
  claim every id: ItemId, square: Square {
    (@grid.owners.get(square) == id) == lies_on(@catalog.value, @nesting, id, square)
  }

spec fn lies_on(catalog: Catalog, nesting: Nesting, id: ItemId, square: Square) -> Bool {
  nesting.record(id) is some(record) and is_on(catalog, record.item, square)
}

spec fn are_lawful(catalog: Catalog, nesting: Nesting) -> Bool {
  every id: ItemId {
    if nesting.record(id) is some(record) { is_lawful(catalog, nesting, record) }
  }
}

// A stack is no larger than its kind allows, and lies within a bag that takes its kind.
spec fn is_lawful(catalog: Catalog, nesting: Nesting, record: Entry) -> Bool {
  item = record.item
  catalog.kinds.get(item.kind) is some(kind)
    and 1 <= item.count <= kind.max_stack
    and record.unit_weight == kind.weight
    and record.bag() == kind.bag
    and nesting.bag(item.spot.bag) is some(bag)
    and suits(catalog, item.kind, item.spot, bag)
}

pub spec fn is_on(catalog: Catalog, item: Item, square: Square) -> Bool {
  catalog.has(item.kind) and covers(catalog.shape(item.kind, item.spot.turn), item.spot, square)
}

spec fn suits(catalog: Catalog, kind: KindId, spot: Spot, bag: Bag) -> Bool {
  catalog.has(kind)
    and bag.accepts(catalog.kinds[kind])
    and is_within(catalog.shape(kind, spot.turn), spot, bag)
}

// Whether an item covers a square, going only by its spot and by the drawing that the game gave.
pub spec fn Stash.is_drawn_on(self, id: ItemId, square: Square) -> Bool {
  @nesting.item(id) is some(item)
    and @catalog.kinds.get(item.kind) is some(kind)
    and square.bag == item.spot.bag
    and fills(kind.shape, item.spot.turn, square.x - item.spot.x, square.y - item.spot.y)
}

pub proof fn the_grid_matches_the_drawings(stash: Stash, id: ItemId, square: Square) {
  claim (stash.grid.owners.get(square) == id) == stash.is_drawn_on(id, square)

  if stash.nesting.item(id) is some(item) {
    covers_as_drawn(stash.catalog.value, item.kind, item.spot, square)
  }
}

pub proof fn items_never_overlap(stash: Stash, a: ItemId, b: ItemId, square: Square) {
  require stash.is_drawn_on(a, square) and stash.is_drawn_on(b, square)
  claim a == b

  the_grid_matches_the_drawings(stash, a, square)
  the_grid_matches_the_drawings(stash, b, square)
}

pub proof fn items_never_stick_out(stash: Stash, id: ItemId, square: Square) {
  require stash.is_drawn_on(id, square)
  claim stash.nesting.bag(square.bag) is some(bag)
    and 0 <= square.x < bag.width
    and 0 <= square.y < bag.height

  the_grid_matches_the_drawings(stash, id, square)
}

pub fn Stash.new(take catalog: Catalog, backpack: Bag) -> Stash {
  nesting = Nesting.new(backpack)
  Stash { catalog: Frozen.of(catalog), nesting, start: proof_only(nesting.entries) }
}

pub spec fn Stash.total(self, kind: KindId) -> Int { @nesting.total(kind) }

pub spec fn Stash.get(self, id: ItemId) -> Item? { @nesting.record(id)?.item }

// What every change to the items keeps: the game's kinds, the backpack, and the rule that ids
// aren't used again.
pub spec fn Stash.follows(self, before: Stash) -> Bool {
  identical(@catalog, before.catalog) and @nesting.follows(before.nesting)
}

// Whether this is a later state in the same action.
pub spec fn Stash.continues(self, before: Stash) -> Bool {
  @follows(before) and identical(@start, before.start)
}

// Whether every field but the backpack is just as it was `before`.
pub spec fn Stash.differs_only_in_backpack(self, before: Stash) -> Bool {
  @nesting.differs_only_in_backpack(before.nesting)
    and identical(before, Stash { ..self, nesting: before.nesting })
}

// Whether everything could stay where it is in this backpack, with no rule broken.
pub spec fn Stash.would_suit(self, backpack: Bag) -> Bool {
  weight_in(@nesting.entries, backpack_id) <= backpack.weight_limit and every id: ItemId {
    if @get(id) is some(item) and item.spot.bag == backpack_id {
      suits(@catalog.value, item.kind, item.spot, backpack)
    }
  }
}

pub spec fn Stash.is_between_actions(self) -> Bool {
  @moves.is_empty() and identical(@start, @nesting.entries)
}

pub spec fn Stash.kind_of(self, id: ItemId) -> KindId? { @nesting.record(id)?.item.kind }

pub fn Stash.item(self, id: ItemId) -> Item fails Refusal {
  @nesting.item(id) else fail :no_such_item(id)
}

// How many more a stack could hold.
pub fn Stash.room_in(self, stack: Item) -> Int {
  require @catalog.has(stack.kind) and stack.count >= 0

  @catalog.kinds[stack.kind].max_stack - stack.count
}

// Ends an action, and returns what it did.
pub fn Stash.take_moves(edit self) -> List<Move> {
  @start = proof_only(@nesting.entries)
  @moves.take()
}

// Adds a new stack, or a new empty bag.
pub fn Stash.added(take self, kind: KindId, count: Int, spot: Spot) -> Stash fails Refusal {
  claim if succeeds { result.continues(old self) }
  claim if succeeds { result.nesting.has_gained(count, kind, old @nesting) }
  spec id = old @nesting.next_id
  claim if succeeds { result.get(id) == Item { id, kind, count, spot } }
  claim if succeeds { result.nesting.next_id == id + 1 }
  claim if succeeds { result.nesting.differs_only_at(id, old @nesting) }

  item = @checked_new_item(kind, count, spot)
  @with_checked_item(item)
}

// Does what `added` does, but finds any reason to refuse before it changes anything. So it needs no
// copy, and a game can load a save with one call for each item.
pub fn Stash.add_in_place(edit self, kind: KindId, count: Int, spot: Spot) fails Refusal {
  claim if fails { identical(self, old self) }

  item = @checked_new_item(kind, count, spot)
  weight = count * @catalog.kinds[kind].weight
  if @nesting.first_overloaded(spot.bag, weight) is some(bag) { fail :too_heavy(bag) }

  self = @with_checked_item(item) catch _ { never }
}

// The first half of adding an item, which changes nothing. It returns the item that would be added,
// unless that's refused for something other than its weight.
fn Stash.checked_new_item(self, kind: KindId, count: Int, spot: Spot) -> Item fails Refusal {
  claim if succeeds {
    result == Item { id: @nesting.next_id, kind, count, spot } and @has_place_for(result)
  }

  if not @catalog.has(kind) { fail :no_such_kind(kind) }
  if not 1 <= count <= @catalog.kinds[kind].max_stack { fail :bad_count }

  item = Item { id: @nesting.next_id, kind, count, spot }
  bag = @nesting.bag(spot.bag) else fail :not_a_bag(spot.bag)
  check_spot(@grid, @catalog.value, @nesting, item, bag)
  item
}

spec fn Stash.has_place_for(self, item: Item) -> Bool {
  @catalog.kinds.get(item.kind) is some(kind)
    and 1 <= item.count <= kind.max_stack
    and @nesting.bag(item.spot.bag) is some(bag)
    and suits(@catalog.value, item.kind, item.spot, bag)
    and is_clear_for(@grid, @catalog.value, item)
}

// The second half, which stores the item. It can only be refused as too heavy.
fn Stash.with_checked_item(take self, item: Item) -> Stash fails Refusal {
  proved require item.id == @nesting.next_id and @has_place_for(item)
  spec weight = item.count * (old @catalog).kinds[item.kind].weight
  claim if (old @nesting).can_bear(item.spot.bag, weight) { succeeds }
  claim if succeeds { result.continues(old self) }
  claim if succeeds {
    result.nesting.has_gained(item.count, item.kind, old @nesting)
  }

  claim if succeeds {
    result.get(item.id) == item and result.nesting.next_id == item.id + 1
  }

  claim if succeeds { result.nesting.differs_only_at(item.id, old @nesting) }

  put_down(edit @grid, @catalog.value, item)
  @nesting = @nesting.with_item(item, @catalog.kinds[item.kind])
  @moves.push(:added(item))
  self
}

// Moves each item in `layout` to its spot there. They're all lifted before any is put down, so they
// can trade places, and an item is never in its own way.
pub fn Stash.rearranged(take self, layout: Map<ItemId, Spot>) -> Stash fails Refusal {
  claim if succeeds { result.continues(old self) }
  claim if succeeds {
    every kind: KindId { result.total(kind) == (old self).total(kind) }
  }

  claim if succeeds {
    every id: ItemId {
      is_laid_out((old self).get(id), result.get(id), layout.get(id))
    }
  }

  for id, _ in layout {
    invariant every each: ItemId, square: Square {
      (@grid.owners.get(square) == each)
        == (lies_on(@catalog.value, @nesting, each, square)
          and (_rest.has(each) or not layout.has(each)))
    }

    invariant every each, _ in layout { _rest.has(each) or @nesting.entries.has(each) }

    lift(edit @grid, @catalog.value, @nesting.item(id) else fail :no_such_item(id))
  }

  for id, to in layout {
    invariant are_lawful(@catalog.value, @nesting)
    invariant @nesting.follows(old @nesting)
    invariant tell_the_story(@moves, @start, @nesting.entries)
    invariant every each: ItemId {
      is_laid_out(
        (old self).get(each),
        @nesting.record(each)?.item,
        if _rest.has(each) { none } else { layout.get(each) },
      )
    }

    invariant every kind: KindId { @nesting.total(kind) == (old @nesting).total(kind) }
    invariant every each: ItemId, square: Square {
      (@grid.owners.get(square) == each)
        == (lies_on(@catalog.value, @nesting, each, square) and not _rest.has(each))
    }

    item = @nesting.item(id) else never
    bag = @nesting.bag(to.bag) else fail :not_a_bag(to.bag)
    if @nesting.is_in(to.bag, id) { fail :inside_itself }

    check_spot(@grid, @catalog.value, @nesting, Item { ..item, spot: to }, bag)
    put_down(edit @grid, @catalog.value, Item { ..item, spot: to })
    spec before = @nesting
    @nesting = @nesting.with_item_at(id, to)

    // Without these steps, the invariants need a long search.
    proof stays_lawful(@catalog.value, before, @nesting, id)
    proof follows_in_turn(old @nesting, before, @nesting)
    if to != item.spot { @moves.push(:moved(Journey { id, from: item.spot, to })) }
  }

  self
}

proof fn stays_lawful(catalog: Catalog, before: Nesting, after: Nesting, id: ItemId) {
  require are_lawful(catalog, before) and after.differs_only_at(id, before)
  require after.backpack == before.backpack
    and before.record(id) is some(was)
    and after.record(id)?.bag() == was.bag()
  require after.record(id) is some(record) and is_lawful(catalog, before, record)
  claim are_lawful(catalog, after)

  prove every bag: ItemId { after.bag(bag) == before.bag(bag) }
}

spec fn is_laid_out(before: Item?, after: Item?, to: Spot?) -> Bool {
  if to is some(spot) { has_moved(before, after, spot) } else { after == before }
}

pub fn Stash.moved(take self, id: ItemId, to: Spot) -> Stash fails Refusal {
  @rearranged(Map.of_pairs([(id, to)]))
}

// Adds to a stack.
pub fn Stash.increased(take self, id: ItemId, count: Int) -> Stash fails Refusal {
  claim if succeeds { result.continues(old self) }
  claim if succeeds {
    (old @nesting).item(id) is some(was)
      and result.nesting.has_gained(count, was.kind, old @nesting)
  }

  claim if succeeds {
    count >= 1 and has_grown((old self).get(id), result.get(id), count)
  }

  claim if succeeds { result.nesting.differs_only_at(id, old @nesting) }
  claim if succeeds {
    every each: ItemId { result.kind_of(each) == (old self).kind_of(each) }
  }

  item = @item(id)
  if not 1 <= count <= @room_in(item) { fail :bad_count }

  @nesting = @nesting.with_count(id, item.count + count)
  @moves.push(:recounted(Recount { id, from: item.count, to: item.count + count }))
  self
}

// Takes from a stack, which is removed if that leaves none.
pub fn Stash.reduced(take self, id: ItemId, count: Int) -> Stash fails Refusal {
  claim if succeeds { result.continues(old self) }
  claim if succeeds {
    (old @nesting).item(id) is some(was)
      and result.nesting.has_gained(-count, was.kind, old @nesting)
  }

  claim if succeeds {
    count >= 1 and has_grown((old self).get(id), result.get(id), -count)
  }

  claim if succeeds { result.nesting.differs_only_at(id, old @nesting) }

  item = @item(id)
  if not 1 <= count <= item.count { fail :bad_count }

  if count < item.count {
    @nesting = @nesting.with_count(id, item.count - count)
    @moves.push(:recounted(Recount { id, from: item.count, to: item.count - count }))
    return self
  }

  if not @nesting.holds_nothing(id) { fail :not_empty }
  lift(edit @grid, @catalog.value, item)
  @nesting = @nesting.without(id)
  @moves.push(:removed(item))
  self
}

// Replaces the backpack, if the new one can hold everything just where it lies.
pub fn Stash.with_backpack(take self, backpack: Bag) -> Stash fails Refusal {
  claim succeeds == (old self).would_suit(backpack)
  claim if succeeds {
    result.nesting.backpack == backpack and result.differs_only_in_backpack(old self)
  }

  items = @nesting.contents(backpack_id)
  if not items.all(item => backpack.accepts(@catalog.kinds[item.kind])) { fail :not_accepted }

  for item in items {
    shape = @catalog.value.shape(item.kind, item.spot.turn)
    if not is_within(shape, item.spot, backpack) { fail :out_of_bounds }
  }

  @nesting = @nesting.with_backpack(backpack)
  self
}

// Frees an item's squares.
fn lift(edit grid: Grid, catalog: Catalog, item: Item) {
  require catalog.has(item.kind) and item.spot.is_in_reach()
  claim every square: Square {
    grid.owners.get(square)
      == if is_on(catalog, item, square) { none } else { (old grid).owners.get(square) }
  }

  grid.clear(catalog.shape(item.kind, item.spot.turn), item.spot)
}

// Gives an item its squares.
fn put_down(edit grid: Grid, catalog: Catalog, item: Item) {
  require catalog.has(item.kind) and item.spot.is_in_reach()
  claim every square: Square {
    grid.owners.get(square)
      == if is_on(catalog, item, square) { item.id } else { (old grid).owners.get(square) }
  }

  grid.fill(catalog.shape(item.kind, item.spot.turn), item.spot, item.id)
}

spec fn is_clear_for(grid: Grid, catalog: Catalog, item: Item) -> Bool {
  every square: Square {
    if is_on(catalog, item, square) { grid.owners.get(square) is none }
  }
}

// Refuses an item unless the bag takes it and its squares are free.
fn check_spot(grid: Grid, catalog: Catalog, nesting: Nesting, item: Item, bag: Bag) fails Refusal {
  require catalog.has(item.kind)
  claim if succeeds { suits(catalog, item.kind, item.spot, bag) }
  claim if succeeds { is_clear_for(grid, catalog, item) }

  shape = catalog.shape(item.kind, item.spot.turn)
  if not bag.accepts(catalog.kinds[item.kind]) { fail :not_accepted }
  if not is_within(shape, item.spot, bag) { fail :out_of_bounds }
  if grid.blocker(shape, item.spot) is some(other) {
    in_the_way = grid.owners_under(shape, item.spot)
    fail :blocked(smallest_stack(nesting, in_the_way, item.kind) else other)
  }
}

// Returns the smallest of these that's of a kind. If a game can merge into any, it can into this.
fn smallest_stack(nesting: Nesting, ids: [ItemId], kind: KindId) -> ItemId? {
  stacks = ids.filter_map(id => nesting.item(id)).filter(item => item.kind == kind)
  stacks.min_by(stack => stack.count)?.id
}
