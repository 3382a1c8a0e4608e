// All that a player owns, and the few small changes that every action is made of.
//
// A change takes the stash and returns the new one, so one that's refused can't leave a
// half-changed stash behind. An action makes its changes to a copy, which is only kept if they all
// succeed.

import ./catalog { Bag, Catalog, KindId }
import ./grid { Grid, ItemId, Spot, Square, covers, is_within }
import ./nesting { Item, Nesting }

// One change to one item.
pub type Move =
  // A new stack or bag has appeared.
  | added(Item)
  // An item has moved or turned. A bag's contents go with it, and keep their spots inside it.
  | moved(Journey)

pub data Journey { id: ItemId, from: Spot, to: Spot }

// Why an action was refused. Nothing has changed.
pub type Refusal =
  // The game's list of kinds has no such position.
  | no_such_kind(KindId)
  // No item has this id.
  | no_such_item(ItemId)
  // No item has this id, or the item isn't a bag.
  | not_a_bag(ItemId)
  // The count is less than 1, or more than the stack has or can hold.
  | bad_count
  // The bag would end up inside itself.
  | inside_itself
  // The bag doesn't take that kind.
  | not_accepted
  // The item would stick out of the bag.
  | out_of_bounds
  // The item would overlap this one.
  | blocked(ItemId)

pub type Stash {
  pub readonly catalog: Frozen<Catalog>,
  pub readonly nesting: Nesting,
  pub readonly grid: Grid = Grid.new(),
  // What the current action has done so far.
  moves: List<Move> = [],
}
  // Every stack has a lawful size.
  claim every _, entry in @nesting.entries {
    @catalog.has(entry.item.kind)
      and 1 <= entry.item.count <= @catalog.kinds[entry.item.kind].max_stack
      and entry.inside == @catalog.kinds[entry.item.kind].bag
  }
  // Every item lies within a bag that takes its kind.
  claim every _, entry in @nesting.entries {
    @nesting.bag(entry.item.spot.bag) is some(bag) and suits(@catalog.value, entry.item, bag)
  }
  // The grid names the item that covers each square. A square has one owner, so nothing overlaps.
  claim every id, entry in @nesting.entries {
    every square: Square {
      if is_on(@catalog.value, entry.item, square) { @grid.owners.get(square) == id }
    }
  }
  claim every square, id in @grid.owners {
    @nesting.item(id) is some(item) and is_on(@catalog.value, item, square)
  }

pub spec fn is_on(catalog: Catalog, item: Item, square: Square) -> Bool {
  catalog.has(item.kind) and covers(catalog.shape(item.kind, item.spot.turn), item.spot, square)
}

spec fn suits(catalog: Catalog, item: Item, bag: Bag) -> Bool {
  catalog.has(item.kind)
    and bag.accepts(catalog.kinds[item.kind])
    and is_within(catalog.shape(item.kind, item.spot.turn), item.spot, bag)
}

pub fn Stash.new(take catalog: Catalog, backpack: Bag) -> Stash {
  Stash { catalog: Frozen.of(catalog), nesting: Nesting.new(backpack) }
}

pub spec fn Stash.total(self, kind: KindId) -> Int { @nesting.total(kind) }

pub fn Stash.item(self, id: ItemId) -> Item fails Refusal {
  @nesting.item(id) else fail :no_such_item(id)
}

// Ends an action, and returns what it did.
pub fn Stash.take_moves(edit self) -> List<Move> { @moves.take() }

// Adds a new stack.
pub fn Stash.added(take self, kind: KindId, count: Int, spot: Spot) -> Stash fails Refusal {
  claim if succeeds {
    every each: KindId {
      result.total(each) == (old self).total(each) + if each == kind { count } else { 0 }
    }
  }

  if not @catalog.has(kind) { fail :no_such_kind(kind) }
  if not 1 <= count <= @catalog.kinds[kind].max_stack { fail :bad_count }

  item = Item { id: @nesting.next_id, kind, count, spot }
  bag = @nesting.bag(spot.bag) else fail :not_a_bag(spot.bag)
  put_down(edit @grid, @catalog.value, item, bag)
  @nesting = @nesting.with_item(item, @catalog.kinds[kind])
  @moves.push(:added(item))
  self
}

pub fn Stash.moved(take self, id: ItemId, to: Spot) -> Stash fails Refusal {
  claim if succeeds {
    every kind: KindId { result.total(kind) == (old self).total(kind) }
  }

  item = @item(id)
  bag = @nesting.bag(to.bag) else fail :not_a_bag(to.bag)
  if @nesting.is_in(to.bag, id) { fail :inside_itself }
  if to == item.spot { return self }

  // It's lifted first, so that it's never in its own way.
  lift(edit @grid, @catalog.value, item)
  put_down(edit @grid, @catalog.value, Item { ..item, spot: to }, bag)
  @nesting = @nesting.with_item_at(id, to)
  @moves.push(:moved(Journey { id, from: item.spot, to }))
  self
}

// Frees an item's squares.
fn lift(edit grid: Grid, catalog: Catalog, item: Item) {
  require catalog.has(item.kind)

  grid.clear(catalog.shape(item.kind, item.spot.turn), item.spot)
}

// Gives an item its squares, if the bag takes it and they're free.
fn put_down(edit grid: Grid, catalog: Catalog, item: Item, bag: Bag) fails Refusal {
  require catalog.has(item.kind)

  shape = catalog.shape(item.kind, item.spot.turn)
  if not bag.accepts(catalog.kinds[item.kind]) { fail :not_accepted }
  if not is_within(shape, item.spot, bag) { fail :out_of_bounds }
  if grid.blocker(shape, item.spot) is some(other) { fail :blocked(other) }
  grid.fill(shape, item.spot, item.id)
}
