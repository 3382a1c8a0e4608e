// Which item covers each square of each bag.

import ./catalog { Bag, Catalog, KindId }
import ./shapes { Cell, Shape, Turn, fills }

// Names one stack or bag for as long as it exists.
pub type ItemId = Int

// Where an item lies. x and y are the top left of the box around its shape, after it's turned.
pub data Spot { bag: ItemId, x: Int, y: Int, turn: Turn = :upright }

pub data Square { bag: ItemId, x: Int, y: Int }

pub spec fn covers(shape: Shape, spot: Spot, square: Square) -> Bool {
  opaque

  square.bag == spot.bag
    and any cell in shape.cells { square.x == spot.x + cell.x and square.y == spot.y + cell.y }
}

pub proof fn covers_as_drawn(catalog: Catalog, kind: KindId, spot: Spot, square: Square) {
  require catalog.has(kind)

  spec shape = catalog.shape(kind, spot.turn)
  spec drawing = catalog.kinds[kind].shape
  spec (x, y) = (square.x - spot.x, square.y - spot.y)
  claim covers(shape, spot, square) == (square.bag == spot.bag and fills(drawing, spot.turn, x, y))
}

// No bag reaches further than this, so a square's position can't overflow.
pub fn Spot.is_in_reach(self) -> Bool { 0 <= @x <= u16.max_value() and 0 <= @y <= u16.max_value() }

pub fn is_within(shape: Shape, spot: Spot, bag: Bag) -> Bool {
  claim if result {
    every square: Square {
      if covers(shape, spot, square) { 0 <= square.x < bag.width and 0 <= square.y < bag.height }
    }
  }

  0 <= spot.x <= bag.width - shape.width and 0 <= spot.y <= bag.height - shape.height
}

// Only covered squares are stored, so an empty bag costs nothing, however large it is.
pub type Grid { pub readonly owners: Map<Square, ItemId> }

pub fn Grid.new() -> Grid { Grid { owners: Map() } }

// Returns an item that's in the way of the shape, if there is one.
pub fn Grid.blocker(self, shape: Shape, spot: Spot) -> ItemId? {
  require spot.is_in_reach()
  claim if result is none {
    every square: Square {
      if covers(shape, spot, square) { not @owners.has(square) }
    }
  }

  for cell in shape.cells {
    if @owners.get(square_of(cell, spot)) is some(owner) { return owner }
  }

  none
}

// Returns the owner of each covered square that the shape would need.
pub fn Grid.owners_under(self, shape: Shape, spot: Spot) -> List<ItemId> {
  require spot.is_in_reach()

  shape.cells.filter_map(cell => @owners.get(square_of(cell, spot)))
}

// Returns the first spot in reading order where a kind fits, in the first turn that fits there.
// The search begins at `start`, so a caller that's filling a bag needn't look at any square twice.
pub fn Grid.first_fit(self, catalog: Catalog, kind: KindId, bag: Bag, start: Spot) -> Spot? {
  require catalog.has(kind) and start.is_in_reach()
  claim if result is some(spot) { spot.bag == start.bag and spot.is_in_reach() }

  upright = catalog.shape(kind, :upright)
  short_side = min(upright.width, upright.height)
  for y in start.y..=bag.height - short_side {
    first_x = if y == start.y { start.x } else { 0 }
    for x in first_x..=bag.width - short_side {
      for turn in Turn.all {
        shape = catalog.shape(kind, turn)
        spot = Spot { bag: start.bag, x, y, turn }
        if is_within(shape, spot, bag) and @blocker(shape, spot) is none { return spot }
      }
    }
  }

  none
}

pub fn Grid.fill(edit self, shape: Shape, spot: Spot, owner: ItemId) {
  require spot.is_in_reach()
  claim every square: Square {
    @owners.get(square)
      == if covers(shape, spot, square) { owner } else { (old @owners).get(square) }
  }

  for cell in shape.cells { @owners[square_of(cell, spot)] = owner }
}

pub fn Grid.clear(edit self, shape: Shape, spot: Spot) {
  require spot.is_in_reach()
  claim every square: Square {
    @owners.get(square)
      == if covers(shape, spot, square) { none } else { (old @owners).get(square) }
  }

  for cell in shape.cells { @owners.swap_remove(square_of(cell, spot)) }
}

fn square_of(cell: Cell, spot: Spot) -> Square {
  require spot.is_in_reach()

  Square { bag: spot.bag, x: spot.x + cell.x, y: spot.y + cell.y }
}
