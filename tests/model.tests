// A slow, plain inventory to compare the library with. It's just a list of items, oldest first.
// Each action builds the list that it wants, and is refused if that list breaks a rule.
//
// It shares the library's record types, and must never call its code.

import ../src/catalog { Amount, Bag, Kind, KindId }
import ../src/crafting { Recipe }
import ../src/grid { ItemId, Spot }
import ../src/nesting { Item }
import ../src/shapes { Turn }

pub data Model { kinds: List<Kind>, backpack: Bag, items: List<Item> = [], next_id: ItemId = 1 }

pub fn Model.item(self, id: ItemId) -> Item? { @items.first_where(item => item.id == id) }

pub fn Model.bag(self, id: ItemId) -> Bag? {
  if id == 0 { @backpack } else { @kinds[(try @item(id)).kind].bag }
}

pub fn Model.bag_ids(self) -> List<ItemId> {
  [0] + @items.filter(item => @kinds[item.kind].bag is not none).map(item => item.id)
}

pub fn Model.load(self, bag: ItemId) -> Int {
  @items.sum(item => if item.spot.bag == bag {
    item.count * @kinds[item.kind].weight + @load(item.id)
  } else {
    0
  })
}

// Returns none if the bags around the item never lead to the backpack.
fn Model.depth(self, id: ItemId) -> Int? {
  var at = id
  for depth in 0..=@items.size {
    if at == 0 { return depth }
    at = (try @item(at)).spot.bag
  }

  none
}

// Returns the bag, x and y of each square that an item covers.
pub fn Model.squares_of(self, item: Item) -> List<(ItemId, Int, Int)> {
  rows = @kinds[item.kind].shape.split('/').list()
  width = rows.map(row => row.size).max() else 0
  var squares = List<(ItemId, Int, Int)>()
  for y, row in rows {
    for x, mark in row.bytes {
      (far_x, far_y) = (width - 1 - x, rows.size - 1 - y)
      (dx, dy) = match item.spot.turn {
        :upright => (x, y)
        :right => (far_y, x)
        :upside_down => (far_x, far_y)
        :left => (y, far_x)
      }

      if mark == '#' {
        squares.push((item.spot.bag, item.spot.x + dx, item.spot.y + dy))
      }
    }
  }

  squares
}

pub fn Model.keeps_the_rules(self) -> Bool {
  var covered = Set<(ItemId, Int, Int)>()
  for item in @items {
    kind = @kinds[item.kind]
    bag = @bag(item.spot.bag) else return false
    if not 1 <= item.count <= kind.max_stack or @depth(item.id) is none { return false }
    if bag.only_tags != 0 and (bag.only_tags & kind.tags) == 0 { return false }

    for square in @squares_of(item) {
      (_, x, y) = square
      if not (0 <= x < bag.width and 0 <= y < bag.height) or covered.has(square) { return false }
      covered.add(square)
    }
  }

  @bag_ids().all(id => @bag(id) is some(bag) and @load(id) <= bag.weight_limit)
}

fn Model.checked(take self) -> Model? {
  if @keeps_the_rules() { self } else { none }
}

// Replaces the item that has the same id, or removes it if its count is 0.
fn Model.changed(self, item: Item) -> Model {
  items = @items.map(each => if each.id == item.id { item } else { each })
  Model { ..self, items: items.filter(each => each.count != 0) }
}

fn Model.plus(self, stack: Item, count: Int) -> Model {
  @changed(Item { ..stack, count: stack.count + count })
}

pub fn Model.place(self, kind: KindId, count: Int, spot: Spot) -> Model? {
  item = Item { id: @next_id, kind, count, spot }
  Model { ..self, items: @items + [item], next_id: @next_id + 1 }.checked()
}

pub fn Model.move(self, id: ItemId, spot: Spot) -> Model? {
  @changed(Item { ..try @item(id), spot }).checked()
}

pub fn Model.rotate(self, id: ItemId) -> Model? {
  spot = (try @item(id)).spot
  @move(id, Spot { ..spot, turn: Turn.all[(Int(spot.turn) + 1) % 4] })
}

pub fn Model.split(self, id: ItemId, count: Int, spot: Spot) -> Model? {
  stack = try @item(id)
  if count >= stack.count { none } else { @plus(stack, -count).place(stack.kind, count, spot) }
}

pub fn Model.merge(self, from: ItemId, into: ItemId) -> Model? {
  (source, target) = (try @item(from), try @item(into))
  count = min(source.count, @kinds[target.kind].max_stack - target.count)
  if from == into or source.kind != target.kind or count == 0 { return none }
  @plus(source, -count).plus(target, count).checked()
}

pub fn Model.remove(self, id: ItemId, count: Int) -> Model? {
  if count < 1 { none } else { @plus(try @item(id), -count).checked() }
}

pub fn Model.pick_up(self, amount: Amount) -> Model? {
  if amount.count < 1 { return none }

  picky = @bag_ids().filter(id => @bag(id)?.only_tags != 0)
  bags = picky + @bag_ids().filter(id => not picky.has(id))
  var model = self
  for _ in 0..amount.count { model = try model.pick_up_one(amount.kind, bags) }
  model
}

fn Model.pick_up_one(self, kind: KindId, bags: [ItemId]) -> Model? {
  for stack in @items {
    if stack.kind == kind and @plus(stack, 1).checked() is some(next) { return next }
  }

  for id in bags {
    bag = try @bag(id)
    for y in 0..Int(bag.height) {
      for x in 0..Int(bag.width) {
        for turn in Turn.all {
          if @place(kind, 1, Spot { bag: id, x, y, turn }) is some(next) { return next }
        }
      }
    }
  }

  none
}

pub fn Model.craft(self, recipe: Recipe) -> Model? {
  if recipe.ingredients.any(amount => amount.count < 1) { return none }

  var model = self
  var needed = recipe.ingredients.flat_map(amount => List.filled(amount.count, amount.kind))
  while not needed.is_empty() {
    usable =
      model.items.filter(item => needed.has(item.kind) and model.remove(item.id, 1) is not none)
    next = try usable.min_by(
      item => (
        @bag(item.id) is not none,
        if @bag(item.id) is none { item.count } else { -(@depth(item.id) else 0) },
      )
    )
    model = model.plus(next, -1)
    needed.remove(try needed.find(next.kind))
  }

  model.pick_up(recipe.product)
}
