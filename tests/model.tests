// A slow, plain inventory to compare the library with. It's just a list of items, oldest first.
// Each action builds the list that it wants, and is refused for the first rule that this breaks.
//
// It shares the library's record types, and must never call its code.

import ../src/catalog { Amount, Bag, Kind, KindId }
import ../src/crafting { Recipe }
import ../src/grid { ItemId, Spot }
import ../src/nesting { Item }
import ../src/outcome { Handover, Refusal }
import ../src/shapes { Turn }

pub data Model { kinds: List<Kind>, backpack: Bag, items: List<Item> = [], next_id: ItemId = 1 }

// The library may give any of these. There's more than one only if several items or bags are
// equally to blame.
pub data Refused { reasons: List<Refusal> }

fn refuse(reason: Refusal) -> never { fail Refused { reasons: [reason] } }

pub fn Model.item(self, id: ItemId) -> Item? { @items.first_where(item => item.id == id) }

pub fn Model.bag(self, id: ItemId) -> Bag? {
  if id == 0 { @backpack } else { @kinds[(try @item(id)).kind].bag }
}

pub fn Model.bag_ids(self) -> List<ItemId> {
  [0] + @items.filter(item => @kinds[item.kind].bag is not none).map(item => item.id)
}

pub fn Model.load(self, bag: ItemId) -> Int {
  @items.sum(item => if item.spot.bag == bag {
    item.count * @kinds[item.kind].weight + @load(item.id)
  } else {
    0
  })
}

// Returns the bags around an item, innermost first, or none if they never lead to the backpack.
fn Model.bags_around(self, id: ItemId) -> List<ItemId>? {
  var at = id, bags = List<ItemId>()
  while at != 0 {
    at = (try @item(at)).spot.bag
    if bags.has(at) { return none }
    bags.push(at)
  }

  bags
}

fn Model.overloaded_around(self, id: ItemId) -> List<ItemId> {
  (@bags_around(id) else []).filter(bag => @load(bag) > (@bag(bag)?.weight_limit else 0))
}

fn Model.takes(self, bag: ItemId, kind: KindId) -> Bool {
  @bag(bag) is some(inside)
    and (inside.only_tags == 0 or (inside.only_tags & @kinds[kind].tags) != 0)
}

// Returns the bag, x and y of each square that an item covers.
pub fn Model.squares_of(self, item: Item) -> List<(ItemId, Int, Int)> {
  rows = @kinds[item.kind].shape.split('/').list()
  width = rows.map(row => row.size).max() else 0
  var squares = List<(ItemId, Int, Int)>()
  for y, row in rows {
    for x, mark in row.bytes {
      (far_x, far_y) = (width - 1 - x, rows.size - 1 - y)
      (dx, dy) = match item.spot.turn {
        :upright => (x, y)
        :right => (far_y, x)
        :upside_down => (far_x, far_y)
        :left => (y, far_x)
      }

      if mark == '#' {
        squares.push((item.spot.bag, item.spot.x + dx, item.spot.y + dy))
      }
    }
  }

  squares
}

pub fn Model.keeps_the_rules(self) -> Bool {
  var covered = Set<(ItemId, Int, Int)>()
  for item in @items {
    kind = @kinds[item.kind]
    bag = @bag(item.spot.bag) else return false
    if not 1 <= item.count <= kind.max_stack or @bags_around(item.id) is none { return false }
    if not @takes(item.spot.bag, item.kind) { return false }

    for square in @squares_of(item) {
      (_, x, y) = square
      if not (0 <= x < bag.width and 0 <= y < bag.height) or covered.has(square) { return false }
      covered.add(square)
    }
  }

  @bag_ids().all(id => @bag(id) is some(bag) and @load(id) <= bag.weight_limit)
}

fn Model.existing(self, id: ItemId) -> Item { @item(id) else refuse(:no_such_item(id)) }

// Refuses an item that's wrong where it lies, whatever it weighs.
fn Model.check_spot(self, item: Item) {
  bag = @bag(item.spot.bag) else refuse(:not_a_bag(item.spot.bag))
  if @bags_around(item.id) is none { refuse(:inside_itself) }
  if not @takes(item.spot.bag, item.kind) { refuse(:not_accepted) }

  squares = @squares_of(item)
  if squares.any(((_, x, y)) => not (0 <= x < bag.width and 0 <= y < bag.height)) {
    refuse(:out_of_bounds)
  }

  in_the_way = @items.filter(
    other => other.id != item.id
      and other.spot.bag == item.spot.bag
      and @squares_of(other).any(square => squares.has(square))
  )

  // If the game could merge with something in the way, that's what it has to be told about.
  matching = in_the_way.filter(other => other.kind == item.kind)
  with_room = matching.filter(other => other.count < @kinds[other.kind].max_stack)
  for blamed in [with_room, matching, in_the_way] {
    if not blamed.is_empty() {
      fail Refused { reasons: blamed.map(other => Refusal.blocked(other.id)) }
    }
  }
}

// Returns the model, unless the item that has just changed breaks a rule.
fn Model.checked(take self, id: ItemId) -> Model {
  @check_spot(@existing(id))
  if @overloaded_around(id).first() is some(bag) { refuse(:too_heavy(bag)) }
  self
}

fn Model.check_amount(self, amount: Amount) {
  if not 0 <= amount.kind < @kinds.size { refuse(:no_such_kind(amount.kind)) }
  if amount.count < 1 { refuse(:bad_count) }
}

// Replaces the item that has the same id, or removes it if its count is 0.
fn Model.changed(self, item: Item) -> Model {
  items = @items.map(each => if each.id == item.id { item } else { each })
  Model { ..self, items: items.filter(each => each.count != 0) }
}

fn Model.plus(self, stack: Item, count: Int) -> Model {
  @changed(Item { ..stack, count: stack.count + count })
}

fn Model.with_new(self, kind: KindId, count: Int, spot: Spot) -> Model {
  item = Item { id: @next_id, kind, count, spot }
  Model { ..self, items: @items + [item], next_id: @next_id + 1 }
}

pub fn Model.place(self, kind: KindId, count: Int, spot: Spot) -> Model {
  @check_amount(Amount { kind, count })
  if count > @kinds[kind].max_stack { refuse(:bad_count) }
  if @bag(spot.bag) is none { refuse(:not_a_bag(spot.bag)) }
  @with_new(kind, count, spot).checked(@next_id)
}

pub fn Model.move(self, id: ItemId, spot: Spot) -> Model {
  @changed(Item { ..@existing(id), spot }).checked(id)
}

pub fn Model.rotate(self, id: ItemId) -> Model {
  spot = @existing(id).spot
  @move(id, Spot { ..spot, turn: Turn.all[(Int(spot.turn) + 1) % 4] })
}

pub fn Model.split(self, id: ItemId, count: Int, spot: Spot) -> Model {
  stack = @existing(id)
  if not 1 <= count < stack.count { refuse(:bad_count) }
  @plus(stack, -count).place(stack.kind, count, spot)
}

pub fn Model.merge(self, from: ItemId, into: ItemId) -> Model {
  (source, target) = (@existing(from), @existing(into))
  if from == into or source.kind != target.kind { refuse(:not_matching) }

  count = min(source.count, @kinds[target.kind].max_stack - target.count)
  if count == 0 { refuse(:stack_full) }
  @plus(source, -count).plus(target, count).checked(into)
}

pub fn Model.remove(self, id: ItemId, count: Int) -> Model {
  stack = @existing(id)
  if not 1 <= count <= stack.count { refuse(:bad_count) }
  if not @is_empty(id) { refuse(:not_empty) }
  @plus(stack, -count)
}

fn Model.is_empty(self, id: ItemId) -> Bool { @items.all(item => item.spot.bag != id) }

pub fn Model.pick_up(self, amount: Amount) -> Model {
  @check_amount(amount)
  suitable = @bag_ids().filter(id => @takes(id, amount.kind))
  if suitable.is_empty() { refuse(:not_accepted) }

  picky = suitable.filter(id => @bag(id)?.only_tags != 0)
  bags = picky + suitable.filter(id => not picky.has(id))
  var model = self
  for _ in 0..amount.count {
    model = model.pick_up_one(amount.kind, bags) catch refused {
      @refuse_if_hopeless(amount, bags)
      fail refused
    }
  }

  model
}

// This only chooses the reason, once a pickup has failed. So if the library's shortcut turned away
// something that fits, the model would disagree.
fn Model.refuse_if_hopeless(self, amount: Amount, bags: [ItemId]) {
  kind = @kinds[amount.kind]
  areas = bags.filter_map(id => @bag(id)).map(bag => Int(bag.width) * bag.height)
  stacks = areas.sum(area => area / kind.shape.count("#"))
  if amount.count > stacks * kind.max_stack { refuse(:no_room) }
  if amount.count * kind.weight > @backpack.weight_limit { refuse(:too_heavy(0)) }
}

fn Model.pick_up_one(self, kind: KindId, bags: [ItemId]) -> Model {
  var overloaded = List<ItemId>()
  for stack in @items {
    if stack.kind != kind or stack.count == @kinds[kind].max_stack { continue }

    next = @plus(stack, 1)
    if next.overloaded_around(stack.id).is_empty() { return next }
    overloaded.append(next.overloaded_around(stack.id))
  }

  for bag in bags {
    next = @with_new(kind, 1, @first_free_spot(kind, bag) else continue)
    if next.overloaded_around(@next_id).is_empty() { return next }
    overloaded.append(next.overloaded_around(@next_id))
  }

  if overloaded.is_empty() { refuse(:no_room) }
  fail Refused { reasons: overloaded.map(bag => Refusal.too_heavy(bag)) }
}

fn Model.first_free_spot(self, kind: KindId, id: ItemId) -> Spot? {
  bag = try @bag(id)
  taken = @items.filter(item => item.spot.bag == id).flat_map(item => @squares_of(item))
  for y in 0..Int(bag.height) {
    for x in 0..Int(bag.width) {
      for turn in Turn.all {
        spot = Spot { bag: id, x, y, turn }
        fits = @squares_of(Item { id: @next_id, kind, count: 1, spot })
          .all(square => square.1 < bag.width and square.2 < bag.height and not taken.has(square))
        if fits { return spot }
      }
    }
  }

  none
}

pub fn Model.tidy(self, bag: ItemId) -> Model {
  if @bag(bag) is none { refuse(:not_a_bag(bag)) }

  var model = self
  for kind in 0..@kinds.size {
    while model.unfilled(bag, kind) is [oldest, next, ..] { model = model.merge(next, oldest) }
  }

  model.packed(bag) else model
}

fn Model.unfilled(self, bag: ItemId, kind: KindId) -> List<ItemId> {
  @items
    .filter(
      item => item.spot.bag == bag and item.kind == kind and item.count < @kinds[kind].max_stack
    )
    .map(item => item.id)
}

// Takes everything out of a bag, and puts it back largest first. Returns none if something is left
// with no room.
fn Model.packed(self, bag: ItemId) -> Model? {
  contents = @items
    .filter(item => item.spot.bag == bag)
    .sorted_by(item => (-@squares_of(item).size, item.kind, -item.count, item.id))

  var model = Model { ..self, items: @items.filter(item => item.spot.bag != bag) }
  for item in contents {
    spot = try model.first_free_spot(item.kind, bag)
    model.items.push(Item { ..item, spot })
  }

  model.items.sort_by(item => item.id)
  model
}

pub fn Model.craft(self, recipe: Recipe) -> Model {
  for amount in recipe.ingredients + [recipe.product] { @check_amount(amount) }

  all = recipe.ingredients.flat_map(amount => List.filled(amount.count, amount.kind))
  unpaid = Payment { model: self, needed: all }
  var payment = unpaid.using(_ => true)
  if not payment.needed.is_empty() { payment = unpaid.using_whole_bags().using(_ => true) }
  if not payment.needed.is_empty() { payment = unpaid.best(recipe) else payment }

  needed = payment.needed
  if recipe.ingredients.first_where(amount => needed.has(amount.kind)) is some(short) {
    refuse(:missing(Amount { kind: short.kind, count: needed.count(kind => kind == short.kind) }))
  }

  payment.model.pick_up(recipe.product)
}

// A craft that's under way. `needed` lists a kind once for each one that's still to be paid.
data Payment { model: Model, needed: List<KindId> }

fn Payment.using(take self, is_allowed: fn(Item) -> Bool) -> Payment {
  loop {
    usable = @model.items.filter(
      item => is_allowed(item) and @needed.has(item.kind) and @model.is_empty(item.id)
    )
    next = usable.min_by(item => @model.order_of_use(item)) else return self
    @model = @model.plus(next, -1)
    @needed.remove(@needed.find(next.kind) else panic("only what's needed is usable"))
  }
}

// Tries paying with each bag and its contents, and keeps the result if that used the bag up.
fn Payment.using_whole_bags(self) -> Payment {
  var payment = self
  for bag in @model.least_loaded_bags() {
    next = payment.using(item => item.id == bag.id or item.spot.bag == bag.id)
    if next.model.item(bag.id) is none { payment = next }
  }

  payment
}

// Tries giving up each set of the filled bags that the recipe could use, unless there are more than
// twelve. Returns the first payment that's best for the recipe's first kind, then its second, and
// so on.
fn Payment.best(self, recipe: Recipe) -> Payment? {
  filled =
    @model.least_loaded_bags().filter(bag => @needed.has(bag.kind) and not @model.is_empty(bag.id))
  if filled.size > 12 { return none }

  var sets: List<List<ItemId>> = [[]]
  for bag in filled { sets = sets.flat_map(set => [set + [bag.id], set]) }

  payments = sets.filter_map(set => {
    begun = @using(item => set.has(item.id) or set.has(item.spot.bag))
    if set.all(id => begun.model.item(id) is none) { begun.using(_ => true) } else { none }
  })

  copy payments.min_by(
    payment => recipe.ingredients.map(amount => payment.needed.count(kind => kind == amount.kind))
  )
}

fn Model.least_loaded_bags(self) -> List<Item> {
  bags = @items.filter(item => @bag(item.id) is not none)
  bags.sorted_by(item => (@load(item.id), @order_of_use(item)))
}

// The smallest stacks are used first, and then the innermost bags.
fn Model.order_of_use(self, item: Item) -> (Bool, Int) {
  if @bag(item.id) is none {
    (false, item.count)
  } else {
    (true, -(@bags_around(item.id) else []).size)
  }
}

// The model has no past, so this is just one that was made with the new backpack.
pub fn Model.set_backpack(self, backpack: Bag) -> Model {
  model = Model { ..self, backpack }
  if @items.any(item => not model.takes(item.spot.bag, item.kind)) { refuse(:not_accepted) }
  for item in @items { model.check_spot(item) }
  if model.load(0) > backpack.weight_limit { refuse(:too_heavy(0)) }
  model
}

// Two inventories, and what has passed from the first to the second.
pub data Trade { giver: Model, receiver: Model, handovers: List<Handover> = [] }

fn Trade.check_kinds(self) {
  if @giver.kinds != @receiver.kinds { refuse(:different_kinds) }
}

pub fn Trade.transfer(self, id: ItemId, count: Int, spot: Spot) -> Trade {
  @check_kinds()
  item = @giver.existing(id)
  if not 1 <= count <= item.count { refuse(:bad_count) }
  if @receiver.bag(spot.bag) is none { refuse(:not_a_bag(spot.bag)) }

  trade = @carried(item, count, spot)
  Trade { ..trade, receiver: trade.receiver.checked(@receiver.next_id) }
}

// Carries an item across with all that's in it, whatever rules that breaks.
fn Trade.carried(self, item: Item, count: Int, spot: Spot) -> Trade {
  new_id = @receiver.next_id
  var trade = Trade {
    giver: @giver.plus(item, -count),
    receiver: @receiver.with_new(item.kind, count, spot),
    handovers: @handovers + [Handover { giver_id: item.id, receiver_id: new_id, count }],
  }

  for inner in @giver.items.filter(each => each.spot.bag == item.id) {
    trade = trade.carried(inner, inner.count, Spot { ..inner.spot, bag: new_id })
  }

  trade
}

pub fn Trade.pour(self, from: ItemId, into: ItemId) -> Trade {
  @check_kinds()
  (source, target) = (@giver.existing(from), @receiver.existing(into))
  if source.kind != target.kind { refuse(:not_matching) }

  count = min(source.count, @giver.kinds[target.kind].max_stack - target.count)
  if count == 0 { refuse(:stack_full) }
  Trade {
    giver: @giver.plus(source, -count),
    receiver: @receiver.plus(target, count).checked(into),
    handovers: @handovers + [Handover { giver_id: from, receiver_id: into, count }],
  }
}

pub fn Trade.send(self, id: ItemId) -> Trade {
  @check_kinds()
  item = @giver.existing(id)
  if @giver.bag(id) is not none { return @send_bag(item) }

  for count in reverse 2..=item.count {
    return @picked_up(item, count) catch _ { continue }
  }

  @picked_up(item, 1)
}

// Finds the spot by picking up a new kind, which is like the bag's but as heavy as the full bag.
fn Trade.send_bag(self, bag: Item) -> Trade {
  kinds = @giver.kinds
  laden = Kind { ..kinds[bag.kind], weight: u32(@giver.load(bag.id) + kinds[bag.kind].weight) }
  trial =
    Model { ..@receiver, kinds: kinds + [laden] }.pick_up(Amount { kind: kinds.size, count: 1 })
  @carried(bag, 1, trial.existing(@receiver.next_id).spot)
}

fn Trade.picked_up(self, stack: Item, count: Int) -> Trade {
  receiver = @receiver.pick_up(Amount { kind: stack.kind, count })
  gains = receiver.items.map(item => Handover {
    giver_id: stack.id,
    receiver_id: item.id,
    count: item.count - (@receiver.item(item.id)?.count else 0),
  })

  Trade {
    giver: @giver.plus(stack, -count),
    receiver,
    handovers: @handovers + gains.filter(gain => gain.count > 0),
  }
}

pub fn Trade.send_all(self, bag: ItemId) -> Trade {
  @check_kinds()
  if @giver.bag(bag) is none { refuse(:not_a_bag(bag)) }

  items = @giver.items.filter(item => item.spot.bag == bag)
  var trade = self, refusals = List<Refused>()
  for item in items {
    trade = trade.send(item.id) catch refused {
      refusals.push(refused)
      continue
    }
  }

  if refusals.size == items.size and refusals.first() is some(oldest) { fail oldest }
  trade
}
