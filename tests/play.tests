// Plays at random, and compares the library with the model after every action.

import random
import ../backpack { Inventory, root }
import ../src/catalog { Amount, Bag, KindId }
import ../src/crafting { Recipe }
import ../src/grid { ItemId, Spot }
import ../src/nesting { Item }
import ../src/outcome { Move, Receipt, Refusal }
import ../src/shapes { Turn }
import ./model { Model, Trade }
import ./worlds { World }

type Action = place | pick_up | move | rotate | split | merge | remove | tidy | craft | set_backpack

type Outcome = done(Action) | refused(Text)

fn name_of(refusal: Refusal) -> Text { "{refusal}".cut('(').0 }

type Player { rng: random.Rng, inventory: Inventory, model: Model, first_backpack: Bag }

fn Player.new(world: World, seed: u64) -> Player {
  var rng = random.new(seed)
  (kinds, backpack) = world.make(edit rng)
  inventory = Inventory.new(kinds, backpack) catch _ { panic("the kinds are valid") }
  Player { rng, inventory, model: Model { kinds, backpack }, first_backpack: backpack }
}

// Each of these is usually a sensible choice, and sometimes a bad one.
fn Player.any_id(edit self) -> ItemId {
  @model.items.get(@rng.below(@model.items.size + 1))?.id else @rng.below(@model.next_id + 1)
}

fn Player.any_bag_id(edit self) -> ItemId {
  bags = @model.bag_ids()
  if @rng.below(10) == 0 { @any_id() } else { bags[@rng.below(bags.size)] }
}

fn Player.any_count(edit self) -> Int {
  if @rng.below(3) == 0 { @rng.below(13) - 1 } else { 1 }
}

fn Player.any_kind(edit self) -> KindId {
  kinds = @model.kinds
  if @rng.below(40) == 0 {
    return if @rng.chance(0.5) { -1 } else { kinds.size }
  }

  roomy = kinds.find_where(kind => kind.bag is some(bag) and bag.only_tags == 0) else 0
  if @rng.below(6) == 0 { roomy } else { @rng.below(kinds.size) }
}

fn Player.any_amount(edit self) -> Amount { Amount { kind: @any_kind(), count: @any_count() } }

// The model picks up and crafts one at a time, so only `place` is given a count in the billions.
fn Player.any_stack_size(edit self, kind: KindId) -> Int {
  if @rng.below(4) > 0 { return @any_count() }
  Int(@model.kinds.get(kind)?.max_stack else 1) + 1 - @rng.below(4)
}

fn Player.any_spot(edit self) -> Spot {
  (x, y) = if @rng.below(40) == 0 {
    // These would be in the bag if they were cut down to 16 or 32 bits.
    (@rng.below(2) << 32, @rng.below(2) << 16)
  } else if @rng.below(3) == 0 {
    (@rng.below(7) - 1, @rng.below(6) - 1)
  } else {
    (@rng.below(3), @rng.below(3))
  }

  Spot { bag: @any_bag_id(), x, y, turn: Turn.all[@rng.below(4)] }
}

fn Player.any_recipe(edit self) -> Recipe {
  var ingredients = List<Amount>()
  for _ in 0..@rng.below(4) {
    id = @any_id()
    kind = @model.item(id)?.kind else @any_kind()
    ingredients.push(Amount { kind, count: @any_count() })
  }

  Recipe { ingredients, product: @any_amount() }
}

// This differs in a few ways from the first backpack, so that a game doesn't stay cramped for long.
fn Player.any_new_backpack(edit self) -> Bag {
  var backpack = @first_backpack
  if @rng.below(3) == 0 { backpack.width = u16(@rng.below(6)) }
  if @rng.below(3) == 0 { backpack.height = u16(@rng.below(5)) }
  if @rng.below(4) == 0 {
    backpack.only_tags = @model.kinds[@rng.below(@model.kinds.size)].tags
  }

  load = @model.load(root)
  if @rng.below(3) == 0 {
    backpack.weight_limit = u32([max(load - 1, 0), load, u32.max_value()][@rng.below(3)])
  }

  backpack
}

// Takes one action in both. Returns none if it changed nothing and wasn't refused.
fn Player.act(edit self, action: Action) -> Outcome? {
  (id, bag, spot) = (@any_id(), @any_bag_id(), @any_spot())
  (amount, recipe, backpack) = (@any_amount(), @any_recipe(), @any_new_backpack())
  backpack_before = @model.backpack
  stack_size = @any_stack_size(amount.kind)
  other = @model.items.first_where(item => item.id != id and item.kind == @model.item(id)?.kind)?.id
    else bag

  preview = match action {
    :move => @inventory.check_move(id, spot)
    :craft => @inventory.check_craft(recipe)
    else => none
  }

  var refusal: Refusal? = none
  moves = match action {
    :place => @inventory.place(amount.kind, stack_size, spot)
    :pick_up => @inventory.pick_up(amount.kind, amount.count)
    :move => @inventory.move(id, spot)
    :rotate => @inventory.rotate(id)
    :split => @inventory.split(id, amount.count, spot)
    :merge => @inventory.merge(id, other)
    :remove => @inventory.remove(id, amount.count)
    :tidy => @inventory.tidy(bag)
    :craft => @inventory.craft(recipe)
    :set_backpack => @inventory.set_backpack(backpack)
  } catch reason {
    refusal = reason
    []
  }

  var true_reasons = List<Refusal>()
  wanted = match action {
    :place => @model.place(amount.kind, stack_size, spot)
    :pick_up => @model.pick_up(amount)
    :move => @model.move(id, spot)
    :rotate => @model.rotate(id)
    :split => @model.split(id, amount.count, spot)
    :merge => @model.merge(id, other)
    :remove => @model.remove(id, amount.count)
    :tidy => @model.tidy(bag)
    :craft => @model.craft(recipe)
    :set_backpack => @model.set_backpack(backpack)
  } catch refused {
    true_reasons = refused.reasons
    @model
  }

  if refusal is some(reason) { expect true_reasons.has(reason) } else { expect true_reasons == [] }
  if action is :move | :craft { expect preview == refusal }
  if action is :tidy and refusal is none { @expect_tidied(bag) }
  @expect_change(moves, wanted)

  if refusal is some(reason) { return :refused(name_of(reason)) }
  if moves.is_empty() and @model.backpack == backpack_before { none } else { :done(action) }
}

// What a player would expect of any tidy, however it packs. The model is still as it was before.
fn Player.expect_tidied(self, bag: ItemId) {
  tidied = Model { ..@model, items: @inventory.items() }
  expect tidied.keeps_the_rules()
  expect tidied.items.filter(item => item.spot.bag != bag)
    == @model.items.filter(item => item.spot.bag != bag)

  for kind_id, kind in @model.kinds {
    before = @model.items.filter(item => item.spot.bag == bag and item.kind == kind_id)
    after = tidied.items.filter(item => item.spot.bag == bag and item.kind == kind_id)
    expect after.sum(item => item.count) == before.sum(item => item.count)
    expect after.count(item => item.count < kind.max_stack) <= 1
  }

  var again = copy @inventory
  expect again.tidy(bag) == []
}

// Expects the moves to have led the library to what the model `wanted`, and goes on from there.
fn Player.expect_change(edit self, moves: [Move], take wanted: Model) {
  expect replayed(@model.items, moves) == @inventory.items()

  @model = wanted
  expect @model.keeps_the_rules()
  @expect_agreement()
}

fn Player.expect_agreement(self) {
  expect @inventory.items() == @model.items

  for kind in 0..@model.kinds.size {
    expect @inventory.count_of(kind)
      == @model.items.sum(item => if item.kind == kind { item.count } else { 0 })
  }

  owners = Map.of_pairs(
    @model.items.flat_map(item => @model.squares_of(item).map(square => (square, item.id)))
  )
  for bag in @model.bag_ids() {
    expect @inventory.load(bag) is some(load) and load == @model.load(bag)
    for y in -1..5 {
      for x in -1..6 {
        expect @inventory.item_at(bag, x, y) == owners.get((bag, x, y))
      }
    }
  }
}

// Returns what a game would show, if it only ever followed the moves.
fn replayed(take items: List<Item>, moves: [Move]) -> List<Item> {
  for move in moves {
    match move {
      :added(item) => items.push(item)
      :removed(item) => items.remove(items.find(item) else panic("removed what wasn't there"))
      :moved(journey) => {
        edit item = items.first_where(item => item.id == journey.id) else panic("moved nothing")
        expect item.spot == journey.from and journey.from != journey.to
        item.spot = journey.to
      }
      :recounted(recount) => {
        edit item = items.first_where(item => item.id == recount.id) else panic("recounted nothing")
        expect item.count == recount.from and recount.from != recount.to
        item.count = recount.to
      }
    }
  }

  items
}

fn play(world: World, seed: u64, steps: Int) -> List<Outcome> {
  var player = Player.new(world, seed), outcomes = List<Outcome>()
  for _ in 0..steps {
    action = Action.all[player.rng.below(Action.all.size)]
    if player.act(action) is some(outcome) { outcomes.push(outcome) }
  }

  outcomes
}

test "the library agrees with the model, and its moves tell the whole story" (seed: u64) {
  set_time_limit(120s)
  _ = play(each(World.all), seed, 100)
}

// Random play seldom drops a stack across several items, so this crowds the backpack first.
test "every drop in a crowded backpack gets the model's answer" (seed: u64) {
  set_time_limit(120s)
  var player = Player.new(each(World.all), seed)
  few_kinds = [player.any_kind(), player.any_kind(), player.any_kind()]
  for _ in 0..40 {
    (kind, count, spot) = (few_kinds[player.rng.below(3)], player.any_count(), player.any_spot())
    player.model = player.model.place(kind, count, spot) catch _ { continue }
    _ = player.inventory.place(kind, count, spot)
  }

  for _ in 0..100 { _ = player.act([Action.move, :split][player.rng.below(2)]) }
}

test "in long games, every kind of action gets to succeed, and every reason gets to be given" {
  set_time_limit(120s)
  world = each(World.all)
  var outcomes = List<Outcome>()
  for seed in 0..24 { outcomes.append(play(world, u64(seed), 600)) }
  for action in Action.all { expect outcomes.count(each => each == :done(action)) >= 10 }

  reasons = "no_such_kind no_such_item not_a_bag bad_count inside_itself not_accepted out_of_bounds"
    + " blocked too_heavy not_empty not_matching stack_full no_room missing"
  for reason in reasons.words() {
    expect outcomes.count(each => each == :refused(reason)) >= 10
  }
}

test "new backpacks get to succeed, and to be refused for each of their reasons" {
  set_time_limit(120s)
  world = each(World.all)
  var outcomes = List<Outcome>()
  for seed in 0..24 {
    var player = Player.new(world, u64(seed))
    for _ in 0..30 {
      _ = player.act([Action.place, :pick_up, :rotate, :remove][player.rng.below(4)])
      if player.act(:set_backpack) is some(outcome) { outcomes.push(outcome) }
    }
  }

  expect outcomes.count(each => each == :done(:set_backpack)) >= 10
  for reason in "not_accepted out_of_bounds too_heavy".words() {
    expect outcomes.count(each => each == :refused(reason)) >= 10
  }
}

type Deal = transfer | pour | send | send_all

// Returns another player who has the same kinds, and nothing yet in a different backpack.
fn Player.partner(edit self) -> Player {
  kinds = @model.kinds
  backpack = Bag {
    width: u16(1 + @rng.below(5)),
    height: u16(1 + @rng.below(4)),
    weight_limit: @model.backpack.weight_limit / u32(1 + @rng.below(2)),
  }

  inventory = Inventory.new(kinds, backpack) catch _ { panic("the kinds are valid") }
  rng = random.new(u64(@rng.below(1 << 32)))
  Player { rng, inventory, model: Model { kinds, backpack }, first_backpack: backpack }
}

// Hands something over in both the library and the model. Returns a word for how it ended, or none
// if it changed nothing and wasn't refused.
fn Player.hand_over(edit self, edit other: Player, deal: Deal) -> Text? {
  (bag, spot) = (@any_bag_id(), other.any_spot())
  id = if @rng.below(3) == 0 { bag } else { @any_id() }
  count = if @rng.chance(0.5) { @any_count() } else { @model.item(id)?.count else 1 }
  into =
    other.model.items.last_where(item => item.kind == @model.item(id)?.kind)?.id else other.any_id()
  preview = @inventory.check_transfer(other.inventory, id, count, spot)

  var refusal: Refusal? = none
  receipt = match deal {
    :transfer => @inventory.transfer(edit other.inventory, id, count, spot)
    :pour => @inventory.pour(edit other.inventory, id, into)
    :send => @inventory.send(edit other.inventory, id)
    :send_all => @inventory.send_all(edit other.inventory, bag)
  } catch reason {
    refusal = reason
    Receipt { giver_moves: [], receiver_moves: [], handovers: [] }
  }

  before = Trade { giver: @model, receiver: other.model }
  var true_reasons = List<Refusal>()
  wanted = match deal {
    :transfer => before.transfer(id, count, spot)
    :pour => before.pour(id, into)
    :send => before.send(id)
    :send_all => before.send_all(bag)
  } catch refused {
    true_reasons = refused.reasons
    before
  }

  if refusal is some(reason) { expect true_reasons.has(reason) } else { expect true_reasons == [] }
  if deal is :transfer { expect preview == refusal }
  expect receipt.handovers == wanted.handovers
  @expect_change(receipt.giver_moves, wanted.giver)
  other.expect_change(receipt.receiver_moves, wanted.receiver)

  if refusal is some(reason) { return name_of(reason) }
  has_full_bag =
    before.giver.items.any(item => receipt.handovers.any(each => each.giver_id == item.spot.bag))
  if has_full_bag { return "full_bag" }
  if receipt.handovers.is_empty() { none } else { "done" }
}

// Two players find and rearrange things, change their backpacks, and hand things back and forth.
// They never `place`, since the model would send a stack of billions one at a time.
fn play_together(world: World, seed: u64, steps: Int) -> List<Text> {
  var giver = Player.new(world, seed), outcomes = List<Text>()
  var receiver = giver.partner()
  for _ in 0..steps {
    if giver.rng.below(3) == 0 { swap(edit giver, edit receiver) }
    _ = giver.act([Action.pick_up, :pick_up, :move, :split, :remove][giver.rng.below(5)])
    if giver.rng.below(8) == 0 { _ = giver.act(:set_backpack) }
    deal = [Deal.transfer, :transfer, :transfer, :pour, :send, :send_all][giver.rng.below(6)]
    if giver.hand_over(edit receiver, deal) is some(outcome) {
      outcomes.push("{deal.name} {outcome}")
    }
  }

  outcomes
}

test "handing over agrees with the model, in both inventories and in the handovers" (seed: u64) {
  set_time_limit(120s)
  _ = play_together(each(World.all), seed, 60)
}

test "in long games together, each call gets to succeed, and to give each of its reasons" {
  set_time_limit(120s)
  world = each(World.all)
  var outcomes = List<Text>()
  for seed in 0..24 { outcomes.append(play_together(world, u64(seed), 500)) }

  for deal in Deal.all {
    wanted = match deal {
      :transfer => "full_bag no_such_item bad_count not_a_bag not_accepted out_of_bounds blocked"
      :pour => "no_such_item not_matching stack_full"
      :send => "full_bag no_such_item no_room"
      :send_all => "full_bag not_a_bag no_room"
    }

    for word in "done too_heavy {wanted}".words() {
      expect outcomes.count(each => each == "{deal.name} {word}") >= 5
    }
  }
}

test "even with stacks of billions, a send does what the largest pickup that's accepted does" (
  seed: u64,
) {
  set_time_limit(120s)
  var giver = Player.new(:invented, seed)
  var receiver = giver.partner()
  for _ in 0..60 {
    _ = giver.act(:place)
    _ = receiver.act(:place)
  }

  for stack in giver.model.items.filter(item => giver.model.bag(item.id) is none) {
    var picker = copy receiver.inventory
    moves = giver.inventory.send(edit receiver.inventory, stack.id).receiver_moves catch reason {
      expect refusal_of_pickup(picker, stack.kind, 1) == reason
      continue
    }

    sent = stack.count - (giver.inventory.item(stack.id)?.count else 0)
    expect sent == stack.count or refusal_of_pickup(picker, stack.kind, sent + 1) is not none
    expect picker.pick_up(stack.kind, sent) == moves
  }
}

fn refusal_of_pickup(take inventory: Inventory, kind: KindId, count: Int) -> Refusal? {
  _ = inventory.pick_up(kind, count) catch reason { return reason }
  none
}
