// A player who acts at random, and compares the library with the model after every action.

import random
import ../backpack { Inventory, root }
import ../src/catalog { Amount, Bag, KindId }
import ../src/crafting { Recipe }
import ../src/grid { ItemId, Spot }
import ../src/nesting { Item }
import ../src/outcome { Move, Refusal }
import ../src/shapes { Turn }
import ./model { Model }
import ./worlds { World }

pub type Action =
  | place
  | pick_up
  | move
  | rotate
  | split
  | merge
  | remove
  | tidy
  | craft
  | set_backpack

// How a call ended, which is "done" or the name of a refusal. Tests count these, to be sure that
// random play gets to each.
pub data Outcome { call: Text, ending: Text }

// Returns none for a call that changed nothing and wasn't refused.
pub fn outcome_of(call: Str, refusal: Refusal?, has_changed: Bool) -> Outcome? {
  if refusal is some(reason) { return Outcome { call, ending: "{reason}".cut('(').0 } }
  if has_changed { Outcome { call, ending: "done" } } else { none }
}

pub data Player { rng: random.Rng, inventory: Inventory, model: Model, first_backpack: Bag }

pub fn Player.new(world: World, seed: u64) -> Player {
  var rng = random.new(seed)
  (kinds, backpack) = world.make(edit rng)
  inventory = Inventory.new(kinds, backpack) catch _ { panic("the kinds are valid") }
  Player { rng, inventory, model: Model { kinds, backpack }, first_backpack: backpack }
}

// Each of these is usually a sensible choice, and sometimes a bad one.
pub fn Player.any_id(edit self) -> ItemId {
  @model.items.get(@rng.below(@model.items.size + 1))?.id else @rng.below(@model.next_id + 1)
}

pub fn Player.any_bag_id(edit self) -> ItemId {
  bags = @model.bag_ids()
  if @rng.below(10) == 0 { @any_id() } else { bags[@rng.below(bags.size)] }
}

pub fn Player.any_count(edit self) -> Int {
  if @rng.below(3) == 0 { @rng.below(13) - 1 } else { 1 }
}

pub fn Player.any_kind(edit self) -> KindId {
  kinds = @model.kinds
  if @rng.below(40) == 0 {
    return if @rng.chance(0.5) { -1 } else { kinds.size }
  }

  roomy = kinds.find_where(kind => kind.bag is some(bag) and bag.only_tags == 0) else 0
  if @rng.below(6) == 0 { roomy } else { @rng.below(kinds.size) }
}

fn Player.any_amount(edit self) -> Amount { Amount { kind: @any_kind(), count: @any_count() } }

// The model picks up and crafts one at a time, so only `place` is given a count in the billions.
fn Player.any_stack_size(edit self, kind: KindId) -> Int {
  if @rng.below(4) > 0 { return @any_count() }
  Int(@model.kinds.get(kind)?.max_stack else 1) + 1 - @rng.below(4)
}

pub fn Player.any_spot(edit self) -> Spot {
  (x, y) = if @rng.below(40) == 0 {
    // These would be in the bag if they were cut down to 16 or 32 bits.
    (@rng.below(2) << 32, @rng.below(2) << 16)
  } else if @rng.below(3) == 0 {
    (@rng.below(7) - 1, @rng.below(6) - 1)
  } else {
    (@rng.below(3), @rng.below(3))
  }

  Spot { bag: @any_bag_id(), x, y, turn: Turn.all[@rng.below(4)] }
}

fn Player.any_recipe(edit self) -> Recipe {
  var ingredients = List<Amount>()
  for _ in 0..@rng.below(4) {
    id = @any_id()
    kind = @model.item(id)?.kind else @any_kind()
    ingredients.push(Amount { kind, count: @any_count() })
  }

  Recipe { ingredients, product: @any_amount() }
}

// This differs in a few ways from the first backpack, so that a game doesn't stay cramped for long.
fn Player.any_new_backpack(edit self) -> Bag {
  var backpack = @first_backpack
  if @rng.below(3) == 0 { backpack.width = u16(@rng.below(6)) }
  if @rng.below(3) == 0 { backpack.height = u16(@rng.below(5)) }
  if @rng.below(4) == 0 {
    backpack.only_tags = @model.kinds[@rng.below(@model.kinds.size)].tags
  }

  load = @model.load(root)
  if @rng.below(3) == 0 {
    backpack.weight_limit = u32([max(load - 1, 0), load, u32.max_value()][@rng.below(3)])
  }

  backpack
}

// Takes one action in both the library and the model.
pub fn Player.act(edit self, action: Action) -> Outcome? {
  (id, bag, spot) = (@any_id(), @any_bag_id(), @any_spot())
  (amount, recipe, backpack) = (@any_amount(), @any_recipe(), @any_new_backpack())
  backpack_before = @model.backpack
  stack_size = @any_stack_size(amount.kind)
  other = @model.items.first_where(item => item.id != id and item.kind == @model.item(id)?.kind)?.id
    else bag

  preview = match action {
    :move => @inventory.check_move(id, spot)
    :craft => @inventory.check_craft(recipe)
    else => none
  }

  var refusal: Refusal? = none
  moves = match action {
    :place => @inventory.place(amount.kind, stack_size, spot)
    :pick_up => @inventory.pick_up(amount.kind, amount.count)
    :move => @inventory.move(id, spot)
    :rotate => @inventory.rotate(id)
    :split => @inventory.split(id, amount.count, spot)
    :merge => @inventory.merge(id, other)
    :remove => @inventory.remove(id, amount.count)
    :tidy => @inventory.tidy(bag)
    :craft => @inventory.craft(recipe)
    :set_backpack => @inventory.set_backpack(backpack)
  } catch reason {
    refusal = reason
    []
  }

  var true_reasons = List<Refusal>()
  wanted = match action {
    :place => @model.place(amount.kind, stack_size, spot)
    :pick_up => @model.pick_up(amount)
    :move => @model.move(id, spot)
    :rotate => @model.rotate(id)
    :split => @model.split(id, amount.count, spot)
    :merge => @model.merge(id, other)
    :remove => @model.remove(id, amount.count)
    :tidy => @model.tidy(bag)
    :craft => @model.craft(recipe)
    :set_backpack => @model.set_backpack(backpack)
  } catch refused {
    true_reasons = refused.reasons
    @model
  }

  if refusal is some(reason) { expect true_reasons.has(reason) } else { expect true_reasons == [] }
  if action is :move | :craft { expect preview == refusal }
  if action is :tidy and refusal is none { @expect_tidied(bag) }
  @expect_change(moves, wanted)

  outcome_of(action.name, refusal, not moves.is_empty() or @model.backpack != backpack_before)
}

// What a player would expect of any tidy, however it packs. The model is still as it was before.
fn Player.expect_tidied(self, bag: ItemId) {
  tidied = Model { ..@model, items: @inventory.items() }
  expect tidied.keeps_the_rules()
  expect tidied.items.filter(item => item.spot.bag != bag)
    == @model.items.filter(item => item.spot.bag != bag)

  for kind_id, kind in @model.kinds {
    before = @model.items.filter(item => item.spot.bag == bag and item.kind == kind_id)
    after = tidied.items.filter(item => item.spot.bag == bag and item.kind == kind_id)
    expect after.sum(item => item.count) == before.sum(item => item.count)
    expect after.count(item => item.count < kind.max_stack) <= 1
  }

  var again = copy @inventory
  expect again.tidy(bag) == []
}

// Expects the moves to have led the library to what the model `wanted`, and goes on from there.
pub fn Player.expect_change(edit self, moves: [Move], take wanted: Model) {
  expect replayed(@model.items, moves) == @inventory.items()

  @model = wanted
  expect @model.keeps_the_rules()
  @expect_agreement()
}

fn Player.expect_agreement(self) {
  expect @inventory.items() == @model.items

  for kind in 0..@model.kinds.size {
    expect @inventory.count_of(kind)
      == @model.items.sum(item => if item.kind == kind { item.count } else { 0 })
  }

  owners = Map.of_pairs(
    @model.items.flat_map(item => @model.squares_of(item).map(square => (square, item.id)))
  )
  for bag in @model.bag_ids() {
    expect @inventory.load(bag) is some(load) and load == @model.load(bag)
    for y in -1..5 {
      for x in -1..6 {
        expect @inventory.item_at(bag, x, y) == owners.get((bag, x, y))
      }
    }
  }
}

// Returns what a game would show, if it only ever followed the moves.
fn replayed(take items: List<Item>, moves: [Move]) -> List<Item> {
  for move in moves {
    match move {
      :added(item) => items.push(item)
      :removed(item) => items.remove(items.find(item) else panic("removed what wasn't there"))
      :moved(journey) => {
        edit item = items.first_where(item => item.id == journey.id) else panic("moved nothing")
        expect item.spot == journey.from and journey.from != journey.to
        item.spot = journey.to
      }
      :recounted(recount) => {
        edit item = items.first_where(item => item.id == recount.id) else panic("recounted nothing")
        expect item.count == recount.from and recount.from != recount.to
        item.count = recount.to
      }
    }
  }

  items
}
