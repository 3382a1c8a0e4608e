// Crafts among many filled bags. Unlike the model, the checks of `missing` know nothing of the
// order in which a craft uses things.

import random { Rng }
import ../backpack { Inventory, root }
import ../src/catalog { Amount, Bag, KindId }
import ../src/crafting { Recipe }
import ../src/nesting { Item }
import ./game { at, berry, coin, jar, kinds, put, satchel }
import ./model { Model }

const in_play = [satchel, jar, berry, coin]
const roomy = Bag { width: 6, height: 12, weight_limit: 1000 }

fn is_bag(kind: KindId) -> Bool { kinds[kind].bag is not none }

fn total(items: [Item], kind: KindId) -> Int {
  items.sum(item => if item.kind == kind { item.count } else { 0 })
}

fn needed(recipe: Recipe, kind: KindId) -> Int {
  recipe.ingredients.sum(amount => if amount.kind == kind { amount.count } else { 0 })
}

// It has at most `most_bags` bags, and the backpack's lower half is left empty.
fn any_nest_of_bags(edit rng: Rng, most_bags: Int) -> Inventory {
  var inventory = Inventory.new(kinds, roomy), bags = List.filled(1, root)
  for _ in 0..most_bags {
    spot = if rng.below(3) > 0 {
      at(rng.below(6), rng.below(6))
    } else {
      at(rng.below(3), rng.below(2), bags[rng.below(bags.size)])
    }

    bags.push(put(edit inventory, [satchel, jar][rng.below(2)], spot) catch _ { continue })
  }

  for _ in 0..rng.between(most_bags, 4 * most_bags) {
    spot = at(rng.below(2), 0, bags[rng.below(bags.size)])
    _ = put(edit inventory, [berry, coin][rng.below(2)], spot, rng.between(1, 4)) catch _ {
      continue
    }
  }

  inventory
}

// It lists its kinds in any order, and some of them twice.
fn any_recipe_with_bags(edit rng: Rng, bags: Int) -> Recipe {
  var ingredients = List<Amount>()
  for _ in 0..bags {
    ingredients.push(Amount { kind: [satchel, jar][rng.below(2)], count: 1 })
  }

  for _ in 0..rng.below(4) {
    ingredients.push(Amount { kind: [berry, coin][rng.below(2)], count: rng.between(1, 6) })
  }

  rng.shuffle(edit ingredients)
  Recipe { ingredients, product: Amount { kind: coin, count: 1 } }
}

// The product always fits, so there's no other reason for a refusal.
fn missing(inventory: Inventory, recipe: Recipe) -> Amount? {
  :missing(amount) = (try inventory.check_craft(recipe)) else panic("it can only be missing")
  amount
}

// Tries every set of bags that could be given up with all that they hold. Returns what's first left
// short by the one that pays most of the first kind, then most of the second, and so on.
fn truly_missing(items: [Item], recipe: Recipe) -> Amount? {
  var choices: List<List<Item>> = [[]]
  for bag in items.filter(item => is_bag(item.kind)) {
    with_room = choices.filter(choice => total(choice, bag.kind) < needed(recipe, bag.kind))
    choices.append(with_room.map(choice => choice + [bag]))
  }

  listed = recipe.ingredients.map(amount => amount.kind)
  shortfalls = choices.filter_map(bags => {
    contents = items.filter(item => bags.any(bag => bag.id == item.spot.bag))
    usable = bags + items.filter(item => not is_bag(item.kind))
    if contents.any(item => not usable.has(item)) { return none }
    if in_play.any(kind => total(contents, kind) > needed(recipe, kind)) { return none }
    listed.map(kind => max(needed(recipe, kind) - total(usable, kind), 0))
  })

  least = shortfalls.min() else panic("giving up no bags is always a choice")
  first = try least.find_where(count => count > 0)
  Amount { kind: listed[first], count: least[first] }
}

// Returns the inventory with more of a kind, loose in the lower half of the backpack.
fn with_more(take inventory: Inventory, kind: KindId, count: Int) -> Inventory {
  for index in 0..count { put(edit inventory, kind, at(index % 6, 6 + index / 6)) }
  inventory
}

test "among twelve bags, a craft is missing just what the best part payment leaves" (seed: u64) {
  set_time_limit(120s)
  var rng = random.new(seed)
  inventory = any_nest_of_bags(edit rng, each(5, 12))
  for _ in 0..20 {
    recipe = any_recipe_with_bags(edit rng, rng.below(7))
    expect missing(inventory, recipe) == truly_missing(inventory.items(), recipe)
  }
}

test "among any number of bags, that holds for a recipe that needs one" (seed: u64) {
  set_time_limit(120s)
  var rng = random.new(seed)
  inventory = any_nest_of_bags(edit rng, each(3, 60))
  for _ in 0..20 {
    recipe = any_recipe_with_bags(edit rng, 1)
    expect missing(inventory, recipe) == truly_missing(inventory.items(), recipe)
  }
}

test "a player has to fetch all of what's missing, and no more" (seed: u64) {
  set_time_limit(120s)
  var rng = random.new(seed)
  inventory = any_nest_of_bags(edit rng, each(5, 12))
  for _ in 0..20 {
    recipe = any_recipe_with_bags(edit rng, rng.below(7))
    Amount { kind, count } = missing(inventory, recipe) else continue
    expect missing(with_more(inventory, kind, count - 1), recipe) == Amount { kind, count: 1 }
    expect missing(with_more(inventory, kind, count), recipe)?.kind != kind
  }
}

test "carrying more never leaves a craft missing something" (seed: u64) {
  set_time_limit(120s)
  var rng = random.new(seed)
  inventory = any_nest_of_bags(edit rng, each(5, 12))
  for _ in 0..100 {
    recipe = any_recipe_with_bags(edit rng, rng.below(7))
    if missing(inventory, recipe) is not none { continue }
    for kind in in_play {
      expect missing(with_more(inventory, kind, 1), recipe) is none
    }
  }
}

test "a craft that can be paid uses the items that the model does" (seed: u64) {
  set_time_limit(120s)
  var rng = random.new(seed)
  inventory = any_nest_of_bags(edit rng, 9)
  model = Model {
    kinds,
    backpack: roomy,
    items: inventory.items(),
    next_id: inventory.items().size + 1,
  }

  for _ in 0..40 {
    recipe = any_recipe_with_bags(edit rng, rng.between(2, 5))
    var crafter = copy inventory
    _ = crafter.craft(recipe) catch :missing(_) { continue }
    expect crafter.items() == model.craft(recipe).items
  }
}
