import ../backpack { root }
import ../src/catalog { Amount, KindId }
import ../src/crafting { Recipe }
import ./game { arrow, at, coin, empty, herb, hook, pouch, put, rock, sack, stacks_of, sword }

fn recipe(ingredients: [(KindId, Int)], product: KindId, count: Int = 1) -> Recipe {
  Recipe {
    ingredients: ingredients.map(((kind, needed)) => Amount { kind, count: needed }),
    product: Amount { kind: product, count },
  }
}

test "ingredients come from any bag, smallest stacks first, and the product tops up a stack" {
  var inventory = empty(4, 2)
  bag = put(edit inventory, pouch, at(0, 0))
  put(edit inventory, herb, at(1, 0), 5)
  put(edit inventory, herb, at(0, 0, bag), 2)
  put(edit inventory, coin, at(2, 0), 9)
  put(edit inventory, arrow, at(3, 0), 1)
  _ = inventory.craft(recipe([(herb, 3), (coin, 4)], arrow, 6))
  expect stacks_of(inventory, herb) == [(root, 4)]
  expect stacks_of(inventory, coin) == [(root, 5)]
  expect stacks_of(inventory, arrow) == [(root, 7)]
}

test "the product may use the space and the weight that its ingredients freed" {
  var inventory = empty(1, 3, weight_limit: 10)
  put(edit inventory, rock, at(0, 1))
  [:removed(_), :added(made)] = inventory.craft(recipe([(rock, 1)], sword)) else panic("two moves")
  expect made.kind == sword and inventory.items() == [made]
}

test "if the product can't be placed, every ingredient stays where it was" {
  var inventory = empty(2, 2, weight_limit: 12)
  put(edit inventory, herb, at(1, 1), 3)
  put(edit inventory, coin, at(0, 1), 7)
  before = inventory.items()
  expect inventory.craft(recipe([(herb, 3), (coin, 2)], sword)) fails :no_room
  expect inventory.craft(recipe([(herb, 3), (coin, 2)], rock, 2)) fails :too_heavy(root)
  expect inventory.items() == before and inventory.load(root) == 3
}

test "a refusal says how many are missing, and a kind that's listed twice is needed twice" {
  var inventory = empty(3, 3)
  put(edit inventory, herb, at(0, 0), 5)
  expect inventory.craft(recipe([(herb, 4), (herb, 3)], hook)) fails :missing(Amount {
    kind: herb,
    count: 2,
  })

  expect inventory.check_craft(recipe([(herb, 1), (coin, 8)], hook))
    == :missing(Amount { kind: coin, count: 8 })
  expect inventory.check_craft(recipe([(herb, 2), (herb, 3)], hook)) is none
  expect inventory.count_of(herb) == 5
}

test "a bag is only used up if it's empty, or the recipe empties it" {
  var inventory = empty(3, 3)
  outer = put(edit inventory, sack, at(0, 0))
  inner = put(edit inventory, pouch, at(0, 0, outer))
  put(edit inventory, herb, at(0, 0, inner), 2)
  expect inventory.craft(recipe([(pouch, 1), (herb, 1)], hook)) fails :missing(Amount {
    kind: pouch,
    count: 1,
  })

  _ = inventory.craft(recipe([(sack, 1), (pouch, 1), (herb, 2)], hook))
  expect inventory.items().map(item => item.kind) == [hook]
}

test "a spare herb doesn't stop a recipe that needs a pouch and the herbs in it" {
  var inventory = empty(3, 3)
  bag = put(edit inventory, pouch, at(0, 0))
  put(edit inventory, herb, at(0, 0, bag), 2)
  put(edit inventory, herb, at(2, 2), 1)
  expect inventory.craft(recipe([(pouch, 1), (herb, 2)], hook)) succeeds
  expect stacks_of(inventory, herb) == [(root, 1)]
}

test "a recipe that needs several bags empties the least loaded, and those around them" {
  var inventory = empty(3, 3)
  heavy = put(edit inventory, pouch, at(0, 0))
  put(edit inventory, herb, at(0, 0, heavy), 4)
  outer = put(edit inventory, sack, at(1, 0))
  for spot in [at(2, 0), at(0, 0, outer)] {
    light = put(edit inventory, pouch, spot)
    put(edit inventory, herb, at(0, 0, light), 2)
  }

  put(edit inventory, herb, at(2, 2), 1)
  _ = inventory.craft(recipe([(sack, 1), (pouch, 2), (herb, 4)], coin))
  expect stacks_of(inventory, herb) == [(heavy, 4), (root, 1)]
}

test "a refusal names what's really short, and not a bag that could be emptied" {
  var inventory = empty(3, 3)
  bag = put(edit inventory, pouch, at(0, 0))
  put(edit inventory, herb, at(0, 0, bag), 2)
  put(edit inventory, herb, at(2, 2), 1)
  expect inventory.check_craft(recipe([(pouch, 1), (herb, 2), (coin, 3)], hook))
    == :missing(Amount { kind: coin, count: 3 })
}

test "a product can't pay for itself" {
  var inventory = empty(3, 3)
  put(edit inventory, herb, at(0, 0), 1)
  expect inventory.craft(recipe([(herb, 2)], herb, 3)) fails :missing(Amount {
    kind: herb,
    count: 1,
  })
}

test "a recipe with a bad kind or count is refused" {
  var inventory = empty(3, 3)
  expect inventory.craft(recipe([(99, 1)], hook)) fails :no_such_kind(99)
  expect inventory.craft(recipe([(herb, 1)], -1)) fails :no_such_kind(-1)
  expect inventory.craft(recipe([(herb, each(0, -1))], hook)) fails :bad_count
  expect inventory.craft(recipe([(herb, 1)], hook, 0)) fails :bad_count
  expect inventory.craft(recipe([(herb, Int.max_value()), (herb, 1)], hook)) fails :bad_count
}
