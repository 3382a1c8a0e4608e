import ../backpack { root }
import ../src/catalog { Amount }
import ./game {
  arrow, at, berry, coin, empty, hook, jar, put, recipe, rock, satchel, stacks_of, sword,
}

test "ingredients come from any bag, smallest stacks first, and the product tops up a stack" {
  var inventory = empty(4, 2)
  bag = put(edit inventory, jar, at(0, 0))
  put(edit inventory, berry, at(1, 0), 5)
  put(edit inventory, berry, at(0, 0, bag), 2)
  put(edit inventory, coin, at(2, 0), 9)
  put(edit inventory, arrow, at(3, 0), 1)
  _ = inventory.craft(recipe([(berry, 3), (coin, 4)], arrow, 6))
  expect stacks_of(inventory, berry) == [(root, 4)]
  expect stacks_of(inventory, coin) == [(root, 5)]
  expect stacks_of(inventory, arrow) == [(root, 7)]
}

test "the product may use the space and the weight that its ingredients freed" {
  var inventory = empty(1, 3, weight_limit: 10)
  put(edit inventory, rock, at(0, 1))
  [:removed(_), :added(made)] = inventory.craft(recipe([(rock, 1)], sword)) else panic("two moves")
  expect made.kind == sword and inventory.items() == [made]
}

test "if the product can't be placed, every ingredient stays where it was" {
  var inventory = empty(2, 2, weight_limit: 12)
  put(edit inventory, berry, at(1, 1), 3)
  put(edit inventory, coin, at(0, 1), 7)
  before = inventory.items()
  expect inventory.craft(recipe([(berry, 3), (coin, 2)], sword)) fails :no_room
  expect inventory.craft(recipe([(berry, 3), (coin, 2)], rock, 2)) fails :too_heavy(root)
  expect inventory.items() == before and inventory.load(root) == 3
}

test "a refusal says how many are missing, and a kind that's listed twice is needed twice" {
  var inventory = empty(3, 3)
  put(edit inventory, berry, at(0, 0), 5)
  expect inventory.craft(recipe([(berry, 4), (berry, 3)], hook)) fails :missing(Amount {
    kind: berry,
    count: 2,
  })

  expect inventory.check_craft(recipe([(berry, 1), (coin, 8)], hook))
    == :missing(Amount { kind: coin, count: 8 })
  expect inventory.check_craft(recipe([(berry, 2), (berry, 3)], hook)) is none
  expect inventory.count_of(berry) == 5
}

test "a bag is only used up if it's empty, or the recipe empties it" {
  var inventory = empty(3, 3)
  outer = put(edit inventory, satchel, at(0, 0))
  inner = put(edit inventory, jar, at(0, 0, outer))
  put(edit inventory, berry, at(0, 0, inner), 2)
  expect inventory.craft(recipe([(jar, 1), (berry, 1)], hook)) fails :missing(Amount {
    kind: jar,
    count: 1,
  })

  _ = inventory.craft(recipe([(satchel, 1), (jar, 1), (berry, 2)], hook))
  expect inventory.items().map(item => item.kind) == [hook]
}

test "a spare berry doesn't stop a recipe that needs a jar and the berries in it" {
  var inventory = empty(3, 3)
  bag = put(edit inventory, jar, at(0, 0))
  put(edit inventory, berry, at(0, 0, bag), 2)
  put(edit inventory, berry, at(2, 2), 1)
  expect inventory.craft(recipe([(jar, 1), (berry, 2)], hook)) succeeds
  expect stacks_of(inventory, berry) == [(root, 1)]
}

test "a recipe that needs several bags empties the least loaded, and those around them" {
  var inventory = empty(3, 3)
  heavy = put(edit inventory, jar, at(0, 0))
  put(edit inventory, berry, at(0, 0, heavy), 4)
  outer = put(edit inventory, satchel, at(1, 0))
  for spot in [at(2, 0), at(0, 0, outer)] {
    light = put(edit inventory, jar, spot)
    put(edit inventory, berry, at(0, 0, light), 2)
  }

  put(edit inventory, berry, at(2, 2), 1)
  _ = inventory.craft(recipe([(satchel, 1), (jar, 2), (berry, 4)], coin))
  expect stacks_of(inventory, berry) == [(heavy, 4), (root, 1)]
}

test "a refusal names what's really short, and not a bag that could be emptied" {
  var inventory = empty(3, 3)
  bag = put(edit inventory, jar, at(0, 0))
  put(edit inventory, berry, at(0, 0, bag), 2)
  put(edit inventory, berry, at(2, 2), 1)
  expect inventory.check_craft(recipe([(jar, 1), (berry, 2), (coin, 3)], hook))
    == :missing(Amount { kind: coin, count: 3 })
}

test "a product can't pay for itself" {
  var inventory = empty(3, 3)
  put(edit inventory, berry, at(0, 0), 1)
  expect inventory.craft(recipe([(berry, 2)], berry, 3)) fails :missing(Amount {
    kind: berry,
    count: 1,
  })
}

test "a recipe with a bad kind or count is refused" {
  var inventory = empty(3, 3)
  expect inventory.craft(recipe([(99, 1)], hook)) fails :no_such_kind(99)
  expect inventory.craft(recipe([(berry, 1)], -1)) fails :no_such_kind(-1)
  expect inventory.craft(recipe([(berry, each(0, -1))], hook)) fails :bad_count
  expect inventory.craft(recipe([(berry, 1)], hook, 0)) fails :bad_count
  expect inventory.craft(recipe([(berry, Int.max_value()), (berry, 1)], hook)) fails :bad_count
}
