import ../backpack { root }
import ../src/grid { Spot }
import ../src/nesting { Item }
import ../src/outcome { Journey }
import ./game { arrow, at, berry, coin, empty, herb, hook, put, satchel, stacks_of, sword }

test "tidying merges a bag's stacks, and leaves other bags' alone" {
  var inventory = empty(6, 1)
  bag = put(edit inventory, satchel, at(5, 0))
  put(edit inventory, berry, at(2, 2, bag), 1)
  for x, count in [3, 5, 4, 1, 4] { put(edit inventory, berry, at(x, 0), count) }

  _ = inventory.tidy(root)
  expect stacks_of(inventory, berry) == [(bag, 1), (root, 5), (root, 5), (root, 5), (root, 2)]
  expect inventory.item(2)?.spot == at(2, 2, bag)
}

test "tidying packs the largest first, which makes room" {
  var inventory = empty(3, 3)
  coins = put(edit inventory, coin, at(0, 0))
  arrows = put(edit inventory, arrow, at(2, 1))
  blade = put(edit inventory, sword, at(1, 0))
  expect inventory.pick_up(hook, 1) fails :no_room

  _ = inventory.tidy(root)
  expect [blade, arrows, coins].map(id => inventory.item(id)?.spot)
    == [at(0, 0), at(1, 0), at(2, 0)]
  expect inventory.tidy(root) == []
  expect inventory.pick_up(hook, 1) succeeds
}

test "items trade places in a bag that's full" {
  var inventory = empty(2, 1)
  berries = put(edit inventory, berry, at(0, 0))
  coins = put(edit inventory, coin, at(1, 0))
  expect inventory.tidy(root) == [
    :moved(Journey { id: coins, from: at(1, 0), to: at(0, 0) }),
    :moved(Journey { id: berries, from: at(0, 0), to: at(1, 0) }),
  ]
}

test "a layout that's too tight to pack again is kept" {
  // Both hooks only fit with the sword between them, and packing would put it in the corner.
  var inventory = empty(5, 2)
  put(edit inventory, sword, Spot { ..at(1, 0), turn: :right })
  put(edit inventory, hook, Spot { ..at(0, 0), turn: :left })
  put(edit inventory, hook, Spot { ..at(3, 0), turn: :upside_down })
  expect inventory.tidy(root) == []
}

test "only a bag can be tidied" {
  var inventory = empty(2, 2)
  expect inventory.tidy(root) == []

  coins = put(edit inventory, coin, at(1, 1))
  expect inventory.tidy(coins) fails :not_a_bag(coins)
}

test "a tidy leaves a full stack alone, even if an older one has room" {
  var inventory = empty(5, 5, 100)
  put(edit inventory, herb, at(0, 0), 7)
  put(edit inventory, herb, at(1, 0), 10)
  _ = inventory.tidy(root)
  expect inventory.items() == [
    Item { id: 1, kind: herb, count: 7, spot: at(1, 0) },
    Item { id: 2, kind: herb, count: 10, spot: at(0, 0) },
  ]
}
