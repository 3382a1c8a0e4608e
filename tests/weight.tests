import ../backpack { Inventory, root }
import ../src/catalog { Bag, Kind }
import ./game { at, berry, coin, empty, put, rock, satchel }

test "a bag's load counts what's in its inner bags, and those bags too" {
  var inventory = empty(3, 3)
  outer = put(edit inventory, satchel, at(0, 0))
  inner = put(edit inventory, satchel, at(0, 0, outer))
  rocks = put(edit inventory, rock, at(0, 0, inner), 2)
  expect [inner, outer, root].map(bag => inventory.load(bag)) == [20, 22, 24]
  expect inventory.load(each(rocks, 99)) is none

  _ = inventory.move(inner, at(1, 0))
  expect [inner, outer, root].map(bag => inventory.load(bag)) == [20, 0, 24]
}

test "a bag can be filled exactly to its limit, and the refusal names the bag that's over" {
  var inventory = empty(3, 3, weight_limit: 28)
  outer = put(edit inventory, satchel, at(0, 0))
  inner = put(edit inventory, satchel, at(0, 0, outer))
  expect inventory.place(rock, 3, at(0, 0, inner)) fails :too_heavy(inner)

  put(edit inventory, rock, at(0, 0, inner), 2)
  expect inventory.place(berry, 4, at(1, 0, inner)) fails :too_heavy(outer)

  put(edit inventory, berry, at(1, 0, inner), 3)
  expect inventory.place(berry, 2, at(1, 0)) fails :too_heavy(root)

  put(edit inventory, coin, at(2, 0, inner), 100)
}

test "an item can move within a bag that's at its limit, but nothing can join it" {
  var inventory = empty(3, 3)
  outer = put(edit inventory, satchel, at(0, 0))
  inner = put(edit inventory, satchel, at(0, 0, outer))
  rocks = put(edit inventory, rock, at(1, 0, outer), 2)
  put(edit inventory, berry, at(2, 0, outer), 3)
  _ = inventory.move(rocks, at(0, 0, inner))
  _ = inventory.move(rocks, at(1, 1, inner))
  expect inventory.load(outer) == 25

  berries = put(edit inventory, berry, at(1, 0))
  expect inventory.move(berries, at(0, 0, inner)) fails :too_heavy(outer)
}

test "the heaviest possible stack is refused, and doesn't overflow" {
  heaviest = Kind { shape: "#", weight: u32.max_value(), max_stack: i32.max_value() }
  var inventory =
    Inventory.new([heaviest], Bag { width: 2, height: 1, weight_limit: u32.max_value() })
  put(edit inventory, 0, at(0, 0))
  expect inventory.place(0, i32.max_value(), at(1, 0)) fails :too_heavy(root)
}
