import ../backpack { root }
import ../src/grid { Spot }
import ../src/nesting { Item }
import ./game { arrow, at, berry, coin, empty, hook, jar, kinds, put, ring, satchel, sword }

test "a placed stack is reported, listed and counted" {
  var inventory = empty(4, 4)
  item = Item { id: 1, kind: arrow, count: 7, spot: at(3, 2) }
  expect inventory.place(arrow, 7, at(3, 2)) == [:added(item)]
  expect inventory.items() == [item] and inventory.item(1) == item and inventory.item(2) is none
  expect inventory.count_of(arrow) == 7 and inventory.count_of(coin) == 0
  expect inventory.item_at(root, 3, 3) == 1 and inventory.item_at(root, 3, 1) is none
}

test "odd shapes interlock, but never overlap" {
  var inventory = empty(6, 3)
  first = put(edit inventory, hook, at(0, 0))
  put(edit inventory, hook, Spot { ..at(1, 0), turn: :upside_down })
  expect inventory.place(coin, 1, at(0, 1)) fails :blocked(first)

  put(edit inventory, ring, at(3, 0))
  put(edit inventory, coin, at(4, 1))
}

test "an item can't stick out, though it may fit when it's turned" {
  var inventory = empty(3, 2)
  expect inventory.place(sword, 1, at(0, 0)) fails :out_of_bounds
  expect inventory.place(coin, 1, at(each(-1, 3, Int.max_value()), 0)) fails :out_of_bounds
  put(edit inventory, sword, Spot { ..at(0, 1), turn: :left })
}

test "a bag has a grid of its own, and may only take some kinds" {
  var inventory = empty(4, 4)
  outer = put(edit inventory, satchel, at(0, 0))
  inner = put(edit inventory, jar, at(0, 0, outer))
  put(edit inventory, berry, at(0, 0, inner), 2)
  put(edit inventory, berry, at(1, 0), 3)
  expect inventory.count_of(berry) == 5
  expect inventory.place(berry, 1, at(2, 0, inner)) fails :out_of_bounds
  expect inventory.place(coin, 1, at(1, 0, inner)) fails :not_accepted
}

test "a bad kind, count or bag is refused" {
  var inventory = empty(4, 4)
  coins = put(edit inventory, coin, at(0, 0))
  expect inventory.place(-1, 1, at(1, 1)) fails :no_such_kind(-1)
  expect inventory.place(kinds.size, 1, at(1, 1)) fails :no_such_kind(kinds.size)
  expect inventory.place(berry, each(-1, 0, 6), at(1, 1)) fails :bad_count
  expect inventory.place(berry, 1, at(0, 0, coins)) fails :not_a_bag(coins)
  expect inventory.place(berry, 1, at(0, 0, 99)) fails :not_a_bag(99)
}
