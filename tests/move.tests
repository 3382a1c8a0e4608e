import ../backpack { root }
import ../src/grid { Spot }
import ../src/outcome { Journey }
import ./game { arrow, at, berry, coin, empty, hook, jar, put, satchel, sword }

test "an item can move onto squares that it covers, and frees the ones that it leaves" {
  var inventory = empty(2, 4)
  id = put(edit inventory, sword, at(0, 0))
  expect inventory.move(id, at(0, 1)) == [:moved(Journey { id, from: at(0, 0), to: at(0, 1) })]
  expect inventory.item_at(root, 0, 0) is none and inventory.item_at(root, 0, 3) == id
  expect inventory.move(id, at(0, 1)) == []
}

test "a refused move leaves the item on its squares" {
  var inventory = empty(3, 3)
  id = put(edit inventory, sword, at(0, 0))
  coins = put(edit inventory, coin, at(1, 2))
  berries_only = put(edit inventory, jar, at(2, 2))
  expect inventory.move(id, at(1, 0)) fails :blocked(coins)
  expect inventory.move(id, at(0, 1)) fails :out_of_bounds
  expect inventory.move(coins, at(0, 0, berries_only)) fails :not_accepted
  expect inventory.move(id, at(0, 0, coins)) fails :not_a_bag(coins)
  expect inventory.move(root, at(0, 0)) fails :no_such_item(root)
  expect inventory.item_at(root, 0, 0) == id and inventory.item(id)?.spot == at(0, 0)
}

test "a stack that's dropped across a matching one and something else is blocked by the match" {
  var inventory = empty(2, 3)
  put(edit inventory, coin, at(0, 0))
  matching = put(edit inventory, arrow, at(0, 1))
  id = put(edit inventory, arrow, at(1, 0))
  expect inventory.move(id, Spot { ..at(0, 0), turn: each(:upright, :upside_down) }) fails :blocked(
    matching
  )
}

test "an item rotates clockwise where it lies, if there's room" {
  var inventory = empty(2, 2)
  id = put(edit inventory, hook, at(0, 0))
  _ = inventory.rotate(id)
  expect inventory.item(id)?.spot == Spot { ..at(0, 0), turn: :right }

  coins = put(edit inventory, coin, at(0, 1))
  expect inventory.rotate(id) fails :blocked(coins)
  expect inventory.rotate(99) fails :no_such_item(99)
}

test "a bag can't go inside itself at any depth, until the inner bag has been taken out" {
  var inventory = empty(3, 3)
  outer = put(edit inventory, satchel, at(0, 0))
  middle = put(edit inventory, satchel, at(0, 0, outer))
  inner = put(edit inventory, satchel, at(0, 0, middle))
  berries = put(edit inventory, berry, at(0, 0, inner))
  expect inventory.move(outer, at(1, 1, each(outer, middle, inner))) fails :inside_itself

  _ = inventory.move(inner, at(1, 0))
  _ = inventory.move(outer, at(1, 1, inner))
  expect inventory.item_at(inner, 0, 0) == berries and inventory.item_at(outer, 0, 0) == middle
  expect inventory.move(inner, at(1, 1, middle)) fails :inside_itself
}

test "a move can be checked without being made" {
  var inventory = empty(2, 3)
  id = put(edit inventory, sword, at(0, 0))
  expect inventory.check_move(id, at(1, 1)) == :out_of_bounds
  expect inventory.check_move(id, at(1, 0)) is none
  expect inventory.item(id)?.spot == at(0, 0)
}
