import ../backpack { root }
import ../src/nesting { Item }
import ../src/outcome { Recount }
import ./game { at, berry, coin, empty, put, rock, satchel }

test "a split starts a new stack" {
  var inventory = empty(2, 2)
  id = put(edit inventory, berry, at(0, 0), 5)
  expect inventory.split(id, 2, at(1, 1)) == [
    :recounted(Recount { id, from: 5, to: 3 }),
    :added(Item { id: 2, kind: berry, count: 2, spot: at(1, 1) }),
  ]
}

test "a refused split leaves the stack whole" {
  var inventory = empty(2, 2)
  id = put(edit inventory, berry, at(0, 0), 5)
  expect inventory.split(id, each(Int.min_value(), 0, 5, 6), at(1, 1)) fails :bad_count
  expect inventory.split(id, 2, at(0, 0)) fails :blocked(id)
  expect inventory.item(id)?.count == 5 and inventory.load(root) == 5
}

test "a merge moves what fits, and removes a stack that it empties" {
  var inventory = empty(3, 1)
  a = put(edit inventory, berry, at(0, 0), 4)
  b = put(edit inventory, berry, at(1, 0), 3)
  c = put(edit inventory, berry, at(2, 0), 1)
  expect inventory.merge(a, b) == [
    :recounted(Recount { id: a, from: 4, to: 2 }),
    :recounted(Recount { id: b, from: 3, to: 5 }),
  ]

  expect inventory.merge(a, b) fails :stack_full
  expect inventory.merge(a, c) == [
    :removed(Item { id: a, kind: berry, count: 2, spot: at(0, 0) }),
    :recounted(Recount { id: c, from: 1, to: 3 }),
  ]

  expect inventory.item_at(root, 0, 0) is none
}

test "only two different stacks of one kind merge" {
  var inventory = empty(2, 2)
  berries = put(edit inventory, berry, at(0, 0), 2)
  coins = put(edit inventory, coin, at(1, 0), 2)
  expect inventory.merge(berries, each(berries, coins)) fails :not_matching
  expect inventory.merge(berries, 99) fails :no_such_item(99)
}

test "stacks split and merge in a backpack that's at its limit, but can't overload a bag" {
  var inventory = empty(2, 2, weight_limit: 32)
  bag = put(edit inventory, satchel, at(0, 0))
  outside = put(edit inventory, rock, at(1, 0), 3)
  [_, :added(inside)] =
    inventory.split(outside, 2, at(0, 0, bag)) else panic("a split has two moves")
  expect inventory.merge(outside, inside.id) fails :too_heavy(bag)

  _ = inventory.merge(inside.id, outside)
  expect inventory.load(bag) == 0 and inventory.load(root) == 32
}

test "a bag can only be removed once it's empty, and its id is never used again" {
  var inventory = empty(1, 1)
  bag = put(edit inventory, satchel, at(0, 0))
  coins = put(edit inventory, coin, at(0, 0, bag), 9)
  expect inventory.remove(bag, 1) fails :not_empty
  expect inventory.remove(coins, each(-1, 0, 10)) fails :bad_count

  _ = inventory.remove(coins, 9)
  _ = inventory.remove(bag, 1)
  expect inventory.items() == [] and inventory.load(root) == 0
  expect put(edit inventory, satchel, at(0, 0)) == 3
  expect inventory.place(coin, 1, at(0, 0, bag)) fails :not_a_bag(bag)
}
