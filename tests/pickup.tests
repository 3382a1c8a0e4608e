import ../backpack { Inventory, root }
import ../src/catalog { Amount, Bag, Kind }
import ../src/crafting { Recipe }
import ../src/grid { Spot }
import ../src/nesting { Item }
import ../src/outcome { Recount, Refusal }
import ./game {
  arrow, at, berry, coin, empty, hook, jar, kinds, put, quiver, ring, rock, sack, satchel,
  stacks_of, sword,
}

test "a pickup tops up every matching stack before it starts a new one" {
  var inventory = empty(3, 1)
  bag = put(edit inventory, satchel, at(0, 0))
  inner = put(edit inventory, berry, at(2, 2, bag), 4)
  outer = put(edit inventory, berry, at(2, 0), 3)
  expect inventory.pick_up(berry, 4) == [
    :recounted(Recount { id: inner, from: 4, to: 5 }),
    :recounted(Recount { id: outer, from: 3, to: 5 }),
    :added(Item { id: 4, kind: berry, count: 1, spot: at(1, 0) }),
  ]
}

test "new stacks go in a bag that's made for them, then the backpack, then other bags" {
  var inventory = empty(2, 4)
  plain = put(edit inventory, satchel, at(0, 0))
  put(edit inventory, jar, at(0, 1))
  arrows_only = put(edit inventory, quiver, at(0, 2))
  _ = inventory.pick_up(arrow, 45)
  expect stacks_of(inventory, arrow)
    == [(arrows_only, 10), (arrows_only, 10), (root, 10), (root, 10), (plain, 5)]
}

test "a pickup only uses the bags that were there when it began" {
  var inventory = empty(1, 1, 100)
  expect inventory.pick_up(sack, 2) fails :no_room
  expect inventory.pick_up(sack, 1)
    == [:added(Item { id: 1, kind: sack, count: 1, spot: at(0, 0) })]
  expect inventory.pick_up(sack, 2) == [
    :added(Item { id: 2, kind: sack, count: 1, spot: at(0, 0, 1) }),
    :added(Item { id: 3, kind: sack, count: 1, spot: at(1, 0, 1) }),
  ]
}

test "an item is turned to fit, and goes into holes" {
  var inventory = empty(3, 1)
  _ = inventory.pick_up(sword, 1)
  expect inventory.item(1)?.spot == Spot { ..at(0, 0), turn: :right }

  inventory = empty(3, 2)
  _ = inventory.pick_up(hook, 2)
  expect inventory.item(2)?.spot == Spot { ..at(1, 0), turn: :upside_down }

  inventory = empty(3, 3)
  _ = inventory.pick_up(ring, 1)
  _ = inventory.pick_up(coin, 1)
  expect inventory.item(2)?.spot == at(1, 1)
}

test "what's too heavy for one bag, or for a bag around it, goes in the next" {
  var inventory = empty(2, 1)
  first = put(edit inventory, satchel, at(0, 0))
  second = put(edit inventory, satchel, at(1, 0))
  inner = put(edit inventory, jar, at(0, 0, first))
  put(edit inventory, rock, at(1, 0, first), 2)
  put(edit inventory, berry, at(0, 0, inner), 1)
  _ = inventory.pick_up(berry, 7)
  expect stacks_of(inventory, berry) == [(inner, 4), (second, 4)]
}

test "a pickup that only partly fits takes nothing, and says why" {
  var inventory = empty(2, 1, weight_limit: 45)
  put(edit inventory, berry, at(0, 0), 2)
  before = inventory.items()
  expect inventory.pick_up(berry, each(9, Int.max_value())) fails :no_room
  expect inventory.pick_up(sword, 1) fails :no_room
  expect inventory.items() == before

  inventory = empty(2, 1, weight_limit: 45)
  expect inventory.pick_up(rock, 5) fails :too_heavy(root)

  inventory = empty(1, 1)
  bag = put(edit inventory, satchel, at(0, 0))
  expect inventory.pick_up(rock, 3) fails :too_heavy(bag)
}

test "a pickup with a bad kind or count, or that no bag takes, is refused" {
  var inventory = Inventory.new(kinds, Bag { width: 4, height: 4, weight_limit: 99, only_tags: 1 })
  expect inventory.pick_up(-1, 1) fails :no_such_kind(-1)
  expect inventory.pick_up(berry, each(0, Int.min_value())) fails :bad_count
  expect inventory.pick_up(coin, 1) fails :not_accepted
}

test "a backpack may have no squares, or more than anyone could fill" {
  var inventory = empty(0, 0)
  expect inventory.pick_up(coin, 1) fails :no_room

  inventory = empty(u16.max_value(), u16.max_value())
  expect inventory.pick_up(ring, 20).size == 20
}

test "a count that could never fit is refused without filling a huge backpack first" {
  var inventory = empty(u16.max_value(), u16.max_value())
  expect inventory.pick_up(coin, Int.max_value()) fails :no_room
}

test "a pickup or a craft that's too much for a huge bag is refused at once" (
  weight: u8,
  more: u8,
  excess: u32,
) {
  huge = Bag { width: u16.max_value(), height: u16.max_value(), weight_limit: u32.max_value() }
  (shape, squares) = each(("#", 1), ("##/#.", 3))
  loot = Kind { shape, weight, max_stack: i32(more) + 1 }
  var inventory = Inventory.new([loot, Kind { shape: "#", weight: 0, bag: huge }], huge)
  bags = each(1, 2)
  if bags == 2 { put(edit inventory, 1, at(0, 0)) }

  too_many = bags * Int(huge.width) * huge.height * loot.max_stack / squares + 1 + excess
  expect_refusal(edit inventory, Amount { kind: 0, count: too_many }, :no_room)
  if weight > 0 {
    too_heavy = Int(huge.weight_limit) / weight + 1
    stacks_by_area = bags * (Int(huge.width) * huge.height / squares)
    reason: Refusal = if too_heavy > stacks_by_area * loot.max_stack {
      :no_room
    } else {
      :too_heavy(root)
    }

    expect_refusal(edit inventory, Amount { kind: 0, count: too_heavy }, reason)
  }
}

fn expect_refusal(edit inventory: Inventory, product: Amount, reason: Refusal) {
  expect inventory.check_craft(Recipe { ingredients: [], product }) == reason
  _ = inventory.pick_up(product.kind, product.count) catch refusal {
    expect refusal == reason
    return
  }

  panic("the pickup succeeded")
}
