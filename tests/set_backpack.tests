import ../backpack { Inventory, root }
import ../src/grid { Spot }
import ../src/nesting { Item }
import ../src/outcome { Recount }
import ./game { at, bag_of, crate, handed, herb, kinds, ore, plant, pouch, put, spear }

// Its items have the ids 1 to 4, in this order, and its load is 44.
fn adventurer() -> Inventory {
  var player = Inventory.new(kinds, bag_of(3, 3, 60))
  put(edit player, spear, at(0, 0))
  inner = put(edit player, pouch, at(1, 0))
  put(edit player, herb, at(0, 0, inner), 7)
  put(edit player, ore, at(2, 1), 2)
  player
}

test "a larger backpack leaves every item as it was, and has room for more" {
  var player = adventurer()
  before = player.items()
  expect player.pick_up(spear, 1) fails :no_room

  expect player.set_backpack(bag_of(4, 3, 100)) == []
  expect player.items() == before and player.load(root) == 44
  expect player.pick_up(spear, 1) == [:added(Item { id: 5, kind: spear, count: 1, spot: at(3, 0) })]
}

test "the same backpack changes nothing, and a higher limit bears more" {
  var player = adventurer()
  expect player.pick_up(ore, 3) fails :too_heavy(root)

  expect player.set_backpack(bag_of(3, 3, 60)) == []
  expect player.pick_up(ore, 3) fails :too_heavy(root)

  expect player.set_backpack(bag_of(3, 3, 68)) == []
  expect player.pick_up(ore, 3) == [:recounted(Recount { id: 4, from: 2, to: 5 })]
}

test "a backpack can shrink again, and then its smaller size and limit apply" {
  var player = adventurer()
  expect player.set_backpack(bag_of(5, 4, 100)) == []
  expect player.set_backpack(bag_of(3, 3, 50)) == []
  expect player.move(4, at(3, 0)) fails :out_of_bounds
  expect player.pick_up(ore, 1) fails :too_heavy(root)
  expect player.pick_up(herb, 6) == [
    :recounted(Recount { id: 3, from: 7, to: 10 }),
    :added(Item { id: 5, kind: herb, count: 3, spot: at(1, 0, 2) }),
  ]
}

test "the bags inside keep their own limits" {
  var player = adventurer()
  expect player.set_backpack(bag_of(3, 3, 1000)) == []
  expect player.pick_up(herb, 30) == [
    :recounted(Recount { id: 3, from: 7, to: 10 }),
    :added(Item { id: 5, kind: herb, count: 10, spot: at(1, 0, 2) }),
    :added(Item { id: 6, kind: herb, count: 10, spot: at(0, 1, 2) }),
    :added(Item { id: 7, kind: herb, count: 7, spot: at(2, 0) }),
  ]
  expect player.load(2) == 30
}

test "handing over goes by the receiver's new backpack, and the giver's stays as it was" {
  var player = adventurer(), chest = Inventory.new(kinds, bag_of(3, 3, 100))
  put(edit chest, spear, at(0, 0))
  fourth_row = Spot { ..at(0, 3), turn: :right }
  expect chest.transfer(edit player, 1, 1, fourth_row) fails :out_of_bounds

  expect player.set_backpack(bag_of(3, 4, 64)) == []
  expect handed(chest.transfer(edit player, 1, 1, fourth_row)) == [(1, 5, 1)]
  expect player.transfer(edit chest, 5, 1, fourth_row) fails :out_of_bounds
}

test "the largest backpack can be used to its far corner" {
  var player = adventurer()
  expect player.set_backpack(bag_of(65_535, 65_535, 4_294_967_295)) == []
  _ = player.move(4, at(65_534, 65_534))
  expect player.item_at(root, 65_534, 65_534) == 4
}

test "an empty backpack can shrink to nothing, and can change its tags" {
  var player = Inventory.new(kinds, bag_of(3, 3, 60))
  expect player.set_backpack(bag_of(0, 0, 0)) == []
  expect player.pick_up(herb, 1) fails :no_room

  expect player.set_backpack(bag_of(2, 2, 10, plant)) == []
  expect player.pick_up(ore, 1) fails :not_accepted
  expect player.pick_up(herb, 1) == [:added(Item { id: 1, kind: herb, count: 1, spot: at(0, 0) })]
}

test "a backpack that would cut off any part of an item is refused, and nothing is moved to fit" {
  var player = adventurer()
  expect player.set_backpack(
    each(bag_of(2, 3, 60), bag_of(3, 2, 60), bag_of(0, 0, 60))
  ) fails :out_of_bounds
  expect player.items() == adventurer().items()
  expect player.check_move(4, at(2, 2)) is none

  _ = player.move(4, at(1, 1))
  expect player.set_backpack(bag_of(2, 3, 60)) == []
}

test "an item has to fit as it's turned" {
  var player = Inventory.new(kinds, bag_of(3, 3, 60))
  put(edit player, spear, Spot { ..at(0, 0), turn: :right })
  expect player.set_backpack(bag_of(2, 3, 60)) fails :out_of_bounds
  expect player.set_backpack(bag_of(3, 1, 60)) == []
}

test "the limit can fall to the load, counting what's in the bags inside, and no further" {
  var player = adventurer()
  expect player.set_backpack(bag_of(9, 9, 43)) fails :too_heavy(root)
  expect player.check_move(4, at(3, 0)) == :out_of_bounds
  expect player.set_backpack(bag_of(3, 3, 44)) == []
}

test "a new backpack's size and tags only concern what's directly in it" {
  var tagged = kinds
  tagged[crate].tags = plant
  var player = Inventory.new(tagged, bag_of(3, 3, 60))
  inner = put(edit player, crate, at(0, 0))
  put(edit player, ore, at(2, 2, inner))
  expect player.set_backpack(bag_of(2, 2, 60, plant)) == []
}

test "tags are blamed before size, and size before weight, whichever item is older" {
  var player = Inventory.new(kinds, bag_of(3, 3, 60))
  put(edit player, herb, at(2, 2))
  put(edit player, ore, at(0, 0))
  expect player.set_backpack(bag_of(1, 1, 0, plant)) fails :not_accepted
  expect player.set_backpack(bag_of(1, 1, 0)) fails :out_of_bounds
  expect player.set_backpack(bag_of(3, 3, 0)) fails :too_heavy(root)
}
