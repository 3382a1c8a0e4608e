import ../backpack { Inventory, root }
import ../src/catalog { Bag }
import ../src/nesting { Item }
import ../src/outcome { Recount }
import ./game { at, put }
import ./loot { full_chest, handed, herb, kinds, new_player, ore, sack, sword }

test "a send hands over as many as fit, and the rest stay" {
  var chest = full_chest(), player = new_player(50)
  put(edit player, ore, at(0, 0), 4)
  receipt = chest.send(edit player, 1)
  expect receipt.giver_moves == [:recounted(Recount { id: 1, from: 5, to: 3 })]
  expect receipt.receiver_moves == [
    :recounted(Recount { id: 1, from: 4, to: 5 }),
    :added(Item { id: 2, kind: ore, count: 1, spot: at(1, 0) }),
  ]

  expect handed(receipt) == [(1, 1, 1), (1, 2, 1)]
  expect chest.send(edit player, 1) fails :too_heavy(root)
}

test "a send takes part of a stack that a pickup would find hopeless" {
  var chest = full_chest(), player = new_player(17)
  expect handed(chest.send(edit player, 1)) == [(1, 1, 2)]
}

test "a bag is sent whole or not at all" {
  var chest = full_chest(), player = new_player(27)
  expect chest.send(edit player, 2) fails :too_heavy(root)
  expect chest.items() == full_chest().items() and player.items() == []
  expect put(edit player, herb, at(0, 0)) == 1

  player = new_player(28)
  expect handed(chest.send(edit player, 2)) == [(2, 1, 1), (3, 2, 1), (5, 3, 7), (4, 4, 2)]
}

test "a full bag passes over a bag that could only bear it empty, and its contents aren't merged" {
  var chest = full_chest(), player = new_player()
  first = put(edit player, sack, at(0, 0))
  second = put(edit player, sack, at(2, 0))
  put(edit player, ore, at(2, 0, first), 5)
  put(edit player, ore, at(2, 1, first), 2)
  expect handed(chest.send(edit player, 2)) == [(2, 5, 1), (3, 6, 1), (5, 7, 7), (4, 8, 2)]
  expect player.item(5)?.spot == at(0, 0, second)
}

test "if none fit, a send is refused as a pickup of one would be" {
  var chest = full_chest()
  var herbalist = Inventory.new(kinds, Bag { width: 4, height: 3, weight_limit: 99, only_tags: 1 })
  expect chest.send(edit herbalist, 1) fails :not_accepted
  expect chest.send(edit herbalist, 99) fails :no_such_item(99)

  // A pickup of all five would be too heavy.
  var pocket = Inventory.new(kinds, Bag { width: 1, height: 1, weight_limit: 10 })
  put(edit pocket, herb, at(0, 0))
  expect chest.send(edit pocket, 1) fails :no_room
}

test "different kinds refuse a send before any other reason" {
  var theirs = kinds
  theirs[sword].weight = 21
  var chest = full_chest(), player = new_player(100, theirs)
  expect chest.send(edit player, each(7, 99)) fails :different_kinds
}
