import ../backpack { Inventory, root }
import ../src/catalog { Bag }
import ../src/nesting { Item }
import ../src/outcome { Recount }
import ./game {
  at, crate, empty, full_chest, gem, handed, herb, kinds, new_player, ore, pouch, put, sack, spear,
}

test "a send hands over as many as fit, and the rest stay" {
  var chest = full_chest(), player = new_player(50)
  put(edit player, ore, at(0, 0), 4)
  receipt = chest.send(edit player, 1)
  expect receipt.giver_moves == [:recounted(Recount { id: 1, from: 5, to: 3 })]
  expect receipt.receiver_moves == [
    :recounted(Recount { id: 1, from: 4, to: 5 }),
    :added(Item { id: 2, kind: ore, count: 1, spot: at(1, 0) }),
  ]

  expect handed(receipt) == [(1, 1, 1), (1, 2, 1)]
  expect chest.send(edit player, 1) fails :too_heavy(root)
}

test "a send takes part of a stack that a pickup would find hopeless" {
  var chest = full_chest(), player = new_player(17)
  expect handed(chest.send(edit player, 1)) == [(1, 1, 2)]
}

test "a bag is sent whole or not at all" {
  var chest = full_chest(), player = new_player(27)
  expect chest.send(edit player, 2) fails :too_heavy(root)
  expect chest.items() == full_chest().items() and player.items() == []
  expect put(edit player, herb, at(0, 0)) == 1

  player = new_player(28)
  expect handed(chest.send(edit player, 2)) == [(2, 1, 1), (3, 2, 1), (5, 3, 7), (4, 4, 2)]
}

test "a full bag passes over a bag that could only bear it empty, and its contents aren't merged" {
  var chest = full_chest(), player = new_player()
  first = put(edit player, crate, at(0, 0))
  second = put(edit player, crate, at(2, 0))
  put(edit player, ore, at(2, 0, first), 5)
  put(edit player, ore, at(2, 1, first), 2)
  expect handed(chest.send(edit player, 2)) == [(2, 5, 1), (3, 6, 1), (5, 7, 7), (4, 8, 2)]
  expect player.item(5)?.spot == at(0, 0, second)
}

test "if none fit, a send is refused as a pickup of one would be" {
  var chest = full_chest()
  var herbalist = Inventory.new(kinds, Bag { width: 4, height: 3, weight_limit: 99, only_tags: 1 })
  expect chest.send(edit herbalist, 1) fails :not_accepted
  expect chest.send(edit herbalist, 99) fails :no_such_item(99)

  // A pickup of all five would be too heavy.
  var pocket = Inventory.new(kinds, Bag { width: 1, height: 1, weight_limit: 10 })
  put(edit pocket, herb, at(0, 0))
  expect chest.send(edit pocket, 1) fails :no_room
}

test "different kinds refuse a send before any other reason" {
  var theirs = kinds
  theirs[spear].weight = 21
  var chest = full_chest(), player = new_player(100, theirs)
  expect chest.send(edit player, each(7, 99)) fails :different_kinds
  expect chest.send_all(edit player, each(root, 99)) fails :different_kinds
  expect player.send_all(edit chest, root) fails :different_kinds
}

test "sending all passes over what's refused, and uses the bags that have just arrived" {
  var chest = full_chest(), player = new_player(80)
  expect handed(chest.send_all(edit player, root))
    == [(1, 1, 5), (2, 2, 1), (3, 3, 1), (5, 4, 7), (4, 5, 2), (7, 4, 3), (7, 6, 3)]
  expect player.item(1)?.spot == at(0, 0) and player.item(2)?.spot == at(1, 0)
  expect player.item(4) == Item { id: 4, kind: herb, count: 10, spot: at(1, 0, 3) }
  expect player.item(6) == Item { id: 6, kind: herb, count: 3, spot: at(0, 0, 3) }
  expect player.load(root) == 74
  expect chest.items() == [Item { id: 6, kind: spear, count: 1, spot: at(3, 0) }]
  expect chest.send_all(edit player, root) fails :too_heavy(root)
}

test "sending all from a bag leaves the bag, and all that's outside it" {
  var chest = full_chest(), player = new_player()
  expect handed(chest.send_all(edit player, 2)) == [(3, 1, 1), (5, 2, 7), (4, 3, 2)]
  expect chest.items() == full_chest().items().filter(item => item.spot.bag == root)
}

test "sending all needs a bag, which may be empty" {
  var chest = full_chest(), player = new_player()
  id = each(6, 99)
  expect chest.send_all(edit player, id) fails :not_a_bag(id)

  receipt = player.send_all(edit chest, root)
  expect receipt.giver_moves == [] and receipt.receiver_moves == [] and receipt.handovers == []
}

test "if every item is refused, sending all gives the oldest one's reason" {
  var giver = new_player()
  var herbalist = Inventory.new(kinds, Bag { width: 4, height: 3, weight_limit: 0, only_tags: 1 })
  oldest = put(edit giver, ore, at(3, 2))
  put(edit giver, herb, at(1, 0))
  expect giver.send_all(edit herbalist, root) fails :not_accepted

  put(edit giver, ore, at(0, 0))
  _ = giver.remove(oldest, 1)
  expect giver.send_all(edit herbalist, root) fails :too_heavy(root)
}

test "a bag that was too weak for a full sack still gets an empty one" {
  var chest = empty(5, 5, 100), player = empty(2, 1, 200)
  _ = player.pick_up(sack, 2)
  _ = player.pick_up(gem, 70)
  expect player.load(1) == 70

  full = put(edit chest, sack, at(0, 0))
  put(edit chest, gem, at(0, 0, full), 10)
  put(edit chest, sack, at(1, 0))
  expect handed(chest.send_all(edit player, root)) == [(1, 10, 1), (2, 11, 10), (3, 12, 1)]
  expect player.item(10)?.spot == at(0, 0, 2) and player.item(12)?.spot == at(1, 2, 1)
}

test "each of many bags brings its contents, and a later stack tops those up" {
  var chest = empty(5, 5, 100), player = empty(5, 5, 100)
  _ = chest.pick_up(pouch, 20)
  for bag in 1..=20 { put(edit chest, herb, at(0, 0, bag)) }
  put(edit chest, herb, at(0, 4), 10)

  var wanted = List<(Int, Int, Int)>()
  for n in 1..=20 { wanted.extend([(n, 2 * n - 1, 1), (20 + n, 2 * n, 1)]) }
  expect handed(chest.send_all(edit player, root)) == wanted + [(41, 2, 9), (41, 4, 1)]
  expect chest.items() == []
}
