import ../backpack { root }
import ../src/catalog { Bag, Kind }
import ../src/grid { Spot }
import ../src/nesting { Item }
import ../src/outcome { Move, Recount }
import ./game { at, crate, full_chest, handed, herb, kinds, new_player, ore, pouch, put, spear }

test "a transfer puts part of a stack at an exact spot, and is blocked by a matching stack" {
  var chest = full_chest(), player = new_player()
  receipt = chest.transfer(edit player, 1, 2, at(3, 2))
  expect receipt.giver_moves == [:recounted(Recount { id: 1, from: 5, to: 3 })]
  expect receipt.receiver_moves == [:added(Item { id: 1, kind: ore, count: 2, spot: at(3, 2) })]
  expect handed(receipt) == [(1, 1, 2)]
  expect chest.transfer(edit player, 1, 3, at(3, 2)) fails :blocked(1)
}

test "a bag goes with everything in it, and each inner bag is followed by its own contents" {
  var chest = full_chest(), player = new_player()
  leaving = [4, 5, 3, 2].filter_map(id => chest.item(id))
  turned = Spot { ..at(2, 1), turn: :right }
  receipt = chest.transfer(edit player, 2, 1, turned)
  expect handed(receipt) == [(2, 1, 1), (3, 2, 1), (5, 3, 7), (4, 4, 2)]
  expect player.items() == [
    Item { id: 1, kind: crate, count: 1, spot: turned },
    Item { id: 2, kind: pouch, count: 1, spot: at(2, 2, 1) },
    Item { id: 3, kind: herb, count: 7, spot: at(1, 0, 2) },
    Item { id: 4, kind: ore, count: 2, spot: at(0, 1, 1) },
  ]

  expect receipt.giver_moves == leaving.map(item => Move.removed(item))
  expect receipt.receiver_moves == player.items().map(item => Move.added(item))
  expect player.load(root) == 28 and chest.load(root) == 66
  expect handed(player.transfer(edit chest, 1, 1, at(1, 0)))
    == [(1, 8, 1), (2, 9, 1), (3, 10, 7), (4, 11, 2)]
}

test "a bag that's too heavy with its contents stays whole, and uses up no ids" {
  var chest = full_chest(), player = new_player(27)
  expect chest.check_transfer(player, 2, 1, at(0, 0)) == :too_heavy(root)
  expect chest.transfer(edit player, 2, 1, at(0, 0)) fails :too_heavy(root)
  expect chest.items() == full_chest().items() and player.items() == []
  expect put(edit player, herb, at(0, 0)) == 1

  player = new_player(28)
  expect chest.check_transfer(player, 2, 1, at(0, 0)) is none
  expect chest.transfer(edit player, 2, 1, at(0, 0)).handovers.size == 4
}

test "a bag's contents count against every bag that it lands in" {
  var chest = full_chest(), player = new_player()
  put(edit player, pouch, at(0, 0))
  put(edit player, crate, at(1, 0))
  expect chest.transfer(edit player, 2, 1, at(0, 0, 1)) fails :not_accepted
  expect handed(chest.transfer(edit player, 2, 1, at(0, 0, 2)))
    == [(2, 3, 1), (3, 4, 1), (5, 5, 7), (4, 6, 2)]
  expect player.load(2) == 28 and player.load(root) == 33
}

test "too_heavy names the innermost bag that the whole load would put over" {
  // The backpack can't take even the empty crate, or can't take the herbs. Its own crate could take
  // all but the ore, which arrives last.
  var chest = full_chest(), player = new_player(each(60, 66))
  bag = put(edit player, crate, at(0, 0))
  put(edit player, ore, at(2, 0, bag), 5)
  put(edit player, ore, at(2, 1, bag), 2)
  expect chest.check_transfer(player, 2, 1, at(0, 0, bag)) == :too_heavy(bag)
  expect chest.transfer(edit player, 2, 1, at(1, 1, bag)) fails :blocked(3)
}

test "the giver's id and the count come before what's wrong in the receiver" {
  var chest = full_chest(), player = new_player()
  spot = each(at(0, 0), at(9, 9), at(0, 0, 99))
  expect chest.transfer(edit player, 99, each(0, 1), spot) fails :no_such_item(99)
  expect chest.transfer(edit player, root, 1, spot) fails :no_such_item(root)
  expect chest.transfer(
    edit player,
    1,
    each(Int.min_value(), 0, 6, Int.max_value()),
    spot,
  ) fails :bad_count
}

test "the lists of kinds have to be equal in order and in every detail" {
  hook = Kind { shape: "##/#.", weight: 3 }
  var theirs = kinds + [hook]
  match each(0..8) {
    0 => theirs[spear].weight = 21
    1 => theirs[ore].max_stack = 6
    2 => theirs[ore].tags = u64(1) << 63
    3 => theirs[crate].bag = Bag { width: 3, height: 3, weight_limit: 81 }
    4 => theirs[kinds.size].shape = "##/#"
    5 => theirs.swap(ore, spear)
    6 => theirs.push(hook)
    else => theirs = kinds
  }

  var giver = new_player(100, kinds + [hook]), receiver = new_player(100, theirs)
  id = each(put(edit giver, herb, at(0, 0)), 99)
  expect giver.check_transfer(receiver, id, 1, at(0, 0)) == :different_kinds
  expect giver.transfer(edit receiver, id, 1, at(0, 0)) fails :different_kinds
}
