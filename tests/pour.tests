import ../backpack { root }
import ../src/nesting { Item }
import ../src/outcome { Recount }
import ./game { at, crate, full_chest, handed, herb, kinds, new_player, ore, put, spear }

test "a pour removes a stack that it empties, and its two ids may be equal" {
  var chest = full_chest(), player = new_player()
  _ = chest.transfer(edit player, 1, 2, at(3, 2))
  receipt = chest.pour(edit player, 1, 1)
  expect receipt.giver_moves == [:removed(Item { id: 1, kind: ore, count: 3, spot: at(0, 0) })]
  expect receipt.receiver_moves == [:recounted(Recount { id: 1, from: 2, to: 5 })]
  expect handed(receipt) == [(1, 1, 3)]
}

test "a pour leaves behind what the other stack has no room for" {
  var chest = full_chest(), player = new_player()
  herbs = put(edit player, herb, at(0, 0), 8)
  expect handed(chest.pour(edit player, 5, herbs)) == [(5, herbs, 2)]
  expect chest.item(5) == Item { id: 5, kind: herb, count: 5, spot: at(1, 0, 3) }
  expect chest.pour(edit player, 5, herbs) fails :stack_full
}

test "a pour is refused as a merge would be" {
  var chest = full_chest(), player = new_player(43)
  stack = put(edit player, ore, at(0, 0))
  bag = put(edit player, crate, at(1, 0))
  expect chest.pour(edit player, 99, 98) fails :no_such_item(99)
  expect chest.pour(edit player, 1, 4) fails :no_such_item(4)
  expect chest.pour(edit player, 7, stack) fails :not_matching
  expect chest.pour(edit player, 2, bag) fails :stack_full
  expect chest.pour(edit player, 1, stack) fails :too_heavy(root)
  expect chest.items() == full_chest().items() and player.count_of(ore) == 1
}

test "different kinds refuse a pour before any other reason" {
  var theirs = kinds
  theirs[spear].weight = 21
  var chest = full_chest(), player = new_player(100, theirs)
  herbs = put(edit player, herb, at(0, 0))
  expect chest.pour(edit player, each(7, 99), herbs) fails :different_kinds
}
