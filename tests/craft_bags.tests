// Crafts in which it matters which stacks and bags pay.

import ../backpack { Inventory, root }
import ../src/catalog { Amount, KindId }
import ../src/crafting { Recipe }
import ../src/grid { ItemId, Spot }
import ../src/nesting { Item }
import ../src/outcome { Refusal }
import ./game { at, coin, empty, gem, herb, potion, pouch, put, recipe, sack }

fn expect_refused(take player: Inventory, attempt: Recipe, reason: Refusal) {
  before = player.items()
  expect player.check_craft(attempt) == reason
  expect player.craft(attempt) fails reason
  expect player.items() == before
}

fn expect_missing(player: Inventory, ingredients: [(KindId, Int)], kind: KindId, count: Int) {
  expect_refused(player, recipe(ingredients, potion), :missing(Amount { kind, count }))
}

// Expects a craft to remove these items, to add a potion at a spot, and to change nothing else.
fn expect_potion(take player: Inventory, ingredients: [(KindId, Int)], used: [ItemId], spot: Spot) {
  before = player.items()
  made = Item { id: before.size + 1, kind: potion, count: 1, spot }
  expect player.check_craft(recipe(ingredients, potion)) is none
  expect player.craft(recipe(ingredients, potion)) succeeds
  expect player.items() == before.filter(item => not used.has(item.id)) + [made]
}

// A sack holds a pouch of herbs, and an empty pouch lies beside it.
fn with_nested_pouch(herbs: Int) -> Inventory {
  var player = empty(5, 5, 100)
  outer = put(edit player, sack, at(0, 0))
  inner = put(edit player, pouch, at(0, 0, outer))
  put(edit player, herb, at(0, 0, inner), herbs)
  put(edit player, pouch, at(1, 0))
  player
}

// The sacks come first, in reading order, and then the coins in each.
fn with_sacks_of(coins: [Int]) -> Inventory {
  var player = empty(5, 5, 100)
  for index in 0..coins.size { put(edit player, sack, at(index % 5, index / 5)) }
  for index, count in coins { put(edit player, coin, at(0, 0, index + 1), count) }
  player
}

test "carrying one more herb doesn't make a craft fail" {
  var player = with_nested_pouch(4)
  expect_potion(player, [(sack, 1), (pouch, 1), (herb, 4)], [1, 2, 3], at(0, 0))

  put(edit player, herb, at(2, 0))
  expect_potion(player, [(sack, 1), (pouch, 1), (herb, 4)], [1, 2, 3], at(0, 0))
}

test "missing doesn't name a kind that the player has enough of" {
  player = with_nested_pouch(1)
  expect_missing(player, [(sack, 1), (pouch, 1), (herb, 1), (gem, 1)], gem, 1)
  expect_missing(player, [(sack, 2), (pouch, 1), (herb, 1), (gem, 1)], sack, 1)
}

test "missing doesn't ask for too many" {
  var player = with_sacks_of([4, 2, 2])
  expect_missing(player, [(sack, 3), (coin, 4)], sack, 1)

  put(edit player, coin, at(3, 0))
  expect_potion(player, [(sack, 2), (coin, 4)], [2, 3, 5, 6], at(1, 0))
}

test "if only one of two bags can be emptied, the one that the recipe lists later is missing" {
  var player = empty(5, 5, 100)
  bags = [put(edit player, sack, at(0, 0)), put(edit player, pouch, at(1, 0))]
  for bag in bags { put(edit player, herb, at(0, 0, bag), 4) }
  expect_missing(player, [(sack, 1), (pouch, 1), (herb, 4)], pouch, 1)
  expect_missing(player, [(pouch, 1), (sack, 1), (herb, 4)], sack, 1)
}

test "a craft finds the one way to pay among twelve filled sacks" {
  var player = with_sacks_of([9, 9, 9, 9, 9, 9, 2, 2, 2, 2, 2, 2])
  put(edit player, coin, at(2, 2))
  expect_missing(player, [(sack, 7), (coin, 12)], sack, 1)

  used = [7, 8, 9, 10, 11, 12, 19, 20, 21, 22, 23, 24]
  expect_potion(player, [(sack, 6), (coin, 12)], used, at(1, 1))
}

test "empty bags, and filled bags of other kinds, don't count toward the twelve" {
  var player = with_sacks_of([9, 9, 9, 9, 9, 9, 2, 2, 2, 2, 2, 2])
  put(edit player, coin, at(2, 2))
  put(edit player, sack, at(3, 2))
  other = put(edit player, pouch, at(4, 2))
  put(edit player, herb, at(0, 0, other))
  expect_missing(player, [(sack, 8), (coin, 12)], sack, 1)
}

test "of several ways to pay that only the search finds, the earliest bags are given up" {
  var player = with_sacks_of([4, 2, 2, 2])
  put(edit player, coin, at(0, 1))
  expect_potion(player, [(sack, 2), (coin, 4)], [2, 3, 6, 7], at(1, 0))
}

test "among thirteen filled sacks, a craft only tries the usual order and the least loaded" {
  var player = with_sacks_of([4, 2, 2, 9, 9, 9, 9, 9, 9, 9, 9, 9, 9])
  put(edit player, coin, at(3, 2))
  expect_missing(player, [(sack, 2), (coin, 4)], sack, 1)
}

test "a craft doesn't try another stack if the oldest leaves no room for the product" {
  var player = empty(2, 1, 100)
  bag = put(edit player, pouch, at(0, 0))
  var other = copy player
  put(edit player, herb, at(0, 0, bag), 3)
  put(edit player, herb, at(1, 0), 3)
  expect_refused(player, recipe([(herb, 3)], potion), :no_room)

  put(edit other, herb, at(1, 0), 3)
  put(edit other, herb, at(0, 0, bag), 3)
  expect_potion(other, [(herb, 3)], [2], at(1, 0))
}

test "the product may use the weight of the bags that the search gave up, and no more" {
  var player = with_sacks_of([4, 2, 2])
  put(edit player, coin, at(3, 0))
  expect_refused(player, recipe([(sack, 2), (coin, 4)], gem, 97), :too_heavy(root))

  most = recipe([(sack, 2), (coin, 4)], gem, 96)
  expect player.check_craft(most) is none
  expect player.craft(most) succeeds
  expect player.items().map(item => item.id) == [1, 4, 7, 8, 9, 10, 11, 12, 13, 14, 15, 16, 17]
  expect player.item(8) == Item { id: 8, kind: gem, count: 10, spot: at(1, 0) }
  expect player.item(17) == Item { id: 17, kind: gem, count: 6, spot: at(1, 2) }
  expect player.load(root) == 100
}

test "a kind that's listed twice is missing at its first place" {
  var player = empty(5, 5, 100)
  put(edit player, gem, at(0, 0))
  expect_missing(player, [(gem, 1), (herb, 2), (gem, 3)], gem, 3)
}
