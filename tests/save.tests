// Loading a saved game, by placing its items again.

import ../backpack { root }
import ./game { at, empty, herb, pouch, put }

test "contents can be listed before their bag, which has to be placed first and gets a new id" {
  var saved = empty(5, 5, 100), loaded = empty(5, 5, 100)
  put(edit saved, herb, at(0, 0), 3)
  put(edit saved, pouch, at(1, 0))
  _ = saved.move(1, at(1, 1, 2))

  [herbs, bag] = saved.items() else panic("there are two items")
  expect herbs.kind == herb
  expect loaded.place(herbs.kind, herbs.count, herbs.spot) fails :not_a_bag(2)
  expect put(edit loaded, bag.kind, bag.spot) == 1
  expect put(edit loaded, herbs.kind, at(1, 1, 1), herbs.count) == 2
  expect loaded.load(root) == saved.load(root)
}
