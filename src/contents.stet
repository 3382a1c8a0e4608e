// Finding what's in each of many bags.
//
// `Nesting.contents` goes through every item, which is too slow to do for each of thousands of
// bags. An index is quicker then. The inventory doesn't keep one, since each action would have to
// copy it, so it belongs to the action that needs it.

import ./grid { ItemId }
import ./nesting { Item, Nesting, backpack_id }

// What was directly in each filled bag, apart from the backpack, in no particular order.
pub type Index = Map<ItemId, List<Item>>

pub fn index_of(nesting: Nesting) -> Index {
  claim lists_all(result, nesting)

  var index = Map<ItemId, List<Item>>()
  for _, entry in nesting.entries {
    bag = entry.item.spot.bag
    if bag != backpack_id { index.get_or_insert(bag, []).push(entry.item) }
  }

  index
}

spec fn lists_all(index: Index, nesting: Nesting) -> Bool {
  every id: ItemId {
    if nesting.record(id) is some(record) and record.item.spot.bag != backpack_id {
      index.get(record.item.spot.bag) is some(items) and any item in items { item.id == id }
    }
  }
}

// Making an index takes about as long as this many searches.
const searches_per_index = 16

// For an action that can't tell how many bags it will open. It searches for the first few, and only
// makes an index if there turn out to be more.
pub type Finder { searches: u8, index: Index? }

pub fn Finder.new() -> Finder { Finder { searches: 0, index: none } }

// Whether it can find every item. That stays true as items are taken away, but an item that's added
// or moved would be missing from the index.
pub spec fn Finder.covers(self, nesting: Nesting) -> Bool {
  if @index is some(index) { lists_all(index, nesting) } else { true }
}

// Returns what's directly in an item, oldest first.
pub fn Finder.contents(edit self, nesting: Nesting, id: ItemId) -> List<Item> {
  proved require @covers(nesting) and nesting.entries.has(id)
  claim @covers(nesting) and nesting.has_contents(id, result)

  if nesting.holds_nothing(id) { return [] }

  if @searches < searches_per_index {
    @searches += 1
    return nesting.contents(id)
  }

  if @index is none { @index = index_of(nesting) }
  index = @index else never

  // Some may have shrunk or gone since they were listed.
  items = index[id].filter_map(listed => nesting.item(listed.id))
  items.filter(item => item.spot.bag == id).sorted_by(item => item.id)
}
