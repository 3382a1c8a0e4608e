// The tree of bags: what's inside what. It knows nothing of shapes or squares.

import ./catalog { Bag, Kind, KindId }
import ./grid { ItemId, Spot }

// The bag that everything else is inside. It isn't an item, so it can't be moved or lost.
pub const backpack_id: ItemId = 0

// A stack of one kind, or a bag.
pub data Item { id: ItemId, kind: KindId, count: Int, spot: Spot }

pub data Entry { item: Item, inside: Bag? }

pub type Nesting {
  pub readonly backpack: Bag,
  pub readonly entries: Map<ItemId, Entry> = Map(),
  pub readonly next_id: ItemId = backpack_id + 1,
}
  claim @next_id > backpack_id
  claim every id, entry in @entries { entry.item.id == id and backpack_id < id < @next_id }
  // Every item is in a bag that exists.
  claim every _, entry in @entries { @bag(entry.item.spot.bag) is not none }

pub fn Nesting.new(backpack: Bag) -> Nesting { Nesting { backpack } }

pub fn Nesting.item(self, id: ItemId) -> Item? { @entries.get(id)?.item }

// Returns the inside of a bag, or none if the id isn't a bag's.
pub fn Nesting.bag(self, id: ItemId) -> Bag? {
  if id == backpack_id { @backpack } else { (try @entries.get(id)).inside }
}

// How many of a kind there are, in all bags.
pub spec fn Nesting.total(self, kind: KindId) -> Int {
  @entries.values().sum(entry => if entry.item.kind == kind { entry.item.count } else { 0 })
}

pub fn Nesting.count_of(self, kind: KindId) -> Int {
  claim result == @total(kind)

  var count = 0
  for _, entry in @entries {
    if entry.item.kind == kind { count += entry.item.count }
  }

  count
}

pub fn Nesting.with_item(take self, item: Item, kind: Kind) -> Nesting {
  proved require item.id == @next_id and @bag(item.spot.bag) is not none

  @entries[item.id] = Entry { item, inside: kind.bag }
  @next_id += 1
  self
}
