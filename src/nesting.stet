// The tree of bags: what's inside what. It knows nothing of shapes or squares.

import ./catalog { Bag, Kind, KindId }
import ./grid { ItemId, Spot }

// The bag that everything else is inside. It isn't an item, so it can't be moved or lost.
pub const backpack_id: ItemId = 0

// A stack of one kind, or a bag.
pub data Item { id: ItemId, kind: KindId, count: Int, spot: Spot }

pub data Entry { item: Item, inside: Bag? }

spec data Rank { value: Int }

pub type Nesting {
  pub readonly backpack: Bag,
  pub readonly entries: Map<ItemId, Entry> = Map(),
  pub readonly next_id: ItemId = backpack_id + 1,
  // A number for each id that has been used. It only exists in proofs.
  ranks: ProofOnly<List<Rank>> = proof_only([Rank { value: 0 }]),
}
  claim @next_id > backpack_id
  claim every id, entry in @entries { entry.item.id == id and backpack_id < id < @next_id }
  // Every item is in a bag that exists.
  claim every _, entry in @entries { @bag(entry.item.spot.bag) is not none }
  // Every item ranks above its bag, so going from bag to bag can never come back to the start.
  claim @ranks.size == @next_id and every rank in @ranks { rank.value >= 0 }
  claim every id, entry in @entries { @rank(id) > @rank(entry.item.spot.bag) }

spec fn Nesting.rank(self, id: ItemId) -> Int {
  if 0 <= id < @ranks.size { @ranks[id].value } else { 0 }
}

// Whether `id` is `outer` itself, or is inside it at any depth.
pub spec fn Nesting.lies_in(self, id: ItemId, outer: ItemId) -> Bool {
  decreases @rank(id)
  claim if result { @rank(id) >= @rank(outer) }

  id == outer or (@item(id) is some(item) and @lies_in(item.spot.bag, outer))
}

pub proof fn no_bag_is_inside_itself(nesting: Nesting, id: ItemId) {
  claim if nesting.item(id) is some(item) { not nesting.lies_in(item.spot.bag, id) }
}

pub fn Nesting.new(backpack: Bag) -> Nesting { Nesting { backpack } }

pub fn Nesting.item(self, id: ItemId) -> Item? { @entries.get(id)?.item }

// Returns the inside of a bag, or none if the id isn't a bag's.
pub fn Nesting.bag(self, id: ItemId) -> Bag? {
  if id == backpack_id { @backpack } else { (try @entries.get(id)).inside }
}

pub fn Nesting.is_in(self, id: ItemId, outer: ItemId) -> Bool {
  claim result == @lies_in(id, outer)
  claim terminates

  var at = id
  while at != outer {
    invariant @lies_in(at, outer) == @lies_in(id, outer)
    decreases @rank(at)

    item = @item(at) else return false
    at = item.spot.bag
  }

  true
}

// How many of a kind there are, in all bags.
pub spec fn Nesting.total(self, kind: KindId) -> Int {
  @entries.values().sum(entry => if entry.item.kind == kind { entry.item.count } else { 0 })
}

pub fn Nesting.count_of(self, kind: KindId) -> Int {
  claim result == @total(kind)

  var count = 0
  for _, entry in @entries {
    if entry.item.kind == kind { count += entry.item.count }
  }

  count
}

pub fn Nesting.with_item(take self, item: Item, kind: Kind) -> Nesting {
  proved require item.id == @next_id and @bag(item.spot.bag) is not none

  @ranks = proof_only(@ranks + [Rank { value: @rank(item.spot.bag) + 1 }])
  @entries[item.id] = Entry { item, inside: kind.bag }
  @next_id += 1
  self
}

// Moves an item, and with it all that it holds.
pub fn Nesting.with_item_at(take self, id: ItemId, spot: Spot) -> Nesting {
  proved require @entries.has(id) and @bag(spot.bag) is not none and not @lies_in(spot.bag, id)

  // Raising the item and its contents together keeps them in order, and above their new bag.
  spec ranks = range_list(0, @next_id).map(each => Rank {
    value: @rank(each) + if @lies_in(each, id) { @rank(spot.bag) + 1 } else { 0 },
  })

  @ranks = proof_only(ranks)
  @entries[id].item.spot = spot
  self
}
