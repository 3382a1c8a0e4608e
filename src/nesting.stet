// The tree of bags: what's inside what. It knows nothing of shapes or squares.

part loads, nesting_proofs

import ./catalog { Bag, Kind, KindId }
import ./grid { ItemId, Spot }
import ./outcome { Refusal }

// The bag that everything else is inside. It isn't an item, so it can't be moved or lost.
pub const backpack_id: ItemId = 0

// A stack of one kind, or a bag.
pub data Item { id: ItemId, kind: KindId, count: Int, spot: Spot }

// `load` is the weight of all that the item holds.
pub data Entry { item: Item, unit_weight: u32, role: Role, load: u32 = 0 }

// A bag has an inside, and a count of the items that are directly in it. Most actions copy every
// entry, and a count that's stored here doesn't make one any larger.
pub type Role = stack | bag(Bag, u32)

// Returns the entry of an item that holds nothing.
fn Entry.new(item: Item, unit_weight: u32, bag: Bag?) -> Entry {
  // Other claims use this too, so they wouldn't notice a slip in it.
  claim result.item == item and result.unit_weight == unit_weight and result.bag() == bag
  claim result.load == 0 and result.held() == 0

  Entry { item, unit_weight, role: if bag is some(inside) { :bag(inside, 0) } else { :stack } }
}

pub fn Entry.bag(self) -> Bag? {
  if @role is :bag(inside, _) { inside } else { none }
}

fn Entry.held(self) -> u32 {
  if @role is :bag(_, held) { held } else { 0 }
}

spec data Rank { value: Int }

pub type Nesting {
  pub readonly backpack: Bag,
  pub readonly backpack_load: u32 = 0,
  pub readonly entries: Map<ItemId, Entry> = Map(),
  pub readonly next_id: ItemId = backpack_id + 1,
  // A number for each id that has been used. It only exists in proofs.
  ranks: ProofOnly<List<Rank>> = proof_only([Rank { value: 0 }]),
}
  claim @next_id > backpack_id
  claim every id, entry in @entries { entry.item.id == id and backpack_id < id < @next_id }
  claim every _, entry in @entries { is_stack_size(entry.item.count) }
  // Every item is in a bag that exists.
  claim every _, entry in @entries { @bag(entry.item.spot.bag) is not none }
  // Every item ranks above its bag, so going from bag to bag can never come back to the start.
  claim @ranks.size == @next_id and every rank in @ranks { rank.value >= 0 }
  claim every id, entry in @entries { @rank(id) > @rank(entry.item.spot.bag) }
  // Every bag's load is the weight of what's in it, and is within its limit.
  claim every id: ItemId { miscount(@backpack_load, @entries, id) == 0 }
  claim @backpack_load <= @backpack.weight_limit and are_within_limits(@entries)
  // Every bag knows how many items are directly in it.
  claim every id: ItemId { id == backpack_id or held_error(@entries, id) == 0 }

// No kind's stacks are larger than this, so the weight of any stack fits in an Int.
pub spec fn is_stack_size(count: Int) -> Bool { 1 <= count <= i32.max_value() }

pub spec fn Nesting.rank(self, id: ItemId) -> Int {
  if 0 <= id < @ranks.size { @ranks[id].value } else { 0 }
}

// Whether `id` is `outer` itself, or is inside it at any depth.
pub spec fn Nesting.lies_in(self, id: ItemId, outer: ItemId) -> Bool {
  decreases @rank(id)
  claim if result { @rank(id) >= @rank(outer) }

  id == outer or (@item(id) is some(item) and @lies_in(item.spot.bag, outer))
}

pub fn Nesting.new(backpack: Bag) -> Nesting { Nesting { backpack } }

pub fn Nesting.item(self, id: ItemId) -> Item? { @entries.get(id)?.item }

// Returns the inside of a bag, or none if the id isn't a bag's.
pub fn Nesting.bag(self, id: ItemId) -> Bag? {
  if id == backpack_id { @backpack } else { (try @entries.get(id)).bag() }
}

// Returns the items that pass a test, oldest first.
pub fn Nesting.items_where(self, is_wanted: pure fn(Item) -> Bool) -> List<Item> {
  claim every item in result { @item(item.id) == item and is_wanted(item) }
  claim every id: ItemId {
    if @item(id) is some(item) and is_wanted(item) { result.has(item) }
  }

  claim every at in 1..result.size { result[at - 1].id < result[at].id }

  wanted = @entries.filter_map((_, entry) => if is_wanted(entry.item) { entry.item } else { none })
  prove every a in 0..wanted.size, b in 0..a { wanted[a].id != wanted[b].id }

  wanted.sorted_by(item => item.id)
}

// Whether these are the items that are directly in a bag, and none is left out.
pub spec fn Nesting.has_contents(self, bag: ItemId, items: [Item]) -> Bool {
  (every item in items { @item(item.id) == item and item.spot.bag == bag }) and every id: ItemId {
    if @item(id) is some(item) and item.spot.bag == bag { items.has(item) }
  }
}

// Returns what's directly in a bag, oldest first. To ask about many bags, use contents.stet.
pub fn Nesting.contents(self, bag: ItemId) -> List<Item> {
  claim @has_contents(bag, result)
  claim every at in 1..result.size { result[at - 1].id < result[at].id }

  @items_where(item => item.spot.bag == bag)
}

// Returns how many bags an item is inside, counting the backpack.
pub fn Nesting.depth(self, id: ItemId) -> Int {
  var at = id, depth = 0
  while @item(at) is some(item) {
    decreases @rank(at)

    at = item.spot.bag
    depth += 1
  }

  depth
}

pub fn Nesting.is_in(self, id: ItemId, outer: ItemId) -> Bool {
  claim result == @lies_in(id, outer)
  claim terminates

  var at = id
  while at != outer {
    invariant @lies_in(at, outer) == @lies_in(id, outer)
    decreases @rank(at)

    item = @item(at) else return false
    at = item.spot.bag
  }

  true
}

pub fn Nesting.holds_nothing(self, id: ItemId) -> Bool {
  proved require @entries.has(id)
  claim result == every _, entry in @entries { entry.item.spot.bag != id }

  @entries[id].held() == 0
}

// How many of a kind there are, in all bags.
pub spec fn Nesting.total(self, kind: KindId) -> Int { total_stored(@entries, kind) }

// Whether there are `count` more of one kind than `before`, and as many of every other kind.
pub spec fn Nesting.has_gained(self, count: Int, kind: KindId, before: Nesting) -> Bool {
  opaque

  every each: KindId {
    @total(each) == before.total(each) + if each == kind { count } else { 0 }
  }
}

spec fn total_stored(entries: Map<ItemId, Entry>, kind: KindId) -> Int {
  opaque

  entries.values().sum(entry => if entry.item.kind == kind { entry.item.count } else { 0 })
}

pub fn Nesting.count_of(self, kind: KindId) -> Int {
  claim result == @total(kind)

  var count = 0
  for _, entry in @entries {
    if entry.item.kind != kind { continue }
    count = count.checked_add(entry.item.count) else panic("it would take four billion full stacks")
  }

  count
}

// An entry as if it held nothing, which leaves out all that a change to another item can affect.
pub spec fn Nesting.record(self, id: ItemId) -> Entry? { record_in(@entries, id) }

pub spec fn Nesting.differs_only_at(self, id: ItemId, before: Nesting) -> Bool {
  every other: ItemId { other == id or @record(other) == before.record(other) }
}

// Whether the backpack is the same as `before`, and no id that was used then has been given again.
pub spec fn Nesting.follows(self, before: Nesting) -> Bool {
  @backpack == before.backpack and @next_id >= before.next_id and every id: ItemId {
    id >= before.next_id or before.entries.has(id) or not @entries.has(id)
  }
}

// Whether every field but the backpack is just as it was `before`.
pub spec fn Nesting.differs_only_in_backpack(self, before: Nesting) -> Bool {
  identical(before, Nesting { ..self, backpack: before.backpack })
}

spec fn record_in(entries: Map<ItemId, Entry>, id: ItemId) -> Entry? {
  entry = try entries.get(id)
  Entry.new(entry.item, entry.unit_weight, entry.bag())
}

pub fn Nesting.with_item(take self, item: Item, kind: Kind) -> Nesting fails Refusal {
  proved require item.id == @next_id
    and is_stack_size(item.count)
    and @bag(item.spot.bag) is not none
  claim if succeeds {
    result.record(item.id) == Entry.new(item, kind.weight, kind.bag)
  }

  claim if succeeds { result.differs_only_at(item.id, old self) }
  claim if succeeds { result.has_gained(item.count, item.kind, old self) }
  claim if (old self).can_bear(item.spot.bag, item.count * kind.weight) { succeeds }

  proof outer_bags_hold_more(self, item.spot.bag)

  @ranks = proof_only(@ranks + [Rank { value: @rank(item.spot.bag) + 1 }])
  @entries[item.id] = Entry.new(item, kind.weight, kind.bag)
  @next_id += 1

  // Without these steps, the claims need a long search.
  prove record_in(@entries, item.id) == Entry.new(item, kind.weight, kind.bag)
  prove every other: ItemId {
    other == item.id or record_in(@entries, other) == (old self).record(other)
  }

  prove every each: KindId {
    total_stored(@entries, each)
      == (old self).total(each) + if each == item.kind { item.count } else { 0 }
  }

  add_load(
    edit @entries,
    edit @backpack_load,
    @backpack,
    proof_only(old self),
    item.spot.bag,
    item.count * kind.weight,
    arrivals: 1,
  )
  self
}

// Moves an item, and with it all that it holds.
pub fn Nesting.with_item_at(take self, id: ItemId, spot: Spot) -> Nesting fails Refusal {
  proved require @entries.has(id) and @bag(spot.bag) is not none and not @lies_in(spot.bag, id)
  spec was = (old @entries)[id]
  claim if succeeds {
    result.record(id) == Entry.new(Item { ..was.item, spot }, was.unit_weight, was.bag())
  }

  claim if succeeds { result.differs_only_at(id, old self) }
  claim if succeeds {
    result.backpack == old @backpack and result.next_id == old @next_id
  }

  claim if succeeds {
    every kind: KindId { result.total(kind) == (old self).total(kind) }
  }

  proof a_bag_bears_each_item(self, id)
  proof outer_bags_hold_more(self, was.item.spot.bag)
  proof outer_bags_hold_more(self, spot.bag)

  // Raising the item and its contents together keeps them in order, and above their new bag.
  spec ranks = range_list(0, @next_id).map(each => Rank {
    value: @rank(each) + if @lies_in(each, id) { @rank(spot.bag) + 1 } else { 0 },
  })

  @ranks = proof_only(ranks)

  entry = @entries[id]
  weight = entry.item.count * entry.unit_weight + entry.load
  @entries[id].item.spot = spot

  // Without these steps, the claims need a long search.
  prove every each, moved in @entries { @rank(each) > @rank(moved.item.spot.bag) }
  prove every other: ItemId {
    other == id or record_in(@entries, other) == (old self).record(other)
  }

  prove every kind: KindId { total_stored(@entries, kind) == (old self).total(kind) }

  // The weight comes off first, so that a bag around both spots never carries it twice.
  add_load(
    edit @entries,
    edit @backpack_load,
    @backpack,
    proof_only(old self),
    entry.item.spot.bag,
    -weight,
    arrivals: -1,
  )
  add_load(
    edit @entries,
    edit @backpack_load,
    @backpack,
    proof_only(old self),
    spot.bag,
    weight,
    arrivals: 1,
  )
  self
}

pub fn Nesting.with_count(take self, id: ItemId, count: Int) -> Nesting fails Refusal {
  proved require @entries.has(id) and is_stack_size(count)
  spec was = (old @entries)[id]
  claim if succeeds {
    result.record(id) == Entry.new(Item { ..was.item, count }, was.unit_weight, was.bag())
  }

  claim if succeeds { result.differs_only_at(id, old self) }
  spec change = count - was.item.count
  claim if succeeds { result.has_gained(change, was.item.kind, old self) }

  entry = @entries[id]
  weight = count * entry.unit_weight - entry.item.count * entry.unit_weight
  @entries[id].item.count = count
  prove every kind: KindId {
    total_stored(@entries, kind)
      == (old self).total(kind) + if kind == was.item.kind { change } else { 0 }
  }

  prove every other: ItemId {
    other == id or record_in(@entries, other) == (old self).record(other)
  }

  // Without this step, the claim about loads needs a long search.
  prove every bag: ItemId {
    miscount(@backpack_load, @entries, bag) == if bag == entry.item.spot.bag { -weight } else { 0 }
  }

  prove can_pass_out(@entries, @backpack_load, old self, entry.item.spot.bag, weight) by {
    a_bag_bears_each_item(old self, id)
    outer_bags_hold_more(old self, was.item.spot.bag)
  }

  add_load(
    edit @entries,
    edit @backpack_load,
    @backpack,
    proof_only(old self),
    entry.item.spot.bag,
    weight,
    arrivals: 0,
  )

  // Without these steps, the search for the claims on `Nesting` runs out of time.
  prove every each, kept in @entries { kept.item.id == each and backpack_id < each < @next_id }
  prove every _, kept in @entries { @bag(kept.item.spot.bag) is not none }
  prove every each, kept in @entries { @rank(each) > @rank(kept.item.spot.bag) }
  prove every bag: ItemId { bag == backpack_id or held_error(@entries, bag) == 0 }
  self
}

pub fn Nesting.without(take self, id: ItemId) -> Nesting fails Refusal {
  proved require @entries.has(id) and @holds_nothing(id)
  spec was = (old @entries)[id]
  claim if succeeds { result.record(id) is none }
  claim if succeeds { result.differs_only_at(id, old self) }
  claim if succeeds { result.has_gained(-was.item.count, was.item.kind, old self) }

  proof a_bag_bears_each_item(self, id)
  proof outer_bags_hold_more(self, was.item.spot.bag)

  entry = @entries[id]
  weight = entry.item.count * entry.unit_weight

  @entries.swap_remove(id)
  prove record_in(@entries, id) is none
  prove every bag: ItemId {
    bag == backpack_id
      or held_error(@entries, bag) == if bag == entry.item.spot.bag { 1 } else { 0 }
  }

  prove every other: ItemId {
    other == id or record_in(@entries, other) == (old self).record(other)
  }

  prove every kind: KindId {
    total_stored(@entries, kind)
      == (old self).total(kind) - if kind == was.item.kind { was.item.count } else { 0 }
  }

  prove every bag: ItemId {
    miscount(@backpack_load, @entries, bag)
      == miscount(@backpack_load, old @entries, bag)
        + if bag == entry.item.spot.bag { weight } else { 0 }
  }

  add_load(
    edit @entries,
    edit @backpack_load,
    @backpack,
    proof_only(old self),
    entry.item.spot.bag,
    -weight,
    arrivals: -1,
  )

  // Without these steps, the search for the claims on `Nesting` runs out of time.
  prove every each, kept in @entries { kept.item.id == each and backpack_id < each < @next_id }
  prove every _, kept in @entries { @bag(kept.item.spot.bag) is not none }
  prove every each, kept in @entries { @rank(each) > @rank(kept.item.spot.bag) }
  prove every bag: ItemId { bag == backpack_id or held_error(@entries, bag) == 0 }
  self
}

pub fn Nesting.with_backpack(take self, backpack: Bag) -> Nesting fails Refusal {
  if @backpack_load > backpack.weight_limit { fail :too_heavy(backpack_id) }

  @backpack = backpack
  self
}
