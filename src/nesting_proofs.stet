// The lemmas behind the claims in nesting.stet and loads.stet, and the terms that only they use.

part of nesting

pub proof fn no_bag_is_inside_itself(nesting: Nesting, id: ItemId) {
  claim if nesting.item(id) is some(item) { not nesting.lies_in(item.spot.bag, id) }
}

pub proof fn follows_in_turn(first: Nesting, second: Nesting, third: Nesting) {
  require second.follows(first) and third.follows(second)
  claim third.follows(first)
}

// How far a bag's recorded load is above the weight of its items and of their contents.
spec fn miscount(backpack_load: u32, entries: Map<ItemId, Entry>, bag: ItemId) -> Int {
  recorded = if bag == backpack_id { backpack_load } else { entries.get(bag)?.load else 0 }
  recorded - weight_in(entries, bag)
}

// How far a bag's count is above the number of items that are directly in it.
spec fn held_error(entries: Map<ItemId, Entry>, bag: ItemId) -> Int {
  (entries.get(bag)?.held() else 0) - entries.values().count(entry => entry.item.spot.bag == bag)
}

spec fn are_within_limits(entries: Map<ItemId, Entry>) -> Bool {
  every _, entry in entries {
    if entry.bag() is some(bag) { entry.load <= bag.weight_limit }
  }
}

spec fn have_same_records(a: Map<ItemId, Entry>, b: Map<ItemId, Entry>) -> Bool {
  every id: ItemId { record_in(a, id) == record_in(b, id) }
}

// Whether `bag` and everything around it is a bag that lies where it does in `tree`, and that holds
// any weight that it's to lose.
spec fn can_pass_out(
  entries: Map<ItemId, Entry>,
  backpack_load: u32,
  tree: Nesting,
  bag: ItemId,
  weight: Int,
) -> Bool {
  opaque

  backpack_load + weight >= 0 and every outer: ItemId {
    if outer != backpack_id and tree.lies_in(bag, outer) {
      entries.get(outer) is some(entry)
        and entry.bag() is not none
        and entry.item.spot.bag == tree.item(outer)?.spot.bag
        and entry.load + weight >= 0
    }
  }
}

// Whether `bag` and the items around it in `tree` could each hold this much more.
spec fn have_to_spare(
  entries: Map<ItemId, Entry>,
  tree: Nesting,
  bag: ItemId,
  weight: Int,
) -> Bool {
  opaque

  every outer: ItemId {
    if tree.lies_in(bag, outer) { has_to_spare(entries, outer, weight) }
  }
}

spec fn has_to_spare(entries: Map<ItemId, Entry>, id: ItemId, weight: Int) -> Bool {
  if entries.get(id) is some(entry) and entry.bag() is some(inside) {
    entry.load + weight <= inside.weight_limit
  } else {
    true
  }
}

proof fn outer_bags_hold_more(tree: Nesting, bag: ItemId) {
  require tree.bag(bag) is not none
  decreases tree.rank(bag)
  claim tree.lies_in(bag, backpack_id)
  claim every outer: ItemId {
    if tree.lies_in(bag, outer) {
      tree.bag(outer) is not none and weight_in(tree.entries, outer) >= weight_in(tree.entries, bag)
    }
  }

  if tree.item(bag) is some(item) {
    a_bag_bears_each_item(tree, bag)
    outer_bags_hold_more(tree, item.spot.bag)
  }
}

proof fn a_bag_bears_each_item(tree: Nesting, id: ItemId) {
  require tree.entries.has(id)

  spec entry = tree.entries[id]
  claim weight_in(tree.entries, entry.item.spot.bag)
    >= entry.item.count * entry.unit_weight + entry.load
}
