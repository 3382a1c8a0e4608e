// What each bag holds by weight, and how much more it can take.

part of nesting

// The weight of the items that are directly in a bag, each with its own load.
pub spec fn weight_in(entries: Map<ItemId, Entry>, bag: ItemId) -> Int {
  entries.values().sum(entry => if entry.item.spot.bag == bag {
    entry.item.count * entry.unit_weight + entry.load
  } else {
    0
  })
}

pub fn Nesting.load(self, bag: ItemId) -> u32? {
  claim (result is none) == (@bag(bag) is none)
  claim if result is some(load) {
    load == weight_in(@entries, bag) and @bag(bag) is some(inside) and load <= inside.weight_limit
  }

  if bag == backpack_id { return @backpack_load }

  entry = try @entries.get(bag)
  if entry.bag() is none { none } else { entry.load }
}

// How much more weight a bag can take.
pub data Allowance { bag: ItemId, weight: u32 }

// Returns the least allowance of `bag` and the bags around it, which is what limits `bag`.
pub fn Nesting.allowance(self, bag: ItemId) -> Allowance {
  var least = Allowance { bag: backpack_id, weight: @backpack.weight_limit - @backpack_load }
  var at = bag
  while @entries.get(at) is some(entry) {
    decreases @rank(at)

    if entry.bag() is some(inside) and inside.weight_limit - entry.load < least.weight {
      least = Allowance { bag: at, weight: inside.weight_limit - entry.load }
    }

    at = entry.item.spot.bag
  }

  least
}

// Whether `bag` and the bags around it could all take this much more weight.
pub spec fn Nesting.can_bear(self, bag: ItemId, weight: Int) -> Bool {
  @backpack_load + weight <= @backpack.weight_limit and have_to_spare(@entries, self, bag, weight)
}

// Returns the innermost of `bag` and the bags around it that couldn't take this much more weight.
pub fn Nesting.first_overloaded(self, bag: ItemId, weight: Int) -> ItemId? {
  claim if result is none { @can_bear(bag, weight) }

  var at = bag
  while @entries.get(at) is some(entry) {
    invariant every outer: ItemId {
      if @lies_in(bag, outer) { @lies_in(at, outer) or has_to_spare(@entries, outer, weight) }
    }

    decreases @rank(at)

    if entry.bag() is some(inside) and weight > inside.weight_limit - entry.load { return at }
    at = entry.item.spot.bag
  }

  if weight > @backpack.weight_limit - @backpack_load { backpack_id } else { none }
}

// Returns the weight of one from a stack, or of a bag with all that's in it.
pub fn Nesting.weight_of_one(self, id: ItemId) -> u32 {
  proved require @entries.has(id)

  entry = @entries[id]

  // The bag that it's in bears both parts, so their sum can't overflow.
  proof a_bag_bears_each_item(self, id)
  entry.unit_weight + entry.load
}

// Adds to the load of `bag` and of every bag around it. A negative weight lightens them.
// `arrivals` is 1 if an item has entered `bag` itself, and -1 if one has left it. `tree` is the
// nesting before the change, in which the way out from `bag` was the same.
fn add_load(
  edit entries: Map<ItemId, Entry>,
  edit backpack_load: u32,
  backpack: Bag,
  tree: ProofOnly<Nesting>,
  bag: ItemId,
  weight: Int,
  arrivals: i8,
) fails Refusal {
  proved require are_within_limits(entries)
  proved require can_pass_out(entries, backpack_load, tree, bag, weight)
  claim terminates
  spec is_light = have_to_spare(old entries, tree, bag, weight)
  claim if is_light and old backpack_load + weight <= backpack.weight_limit { succeeds }
  claim if succeeds {
    backpack_load <= backpack.weight_limit and are_within_limits(entries)
  }

  claim have_same_records(entries, old entries)
  claim every kind: KindId {
    total_stored(entries, kind) == total_stored(old entries, kind)
  }

  claim if succeeds {
    every id: ItemId {
      id == backpack_id
        or held_error(entries, id)
          == held_error(old entries, id) + if id == bag { arrivals } else { 0 }
    }
  }

  claim if succeeds {
    every id: ItemId {
      miscount(backpack_load, entries, id)
        == miscount(old backpack_load, old entries, id) + if id == bag { weight } else { 0 }
    }
  }

  var at = bag, uncounted = arrivals
  while at != backpack_id {
    invariant are_within_limits(entries) and have_same_records(entries, old entries)
    invariant every kind: KindId {
      total_stored(entries, kind) == total_stored(old entries, kind)
    }

    invariant uncounted == 0 or at == bag
    invariant every id: ItemId {
      held_error(entries, id)
        == held_error(old entries, id) + if id == bag { Int(arrivals) - uncounted } else { 0 }
    }

    invariant can_pass_out(entries, backpack_load, tree, at, weight)
    invariant if is_light { have_to_spare(entries, tree, at, weight) }

    spec steps_left = tree.rank(at)

    decreases steps_left

    // Only the next bag out hasn't been told yet.
    invariant every id: ItemId {
      miscount(backpack_load, entries, id) + (if id == at { weight } else { 0 })
        == miscount(backpack_load, old entries, id) + (if id == bag { weight } else { 0 })
    }

    // Without these steps, showing that the loop ends needs a long search.
    prove tree.item(at)?.spot.bag == entries[at].item.spot.bag
    prove 0 <= tree.rank(entries[at].item.spot.bag) < tree.rank(at)

    edit entry = entries[at]
    :bag(inside, held) = entry.role else never
    entry.load = load_after(entry.load, weight, inside) else fail :too_heavy(at)
    if uncounted != 0 {
      entry.role =
        :bag(inside, u32.of(Int(held) + uncounted) else panic("no bag has that many squares"))
      uncounted = 0
    }

    at = entry.item.spot.bag
  }

  backpack_load = load_after(backpack_load, weight, backpack) else fail :too_heavy(backpack_id)
}

// Returns none if the weight is too much for the bag.
fn load_after(load: u32, weight: Int, bag: Bag) -> u32? {
  proved require weight >= -Int(load)

  if weight > Int(bag.weight_limit) - load { return none }

  u32(load + weight)
}
