// Tidying one bag.

import ./catalog { Bag, Catalog, KindId }
import ./changes { is_kept_to }
import ./grid { Grid, ItemId, Spot }
import ./nesting { Item }
import ./outcome { Refusal }
import ./stacks
import ./stash { Stash }

pub fn tidy(take stash: Stash, id: ItemId) -> Stash fails Refusal {
  claim if succeeds { result.continues(old stash) }
  claim if succeeds {
    every kind: KindId { result.total(kind) == (old stash).total(kind) }
  }

  claim if succeeds {
    only_changes(old stash, result, id) and is_merged(result, id)
  }

  bag = stash.nesting.bag(id) else fail :not_a_bag(id)
  stash = merge_stacks(stash, id)

  // Packing is greedy, so it can miss a tight layout that the player found by hand.
  items = stash.nesting.contents(id)
  layout = pack(stash.catalog.value, items, id, bag) else return stash
  stash.rearranged(layout)
}

spec fn only_changes(before: Stash, after: Stash, bag: ItemId) -> Bool {
  every id: ItemId { is_kept_to(before.get(id), after.get(id), bag) }
}

// Whether no two stacks in a bag could still be merged.
pub spec fn is_merged(stash: Stash, bag: ItemId) -> Bool {
  every a: ItemId, b: ItemId {
    if is_unfilled(stash, a, bag) and is_unfilled(stash, b, bag) {
      a == b or stash.kind_of(a) != stash.kind_of(b)
    }
  }
}

spec fn is_unfilled(stash: Stash, id: ItemId, bag: ItemId) -> Bool {
  stash.get(id) is some(stack)
    and stack.spot.bag == bag
    and stash.catalog.kinds.get(stack.kind) is some(kind)
    and stack.count < kind.max_stack
}

// Pours newer stacks into older ones, until each kind has at most one stack that isn't full.
fn merge_stacks(take stash: Stash, bag: ItemId) -> Stash fails Refusal {
  claim if succeeds { result.continues(old stash) }
  claim if succeeds {
    every kind: KindId { result.total(kind) == (old stash).total(kind) }
  }

  claim if succeeds {
    only_changes(old stash, result, bag) and is_merged(result, bag)
  }

  var unfilled = Map<KindId, ItemId>()
  contents = stash.nesting.contents(bag)
  for at, stack in contents {
    invariant stash.continues(old stash)
    invariant only_changes(old stash, stash, bag)
    invariant every _, id in unfilled { (old stash).get(id)?.spot.bag == bag }
    invariant every id: ItemId {
      if is_unfilled(stash, id, bag) and (old stash).get(id) is some(was) {
        unfilled.get(was.kind) == id or contents[at..].has(was)
      }
    }

    if not has_room(stash, stack.id) { continue }

    if unfilled.get(stack.kind) is some(older) and has_room(stash, older) {
      stash = stacks.merge(stash, stack.id, older)
    }

    if has_room(stash, stack.id) { unfilled[stack.kind] = stack.id }
  }

  stash
}

// Whether a stack still exists, and isn't full.
fn has_room(stash: Stash, id: ItemId) -> Bool {
  stash.nesting.item(id) is some(stack) and stash.room_in(stack) > 0
}

// Lays items out in an empty bag, largest first and with each kind together. Returns none if one of
// them is left with no room.
fn pack(catalog: Catalog, take items: List<Item>, id: ItemId, bag: Bag) -> Map<ItemId, Spot>? {
  proved require every item in items { catalog.has(item.kind) and item.count >= 0 }
  claim if result is some(layout) {
    every each, spot in layout {
      spot.bag == id and any item in old items { item.id == each }
    }
  }

  items.sort_by(item => (-catalog.shape(item.kind, :upright).cells.size, item.kind, -item.count))

  var grid = Grid.new(), layout = Map<ItemId, Spot>(), last_spots = Map<KindId, Spot>()
  for item in items {
    invariant every _, spot in last_spots { spot.bag == id and spot.is_in_reach() }

    start = last_spots.get(item.kind) else Spot { bag: id, x: 0, y: 0 }
    spot = try grid.first_fit(catalog, item.kind, bag, start)
    grid.fill(catalog.shape(item.kind, spot.turn), spot, item.id)
    layout[item.id] = spot
    last_spots[item.kind] = spot
  }

  layout
}
