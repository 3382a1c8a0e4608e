// Tidying one bag.

import ./catalog { Bag, Catalog, KindId }
import ./grid { Grid, ItemId, Spot }
import ./nesting { Item }
import ./outcome { Refusal }
import ./stacks
import ./stash { Stash }

pub fn tidy(take stash: Stash, id: ItemId) -> Stash fails Refusal {
  claim if succeeds { result.follows(old stash) }
  claim if succeeds {
    every kind: KindId { result.total(kind) == (old stash).total(kind) }
  }

  bag = stash.nesting.bag(id) else fail :not_a_bag(id)
  stash = merge_stacks(stash, id)

  // Packing is greedy, so it can miss a tight layout that the player found by hand.
  items = stash.nesting.items_where(item => item.spot.bag == id)
  layout = pack(stash.catalog.value, items, bag) else return stash
  stash.rearranged(layout)
}

// Pours newer stacks into older ones, until each kind has at most one stack that isn't full.
fn merge_stacks(take stash: Stash, bag: ItemId) -> Stash fails Refusal {
  claim if succeeds { result.follows(old stash) }
  claim if succeeds {
    every kind: KindId { result.total(kind) == (old stash).total(kind) }
  }

  var unfilled = Map<KindId, ItemId>()
  for stack in stash.nesting.items_where(item => item.spot.bag == bag) {
    invariant stash.follows(old stash)

    if not has_room(stash, stack.id) { continue }

    if unfilled.get(stack.kind) is some(older) and has_room(stash, older) {
      stash = stacks.merge(stash, stack.id, older)
    }

    if has_room(stash, stack.id) { unfilled[stack.kind] = stack.id }
  }

  stash
}

// Whether a stack still exists, and isn't full.
fn has_room(stash: Stash, id: ItemId) -> Bool {
  stash.nesting.item(id) is some(stack) and stash.room_in(stack) > 0
}

// Lays items out in an empty bag, largest first and with each kind together. Returns none if one of
// them is left with no room.
fn pack(catalog: Catalog, take items: List<Item>, bag: Bag) -> Map<ItemId, Spot>? {
  proved require every item in items { catalog.has(item.kind) and item.count >= 0 }

  items.sort_by(item => (-catalog.shape(item.kind, :upright).cells.size, item.kind, -item.count))

  var grid = Grid.new(), layout = Map<ItemId, Spot>(), last_spots = Map<KindId, Spot>()
  for item in items {
    invariant every _, spot in last_spots { spot.is_in_reach() }

    start = last_spots.get(item.kind) else Spot { bag: item.spot.bag, x: 0, y: 0 }
    spot = try grid.first_fit(catalog, item.kind, bag, start)
    grid.fill(catalog.shape(item.kind, spot.turn), spot, item.id)
    layout[item.id] = spot
    last_spots[item.kind] = spot
  }

  layout
}
