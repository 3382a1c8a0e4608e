// Where pickups may still find room.
//
// As long as nothing leaves or moves, a place that had no room for an item never will. So a series
// of pickups shares one of these, and each goes on from where the last one like it stopped.

import ./catalog { Bag, KindId }
import ./grid { ItemId, Spot }
import ./nesting { Item, backpack_id }
import ./stash { Stash }

pub type Openings {
  // The bags that list tags, and then the rest, each oldest first. That way arrows go in the
  // quiver, and leave the backpack for what can't.
  shelves: [List<(ItemId, Bag)>; 2] = [[], []],
  // The items from this id on haven't been listed yet.
  next_id: ItemId,
  // What's being picked up now, and the weight of one.
  pub readonly kind: KindId,
  weight: u32,
  // The stacks of that kind that may take more, oldest first.
  stacks: Deque<ItemId> = Deque(),
  bookmarks: Bookmarks = [[], []],
  // How many bags at the start of each shelf are no use to it.
  passed: [Size; 2] = [0, 0],
  // The same for other pickups, which are set aside.
  stacks_by_kind: Map<KindId, Deque<ItemId>> = Map(),
  searches_by_drawing: Map<Text, Search> = Map(),
}

// For each bag that has been tried, the x and y before which a shape doesn't fit.
type Bookmarks = [List<(u16, u16)>; 2]

// Kinds that look alike share their bookmarks. With the same tags and weight, they pass the same
// bags.
data Search { bookmarks: Bookmarks = [[], []], passed: Map<(u64, u32), [Size; 2]> = Map() }

// Starts with a pickup of one kind. It only lists the stacks of other kinds for a series.
pub fn Openings.new(stash: Stash, kind: KindId, weight: u32, is_series: Bool = false) -> Openings {
  var openings = Openings { next_id: stash.nesting.next_id, kind, weight }
  openings.add_bag(backpack_id, stash.nesting.backpack)

  var unfilled = List<(ItemId, KindId)>()
  for id, entry in stash.nesting.entries {
    if entry.bag() is some(bag) {
      openings.add_bag(id, bag)
    } else if (is_series or entry.item.kind == kind) and stash.room_in(entry.item) > 0 {
      unfilled.push((id, entry.item.kind))
    }
  }

  for edit shelf in openings.shelves { shelf.sort_by(((id, _)) => id) }
  unfilled.sort()
  for (id, its_kind) in unfilled { openings.add_stack(id, its_kind) }
  openings
}

// Gets ready for the next pickup in a series, which may use what has arrived since the last.
pub fn Openings.turn_to(edit self, stash: Stash, kind: KindId, weight: u32) {
  require stash.catalog.has(@kind) and stash.catalog.has(kind)
  claim @kind == kind

  for id in @next_id..stash.nesting.next_id {
    if stash.nesting.item(id) is some(item) and stash.room_in(item) > 0 {
      @add_stack(id, item.kind)
    }

    if stash.nesting.bag(id) is some(bag) { @add_bag(id, bag) }
  }

  @next_id = stash.nesting.next_id
  if kind == @kind and weight == @weight { return }

  @swap_with_saved(stash)
  @kind = kind
  @weight = weight
  @swap_with_saved(stash)
}

fn Openings.swap_with_saved(edit self, stash: Stash) {
  require stash.catalog.has(@kind)

  kind = stash.catalog.kinds[@kind]
  edit search = @searches_by_drawing.get_or_insert(kind.shape, Search {})
  swap(edit @stacks, edit @stacks_by_kind.get_or_insert(@kind, Deque()))
  swap(edit @bookmarks, edit search.bookmarks)
  swap(edit @passed, edit search.passed.get_or_insert((kind.tags, @weight), [0, 0]))
}

fn Openings.add_stack(edit self, id: ItemId, kind: KindId) {
  edit stacks = if kind == @kind { @stacks } else { @stacks_by_kind.get_or_insert(kind, Deque()) }
  stacks.push_back(id)
}

fn Openings.add_bag(edit self, id: ItemId, bag: Bag) {
  @shelves[if bag.only_tags == 0 { 1 } else { 0 }].push((id, bag))
}

// Returns the oldest stack of the kind that hasn't been passed. The list only has ids, so it asks
// the stash for each one as it is now.
pub fn Openings.first_stack(edit self, stash: Stash) -> Item? {
  claim if result is some(stack) { stash.get(stack.id) == stack and stack.kind == @kind }

  while @stacks.first() is some(id) {
    if stash.nesting.item(id) is some(stack) and stack.kind == @kind { return stack }
    @pass_stack()
  }

  none
}

pub fn Openings.pass_stack(edit self) { @stacks.pop_front() }

// Returns the first spot where the kind fits, in a bag that takes it and hasn't been passed.
pub fn Openings.first_spot(edit self, stash: Stash) -> Spot? {
  require stash.catalog.has(@kind)

  for shelf in 0..2 {
    edit passed = @passed[shelf]
    edit bookmarks = @bookmarks[shelf]
    while @shelves[shelf].get(passed) is some((id, bag)) {
      if bag.accepts(stash.catalog.kinds[@kind]) {
        bookmarks.grow_to(passed + 1, (0, 0))
        (x, y) = bookmarks[passed]
        found = stash.grid.first_fit(stash.catalog.value, @kind, bag, Spot { bag: id, x, y })
        bookmarks[passed] = if found is some(spot) {
          (u16(spot.x), u16(spot.y))
        } else {
          (0, bag.height)
        }

        if found is not none { return found }
      }

      passed += 1
    }
  }

  none
}

// Passes the bag that the first spot is in.
pub fn Openings.pass_bag(edit self) {
  for shelf in 0..2 {
    if @passed[shelf] < @shelves[shelf].size {
      @passed[shelf] += 1
      return
    }
  }
}
