// Where pickups may still find room.
//
// As long as nothing leaves or moves, a place that had no room for an item never will. So a pickup
// passes each such place for good, and a series of pickups can share what it has found.

import ./catalog { Bag, KindId }
import ./grid { ItemId, Spot }
import ./nesting { Entry, Item, backpack_id }
import ./stash { Stash }

// What a pickup has to find room for. `weight` is that of one, with all that's in it.
pub data Cargo { kind: KindId, weight: u32, count: Int }

// The bags that list tags are tried before the rest. That way arrows go in the quiver, and leave
// the backpack for what can't.
type Shelf = tagged | plain

type PerShelf<T> = [T; 2]

// The bags, and the stacks that may take more. Each list is oldest first.
pub type Openings {
  bags: PerShelf<List<(ItemId, Bag)>> = [[], []],
  stacks: Map<KindId, Stacks> = Map(),
  // The items from this id on haven't been listed yet.
  next_id: ItemId,
}

// The first few, which have been `passed`, can take no more.
data Stacks { ids: List<ItemId> = [], passed: Size = 0 }

// Lists every bag, and the stacks of the kinds that will be picked up.
pub fn Openings.new(stash: Stash, is_wanted: pure fn(KindId) -> Bool) -> Openings {
  var openings = Openings { next_id: stash.nesting.next_id }
  openings.add_bag(backpack_id, stash.nesting.backpack)
  for _, entry in stash.nesting.entries { openings.add(stash, entry, is_wanted) }

  for edit bags in openings.bags { bags.sort_by(((id, _)) => id) }
  for _, edit stacks in openings.stacks { stacks.ids.sort() }
  openings
}

// Lets the next pickup in a series use what has arrived since the last.
pub fn Openings.add_arrivals(edit self, stash: Stash) {
  for id in @next_id..stash.nesting.next_id {
    if stash.nesting.entries.get(id) is some(entry) { @add(stash, entry, _ => true) }
  }

  @next_id = stash.nesting.next_id
}

inline fn Openings.add(edit self, stash: Stash, entry: Entry, is_wanted: pure fn(KindId) -> Bool) {
  proved require stash.catalog.has(entry.item.kind) and entry.item.count >= 0

  if entry.bag() is some(bag) {
    @add_bag(entry.item.id, bag)
  } else if is_wanted(entry.item.kind) and stash.room_in(entry.item) > 0 {
    @stacks.get_or_insert(entry.item.kind, Stacks {}).ids.push(entry.item.id)
  }
}

fn Openings.add_bag(edit self, id: ItemId, bag: Bag) {
  shelf: Shelf = if bag.only_tags == 0 { :plain } else { :tagged }
  @bags[Int(shelf)].push((id, bag))
}

// Returns the oldest stack of a kind that hasn't been passed. The list only has ids, so it asks the
// stash for each one as it is now.
pub fn Openings.first_stack(edit self, stash: Stash, kind: KindId) -> Item? {
  claim if result is some(stack) { stash.get(stack.id) == stack and stack.kind == kind }

  edit stacks = try @stacks.get(kind)
  while stacks.ids.get(stacks.passed) is some(id) {
    if stash.nesting.item(id) is some(stack) and stack.kind == kind { return stack }
    stacks.passed += 1
  }

  none
}

pub fn Openings.pass_stack(edit self, kind: KindId) {
  if edit @stacks.get(kind) is some(stacks) and stacks.passed < stacks.ids.size {
    stacks.passed += 1
  }
}

// For each bag that has been tried, how far one drawing's search for free squares has got.
pub type Bookmarks = PerShelf<List<Bookmark>>

// The x and y before which the drawing doesn't fit in a bag, unless it fits nowhere there.
pub type Bookmark = from(u16, u16) | full

// How many of the first bags are no use to a cargo, for their squares, their tags or their limits.
pub type PassedBags = PerShelf<Size>

// Returns the first spot where a kind fits, in a bag that takes it and hasn't been passed.
pub fn Openings.first_spot(
  self,
  stash: Stash,
  kind: KindId,
  edit bookmarks: Bookmarks,
  edit passed_bags: PassedBags,
) -> Spot? {
  require stash.catalog.has(kind)

  for shelf in Shelf.all {
    edit passed = passed_bags[Int(shelf)]
    edit marks = bookmarks[Int(shelf)]
    while @bags[Int(shelf)].get(passed) is some((id, bag)) {
      if bag.accepts(stash.catalog.kinds[kind]) {
        marks.grow_to(passed + 1, :from(0, 0))
        if marks[passed] is :from(x, y)
            and stash.grid.first_fit(stash.catalog.value, kind, bag, Spot { bag: id, x, y })
              is some(spot) {
          marks[passed] = :from(u16(spot.x), u16(spot.y))
          return spot
        }

        marks[passed] = :full
      }

      passed += 1
    }
  }

  none
}

// Passes the bag that the first spot is in.
pub fn Openings.pass_bag(self, edit passed_bags: PassedBags) {
  for shelf in Shelf.all {
    edit passed = passed_bags[Int(shelf)]
    if passed < @bags[Int(shelf)].size {
      passed += 1
      return
    }
  }
}
