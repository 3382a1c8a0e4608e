// A grid inventory for a game written in C.
//
// Each action returns the moves that it made, or the reason why it was refused.

import ./src/catalog { BadKind, Bag, Catalog, Kind, KindId }
import ./src/grid { ItemId, Spot, Square }
import ./src/nesting { Item, backpack_id }
import ./src/stash { Move, Refusal, Stash }

// The id of the outermost bag.
export const root: ItemId = backpack_id

// All that one player carries.
pub type Inventory { stash: Stash }

// Makes an empty inventory, which keeps its own copy of the kinds. From then on, a kind is named by
// its position in `kinds`.
export fn Inventory.new(kinds: [Kind], backpack: Bag) -> Inventory fails BadKind {
  Inventory { stash: Stash.new(Catalog.new(kinds), backpack) }
}

// Returns the item that has this id, if there is one.
export fn Inventory.item(self, id: ItemId) -> Item? { @stash.nesting.item(id) }

// Returns the id of the item that covers a square, if any does.
export fn Inventory.item_at(self, bag: ItemId, x: Int, y: Int) -> ItemId? {
  @stash.grid.owners.get(Square { bag, x, y })
}

// Returns every item in every bag, oldest first.
export fn Inventory.items(self) -> List<Item> {
  @stash.nesting.entries.map((_, entry) => entry.item).sorted_by(item => item.id)
}

// Returns how many of a kind the player owns, in all bags.
export fn Inventory.count_of(self, kind: KindId) -> Int { @stash.nesting.count_of(kind) }

// Puts a new stack, or a new empty bag, exactly at `spot`.
export fn Inventory.place(edit self, kind: KindId, count: Int, spot: Spot) -> List<Move>
    fails Refusal {
  claim if fails { identical(self, old self) }
  claim if succeeds {
    every each: KindId {
      @count_of(each) == (old self).count_of(each) + if each == kind { count } else { 0 }
    }
  }

  @keep(@draft().added(kind, count, spot))
}

fn Inventory.draft(self) -> Stash { @stash }

fn Inventory.keep(edit self, take draft: Stash) -> List<Move> {
  @stash = draft
  @stash.take_moves()
}
