// A small game's items, which the tests share.

import ../backpack { Inventory, root }
import ../src/catalog { Bag, Kind, KindId }
import ../src/grid { ItemId, Spot }

const plant: u64 = 1
const ammunition: u64 = 2

pub const coin = 0
pub const herb = 1
pub const arrow = 2
pub const sword = 3
pub const hook = 4
pub const ring = 5
pub const rock = 6
pub const sack = 7
pub const pouch = 8
pub const quiver = 9

pub const kinds: List<Kind> = [
  Kind { shape: "#", weight: 0, max_stack: 100 },
  Kind { shape: "#", weight: 1, max_stack: 5, tags: plant },
  Kind { shape: "#/#", weight: 1, max_stack: 10, tags: ammunition },
  Kind { shape: "#/#/#", weight: 8 },
  Kind { shape: "##/#.", weight: 3 },
  Kind { shape: "###/#.#/###", weight: 2 },
  Kind { shape: "#", weight: 10, max_stack: 3 },
  Kind { shape: "#", weight: 2, bag: Bag { width: 3, height: 3, weight_limit: 25 } },
  Kind {
    shape: "#",
    weight: 1,
    bag: Bag { width: 2, height: 1, weight_limit: 8, only_tags: plant },
  },
  Kind {
    shape: "#/#",
    weight: 1,
    bag: Bag { width: 2, height: 2, weight_limit: 50, only_tags: ammunition },
  },
]

pub fn empty(width: u16, height: u16, weight_limit: u32 = 1000) -> Inventory {
  Inventory.new(kinds, Bag { width, height, weight_limit }) catch _ { panic("the kinds are valid") }
}

pub fn at(x: Int, y: Int, bag: ItemId = root) -> Spot { Spot { bag, x, y } }

// Places a stack, and returns its id.
pub fn put(
  edit inventory: Inventory,
  kind: KindId,
  spot: Spot,
  count: Int = 1,
) -> ignorable ItemId {
  [:added(item)] = inventory.place(kind, count, spot) else panic("placing adds one item")
  item.id
}

// Returns each stack of a kind as its bag and its count, oldest first.
pub fn stacks_of(inventory: Inventory, kind: KindId) -> List<(ItemId, Int)> {
  inventory.items().filter(item => item.kind == kind).map(item => (item.spot.bag, item.count))
}
