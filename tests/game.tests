// A small game's items, and the helpers that the tests share.

import ../backpack { Inventory, root }
import ../src/catalog { Amount, Bag, Kind, KindId }
import ../src/crafting { Recipe }
import ../src/grid { ItemId, Spot }
import ../src/outcome { Receipt }

pub const plant: u64 = 1
const ammunition: u64 = 2

pub const coin = 0
pub const berry = 1
pub const arrow = 2
pub const sword = 3
pub const hook = 4
pub const ring = 5
pub const rock = 6
pub const satchel = 7
pub const jar = 8
pub const quiver = 9

// Their stacks and bags are small, so a few actions reach a limit. Random games use only these.
pub const small_kinds: List<Kind> = [
  Kind { shape: "#", weight: 0, max_stack: 100 },                       // coin
  Kind { shape: "#", weight: 1, max_stack: 5, tags: plant },            // berry
  Kind { shape: "#/#", weight: 1, max_stack: 10, tags: ammunition },    // arrow
  Kind { shape: "#/#/#", weight: 8 },                                   // sword
  Kind { shape: "##/#.", weight: 3 },                                   // hook
  Kind { shape: "###/#.#/###", weight: 2 },                             // ring
  Kind { shape: "#", weight: 10, max_stack: 3 },                        // rock
  Kind { shape: "#", weight: 2, bag: bag_of(3, 3, 25) },                // satchel
  Kind { shape: "#", weight: 1, bag: bag_of(2, 1, 8, plant) },          // jar
  Kind { shape: "#/#", weight: 1, bag: bag_of(2, 2, 50, ammunition) },  // quiver
]

pub const herb = 10
pub const gem = 11
pub const ore = 12
pub const potion = 13
pub const spear = 14
pub const pouch = 15
pub const sack = 16
pub const crate = 17

pub const kinds: List<Kind> = small_kinds + [
  Kind { shape: "#", weight: 1, max_stack: 10, tags: plant },    // herb
  Kind { shape: "#", weight: 1, max_stack: 10 },                 // gem
  Kind { shape: "#", weight: 8, max_stack: 5 },                  // ore
  Kind { shape: "#", weight: 1 },                                // potion
  Kind { shape: "#/#/#", weight: 20 },                           // spear
  Kind { shape: "#", weight: 1, bag: bag_of(2, 2, 30, plant) },  // pouch
  Kind { shape: "#", weight: 4, bag: bag_of(3, 3, 80) },         // sack
  Kind { shape: "##/##", weight: 4, bag: bag_of(3, 3, 80) },     // crate
]

pub fn bag_of(width: u16, height: u16, weight_limit: u32, only_tags: u64 = 0) -> Bag {
  Bag { width, height, weight_limit, only_tags }
}

pub fn empty(width: u16, height: u16, weight_limit: u32 = 1000) -> Inventory {
  Inventory.new(kinds, Bag { width, height, weight_limit }) catch _ { panic("the kinds are valid") }
}

// Its items have the ids 1 to 7, in this order.
pub fn full_chest() -> Inventory {
  var chest = empty(6, 4)
  put(edit chest, ore, at(0, 0), 5)
  outer = put(edit chest, crate, at(1, 0))
  inner = put(edit chest, pouch, at(2, 2, outer))
  put(edit chest, ore, at(0, 1, outer), 2)
  put(edit chest, herb, at(1, 0, inner), 7)
  put(edit chest, spear, at(3, 0))
  put(edit chest, herb, at(4, 0), 6)
  chest
}

pub fn new_player(weight_limit: u32 = 100, own_kinds: [Kind] = kinds) -> Inventory {
  Inventory.new(own_kinds, Bag { width: 4, height: 3, weight_limit })
}

pub fn at(x: Int, y: Int, bag: ItemId = root) -> Spot { Spot { bag, x, y } }

// Places a stack, and returns its id.
pub fn put(
  edit inventory: Inventory,
  kind: KindId,
  spot: Spot,
  count: Int = 1,
) -> ignorable ItemId {
  [:added(item)] = inventory.place(kind, count, spot) else panic("placing adds one item")
  item.id
}

// Returns each stack of a kind as its bag and its count, oldest first.
pub fn stacks_of(inventory: Inventory, kind: KindId) -> List<(ItemId, Int)> {
  inventory.items().filter(item => item.kind == kind).map(item => (item.spot.bag, item.count))
}

pub fn recipe(ingredients: [(KindId, Int)], product: KindId, count: Int = 1) -> Recipe {
  Recipe {
    ingredients: ingredients.map(((kind, needed)) => Amount { kind, count: needed }),
    product: Amount { kind: product, count },
  }
}

// Returns each handover as the giver's id, the receiver's id and the count.
pub fn handed(receipt: Receipt) -> List<(ItemId, ItemId, Int)> {
  receipt.handovers.map(each => (each.giver_id, each.receiver_id, each.count))
}
