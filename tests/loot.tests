// A chest and a player, which the tests of handing over share.

import ../backpack { Inventory }
import ../src/catalog { Bag, Kind }
import ../src/grid { ItemId }
import ../src/outcome { Receipt }
import ./game { at, put }

const plant: u64 = 1

pub const herb = 0
pub const ore = 1
pub const sword = 2
pub const pouch = 3
pub const sack = 4

pub const kinds: List<Kind> = [
  Kind { shape: "#", weight: 1, max_stack: 10, tags: plant },
  Kind { shape: "#", weight: 8, max_stack: 5 },
  Kind { shape: "#/#/#", weight: 20 },
  Kind {
    shape: "#",
    weight: 1,
    bag: Bag { width: 2, height: 2, weight_limit: 30, only_tags: plant },
  },
  Kind { shape: "##/##", weight: 4, bag: Bag { width: 3, height: 3, weight_limit: 80 } },
]

// Its items have the ids 1 to 7, in this order.
pub fn full_chest() -> Inventory {
  var chest = Inventory.new(kinds, Bag { width: 6, height: 4, weight_limit: 1000 })
  put(edit chest, ore, at(0, 0), 5)
  outer = put(edit chest, sack, at(1, 0))
  inner = put(edit chest, pouch, at(2, 2, outer))
  put(edit chest, ore, at(0, 1, outer), 2)
  put(edit chest, herb, at(1, 0, inner), 7)
  put(edit chest, sword, at(3, 0))
  put(edit chest, herb, at(4, 0), 6)
  chest
}

pub fn new_player(weight_limit: u32 = 100, own_kinds: [Kind] = kinds) -> Inventory {
  Inventory.new(own_kinds, Bag { width: 4, height: 3, weight_limit })
}

// Returns each handover as the giver's id, the receiver's id and the count.
pub fn handed(receipt: Receipt) -> List<(ItemId, ItemId, Int)> {
  receipt.handovers.map(each => (each.giver_id, each.receiver_id, each.count))
}
