// `send_all` remembers where it found no room, and a `send` starts afresh. This compares the two,
// among more items than the model could manage.

import random { Rng }
import ../backpack { Inventory, root }
import ../src/catalog { Bag, Kind }
import ../src/outcome { Handover, Refusal }
import ./game { at, put }

// Many of them are alike in their drawing, their tags or their weight, but not in all three.
fn any_kinds(edit rng: Rng) -> List<Kind> {
  List.filled_by(12, index => {
    kind = Kind {
      shape: if rng.below(4) == 0 { "##/#." } else { "#" },
      weight: u32(rng.below(3)),
      tags: u64(rng.below(3)),
    }

    if index % 2 == 0 { return Kind { ..kind, max_stack: 6 } }
    Kind { ..kind, bag: Bag { ..any_inside(edit rng, 3, 30), only_tags: u64(rng.below(3)) } }
  })
}

fn any_inside(edit rng: Rng, side: Int, limit: Int) -> Bag {
  Bag {
    width: u16(rng.between(1, side)),
    height: u16(rng.between(2, side)),
    weight_limit: u32(rng.below(limit)),
  }
}

fn any_crowded_inventory(edit rng: Rng, kinds: [Kind], tries: Int) -> Inventory {
  var inventory = Inventory.new(kinds, any_inside(edit rng, 10, 400)), bags = List.filled(1, root)
  for _ in 0..tries {
    kind = rng.below(kinds.size)
    spot = if rng.chance(0.5) {
      at(rng.below(10), rng.below(10))
    } else {
      at(rng.below(2), rng.below(2), bags[rng.below(bags.size)])
    }

    id = put(edit inventory, kind, spot, rng.between(1, kinds[kind].max_stack)) catch _ { continue }
    if kinds[kind].bag is not none { bags.push(id) }
  }

  inventory
}

test "sending all does just what a send of each item would" (seed: u64) {
  set_time_limit(120s)
  var rng = random.new(seed)
  kinds = any_kinds(edit rng)
  var chest = any_crowded_inventory(edit rng, kinds, 300)
  var player = any_crowded_inventory(edit rng, kinds, each(0, 20, 200))

  var giver = copy chest, receiver = copy player
  var handovers = List<Handover>(), reasons = List<Refusal>()
  for item in chest.items().filter(item => item.spot.bag == root) {
    receipt = giver.send(edit receiver, item.id) catch reason {
      reasons.push(reason)
      continue
    }

    handovers.extend(receipt.handovers)
  }

  if handovers.is_empty() and reasons.first() is some(oldest) {
    expect chest.send_all(edit player, root) fails oldest
  } else {
    expect chest.send_all(edit player, root).handovers == handovers
  }

  expect chest.items() == giver.items() and player.items() == receiver.items()
}
