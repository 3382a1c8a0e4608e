// Compares `missing` with a search through every set of bags that could be given up. Unlike the
// model, this knows nothing of the order in which a craft uses things.

import random { Rng }
import ../backpack { Inventory, root }
import ../src/catalog { Amount, KindId }
import ../src/crafting { Recipe }
import ../src/nesting { Item }
import ./game { at, coin, empty, herb, kinds, pouch, put, sack }

const in_play = [sack, pouch, herb, coin]

fn is_bag(kind: KindId) -> Bool { kinds[kind].bag is not none }

fn total(items: [Item], kind: KindId) -> Int {
  items.sum(item => if item.kind == kind { item.count } else { 0 })
}

fn any_inventory(edit rng: Rng) -> Inventory {
  var inventory = empty(4, 4), bags = List.filled(1, root)
  for _ in 0..10 {
    kind = in_play[rng.below(in_play.size)]
    spot = at(rng.below(3), rng.below(2), bags[rng.below(bags.size)])
    count = if is_bag(kind) { 1 } else { rng.between(1, 4) }
    id = put(edit inventory, kind, spot, count) catch _ { continue }
    if is_bag(kind) { bags.push(id) }
  }

  inventory
}

// Whether the player could hand over exactly these amounts, if a bag goes with all that it holds.
fn can_pay(items: [Item], needs: [Amount]) -> Bool {
  var choices: List<List<Item>> = [[]]
  for bag in items.filter(item => is_bag(item.kind)) {
    choices.append(choices.map(choice => choice + [bag]))
  }

  choices.any(bags => {
    contents = items.filter(item => bags.any(bag => bag.id == item.spot.bag))
    usable = bags + items.filter(item => not is_bag(item.kind))
    contents.all(item => usable.has(item))
      and needs.all(need => total(bags, need.kind) <= need.count)
      and needs.all(need => total(contents, need.kind) <= need.count <= total(usable, need.kind))
  })
}

test "a recipe that needs one bag is only missing something if there's no way to pay" (seed: u64) {
  var rng = random.new(seed)
  inventory = any_inventory(edit rng)
  for _ in 0..20 {
    needs = in_play.map(kind => Amount { kind, count: rng.below(if is_bag(kind) { 3 } else { 7 }) })
    recipe = Recipe {
      ingredients: needs.filter(need => need.count > 0),
      product: Amount { kind: coin, count: 1 },
    }

    if not can_pay(inventory.items(), needs) {
      expect inventory.check_craft(recipe) is some(:missing(_))
    } else if needs.filter(need => is_bag(need.kind)).sum(need => need.count) <= 1 {
      expect inventory.check_craft(recipe) is none
    }
  }
}
