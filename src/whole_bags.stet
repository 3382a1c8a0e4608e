// Choosing the bags that a craft uses up along with all that's in them.

import ./catalog { Amount, KindId }
import ./contents { index_of }
import ./grid { ItemId }
import ./nesting { Item, Nesting }

// Each filled bag doubles the choices to try. README.md gives this limit.
const most_filled_bags = 12

// A bag, and what's directly in it.
pub data WholeBag { item: Item, contents: List<Item> }

// Returns the bags among these items. The least loaded come first, so if the items are innermost
// first, each bag comes before the ones around it.
pub fn among(nesting: Nesting, items: [Item]) -> List<WholeBag> {
  bags = items.filter_map(item => (item, try nesting.load(item.id)))
  if bags.is_empty() { return [] }

  var index = index_of(nesting)
  bags
    .sorted_by(((_, load)) => load)
    .map(((item, _)) => WholeBag { item, contents: index.swap_remove(item.id) else [] })
}

// Takes each bag in turn if the recipe still needs all of it. Returns those and their contents.
pub fn least_loaded(nesting: Nesting, needs: Map<KindId, Int>, bags: [WholeBag]) -> Set<ItemId> {
  var left = needs, chosen = Set<ItemId>()
  for bag in bags {
    inside = bag.contents.filter(item => not chosen.has(item.id))
    if inside.any(item => nesting.bag(item.id) is not none) { continue }

    whole = inside + [bag.item]
    left = still_needed(copy left, whole.map(amount_of)) else continue
    for item in whole { chosen.add(item.id) }
  }

  chosen
}

// Searches for the filled bags that pay most of the recipe's first kind, then most of its second,
// and so on. Returns those and their contents. Returns none if there are too many to search, or if
// they do no better for the first kind that the least loaded left `short`.
pub fn best(needs: Map<KindId, Int>, bags: [WholeBag], short: Amount) -> Set<ItemId>? {
  // Any stack can pay wherever it lies, so the choice only matters to kinds of bag. If the recipe
  // needs just one, each has been tried already.
  if not bags.any(bag => bag.item.kind == short.kind) { return none }
  if needs.get(short.kind) == 1 and bags.all(bag => bag.item.kind == short.kind) { return none }

  filled = bags.filter_map(bag => if bag.contents.is_empty() { none } else { bag.item })
  if filled.size > most_filled_bags { return none }

  offers = bags.filter_map(bag => offer_of(bag, filled, needs))
  wanted = lacking(needs, bags, offers)
  lack = try wanted.first_where(amount => amount.kind == short.kind)
  chosen = search(offers, wanted, needs)
  if unpaid([lack], chosen) == [short.count] { return none }

  given_up = bags.filter(bag => chosen.has(bag.item))
  Set.of(given_up.flat_map(bag => bag.contents + [bag.item]).map(item => item.id))
}

// What a filled bag and its contents pay, once the filled bags that are `inside` it have gone.
data Offer { bag: Item, inside: List<Item>, amounts: List<Amount> }

// Returns none for an empty bag, or if that's more than the recipe needs. An offer has one amount
// for each kind, so the search takes no longer for a bag of many stacks.
fn offer_of(bag: WholeBag, filled: [Item], needs: Map<KindId, Int>) -> Offer? {
  if bag.contents.is_empty() { return none }

  inside = filled.filter(other => other.spot.bag == bag.item.id)
  whole = bag.contents.filter(item => not inside.has(item)) + [bag.item]
  left = try still_needed(copy needs, whole.map(amount_of))
  amounts = needs.filter_map((kind, count) => {
    if left[kind] < count { Amount { kind, count: count - left[kind] } } else { none }
  })

  Offer { bag: bag.item, inside, amounts }
}

// Returns how many of each kind on offer the empty bags leave unpaid, in the recipe's order.
fn lacking(needs: Map<KindId, Int>, bags: [WholeBag], offers: [Offer]) -> List<Amount> {
  needs.filter_map((kind, count) => {
    if not offers.any(offer => offer.bag.kind == kind) { return none }
    empties = bags.count(bag => bag.item.kind == kind and bag.contents.is_empty())
    if count > empties { Amount { kind, count: count - empties } } else { none }
  })
}

// The bags that were taken from the first few offers, and what the recipe then still needs.
data Choice { decided: Size, bags: List<Item>, needs: Map<KindId, Int> }

// Returns the bags on offer that leave least of what's `wanted`. Each offer is tried before it's
// passed over, so the earlier ones win a tie.
fn search(offers: [Offer], wanted: [Amount], needs: Map<KindId, Int>) -> List<Item> {
  var found = List<Item>(), waiting: List<Choice> = [Choice { decided: 0, bags: [], needs }]
  while waiting.pop() is some(choice) {
    offer = offers.get(choice.decided) else {
      if unpaid(wanted, choice.bags) < unpaid(wanted, found) { found = choice.bags }
      if unpaid(wanted, found).all(count => count == 0) { break }
      continue
    }

    decided = choice.decided + 1
    waiting.push(Choice { ..copy choice, decided })
    if not offer.inside.all(bag => choice.bags.has(bag)) { continue }

    left = still_needed(copy choice.needs, offer.amounts) else continue
    waiting.push(Choice { decided, bags: choice.bags + [offer.bag], needs: left })
  }

  found
}

fn unpaid(wanted: [Amount], bags: [Item]) -> List<Int> {
  wanted.map(amount => {
    paid = bags.count(bag => bag.kind == amount.kind)
    if amount.count > paid { amount.count - paid } else { 0 }
  })
}

fn amount_of(item: Item) -> Amount { Amount { kind: item.kind, count: item.count } }

// Returns what's needed once these are used up, or none if they're more than is needed.
fn still_needed(take needs: Map<KindId, Int>, amounts: [Amount]) -> Map<KindId, Int>? {
  claim if result is some(left) {
    every kind, count in old needs {
      left.get(kind) is some(rest) and (rest == count or 0 <= rest < count)
    }
  }

  for amount in amounts {
    wanted = try needs.get(amount.kind)
    if not 1 <= amount.count <= wanted { return none }
    needs[amount.kind] = wanted - amount.count
  }

  needs
}
