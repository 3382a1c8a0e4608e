// Choosing the bags that a craft uses up along with all that's in them.

import ./catalog { Amount, KindId }
import ./contents { index_of }
import ./grid { ItemId }
import ./nesting { Item, Nesting }
import ./owed { Owed, owed_after }

// Each filled bag doubles the choices to try. README.md gives this limit.
const most_filled_bags = 12

// A bag, and what's directly in it.
pub data WholeBag { item: Item, contents: List<Item> }

// Returns the bags among these items. The least loaded come first, so if the items are innermost
// first, each bag comes before the ones around it.
pub fn among(nesting: Nesting, items: [Item]) -> List<WholeBag> {
  bags = items.filter_map(item => (item, try nesting.load(item.id)))
  if bags.is_empty() { return [] }

  var index = index_of(nesting)
  bags
    .sorted_by(((_, load)) => load)
    .map(((item, _)) => WholeBag { item, contents: index.swap_remove(item.id) else [] })
}

// Takes each bag in turn if all of it is still owed. Returns those and their contents.
pub fn least_loaded(nesting: Nesting, owed: Owed, bags: [WholeBag]) -> Set<ItemId> {
  var still_owed = owed, chosen = Set<ItemId>()
  for bag in bags {
    inside = bag.contents.filter(item => not chosen.has(item.id))
    if inside.any(item => nesting.bag(item.id) is not none) { continue }

    whole = inside + [bag.item]
    still_owed = owed_after(copy still_owed, whole.map(amount_of)) else continue
    for item in whole { chosen.add(item.id) }
  }

  chosen
}

// Returns the ids of the chosen bags, and of what's directly in them.
pub fn with_contents(bags: [WholeBag], chosen: [Item]) -> Set<ItemId> {
  given_up = bags.filter(bag => chosen.has(bag.item))
  Set.of(given_up.flat_map(bag => bag.contents + [bag.item]).map(item => item.id))
}

// The filled bags that a craft could give up. `owed_in_bags` is what they have to pay themselves,
// which is what's owed of their kinds once the empty bags have gone.
pub type Offers { offers: List<Offer>, owed_in_bags: Owed }

// What a filled bag and its contents pay, once the filled bags that are `inside` it have gone.
data Offer { bag: Item, inside: List<Item>, amounts: List<Amount> }

// Returns none if no choice of bags could pay more of the `missing` kind than the least loaded did,
// or if there are too many choices.
pub fn worth_searching(owed: Owed, bags: [WholeBag], missing: KindId) -> Offers? {
  // Any stack can pay wherever it lies, so the choice only matters to kinds of bag.
  if not bags.any(bag => bag.item.kind == missing) { return none }

  // If the recipe needs just one bag, each has been tried already.
  if owed.get(missing) == 1 and bags.all(bag => bag.item.kind == missing) { return none }

  filled = bags.filter_map(bag => if bag.contents.is_empty() { none } else { bag.item })
  if filled.size > most_filled_bags { return none }

  // Each filled bag of that kind may hold something that isn't owed.
  offers = bags.filter_map(bag => offer_of(bag, filled, owed))
  if not offers.any(offer => offer.bag.kind == missing) { return none }

  Offers { owed_in_bags: owed_in_bags(owed, bags, offers), offers }
}

// Returns none for an empty bag, or if that's more than is owed. An offer has one amount for each
// kind, so the search takes no longer for a bag of many stacks.
fn offer_of(bag: WholeBag, filled: [Item], owed: Owed) -> Offer? {
  if bag.contents.is_empty() { return none }

  inside = filled.filter(other => other.spot.bag == bag.item.id)
  whole = bag.contents.filter(item => not inside.has(item)) + [bag.item]
  after = try owed_after(copy owed, whole.map(amount_of))
  amounts = owed.filter_map((kind, count) => {
    if after[kind] < count { Amount { kind, count: count - after[kind] } } else { none }
  })

  Offer { bag: bag.item, inside, amounts }
}

fn owed_in_bags(owed: Owed, bags: [WholeBag], offers: [Offer]) -> Owed {
  var in_bags = Map<KindId, Int>()
  for kind, count in owed {
    if not offers.any(offer => offer.bag.kind == kind) { continue }

    empties = bags.count(bag => bag.item.kind == kind and bag.contents.is_empty())
    if count > empties { in_bags[kind] = count - empties }
  }

  in_bags
}

// The bags that were taken from the first few offers, and what's then still owed.
data Choice { decided: Size, bags: List<Item>, owed: Owed }

// Returns the bags that pay most of the recipe's first kind, then most of its second, and so on.
// Each offer is tried before it's passed over, so the earlier ones win a tie.
pub fn Offers.best(self, owed: Owed) -> List<Item> {
  in_full = @owed_in_bags.values()
  var best = List<Item>(), most_paid = @paid_by([])
  var waiting: List<Choice> = [Choice { decided: 0, bags: [], owed }]
  while most_paid != in_full and waiting.pop() is some(choice) {
    offer = @offers.get(choice.decided) else {
      paid = @paid_by(choice.bags)
      if paid > most_paid {
        best = choice.bags
        most_paid = paid
      }

      continue
    }

    decided = choice.decided + 1
    waiting.push(Choice { ..copy choice, decided })
    if not offer.inside.all(bag => choice.bags.has(bag)) { continue }

    after = owed_after(copy choice.owed, offer.amounts) else continue
    waiting.push(Choice { decided, bags: choice.bags + [offer.bag], owed: after })
  }

  best
}

// Returns how many these pay of each kind that's owed in bags.
fn Offers.paid_by(self, chosen: [Item]) -> List<Int> {
  @owed_in_bags.map((kind, count) => min(count, chosen.count(bag => bag.kind == kind)))
}

// Returns how many of a kind of bag would still be owed once these were given up.
pub fn Offers.owed_of(self, kind: KindId, chosen: [Item]) -> Int {
  count = @owed_in_bags.get(kind) else return 0
  paid = chosen.count(bag => bag.kind == kind)
  if count > paid { count - paid } else { 0 }
}

fn amount_of(item: Item) -> Amount { Amount { kind: item.kind, count: item.count } }
