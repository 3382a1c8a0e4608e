// Trading ingredients for a product.

import ./catalog { Amount, Catalog, KindId }
import ./changes { is_depleted }
import ./grid { ItemId }
import ./nesting { Item, Nesting }
import ./outcome { Refusal }
import ./owed { Owed }
import ./pickup { pick_up }
import ./stash { Stash }
import ./whole_bags { WholeBag }

// A kind that's listed twice among the ingredients is needed twice.
pub data Recipe { ingredients: List<Amount>, product: Amount }

pub spec fn Recipe.uses_up(self, kind: KindId) -> Int { total_of(@ingredients, kind) }

pub spec fn Recipe.makes(self, kind: KindId) -> Int {
  if kind == @product.kind { @product.count } else { 0 }
}

// Whether a craft may do this to an item. Only the product appears or grows, only an ingredient
// shrinks or disappears, and nothing moves.
pub spec fn Recipe.allows(self, before: Item?, after: Item?) -> Bool {
  was = before else return after is none or after?.kind == @product.kind
  is_ingredient = any amount in @ingredients { amount.kind == was.kind }
  now = after else return is_ingredient
  now == Item { ..was, count: now.count }
    and (now.count <= was.count or was.kind == @product.kind)
    and (now.count >= was.count or is_ingredient)
}

spec fn total_of(amounts: [Amount], kind: KindId) -> Int {
  amounts.sum(amount => if amount.kind == kind { amount.count } else { 0 })
}

pub fn craft(stash: Stash, recipe: Recipe) -> Stash fails Refusal {
  claim if succeeds { result.continues(stash) }
  claim if succeeds {
    every kind: KindId {
      result.total(kind) == stash.total(kind) - recipe.uses_up(kind) + recipe.makes(kind)
    }
  }

  claim if succeeds {
    every kind: KindId { stash.total(kind) >= recipe.uses_up(kind) }
  }

  claim if succeeds {
    every id: ItemId { recipe.allows(stash.get(id), result.get(id)) }
  }

  // A mistake in the recipe is reported whatever the player holds.
  owed = add_up(stash.catalog.value, recipe.ingredients)
  check_amount(stash.catalog.value, recipe.product)

  paid = pay(stash, owed)
  prove every kind: KindId { paid.total(kind) >= 0 }
  pick_up(paid, recipe.product.kind, recipe.product.count)
}

fn check_amount(catalog: Catalog, amount: Amount) fails Refusal {
  if not catalog.has(amount.kind) { fail :no_such_kind(amount.kind) }
  if amount.count < 1 { fail :bad_count }
}

fn add_up(catalog: Catalog, amounts: [Amount]) -> Owed fails Refusal {
  claim if succeeds {
    every kind: KindId { (result.get(kind) else 0) == total_of(amounts, kind) }
  }

  claim if succeeds {
    every kind, _ in result {
      any amount in amounts { amount.kind == kind }
    }
  }

  var totals = Map<KindId, Int>()
  for at, amount in amounts {
    invariant every kind: KindId { (totals.get(kind) else 0) == total_of(amounts[..at], kind) }

    check_amount(catalog, amount)
    totals[amount.kind] =
      amount.count.checked_add(totals.get(amount.kind) else 0) else fail :bad_count
  }

  totals
}

// How a try ended: with all that was owed used up, or with the first kind that's missing.
type Attempt = paid(Stash) | missing(Amount)

// Makes the three tries that NOTES.md gives. Each starts afresh, with its own copy of the stash.
fn pay(stash: Stash, owed: Owed) -> Stash fails Refusal {
  claim if succeeds { has_paid(stash, result, owed) }

  usual = usual_order(stash.nesting, owed)
  if take try_usual_order(stash, owed, usual) is :paid(paid) { return paid }

  bags = whole_bags.among(stash.nesting, usual)
  missing = match try_least_loaded_bags(stash, owed, usual, bags) {
    :paid(paid) => return paid
    :missing(amount) => amount
  }

  match try_every_choice_of_bags(stash, owed, usual, bags, missing) {
    :paid(paid) => paid
    :missing(amount) => fail :missing(amount)
  }
}

// This can leave something in a bag that the recipe needs and could have emptied.
fn try_usual_order(stash: Stash, owed: Owed, usual: [Item]) -> Attempt fails Refusal {
  use_up(stash, owed, usual)
}

// Emptying one of these can use up what another bag would have had to pay with.
fn try_least_loaded_bags(stash: Stash, owed: Owed, usual: [Item], bags: [WholeBag]) -> Attempt
    fails Refusal {
  use_up(stash, owed, chosen_first(usual, whole_bags.least_loaded(stash.nesting, owed, bags)))
}

// `missing` is the last try's answer, which stands unless some choice does better for its kind.
fn try_every_choice_of_bags(
  stash: Stash,
  owed: Owed,
  usual: [Item],
  bags: [WholeBag],
  missing: Amount,
) -> Attempt fails Refusal {
  offers = whole_bags.worth_searching(owed, bags, missing.kind) else return :missing(missing)
  best = offers.best(owed)
  if offers.owed_of(missing.kind, best) == missing.count { return :missing(missing) }

  use_up(stash, owed, chosen_first(usual, whole_bags.with_contents(bags, best)))
}

// Takes as much as is owed from each item in turn, passing over a bag that isn't empty by then.
fn use_up(take stash: Stash, owed: Owed, order: [Item]) -> Attempt fails Refusal {
  claim if succeeds and result is :paid(paid) { has_paid(old stash, paid, owed) }

  var still_owed = owed
  for candidate in order {
    invariant stash.continues(old stash)
    invariant only_depletes(old stash, stash, owed)
    invariant every kind, _ in still_owed { owed.has(kind) }
    invariant every kind: KindId {
      stash.total(kind) - (still_owed.get(kind) else 0)
        == (old stash).total(kind) - (owed.get(kind) else 0)
    }

    stack = stash.item(candidate.id)
    count = still_owed.get(stack.kind) else 0
    if count == 0 or not stash.nesting.holds_nothing(stack.id) { continue }

    used = min(count, stack.count)
    stash = stash.reduced(stack.id, used)
    still_owed[stack.kind] = count - used
  }

  for kind, count in still_owed {
    if count != 0 { return :missing(Amount { kind, count }) }
  }

  :paid(stash)
}

// Whether just what was owed has been used up, and nothing else has changed.
spec fn has_paid(before: Stash, after: Stash, owed: Owed) -> Bool {
  after.continues(before) and only_depletes(before, after, owed) and every kind: KindId {
    after.total(kind) == before.total(kind) - (owed.get(kind) else 0)
  }
}

spec fn only_depletes(before: Stash, after: Stash, owed: Owed) -> Bool {
  every id: ItemId {
    after.get(id) == before.get(id)
      or (before.get(id) is some(was) and owed.has(was.kind) and is_depleted(was, after.get(id)))
  }
}

// Returns the items that could be used, in the order to use them. Small stacks come first, which
// frees the most squares. Bags come last and innermost first, since the recipe may empty them.
fn usual_order(nesting: Nesting, owed: Owed) -> List<Item> {
  nesting.items_where(item => owed.has(item.kind)).sorted_by(item => {
    if nesting.bag(item.id) is none { (0, item.count) } else { (1, -nesting.depth(item.id)) }
  })
}

// Keeps the usual order among the chosen items, and among the rest.
fn chosen_first(usual: [Item], chosen: Set<ItemId>) -> List<Item> {
  usual.sorted_by(item => not chosen.has(item.id))
}
