// Trading ingredients for a product.

import ./catalog { Amount, Catalog, KindId }
import ./changes { is_depleted }
import ./grid { ItemId }
import ./nesting { Item, Nesting }
import ./outcome { Refusal }
import ./pickup { pick_up }
import ./stash { Stash }
import ./whole_bags

// A kind that's listed twice among the ingredients is needed twice.
pub data Recipe { ingredients: List<Amount>, product: Amount }

pub spec fn Recipe.uses_up(self, kind: KindId) -> Int { total_of(@ingredients, kind) }

pub spec fn Recipe.makes(self, kind: KindId) -> Int {
  if kind == @product.kind { @product.count } else { 0 }
}

// Whether a craft may do this to an item. Only the product appears or grows, only an ingredient
// shrinks or disappears, and nothing moves.
pub spec fn Recipe.allows(self, before: Item?, after: Item?) -> Bool {
  was = before else return after is none or after?.kind == @product.kind
  is_ingredient = any amount in @ingredients { amount.kind == was.kind }
  now = after else return is_ingredient
  now == Item { ..was, count: now.count }
    and (now.count <= was.count or was.kind == @product.kind)
    and (now.count >= was.count or is_ingredient)
}

spec fn total_of(amounts: [Amount], kind: KindId) -> Int {
  amounts.sum(amount => if amount.kind == kind { amount.count } else { 0 })
}

pub fn craft(stash: Stash, recipe: Recipe) -> Stash fails Refusal {
  claim if succeeds { result.continues(stash) }
  claim if succeeds {
    every kind: KindId {
      result.total(kind) == stash.total(kind) - recipe.uses_up(kind) + recipe.makes(kind)
    }
  }

  claim if succeeds {
    every kind: KindId { stash.total(kind) >= recipe.uses_up(kind) }
  }

  claim if succeeds {
    every id: ItemId { recipe.allows(stash.get(id), result.get(id)) }
  }

  // A mistake in the recipe is reported whatever the player holds.
  needs = add_up(stash.catalog.value, recipe.ingredients)
  check_amount(stash.catalog.value, recipe.product)

  // The usual order can leave something in a bag that the recipe needs and could have emptied, and
  // emptying the least loaded bags can use up what another one needs. Each try has its own copy.
  usual = candidates(stash.nesting, needs)
  paid = use_up(stash, needs, usual) catch :missing(_) {
    bags = whole_bags.among(stash.nesting, usual)
    least_loaded = whole_bags.least_loaded(stash.nesting, needs, bags)
    use_up(stash, needs, chosen_first(usual, least_loaded)) catch :missing(short) {
      best = whole_bags.best(needs, bags, short) else fail :missing(short)
      use_up(stash, needs, chosen_first(usual, best))
    }
  }

  prove every kind: KindId { paid.total(kind) >= 0 }
  pick_up(paid, recipe.product.kind, recipe.product.count)
}

fn check_amount(catalog: Catalog, amount: Amount) fails Refusal {
  if not catalog.has(amount.kind) { fail :no_such_kind(amount.kind) }
  if amount.count < 1 { fail :bad_count }
}

fn add_up(catalog: Catalog, amounts: [Amount]) -> Map<KindId, Int> fails Refusal {
  claim if succeeds {
    every kind: KindId { (result.get(kind) else 0) == total_of(amounts, kind) }
  }

  claim if succeeds {
    every kind, _ in result {
      any amount in amounts { amount.kind == kind }
    }
  }

  var totals = Map<KindId, Int>()
  for at, amount in amounts {
    invariant every kind: KindId { (totals.get(kind) else 0) == total_of(amounts[..at], kind) }

    check_amount(catalog, amount)
    totals[amount.kind] =
      amount.count.checked_add(totals.get(amount.kind) else 0) else fail :bad_count
  }

  totals
}

fn use_up(take stash: Stash, needs: Map<KindId, Int>, order: [Item]) -> Stash fails Refusal {
  claim if succeeds { result.continues(old stash) }
  claim if succeeds {
    every kind: KindId {
      result.total(kind) == (old stash).total(kind) - (needs.get(kind) else 0)
    }
  }

  claim if succeeds { only_depletes(old stash, result, needs) }

  var left = needs
  for candidate in order {
    invariant stash.continues(old stash)
    invariant only_depletes(old stash, stash, needs)
    invariant every kind, _ in left { needs.has(kind) }
    invariant every kind: KindId {
      stash.total(kind) - (left.get(kind) else 0)
        == (old stash).total(kind) - (needs.get(kind) else 0)
    }

    stack = stash.item(candidate.id)
    wanted = left.get(stack.kind) else 0
    if wanted == 0 or not stash.nesting.holds_nothing(stack.id) { continue }

    count = min(wanted, stack.count)
    stash = stash.reduced(stack.id, count)
    left[stack.kind] = wanted - count
  }

  for kind, count in left {
    if count != 0 { fail :missing(Amount { kind, count }) }
  }

  stash
}

spec fn only_depletes(before: Stash, after: Stash, needs: Map<KindId, Int>) -> Bool {
  every id: ItemId {
    after.get(id) == before.get(id)
      or (before.get(id) is some(was) and needs.has(was.kind) and is_depleted(was, after.get(id)))
  }
}

// Returns the items that could be used, in the order to use them. Small stacks come first, which
// frees the most squares. Bags come last and innermost first, since the recipe may empty them.
fn candidates(nesting: Nesting, needs: Map<KindId, Int>) -> List<Item> {
  nesting.items_where(item => needs.has(item.kind)).sorted_by(item => {
    if nesting.bag(item.id) is none { (0, item.count) } else { (1, -nesting.depth(item.id)) }
  })
}

// Keeps the usual order among the chosen items, and among the rest.
fn chosen_first(usual: [Item], chosen: Set<ItemId>) -> List<Item> {
  usual.sorted_by(item => not chosen.has(item.id))
}
