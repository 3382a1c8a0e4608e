// Random games in which two players hand items back and forth.

import random
import ../backpack { Inventory }
import ../src/catalog { Bag, KindId }
import ../src/outcome { Receipt, Refusal }
import ./model { Model, Trade }
import ./player { Action, Outcome, Player, outcome_of }
import ./worlds { World }

type Deal = transfer | pour | send | send_all

// Returns another player who has the same kinds, and nothing yet in a different backpack.
fn Player.partner(edit self) -> Player {
  kinds = @model.kinds
  backpack = Bag {
    width: u16(1 + @rng.below(5)),
    height: u16(1 + @rng.below(4)),
    weight_limit: @model.backpack.weight_limit / u32(1 + @rng.below(2)),
  }

  inventory = Inventory.new(kinds, backpack) catch _ { panic("the kinds are valid") }
  rng = random.new(u64(@rng.below(1 << 32)))
  Player { rng, inventory, model: Model { kinds, backpack }, first_backpack: backpack }
}

// Hands something over in both the library and the model. If a bag went with something in it,
// the ending is "full_bag" in place of "done".
fn Player.hand_over(edit self, edit other: Player, deal: Deal) -> Outcome? {
  (bag, spot) = (@any_bag_id(), other.any_spot())
  id = if @rng.below(3) == 0 { bag } else { @any_id() }
  count = if @rng.chance(0.5) { @any_count() } else { @model.item(id)?.count else 1 }
  into =
    other.model.items.last_where(item => item.kind == @model.item(id)?.kind)?.id else other.any_id()
  preview = @inventory.check_transfer(other.inventory, id, count, spot)

  var refusal: Refusal? = none
  receipt = match deal {
    :transfer => @inventory.transfer(edit other.inventory, id, count, spot)
    :pour => @inventory.pour(edit other.inventory, id, into)
    :send => @inventory.send(edit other.inventory, id)
    :send_all => @inventory.send_all(edit other.inventory, bag)
  } catch reason {
    refusal = reason
    Receipt { giver_moves: [], receiver_moves: [], handovers: [] }
  }

  before = Trade { giver: @model, receiver: other.model }
  var true_reasons = List<Refusal>()
  wanted = match deal {
    :transfer => before.transfer(id, count, spot)
    :pour => before.pour(id, into)
    :send => before.send(id)
    :send_all => before.send_all(bag)
  } catch refused {
    true_reasons = refused.reasons
    before
  }

  if refusal is some(reason) { expect true_reasons.has(reason) } else { expect true_reasons == [] }
  if deal is :transfer { expect preview == refusal }
  expect receipt.handovers == wanted.handovers
  @expect_change(receipt.giver_moves, wanted.giver)
  other.expect_change(receipt.receiver_moves, wanted.receiver)

  has_full_bag =
    before.giver.items.any(item => receipt.handovers.any(each => each.giver_id == item.spot.bag))
  if has_full_bag { return Outcome { call: deal.name, ending: "full_bag" } }
  outcome_of(deal.name, refusal, not receipt.handovers.is_empty())
}

// Two players find and rearrange things, change their backpacks, and hand things back and forth.
// They never `place`, since the model would send a stack of billions one at a time.
fn play_together(world: World, seed: u64, steps: Int) -> List<Outcome> {
  var giver = Player.new(world, seed), outcomes = List<Outcome>()
  var receiver = giver.partner()
  for _ in 0..steps {
    if giver.rng.below(3) == 0 { swap(edit giver, edit receiver) }
    _ = giver.act([Action.pick_up, :pick_up, :move, :split, :remove][giver.rng.below(5)])
    if giver.rng.below(8) == 0 { _ = giver.act(:set_backpack) }
    deal = [Deal.transfer, :transfer, :transfer, :pour, :send, :send_all][giver.rng.below(6)]
    if giver.hand_over(edit receiver, deal) is some(outcome) { outcomes.push(outcome) }
  }

  outcomes
}

test "handing over agrees with the model, in both inventories and in the handovers" (seed: u64) {
  set_time_limit(120s)
  _ = play_together(each(World.all), seed, 60)
}

test "in long games together, each call gets to succeed, and to give each of its reasons" {
  set_time_limit(120s)
  world = each(World.all)
  var outcomes = List<Outcome>()
  for seed in 0..24 { outcomes.append(play_together(world, u64(seed), 500)) }

  for deal in Deal.all {
    wanted = match deal {
      :transfer => "full_bag no_such_item bad_count not_a_bag not_accepted out_of_bounds blocked"
      :pour => "no_such_item not_matching stack_full"
      :send => "full_bag no_such_item no_room"
      :send_all => "full_bag not_a_bag no_room"
    }

    for ending in "done too_heavy {wanted}".words() {
      expect outcomes.count(each => each == Outcome { call: deal.name, ending }) >= 5
    }
  }
}

test "even with stacks of billions, a send does what the largest pickup that's accepted does" (
  seed: u64,
) {
  set_time_limit(120s)
  var giver = Player.new(:invented, seed)
  var receiver = giver.partner()
  for _ in 0..60 {
    _ = giver.act(:place)
    _ = receiver.act(:place)
  }

  for stack in giver.model.items.filter(item => giver.model.bag(item.id) is none) {
    var picker = copy receiver.inventory
    moves = giver.inventory.send(edit receiver.inventory, stack.id).receiver_moves catch reason {
      expect refusal_of_pickup(picker, stack.kind, 1) == reason
      continue
    }

    sent = stack.count - (giver.inventory.item(stack.id)?.count else 0)
    expect sent == stack.count or refusal_of_pickup(picker, stack.kind, sent + 1) is not none
    expect picker.pick_up(stack.kind, sent) == moves
  }
}

fn refusal_of_pickup(take inventory: Inventory, kind: KindId, count: Int) -> Refusal? {
  _ = inventory.pick_up(kind, count) catch reason { return reason }
  none
}
