// Random games with one inventory.

import ./player { Action, Outcome, Player }
import ./worlds { World }

fn play_alone(world: World, seed: u64, steps: Int) -> List<Outcome> {
  var player = Player.new(world, seed), outcomes = List<Outcome>()
  for _ in 0..steps {
    action = Action.all[player.rng.below(Action.all.size)]
    if player.act(action) is some(outcome) { outcomes.push(outcome) }
  }

  outcomes
}

test "the library agrees with the model, and its moves tell the whole story" (seed: u64) {
  set_time_limit(120s)
  _ = play_alone(each(World.all), seed, 100)
}

// Random play seldom drops a stack across several items, so this crowds the backpack first.
test "every drop in a crowded backpack gets the model's answer" (seed: u64) {
  set_time_limit(120s)
  var player = Player.new(each(World.all), seed)
  few_kinds = [player.any_kind(), player.any_kind(), player.any_kind()]
  for _ in 0..40 {
    (kind, count, spot) = (few_kinds[player.rng.below(3)], player.any_count(), player.any_spot())
    player.model = player.model.place(kind, count, spot) catch _ { continue }
    _ = player.inventory.place(kind, count, spot)
  }

  for _ in 0..100 { _ = player.act([Action.move, :split][player.rng.below(2)]) }
}

test "in long games, every kind of action gets to succeed, and every reason gets to be given" {
  set_time_limit(120s)
  world = each(World.all)
  var outcomes = List<Outcome>()
  for seed in 0..24 { outcomes.append(play_alone(world, u64(seed), 600)) }
  for action in Action.all {
    expect outcomes.count(each => each == Outcome { call: action.name, ending: "done" }) >= 10
  }

  reasons = "no_such_kind no_such_item not_a_bag bad_count inside_itself not_accepted out_of_bounds"
    + " blocked too_heavy not_empty not_matching stack_full no_room missing"
  for reason in reasons.words() { expect outcomes.count(each => each.ending == reason) >= 10 }
}

test "new backpacks get to succeed, and to be refused for each of their reasons" {
  set_time_limit(120s)
  world = each(World.all)
  var outcomes = List<Outcome>()
  for seed in 0..24 {
    var player = Player.new(world, u64(seed))
    for _ in 0..30 {
      _ = player.act([Action.place, :pick_up, :rotate, :remove][player.rng.below(4)])
      if player.act(:set_backpack) is some(outcome) { outcomes.push(outcome) }
    }
  }

  for ending in "done not_accepted out_of_bounds too_heavy".words() {
    expect outcomes.count(each => each == Outcome { call: "set_backpack", ending }) >= 10
  }
}
