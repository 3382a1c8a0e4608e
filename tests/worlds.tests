// The kinds and backpacks that random games are played with.

import random { Rng }
import ../src/catalog { Bag, Kind }
import ./game

// A familiar world has the small kinds of the examples. An invented one has new ones in each game.
pub type World = familiar | invented

// Returns the kinds, and the backpack.
pub fn World.make(self, edit rng: Rng) -> (List<Kind>, Bag) {
  match self {
    :familiar => (game.small_kinds, any_backpack(edit rng, 1))
    :invented => invent(edit rng)
  }
}

fn any_backpack(edit rng: Rng, unit: Int) -> Bag {
  Bag {
    width: u16(2 + rng.below(4)),
    height: u16(2 + rng.below(3)),
    weight_limit: u32((20 + rng.below(80)) * unit),
  }
}

fn invent(edit rng: Rng) -> (List<Kind>, Bag) {
  // Weights and limits share a unit, so that limits are met exactly even when they're in billions.
  unit = one_of(edit rng, [1, 1000, Int(u32.max_value()) / 100])

  var kinds = List<Kind>()
  for _ in 0..6 {
    kinds.push(Kind {
      shape: any_drawing(edit rng, one_of(edit rng, [1, 1, 2, 3, 3, 4])),
      weight: any_weight(edit rng, unit, 8),
      max_stack: one_of(edit rng, [1, 2, 3, 7, 20, i32.max_value()]),
      tags: any_tags(edit rng),
    })
  }

  for only_tags in [0, any_tags(edit rng), any_tags(edit rng)] {
    bag = Bag {
      width: u16(rng.below(5)),
      height: u16(1 + rng.below(4)),
      weight_limit: any_weight(edit rng, unit, 40),
      only_tags,
    }

    kinds.push(Kind {
      shape: any_drawing(edit rng, 2),
      weight: any_weight(edit rng, unit, 3),
      tags: any_tags(edit rng),
      bag,
    })
  }

  rng.shuffle(edit kinds)
  only_tags = if rng.below(8) == 0 { any_tags(edit rng) } else { 0 }
  (kinds, Bag { ..any_backpack(edit rng, unit), only_tags })
}

fn one_of<T: Plain>(edit rng: Rng, choices: [T]) -> T { choices[rng.below(choices.size)] }

fn any_weight(edit rng: Rng, unit: Int, units: Int) -> u32 {
  if rng.below(20) == 0 { u32.max_value() } else { u32(rng.below(units) * unit) }
}

// These bits are the ones that a narrower or a signed type would lose.
fn any_tags(edit rng: Rng) -> u64 {
  var tags: u64 = 0
  for bit in [0, 31, 32, 63] {
    if rng.below(3) == 0 { tags |= u64(1) << bit }
  }

  tags
}

// Returns a valid drawing that's at most `side` squares each way. It may have holes, empty rows and
// rows of unequal length.
fn any_drawing(edit rng: Rng, side: Int) -> Text {
  (width, height) = (rng.between(max(1, side - 2), side), rng.between(max(1, side - 1), side))
  var rows = List.filled(height, List.filled(width, u8('.')))

  // One cell is on each edge, and one is anywhere.
  for y in [0, height - 1, rng.below(height)] { rows[y][rng.below(width)] = '#' }
  for x in [0, width - 1] { rows[rng.below(height)][x] = '#' }

  for edit row in rows {
    while row.last() == '.' and rng.below(3) > 0 { _ = row.pop() }
  }

  rows.map(row => row.utf8_lossy()).join("/")
}

test "invented kinds include ragged rows, a shape unlike its mirror image, and extreme numbers" {
  var rng = random.new(0), kinds = List<Kind>()
  for _ in 0..100 { kinds.append(invent(edit rng).0) }

  expect kinds.any(kind => Set.of(kind.shape.split('/').map(row => row.size)).size > 1)
  expect kinds.any(kind => kind.shape == "##/.##" or kind.shape == "#/###")
  expect kinds.any(kind => kind.weight == u32.max_value() and kind.max_stack == i32.max_value())
  expect kinds.any(kind => kind.bag?.only_tags == u64(1) << 63)
}
