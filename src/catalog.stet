// The kinds of item that a game has.

import ./shapes { Shape, Turn }

// A kind's position in the list of kinds that the game gave.
pub type KindId = Int

pub data Amount { kind: KindId, count: Int }

// The inside of a bag.
pub data Bag {
  width: u16,
  height: u16,
  // The most that its contents may weigh, counting everything in the bags inside it.
  weight_limit: u32,
  // It only takes items that have one of these tags. With 0, it takes anything.
  only_tags: u64 = 0,
}

// A kind of item, as the game describes it.
pub data Kind {
  // A drawing such as "##/#.", in which # is filled, . is empty and / starts the next row.
  shape: Text,
  // The weight of one, in any unit. For a bag, this is its weight when empty.
  weight: u32,
  // How many fit in one stack. It's 1 for an item that doesn't stack, and has to be for a bag.
  max_stack: i32 = 1,
  // One bit for each group that it belongs to, such as herbs or ammunition.
  tags: u64 = 0,
  // The grid inside it, if it's a bag.
  bag: Bag? = none,
}

// What's wrong with a list of kinds. Each case holds the kind that's at fault.
pub type BadKind =
  // Its drawing has a stray character, or an empty row or column at its edge.
  | bad_shape(KindId)
  // Its max_stack is less than 1, or it's a bag and its max_stack isn't 1.
  | bad_max_stack(KindId)

pub fn Bag.accepts(self, kind: Kind) -> Bool { @only_tags == 0 or (@only_tags & kind.tags) != 0 }

pub proof fn a_bag_takes_anything_or_a_shared_tag(bag: Bag, kind: Kind) {
  claim bag.accepts(kind)
    == (bag.only_tags == 0
      or any tag in 0..64 { has_tag(bag.only_tags, tag) and has_tag(kind.tags, tag) })
}

spec fn has_tag(tags: u64, tag: Int) -> Bool { 0 <= tag < 64 and ((tags >> tag) & 1) == 1 }

// Kinds that have been checked, and their shapes in each of the four turns.
pub type Catalog { pub readonly kinds: List<Kind>, shapes: List<[Shape; 4]> }
  claim @shapes.size == @kinds.size
  claim every kind in @kinds { has_valid_stack(kind) }
  claim every id, kind in @kinds { are_turns_of(@shapes[id], kind.shape) }

spec fn are_turns_of(shapes: [Shape; 4], drawing: Str) -> Bool {
  opaque

  every turn: Turn { shapes[Int(turn)].depicts(drawing, turn) }
}

// Bags don't stack, since each one has its own contents.
fn has_valid_stack(kind: Kind) -> Bool {
  if kind.bag is none { kind.max_stack >= 1 } else { kind.max_stack == 1 }
}

pub fn Catalog.new(kinds: [Kind]) -> Catalog fails BadKind {
  claim if succeeds { result.kinds == kinds }

  var shapes = List<[Shape; 4]>()
  for id, kind in kinds {
    invariant shapes.size == id
      and every each in 0..id { are_turns_of(shapes[each], kinds[each].shape) }

    upright = Shape.parse(kind.shape) else fail :bad_shape(id)
    if not has_valid_stack(kind) { fail :bad_max_stack(id) }

    right = upright.turned()
    upside_down = right.turned()
    shapes.push([upright, right, upside_down, upside_down.turned()])
  }

  Catalog { kinds, shapes }
}

pub fn Catalog.has(self, kind: KindId) -> Bool { 0 <= kind < @kinds.size }

pub fn Catalog.shape(self, kind: KindId, turn: Turn) -> read Shape {
  require @has(kind)

  @shapes[kind][Int(turn)]
}
