fn shape(drawing: Str) -> Shape { Shape.parse(drawing) else panic("not a shape") }
fn at(x: Int, y: Int) -> Spot { Spot { bag: 0, x, y } }

test "a shape has to lie within all four edges" {
  bag = Bag { width: 4, height: 3, weight_limit: 0 }
  hook = shape("###/#..")
  expect is_within(hook, each(at(0, 0), at(1, 1)), bag)
  expect not is_within(hook, each(at(-1, 0), at(0, -1), at(2, 0), at(0, 2)), bag)
  expect not is_within(hook, at(Int.max_value(), Int.min_value()), bag)
}

test "only filled cells are in the way, and only in their own bag" {
  var grid = Grid.new()
  grid.fill(shape("###/#.#/###"), at(1, 1), 7)
  expect grid.blocker(shape("#"), at(2, 2)) is none
  expect grid.blocker(shape("##"), at(2, 2)) == 7
  expect grid.blocker(shape("##"), Spot { bag: 3, x: 2, y: 2 }) is none
}

test "clearing a shape leaves what's in its hole" {
  var grid = Grid.new()
  ring = shape("###/#.#/###")
  grid.fill(ring, at(0, 0), 7)
  grid.fill(shape("#"), at(1, 1), 8)
  grid.clear(ring, at(0, 0))
  expect grid.owners == Map.of_pairs([(Square { bag: 0, x: 1, y: 1 }, 8)])
}
