import ./shapes { Cell }

const coin = Kind { shape: "#", weight: 1, max_stack: 100 }
const pocket = Bag { width: 2, height: 2, weight_limit: 10 }

test "each turn of a kind has its own shape" {
  catalog = Catalog.new([coin, Kind { shape: "##/#.", weight: 5 }])
  gaps = [Cell { x: 1, y: 1 }, Cell { x: 0, y: 1 }, Cell { x: 0, y: 0 }, Cell { x: 1, y: 0 }]
  for at, turn in [Turn.upright, :right, :upside_down, :left] {
    cells = catalog.shape(1, turn).cells
    expect cells.size == 3 and not cells.has(gaps[at])
  }
}

test "a bad kind is named" {
  expect Catalog.new([coin, Kind { ..coin, shape: "o" }]) fails :bad_shape(1)
  expect Catalog.new([coin, Kind { ..coin, max_stack: each(0, -1) }]) fails :bad_max_stack(1)
  expect Catalog.new([Kind { ..coin, bag: pocket }, coin]) fails :bad_max_stack(0)
}

test "a bag takes anything, unless it asks for one of some tags" {
  expect pocket.accepts(coin) and pocket.accepts(Kind { ..coin, tags: 4 })

  picky = Bag { ..pocket, only_tags: 0b011 }
  expect picky.accepts(Kind { ..coin, tags: 0b110 })
  expect not picky.accepts(Kind { ..coin, tags: 0b100 }) and not picky.accepts(coin)
}
