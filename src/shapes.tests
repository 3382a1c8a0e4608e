fn shape(drawing: Str) -> Shape { Shape.parse(drawing) else panic("not a shape") }

fn Shape.drawing(self) -> Text {
  var rows = List.filled(@height, List.filled(@width, u8('.')))
  for cell in @cells { rows[cell.y][cell.x] = '#' }
  rows.map(row => row.utf8_lossy()).join("/")
}

test "a drawing reads back, even with holes and gaps" {
  drawing = each("#", "###", "#/#", "#./##", "###/#.#/###", "#.#", "#/./#")
  expect shape(drawing).drawing() == drawing
}

test "a short row ends in empty cells" { expect shape("#/###/#").drawing() == "#../###/#.." }

test "a drawing with a stray character or an empty edge is refused" {
  expect Shape.parse(each("", ".", "/", "x", "# #", "#é", ".#", "#.", "./#", "#/.", "#/")) is none
}

test "a shape turns clockwise" {
  once = shape("#./#./##").turned()
  expect once.drawing() == "###/#.."
  expect once.turned().drawing() == "##/.#/.#"
  expect once.turned().turned().drawing() == "..#/###"
  expect once.turned().turned().turned().drawing() == "#./#./##"
}

test clockwise {
  :upright     => :right
  :right       => :upside_down
  :upside_down => :left
  :left        => :upright
}
