// The outlines of items, and how they turn.

// How far an item has been turned clockwise from the way that its shape was drawn.
pub type Turn = upright | right | upside_down | left

// Returns the turn that's a quarter further clockwise.
pub table clockwise(turn: Turn) -> Turn {
  :upright     => :right
  :right       => :upside_down
  :upside_down => :left
  :left        => :upright
}

// A filled cell of a shape, counted from the top left of the box around the shape.
pub data Cell { x: Size, y: Size }

pub type Shape {
  pub readonly width: Size,
  pub readonly height: Size,
  pub readonly cells: List<Cell>,
}
  claim @cells.size > 0
  claim every cell in @cells { cell.x < @width and cell.y < @height }

// Whether a drawing has a # in this column of this row.
spec fn is_marked(drawing: Str, x: Int, y: Int) -> Bool {
  rows = drawing.parts('/')
  0 <= y < rows.size and 0 <= x < rows[y].size and rows[y][x] == '#'
}

spec fn width_of(drawing: Str) -> Int { longest(drawing.parts('/')) }

spec fn longest(rows: [[u8]]) -> Int {
  claim result >= 0 and every row in rows { row.size <= result }

  last = rows.last() else return 0
  max(longest(rows[..rows.size - 1]), last.size)
}

spec fn height_of(drawing: Str) -> Int { drawing.parts('/').size }

// Whether a drawing fills a cell once it's turned, counting from the top left of the box around it.
pub spec fn fills(drawing: Str, turn: Turn, x: Int, y: Int) -> Bool {
  (right_edge, bottom_edge) = (width_of(drawing) - 1, height_of(drawing) - 1)
  match turn {
    :upright => is_marked(drawing, x, y)
    :right => is_marked(drawing, y, bottom_edge - x)
    :upside_down => is_marked(drawing, right_edge - x, bottom_edge - y)
    :left => is_marked(drawing, right_edge - y, x)
  }
}

// Whether a shape has exactly the cells and the box of a drawing that's been turned.
pub spec fn Shape.depicts(self, drawing: Str, turn: Turn) -> Bool {
  opaque

  is_sideways = turn is :right | :left
  @width == (if is_sideways { height_of(drawing) } else { width_of(drawing) })
    and @height == (if is_sideways { width_of(drawing) } else { height_of(drawing) })
    and every cell: Cell { @cells.has(cell) == fills(drawing, turn, cell.x, cell.y) }
}

// Reads a drawing such as "##/#.", in which # is filled, . is empty and / starts the next row.
// Returns none for any other character, or if a row or a column at the edge is empty. Trimming
// those would shift the item away from where the game draws its art.
pub fn Shape.parse(drawing: Str) -> Shape? {
  claim if result is some(shape) { shape.depicts(drawing, :upright) }

  var cells = List<Cell>(), width: Size = 0, height: Size = 0
  for row in drawing.split('/') {
    invariant height <= height_of(drawing) and _rest.remaining() == drawing.parts('/')[height..]
    invariant width == longest(drawing.parts('/')[..height])

    width = max(width, row.size)
    for x, mark in row.bytes {
      invariant every cell: Cell {
        cells.has(cell)
          == ((cell.y < height or (cell.y == height and cell.x < x))
            and is_marked(drawing, cell.x, cell.y))
      }

      match mark {
        '#' => cells.push(Cell { x, y: height })
        '.' => {}
        else => return none
      }
    }

    height += 1
  }

  touches_every_edge = cells.any(cell => cell.x == 0)
    and cells.any(cell => cell.y == 0)
    and cells.any(cell => cell.x == width - 1)
    and cells.any(cell => cell.y == height - 1)
  if touches_every_edge { Shape { width, height, cells } } else { none }
}

// Returns the shape after a quarter turn clockwise.
pub fn Shape.turned(self) -> Shape {
  claim result.cells.size == @cells.size
  claim result.width == @height and result.height == @width
  claim every cell: Cell {
    result.cells.has(cell)
      == (cell.x < @height and @cells.has(Cell { x: cell.y, y: @height - 1 - cell.x }))
  }

  cells = @cells.map(cell => Cell { x: @height - 1 - cell.y, y: cell.x })
  Shape { width: @height, height: @width, cells }
}

// `clockwise` and `turned` agree on which way is clockwise.
pub proof fn turns_with_its_drawing(shape: Shape, drawing: Str, turn: Turn) {
  require shape.depicts(drawing, turn)
  claim shape.turned().depicts(drawing, clockwise(turn))
}
