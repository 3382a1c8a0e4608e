// The outlines of items, and how they turn.

// How far an item has been turned clockwise from the way that its shape was drawn.
pub type Turn = upright | right | upside_down | left

// Returns the turn that's a quarter further clockwise.
pub table clockwise(turn: Turn) -> Turn {
  :upright     => :right
  :right       => :upside_down
  :upside_down => :left
  :left        => :upright
}

// A filled cell of a shape, counted from the top left of the box around the shape.
pub data Cell { x: Size, y: Size }

pub type Shape {
  pub readonly width: Size,
  pub readonly height: Size,
  pub readonly cells: List<Cell>,
}
  claim @cells.size > 0
  claim every cell in @cells { cell.x < @width and cell.y < @height }

// Reads a drawing such as "##/#.", in which # is filled, . is empty and / starts the next row.
// Returns none for any other character, or if a row or a column at the edge is empty. Trimming
// those would shift the item away from where the game draws its art.
pub fn Shape.parse(drawing: Str) -> Shape? {
  var cells = List<Cell>(), width: Size = 0, height: Size = 0
  for row in drawing.split('/') {
    invariant every cell in cells { cell.x < width and cell.y < height }

    width = max(width, row.size)
    for x, mark in row.bytes {
      match mark {
        '#' => cells.push(Cell { x, y: height })
        '.' => {}
        else => return none
      }
    }

    height += 1
  }

  touches_every_edge = cells.any(cell => cell.x == 0)
    and cells.any(cell => cell.y == 0)
    and cells.any(cell => cell.x == width - 1)
    and cells.any(cell => cell.y == height - 1)
  if touches_every_edge { Shape { width, height, cells } } else { none }
}

// Returns the shape after a quarter turn clockwise.
pub fn Shape.turned(self) -> Shape {
  claim result.cells.size == @cells.size

  cells = @cells.map(cell => Cell { x: @height - 1 - cell.y, y: cell.x })
  Shape { width: @height, height: @width, cells }
}
