// The one fixed grid that every sun, request, cutout and score is measured on.

pub const side = 25
pub const middle = 12

pub type Coordinate = Int where 0 <= it < side
pub data Cell { x: Coordinate, y: Coordinate }

// A region is a set, so it has each of its cells just once.
pub type Region = Set<Cell>

pub const center = Cell { x: middle, y: middle }

// Every cell, in reading order.
pub const cells: List<Cell> = List.filled_by(side * side, i => Cell { x: i % side, y: i / side })

pub fn Cell.index(self) -> Int {
  claim cells[result] == self

  @y * side + @x
}

pub spec fn are_distinct(list: [Cell]) -> Bool {
  every later in 0..list.size {
    every earlier in 0..later { list[earlier] != list[later] }
  }
}

// The sun is the largest disc that fits the grid.
pub const sun: Region = Set.of(cells.filter(is_on_sun))

fn is_on_sun(cell: Cell) -> Bool {
  (across, down) = (cell.x - middle, cell.y - middle)
  4 * (across * across + down * down) <= side * side
}

// Returns none for a place that's off the grid.
pub fn cell_at(x: Int, y: Int) -> Cell? {
  Cell { x: try Coordinate.of(x), y: try Coordinate.of(y) }
}

pub fn nearest_cell(x: Int, y: Int) -> Cell {
  Cell { x: x.clamp(0, side - 1), y: y.clamp(0, side - 1) }
}

// Reads a drawing in which each "#" is a cell, starting from the grid's top left corner.
pub fn read_drawing(drawing: Str) -> Region {
  rows = drawing.lines()
  Set.of(cells.filter(cell => rows.get(cell.y)?.bytes.get(cell.x) == '#'))
}
