// What a puppeteer can expect a piece to add to their final score.
import ./cutouts { Piece }
import ./grid { Cell, Region }
import ./scoring

// `endings` has the light that would be left by each course that the moon may still take.
pub type Outlook {
  pub readonly shadow: Region,
  pub readonly request: Region,
  pub readonly endings: List<Region>,
  // A rival weighs tens of thousands of pieces, so each cell's worth is worked out in advance.
  worths: List<Int>,
}
  claim @worths.size == grid.side * grid.side
  claim every cell: Cell {
    @worths[cell.index()] == worth(cell, @shadow, @request, @endings)
  }

pub fn Outlook.new(
  take shadow: Region,
  take request: Region,
  take endings: List<Region>,
) -> Outlook {
  worths = grid.cells.map(cell => worth(cell, shadow, request, endings))
  Outlook { shadow, request, endings, worths }
}

// What covering a cell would add, summed over the endings.
fn worth(cell: Cell, shadow: Region, request: Region, endings: [Region]) -> Int {
  if shadow.has(cell) { return 0 }
  points = if request.has(cell) { 1 } else { -1 }
  endings.sum(light => if light.has(cell) { points } else { 0 })
}

// What a piece would add, summed over the endings. That keeps it a whole number, and since the
// endings are equally likely, it ranks pieces just as the average does.
pub fn Outlook.gain(self, piece: Piece) -> Int { piece.cells().sum(cell => @worths[cell.index()]) }

// The gain is worked out a cell at a time, yet it's exactly how the real final scores would change.
pub proof fn gain_is_the_improvement(outlook: Outlook, piece: Piece, after: Region) {
  require every cell: Cell {
    after.has(cell) == (outlook.shadow.has(cell) or piece.cells().has(cell))
  }

  claim outlook.gain(piece) == outlook.endings.sum(light => improvement(outlook, after, light))

  paper = piece.cells()
  prove every light in outlook.endings {
    improvement(outlook, after, light) == paper.sum(cell => points_for(outlook, cell, light))
  } by {
    improves_cell_by_cell(outlook, paper, after, light)
  }

  sum_by_rows_or_columns(
    paper,
    outlook.endings,
    (cell, light) => points_for(outlook, cell, light),
    cell => outlook.worths[cell.index()],
    light => improvement(outlook, after, light),
  )
}

spec fn improvement(outlook: Outlook, after: Region, light: Region) -> Int {
  scoring.tally(after, outlook.request, light).score()
    - scoring.tally(outlook.shadow, outlook.request, light).score()
}

spec fn points_for(outlook: Outlook, cell: Cell, light: Region) -> Int {
  if outlook.shadow.has(cell) or not light.has(cell) { return 0 }
  if outlook.request.has(cell) { 1 } else { -1 }
}

proof fn improves_cell_by_cell(outlook: Outlook, paper: [Cell], after: Region, light: Region) {
  require every cell: Cell {
    after.has(cell) == (outlook.shadow.has(cell) or paper.has(cell))
  }

  require grid.are_distinct(paper)
  claim improvement(outlook, after, light) == paper.sum(cell => points_for(outlook, cell, light))

  // A score adds up over the light, and a gain over the paper. Both reach the cells that they
  // share.
  sum_by_rows_or_columns(
    paper,
    light.keys(),
    (cell, lit) => if cell == lit { points_for(outlook, cell, light) } else { 0 },
    cell => points_for(outlook, cell, light),
    lit => if paper.has(lit) { points_for(outlook, lit, light) } else { 0 },
  )
}
