// What a puppeteer can expect a piece to add to their final score.
import ./cutouts { Piece }
import ./grid { Cell, Region }
import ./scoring

// An expected score or gain, counted in quarters of a point. Whatever is called `points` is whole.
pub type Quarters = Int

// There are one, two or four endings, so the average is exact.
pub fn average(total: Int, endings: Int) -> Quarters {
  require endings is 1 | 2 | 4
  claim result * endings == 4 * total

  4 * total / endings
}

pub fn expected_quarters(pieces: [Piece], request: Region, endings: [Region]) -> Quarters {
  claim result * endings.size == 4 * total_points(pieces, request, endings)

  shadow = scoring.shadow_of(pieces)
  prove every light in endings {
    scoring.tally(shadow, request, light).score() == scoring.points(pieces, request, light)
  } by {
    scoring.tally_counts_pieces(pieces, shadow, request, light)
  }

  average(endings.sum(light => scoring.tally(shadow, request, light).score()), endings.size)
}

// `endings` has the light that would be left by each course that the moon may still take.
pub type Outlook {
  pub readonly shadow: Region,
  pub readonly request: Region,
  pub readonly endings: List<Region>,
  // A rival weighs tens of thousands of pieces, so each cell's worth is worked out in advance.
  worths: List<Int>,
}
  claim @worths.size == grid.side * grid.side
  claim every cell: Cell {
    @worths[cell.index()] == worth(cell, @shadow, @request, @endings)
  }

pub fn Outlook.new(
  take shadow: Region,
  take request: Region,
  take endings: List<Region>,
) -> Outlook {
  worths = grid.cells.map(cell => worth(cell, shadow, request, endings))
  Outlook { shadow, request, endings, worths }
}

// What covering a cell would add, summed over the endings.
fn worth(cell: Cell, shadow: Region, request: Region, endings: [Region]) -> Int {
  if shadow.has(cell) { return 0 }
  points = if request.has(cell) { 1 } else { -1 }
  endings.sum(light => if light.has(cell) { points } else { 0 })
}

// What a piece would add, summed over the endings. That keeps it a whole number, and since the
// endings are equally likely, it ranks pieces just as the average does.
pub fn Outlook.gain(self, piece: Piece) -> Int {
  claim never panics

  prove every cell: Cell { -@endings.size <= @worths[cell.index()] <= @endings.size }
  piece.cells().sum(cell => @worths[cell.index()])
}

// A gain is worked out a cell at a time. Yet if these pieces cast the outlook's shadow, it's
// exactly what one more would add to their points.
pub proof fn gain_is_in_points(outlook: Outlook, pieces: [Piece], piece: Piece) {
  require every cell: Cell { outlook.shadow.has(cell) == scoring.covers(pieces, cell) }
  claim outlook.gain(piece)
    == total_points(pieces + [piece], outlook.request, outlook.endings)
      - total_points(pieces, outlook.request, outlook.endings)

  gain_adds_up(outlook, piece)
  prove every cell: Cell {
    scoring.covers(pieces + [piece], cell)
      == (scoring.covers(pieces, cell) or piece.cells().has(cell))
  }

  prove every light in outlook.endings {
    scoring.points(pieces + [piece], outlook.request, light)
        - scoring.points(pieces, outlook.request, light)
      == earned(outlook, piece.cells(), light)
  }
}

pub spec fn total_points(pieces: [Piece], request: Region, endings: [Region]) -> Int {
  endings.sum(light => scoring.points(pieces, request, light))
}

spec fn points_for(outlook: Outlook, cell: Cell, light: Region) -> Int {
  if outlook.shadow.has(cell) or not light.has(cell) { return 0 }
  if outlook.request.has(cell) { 1 } else { -1 }
}

spec fn earned(outlook: Outlook, paper: [Cell], light: Region) -> Int {
  light.keys().sum(lit => if paper.has(lit) { points_for(outlook, lit, light) } else { 0 })
}

proof fn gain_adds_up(outlook: Outlook, piece: Piece) {
  claim outlook.gain(piece) == outlook.endings.sum(light => earned(outlook, piece.cells(), light))

  paper = piece.cells()
  prove every light in outlook.endings {
    earned(outlook, paper, light) == paper.sum(cell => points_for(outlook, cell, light))
  } by {
    earns_cell_by_cell(outlook, paper, light)
  }

  sum_by_rows_or_columns(
    paper,
    outlook.endings,
    (cell, light) => points_for(outlook, cell, light),
    cell => outlook.worths[cell.index()],
    light => earned(outlook, paper, light),
  )
}

proof fn earns_cell_by_cell(outlook: Outlook, paper: [Cell], light: Region) {
  require grid.are_distinct(paper)
  claim earned(outlook, paper, light) == paper.sum(cell => points_for(outlook, cell, light))

  // A score adds up over the light, and a gain over the paper. Both reach the cells that they
  // share.
  sum_by_rows_or_columns(
    paper,
    light.keys(),
    (cell, lit) => if cell == lit { points_for(outlook, cell, light) } else { 0 },
    cell => points_for(outlook, cell, light),
    lit => if paper.has(lit) { points_for(outlook, lit, light) } else { 0 },
  )
}
