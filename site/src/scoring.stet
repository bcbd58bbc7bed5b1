// How a shadow is scored: a point for each lit cell that it covers inside the request, less a point
// for each lit cell that it covers outside.
import ./cutouts { Piece }
import ./grid { Cell, Region }

pub spec fn covers(pieces: [Piece], cell: Cell) -> Bool {
  any piece in pieces { piece.cells().has(cell) }
}

// The score as the rules give it, straight from the pieces, with no shadow or tally in between.
pub spec fn points(pieces: [Piece], request: Region, light: Region) -> Int {
  matches(pieces, request, light) - spills(pieces, request, light)
}

pub spec fn matches(pieces: [Piece], request: Region, light: Region) -> Int {
  light.keys().count(cell => covers(pieces, cell) and request.has(cell))
}

pub spec fn spills(pieces: [Piece], request: Region, light: Region) -> Int {
  light.keys().count(cell => covers(pieces, cell) and not request.has(cell))
}

pub fn shadow_of(pieces: [Piece]) -> Region {
  claim every cell: Cell { result.has(cell) == covers(pieces, cell) }

  var shadow = Set<Cell>()
  for piece in pieces { shadow.extend(piece.cells()) }
  shadow
}

// `bare` counts the lit cells of the request that no paper covers. They cost nothing.
pub data Tally { matched: Size, spilled: Size, bare: Size }

pub fn Tally.score(self) -> Int { @matched - @spilled }

pub fn Tally.perfect_score(self) -> Int { @matched + @bare }

pub fn tally(shadow: Region, request: Region, light: Region) -> Tally {
  // Each shadowed cell in the light is counted once, as a match or else as a spill.
  claim result.matched + result.spilled == light.count(cell => shadow.has(cell))
  claim result.perfect_score() == light.count(cell => request.has(cell))

  // An exact likeness gets the perfect score, and nothing else does.
  claim (result.score() == result.perfect_score())
    == every cell in light { shadow.has(cell) == request.has(cell) }

  Tally {
    matched: light.count(cell => shadow.has(cell) and request.has(cell)),
    spilled: light.count(cell => shadow.has(cell) and not request.has(cell)),
    bare: light.count(cell => not shadow.has(cell) and request.has(cell)),
  }
}

pub proof fn tally_counts_pieces(pieces: [Piece], shadow: Region, request: Region, light: Region) {
  require every cell: Cell { shadow.has(cell) == covers(pieces, cell) }

  spec found = tally(shadow, request, light)
  claim found.matched == matches(pieces, request, light)
  claim found.spilled == spills(pieces, request, light)
}

// What a piece scores over the earlier ones. A cell that they cover has been counted already.
pub fn scored_by(piece: Piece, earlier: [Piece], request: Region, light: Region) -> Int {
  claim result == new_points(piece, earlier, request, light)

  uncounted = shadow_of([piece]).difference(shadow_of(earlier))
  prove every cell: Cell { uncounted.has(cell) == is_new(cell, piece, earlier) }
  tally(uncounted, request, light).score()
}

pub spec fn new_points(piece: Piece, earlier: [Piece], request: Region, light: Region) -> Int {
  light.keys().count(cell => is_new(cell, piece, earlier) and request.has(cell))
    - light.keys().count(cell => is_new(cell, piece, earlier) and not request.has(cell))
}

pub spec fn is_new(cell: Cell, piece: Piece, earlier: [Piece]) -> Bool {
  piece.cells().has(cell) and not covers(earlier, cell)
}

pub proof fn new_points_add_up(piece: Piece, earlier: [Piece], request: Region, light: Region) {
  claim points(earlier + [piece], request, light)
    == points(earlier, request, light) + new_points(piece, earlier, request, light)

  // The matches and the spills each grow by just the piece's new cells.
  prove matches(earlier + [piece], request, light)
    == matches(earlier, request, light)
      + light.keys().count(cell => is_new(cell, piece, earlier) and request.has(cell))
  prove spills(earlier + [piece], request, light)
    == spills(earlier, request, light)
      + light.keys().count(cell => is_new(cell, piece, earlier) and not request.has(cell))
}

// Paper that lies over other paper, or in the dark, makes no difference. If two heaps of pieces
// cover the same lit cells, they get the same tally, however many layers each has.
pub proof fn layers_never_count(
  some_pieces: [Piece],
  others: [Piece],
  request: Region,
  light: Region,
) {
  require every cell in light { covers(some_pieces, cell) == covers(others, cell) }
  claim tally(shadow_of(some_pieces), request, light) == tally(shadow_of(others), request, light)
}
