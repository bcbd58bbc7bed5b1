// How a shadow is scored: a point for each lit cell that it covers inside the request, less a point
// for each lit cell that it covers outside.
import ./cutouts { Piece }
import ./grid { Cell, Region }

pub fn shadow_of(pieces: [Piece]) -> Region {
  claim every cell: Cell {
    result.has(cell) == any piece in pieces { piece.cells().has(cell) }
  }

  var shadow = Set<Cell>()
  for piece in pieces { shadow.extend(piece.cells()) }
  shadow
}

// `missed` counts the lit cells of the request that are still bare. They cost nothing.
pub data Tally { matched: Size, spilled: Size, missed: Size }

pub fn Tally.score(self) -> Int { @matched - @spilled }

pub fn Tally.perfect_score(self) -> Int { @matched + @missed }

pub fn tally(shadow: Region, request: Region, light: Region) -> Tally {
  // Each shadowed cell in the light is counted once, as a match or else as a spill.
  claim result.matched + result.spilled == light.count(cell => shadow.has(cell))
  claim result.perfect_score() == light.count(cell => request.has(cell))

  // An exact likeness gets the perfect score, and nothing else does.
  claim (result.score() == result.perfect_score())
    == every cell in light { shadow.has(cell) == request.has(cell) }

  Tally {
    matched: light.count(cell => shadow.has(cell) and request.has(cell)),
    spilled: light.count(cell => shadow.has(cell) and not request.has(cell)),
    missed: light.count(cell => not shadow.has(cell) and request.has(cell)),
  }
}

// Paper that lies over other paper, or in the dark, makes no difference. If two heaps of pieces
// cover the same lit cells, they get the same tally, however many layers each has.
pub proof fn layers_never_count(
  some_pieces: [Piece],
  others: [Piece],
  request: Region,
  light: Region,
) {
  require every cell in light {
    (any piece in some_pieces { piece.cells().has(cell) })
      == any piece in others { piece.cells().has(cell) }
  }

  claim tally(shadow_of(some_pieces), request, light) == tally(shadow_of(others), request, light)
}
