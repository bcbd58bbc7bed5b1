const square = grid.read_drawing("#####\n#####\n#####\n#####\n#####")
const everywhere = Set.of(grid.cells)

// An egg is a square of five by five without its corners.
fn egg_at(x: grid.Coordinate) -> Piece { Piece { cutout: :egg, pin: Cell { x, y: 2 } } }

test "a match earns a point, a spill costs one, and a bare cell is free" {
  found = tally(shadow_of([egg_at(3)]), square, everywhere)
  expect found == Tally { matched: 18, spilled: 3, bare: 7 }
  expect found.score() == 15 and found.perfect_score() == 25
}

test "overlapping cutouts count each cell once" {
  expect tally(shadow_of([egg_at(2), egg_at(2)]), square, everywhere).score() == 21
  expect tally(shadow_of([egg_at(2), egg_at(3)]), square, everywhere)
    == Tally { matched: 23, spilled: 3, bare: 2 }
}

test "a piece scores just the lit cells that no earlier piece covers" {
  expect scored_by(egg_at(3), [], square, everywhere) == 15
  expect scored_by(egg_at(3), [egg_at(2)], square, everywhere) == 2 - 3
  expect scored_by(egg_at(3), [egg_at(3), egg_at(12)], square, everywhere) == 0
  expect scored_by(egg_at(3), [], square, grid.read_drawing("########")) == 3
}

test "darkness hides mistakes and successes alike" {
  top_row = grid.read_drawing("########")
  expect tally(shadow_of([egg_at(3)]), square, top_row) == Tally { matched: 3, spilled: 0, bare: 2 }
}

test "a score can be zero or less" {
  expect tally(shadow_of([]), square, everywhere).score() == 0
  expect tally(shadow_of([egg_at(12)]), square, everywhere).score() == -21
}
