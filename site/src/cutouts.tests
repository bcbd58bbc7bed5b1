// Writes a piece as a pattern, cropped to its paper.
fn pattern_of(piece: Piece) -> Text {
  cells = piece.cells()
  columns = Set.of(cells.map(cell => cell.x)).keys().sorted()
  rows = Set.of(cells.map(cell => cell.y)).keys().sorted()
  rows
    .map(y => columns.map(x => if cells.has(Cell { x, y }) { "#" } else { "." }).join(""))
    .join(" ")
}

test "a cutout covers its pattern, and its pin goes through paper" {
  for cutout in Cutout.all {
    expect pattern_of(Piece { cutout }) == cutout.pattern
    expect Piece { cutout }.cells().has(grid.center)
  }
}

test "a turn is clockwise, and a flip swaps the left and right that are seen" {
  turned = Pose {}.turned()
  expect pattern_of(Piece { cutout: :boot, pose: turned }) == "##### ##### ##### ##... ##... #...."
  expect pattern_of(Piece { cutout: :boot, pose: turned.flipped() })
    == "##### ##### ##### ...## ...## ....#"
  expect pattern_of(Piece { cutout: :boot, pose: turned.turned() })
    == "###### .##### ...### ...### ...###"
}

test "no pose gains or loses paper" (cutout: Cutout, pose: Pose) {
  expect Piece { cutout, pose }.cells().size == cutout.pattern.bytes.count(byte => byte == '#')
  expect pose.turned().turned().turned().turned() == pose and pose.flipped().flipped() == pose
}

test "paper that hangs off the grid doesn't come back on the other side" {
  expect pattern_of(Piece { cutout: :egg, pin: Cell { x: 24, y: 0 } }) == "### ### .##"
}

// Poses the paper a quarter turn at a time about the middle of the grid, and then slides it.
fn plain_cells(piece: Piece) -> Set<Cell> {
  var covered = Set<Cell>()
  for cell in Piece { cutout: piece.cutout }.cells() {
    var place: (Int, Int) = (if piece.pose.is_flipped { 24 - cell.x } else { cell.x }, cell.y)
    for _ in 0..piece.pose.turns { place = (24 - place.1, place.0) }
    (x, y) = (place.0 + piece.pin.x - 12, place.1 + piece.pin.y - 12)
    if 0 <= x < 25 and 0 <= y < 25 { covered.add(Cell { x, y }) }
  }

  covered
}

// Every claim about a score takes a piece's cells on trust, so this tries all 100,000 pieces.
test "every cutout covers the right cells, in every pose and at every pin" {
  set_time_limit(2m)
  pose = Pose { turns: each(0, 1, 2, 3), is_flipped: each(false, true) }
  for cutout in Cutout.all {
    for pin in grid.cells {
      piece = Piece { cutout, pose, pin }
      expect Set.of(piece.cells()) == plain_cells(piece)
    }
  }
}

test "Turn and Flip act on what's seen, from any pose" (cutout: Cutout, pose: Pose) {
  seen = Piece { cutout, pose }.cells()
  expect Set.of(Piece { cutout, pose: pose.turned() }.cells())
    == Set.of(seen.map(cell => Cell { x: 24 - cell.y, y: cell.x }))
  expect Set.of(Piece { cutout, pose: pose.flipped() }.cells())
    == Set.of(seen.map(cell => Cell { x: 24 - cell.x, y: cell.y }))
}
