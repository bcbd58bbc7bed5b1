// Writes a piece as a pattern, cropped to its paper.
fn pattern_of(piece: Piece) -> Text {
  cells = piece.cells()
  columns = Set.of(cells.map(cell => cell.x)).keys().sorted()
  rows = Set.of(cells.map(cell => cell.y)).keys().sorted()
  rows
    .map(y => columns.map(x => if cells.has(Cell { x, y }) { "#" } else { "." }).join(""))
    .join(" ")
}

test "a cutout covers its pattern, and its pin goes through paper" {
  for cutout in Cutout.all {
    expect pattern_of(Piece { cutout }) == cutout.pattern
    expect Piece { cutout }.cells().has(grid.center)
  }
}

test "a turn is clockwise, and a flip swaps the left and right that are seen" {
  turned = Pose {}.turned()
  expect pattern_of(Piece { cutout: :boot, pose: turned }) == "##### ##### ##### ##... ##... #...."
  expect pattern_of(Piece { cutout: :boot, pose: turned.flipped() })
    == "##### ##### ##### ...## ...## ....#"
  expect pattern_of(Piece { cutout: :boot, pose: turned.turned() })
    == "###### .##### ...### ...### ...###"
}

test "no pose gains or loses paper" (cutout: Cutout, pose: Pose) {
  expect Piece { cutout, pose }.cells().size == cutout.pattern.bytes.count(byte => byte == '#')
  expect pose.turned().turned().turned().turned() == pose and pose.flipped().flipped() == pose
}

test "paper that hangs off the grid doesn't come back on the other side" {
  expect pattern_of(Piece { cutout: :egg, pin: Cell { x: 24, y: 0 } }) == "### ### .##"
}
