const square = grid.read_drawing("#####\n#####\n#####\n#####\n#####")
const everywhere = Set.of(grid.cells)
const top_row = grid.read_drawing("########")

fn egg_at(x: grid.Coordinate) -> Piece { Piece { cutout: :egg, pin: Cell { x, y: 2 } } }

test "a cell is worth a point for each ending that leaves it lit" {
  outlook = Outlook(Set(), square, [everywhere, top_row])
  expect outlook.gain(egg_at(3)) == (18 - 3) + 3
  expect outlook.gain(egg_at(7)) == -21 - 2
}

test "a cell that's in shadow already is worth nothing more" {
  outlook = Outlook(Set.of(egg_at(2).cells()), square, [everywhere])
  expect outlook.gain(egg_at(2)) == 0
  expect outlook.gain(egg_at(3)) == 2 - 3
}
