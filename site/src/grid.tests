test "the sun is a disc that touches each side of the grid" {
  expect cells.size == 625 and sun.size == 489
  expect sun.has(Cell { x: 0, y: 12 }) and sun.has(Cell { x: 12, y: 24 })
  expect sun.has(Cell { x: 9, y: 0 }) and not sun.has(Cell { x: 8, y: 0 })
}

test "a place off the grid is no cell" {
  expect cell_at(24, 0) == Cell { x: 24, y: 0 }
  expect cell_at(25, 0) is none and cell_at(0, -1) is none
  expect nearest_cell(-3, 40) == Cell { x: 0, y: 24 }
}

test "a drawing is read by rows" {
  expect read_drawing(".#\n..#").keys() == [Cell { x: 1, y: 0 }, Cell { x: 2, y: 1 }]
}
