test "values are kept row by row" {
  var grid = Grid.filled(3, 2, 0)
  grid.set(Cell(2, 0), 7)
  grid.set(Cell(0, 1), 8)
  expect grid.values == [0, 0, 7, 8, 0, 0]
  expect grid.at(Cell(0, 1)) == 8
  expect grid.cells_where(value => value > 0) == [Cell(2, 0), Cell(0, 1)]
  expect grid.combine(Grid.filled(3, 2, 1), (a, b) => a - b).values == [-1, -1, 6, 7, -1, -1]
}

test "a row doesn't wrap around to the next" {
  expect not Grid.filled(3, 2, 0).has(each(Cell(3, 0), Cell(-1, 1), Cell(0, 2), Cell(0, -1)))
}
