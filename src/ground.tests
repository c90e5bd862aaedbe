import ./drawings { ground_of }

test "a step goes to one of the eight cells around" {
  ground = ground_of("....\n....\n....")
  reached = ground.efforts.cells_where(_ => true).filter(cell => ground.can_step(Cell(1, 1), cell))
  expect reached == Cell(1, 1).neighbors().sorted_by(cell => (cell.y, cell.x))
  expect not ground.can_step(Cell(0, 0), Cell(-1, 0))
}

test "a step can't enter an obstacle, leave it or clip its corner" {
  ground = ground_of(".#\n..")
  expect not ground.can_step(Cell(0, 0), Cell(1, 0))
  expect not ground.can_step(Cell(1, 0), Cell(0, 0))
  expect not ground.can_step(Cell(0, 0), Cell(1, 1))
  expect not ground.can_step(Cell(1, 1), Cell(0, 0))
}

test "a step costs its length times the efforts of its two cells" {
  ground = ground_of("12\n34")
  expect ground.step_cost(Cell(0, 0), Cell(1, 0)) == 70 * 3
  expect ground.step_cost(Cell(0, 0), Cell(1, 1)) == 99 * 5
}
