test "a set has just the step that was added, in both directions" {
  center = Cell(1, 1)
  area = Grid.filled(3, 3, 0)
  added = center.neighbors()[each(0..8)]
  var steps = Steps(area)
  steps.add_walk([center, added])
  for a in area.cells_where(_ => true) {
    for b in a.neighbors().filter(cell => area.has(cell)) {
      expect steps.has(a, b) == ([a, b].sorted() == [center, added].sorted())
    }
  }
}

test "removing a walk takes out just its steps, whichever way it goes" {
  (a, b, c) = (Cell(0, 0), Cell(1, 1), Cell(1, 0))
  var steps = Steps(Grid.filled(2, 2, 0))
  steps.add_walk([a, b, c, a])
  steps.remove_walk(each([a, b, c], [c, b, a]))
  expect not steps.has(a, b) and not steps.has(b, c) and steps.has(c, a)
}
