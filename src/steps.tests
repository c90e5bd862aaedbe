test "a set has just the step that was added, in both directions" {
  center = Cell(1, 1)
  area = Grid.filled(3, 3, 0)
  added = center.neighbors()[each(0..8)]
  var steps = Steps(area)
  steps.add_walk([center, added])
  for a in area.cells_where(_ => true) {
    for b in a.neighbors().filter(cell => area.has(cell)) {
      expect steps.has(a, b) == ([a, b].sorted() == [center, added].sorted())
    }
  }
}
