test "worn ground takes less effort, and an obstacle has none" {
  park = Park { width: 4, height: 1, obstacles: [Cell(3, 0)], destinations: [], trips: [] }
  var wear = Grid<Wear>.filled(4, 1, 0)
  wear.set(Cell(1, 0), 1)
  wear.set(Cell(2, 0), 2)
  expect terrain_of(park, Rules { max_wear: 2 }).ground(wear).efforts.values == [200, 125, 50, 0]
}
