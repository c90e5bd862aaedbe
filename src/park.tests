fn lawn() -> Park {
  Park {
    width: 3,
    height: 2,
    destinations: [Cell(0, 0), Cell(2, 1)],
    trips: [Trip { from: 0, to: 1 }],
  }
}

test "a park may be empty, or have an obstacle twice, or on a destination" {
  expect Park { width: 0, height: 0, destinations: [], trips: [] }.check(Rules {}) succeeds
  expect Park { ..lawn(), obstacles: [Cell(0, 0), Cell(0, 0)] }.check(Rules {}) succeeds
}

test "a cell outside the park is refused" {
  cell = each(Cell(3, 0), Cell(0, 2), Cell(-1, 0), Cell(0, Int.min_value()))
  expect Park { ..lawn(), obstacles: [cell] }.check(Rules {}) fails :obstacle_outside(_)
  expect Park { ..lawn(), destinations: [cell, cell] }.check(Rules {}) fails :destination_outside(_)
  area = Area { cells: [Cell(0, 0), cell, Cell(9, 9)], surface: grass_of(Rules {}) }
  expect Park { ..lawn(), areas: [area] }.check(Rules {}) fails :area_outside(named)
    and named == cell
}

test "a trip has to name destinations that are listed" {
  trip = each(Trip { from: 0, to: 2 }, Trip { from: -1, to: 0 })
  expect Park { ..lawn(), trips: [trip] }.check(Rules {}) fails :unknown_destination(_)
}

test "the starting wear has to fit the park and the rules" {
  expect Park { ..lawn(), wear: Grid<Wear>.filled(3, 2, 255) }.check(Rules {}) succeeds
  expect Park { ..lawn(), wear: Grid<Wear>.filled(3, 2, 256) }.check(
    Rules {}
  ) fails :wear_over_limit
  expect Park { ..lawn(), wear: Grid<Wear>.filled(2, 3, 0) }.check(
    Rules {}
  ) fails :wear_of_wrong_size
}

expect "{Problem.obstacle_outside(Cell(3, 0))}" == "the obstacle at (3, 0) is outside the park"
expect "{Problem.area_outside(Cell(3, 0))}" == "an area's cell at (3, 0) is outside the park"

expect blocked_cells(Park { ..lawn(), obstacles: [Cell(1, 0)] }).cells_where(b => b) == [Cell(1, 0)]
