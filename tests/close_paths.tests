// Parks whose paths run close together.
import footworn { Cell, Growth, Park, Route, Walkers, grow }
import random
import ./helpers/parks { figures, park_of, paving, spans }

test "two diagonal paths with lone cells of grass between them are two trails" {
  (left, right) = each((0, 39), (39, 0))
  places = [(left, 0), (right, 39), (left + 2, 0), (right + 2, 39)]
  growth = grow(park_of(42, 40, places, [(0, 1, 100), (2, 3, 100)]))
  expect growth.outcome == :settled and growth.rounds == 2
  expect growth.network.nodes.size == 4 and figures(growth) == List.filled(2, (false, 100, 255))
  expect growth.network.trails.map(trail => Route.completed(trail.cells)) == growth.routes
}

test "paths that leave a diagonal walk side by side make no ladder" {
  var park = park_of(41, 41, [(0, 0), (40, 40), (40, 0)], [(0, 1, 100), (0, 2, 1), (1, 2, 1)])
  walk =
    List.filled_by(41 * 41, i => Cell(i % 41, i / 41)).filter(cell => (cell.x - cell.y).abs() <= 1)
  park.areas = [paving(walk, 25)]
  expect grow(park).network.trails.size == 5
}

// The second path is the first one moved two cells across, so that they often touch at corners.
test "two paths with grass all the way between them are two trails, at any slope" (seed: u32) {
  var rng = random.new(u64(seed))
  length = 1 + rng.below(60)
  rise = each(length, rng.below(length + 1))
  (start, end) = each((0, rise), (rise, 0))
  is_steep = each(false, true)
  ends = [(0, start), (length, end), (0, start + 2), (length, end + 2)].map(((along, across)) => {
    if is_steep { (across, along) } else { (along, across) }
  })

  var park = park_of(length + 3, length + 3, ends, [(0, 1, 100), (2, 3, 70)])
  paths = grow(park, max_rounds: 1).traffic.cells_where(walkers => walkers > 0)
  if rng.below(2) == 0 { park.areas = [paving(paths, 25)] }
  growth = grow(park)
  expect growth.network.trails.map(trail => Route.completed(trail.cells)) == growth.routes
  expect growth.network.trails.map(trail => trail.walkers) == [100, 70]
}

test "a diagonal walk that nobody uses is still a trail, where it starts on a walked cell too" {
  var park = park_of(9, 6, [(0, 0), (3, 0), (8, 5)], [(0, 1, 5), (1, 2, 0)])
  park.areas = [paving(List.filled_by(6, i => Cell(3 + i, i)), 100)]
  expect figures(grow(park)) == [(false, 5, 255), (true, 0, 0)]
}

// Two walked paths lie end to end on a diagonal walk, and the last trip is between them.
fn across_the_middle(walkers: Walkers) -> Growth {
  park = park_of(4, 4, [(0, 0), (1, 1), (2, 2), (3, 3)], [(0, 1, 5), (2, 3, 5), (1, 2, walkers)])
  grow(Park { ..park, areas: [paving(park.destinations, 25)] })
}

test "an empty trip doesn't join paths that touch at a corner, but one walker does" {
  first = (Cell(0, 0), Cell(1, 1), 5)
  last = (Cell(2, 2), Cell(3, 3), 5)
  growth = across_the_middle(0)
  expect growth.routes[2] is :completed(_) and spans(growth) == [first, last]
  expect spans(across_the_middle(1)) == [first, (Cell(1, 1), Cell(2, 2), 6), last]
}
