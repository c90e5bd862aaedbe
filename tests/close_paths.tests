// Parks whose paths run close together.
import footworn { Cell, Route, grow }
import random
import ./helpers/parks { figures, lawn, paving }

test "two diagonal paths with lone cells of grass between them are two trails" {
  (left, right) = each((0, 39), (39, 0))
  growth = grow(lawn(42, 40, [
    (Cell(left, 0), Cell(right, 39), 100),
    (Cell(left + 2, 0), Cell(right + 2, 39), 100),
  ]))

  expect growth.outcome == :settled and growth.rounds == 2
  expect growth.network.nodes.size == 4 and figures(growth) == List.filled(2, (false, 100, 255))
  expect growth.network.trails.map(trail => Route.completed(trail.cells)) == growth.routes
}

test "paths that leave a diagonal walk side by side make no ladder" {
  (top, bottom, corner) = (Cell(0, 0), Cell(40, 40), Cell(40, 0))
  var park = lawn(41, 41, [(top, bottom, 100), (top, corner, 1), (bottom, corner, 1)])
  walk =
    List.filled_by(41 * 41, i => Cell(i % 41, i / 41)).filter(cell => (cell.x - cell.y).abs() <= 1)
  park.areas = [paving(walk, 25)]
  expect grow(park).network.trails.size == 5
}

// The second path is the first one moved two cells across, so that they often touch at corners.
test "two paths with grass all the way between them are two trails, at any slope" (seed: u32) {
  var rng = random.new(u64(seed))
  length = 1 + rng.below(60)
  rise = each(length, rng.below(length + 1))
  (start, end) = each((0, rise), (rise, 0))
  is_steep = each(false, true)
  ends = [(0, start), (length, end), (0, start + 2), (length, end + 2)].map(((along, across)) => {
    if is_steep { Cell(across, along) } else { Cell(along, across) }
  })

  var park = lawn(length + 3, length + 3, [(ends[0], ends[1], 100), (ends[2], ends[3], 70)])
  paths = grow(park, max_rounds: 1).traffic.cells_where(walkers => walkers > 0)
  if rng.below(2) == 0 { park.areas = [paving(paths, 25)] }
  growth = grow(park)
  expect growth.network.trails.map(trail => Route.completed(trail.cells)) == growth.routes
  expect growth.network.trails.map(trail => trail.walkers) == [100, 70]
}

test "a diagonal walk that nobody uses is still a trail, where it starts on a walked cell too" {
  var park = lawn(9, 6, [(Cell(0, 0), Cell(3, 0), 5), (Cell(3, 0), Cell(8, 5), 0)])
  park.areas = [paving(List.filled_by(6, i => Cell(3 + i, i)), 100)]
  expect figures(grow(park)) == [(false, 5, 255), (true, 0, 0)]
}
