// Parks whose paths run close together.
import footworn { Cell, Route, grow }
import ./parks { figures, lawn, paving }

test "two diagonal paths with lone cells of grass between them are two trails" {
  (left, right) = each((0, 39), (39, 0))
  growth = grow(lawn(42, 40, [
    (Cell(left, 0), Cell(right, 39), 100),
    (Cell(left + 2, 0), Cell(right + 2, 39), 100),
  ]))

  expect growth.outcome == :settled and growth.rounds == 2
  expect growth.network.nodes.size == 4 and figures(growth) == List.filled(2, (false, 100, 255))
  expect growth.network.trails.map(trail => Route.completed(trail.cells)) == growth.routes
}

test "paths that leave a diagonal walk side by side make no ladder" {
  (top, bottom, corner) = (Cell(0, 0), Cell(40, 40), Cell(40, 0))
  var park = lawn(41, 41, [(top, bottom, 100), (top, corner, 1), (bottom, corner, 1)])
  walk =
    List.filled_by(41 * 41, i => Cell(i % 41, i / 41)).filter(cell => (cell.x - cell.y).abs() <= 1)
  park.areas = [paving(walk, 25)]
  expect grow(park).network.trails.size == 5
}
