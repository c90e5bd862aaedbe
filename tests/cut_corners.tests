// Parks whose walkers cut the corners of their trails.
import footworn { Cell, Node, Park, Rules, grow }
import ./helpers/parks { block, column, figures, park_of, paving, row, spans }

fn cells_where(side: Int, test: fn(Cell) -> Bool) -> List<Cell> {
  block(Cell(0, 0), Cell(side - 1, side - 1)).filter(test)
}

// Everyone steps diagonally from the gate onto the top walk.
fn two_walks() -> Park {
  walks = paving(row(0, 0, 11) + row(2, 0, 11) + [Cell(11, 1)], 25)
  Park { ..park_of(12, 3, [(0, 1), (11, 0)], [(0, 1, 100)]), areas: [walks] }
}

test "walkers who cut a corner between two trails count on it, but aren't its traffic" {
  growth = grow(two_walks())
  expect spans(growth) == [
    (Cell(0, 1), Cell(0, 2), 0),
    (Cell(0, 2), Cell(11, 0), 0),
    (Cell(0, 1), Cell(0, 0), 100),
    (Cell(0, 0), Cell(11, 0), 100),
  ]
  expect growth.traffic.at(Cell(0, 0)) == 0
}

test "the walk that everyone takes stays, and the one that nobody takes goes" {
  growth = grow(two_walks(), Rules { min_walkers: each(1, 100, 101) })
  expect spans(growth) == [(Cell(0, 1), Cell(0, 0), 100), (Cell(0, 0), Cell(11, 0), 100)]
  expect growth.network.nodes[2..] == [Node { cell: Cell(0, 0), kind: :kerb }]
}

test "a busy walk stays though quiet trails also join its ends" {
  park = Park {
    ..park_of(9, 5, [(0, 1), (8, 0), (4, 4)], [(0, 1, 100), (0, 2, 1), (1, 2, 1)]),
    obstacles: block(Cell(2, 1), Cell(7, 3)),
    areas: [paving(row(0, 0, 8), 25)],
  }

  [gate, far, south] = park.destinations else never
  expect grow(park).network.trails.size == 4
  expect grow(park, Rules { min_walkers: 1 }) == grow(park)
  expect spans(grow(park, Rules { min_walkers: 50 }))
    == [(gate, south, 1), (gate, Cell(0, 0), 100), (Cell(0, 0), far, 100)]
}

test "a diagonal walk counts those who go down its middle" {
  walk = paving(cells_where(9, cell => (cell.x - cell.y).abs() <= 1), 25)
  growth = grow(Park { ..park_of(9, 9, [(0, 0), (8, 8)], [(0, 1, 100)]), areas: [walk] })
  expect figures(growth) == [(true, 100, 0)]
  expect growth.traffic.values == List.filled_by(81, i => if i % 9 == i / 9 { 100 } else { 0 })
}

test "a busy diagonal walk stays when a quiet one goes" {
  diagonal = cells_where(13, cell => 1 <= cell.y - cell.x <= 3)
  park = Park {
    ..park_of(13, 13, [(0, 2), (10, 12), (12, 0)], [(0, 1, 100), (0, 2, 2), (1, 2, 1)]),
    areas: [paving(row(0, 0, 12) + column(12, 0, 12) + diagonal, 25)],
  }

  all = figures(grow(park, Rules { min_walkers: each(0, 1) }))
  expect all.sorted() == [(true, 1, 0), (true, 2, 0), (true, 100, 0)]
  expect figures(grow(park, Rules { min_walkers: 50 })).sorted() == [(true, 2, 0), (true, 100, 0)]
}

test "a walker who cuts two corners of one cell counts there once" {
  var park = park_of(3, 2, [(0, 1), (2, 1), (1, 0)], [(0, 1, 5)])
  park.areas = [paving(park.destinations, 25), paving([Cell(1, 1)], 1_000)]
  growth = grow(park)
  expect growth.routes[0] == :completed([Cell(0, 1), Cell(1, 0), Cell(2, 1)])
  expect growth.network.trails.map(trail => (trail.cells[1], trail.walkers))
    == [(Cell(1, 1), 5), (Cell(1, 1), 5)]
}

test "a cut corner still counts when one of its steps is left out" {
  park = park_of(2, 2, [(1, 0), (0, 0), (1, 1), (0, 1)], [(0, 1, 5), (0, 2, 1), (0, 3, 1)])
  min_walkers = each(0, 2)
  growth = grow(park, Rules { min_walkers }, max_rounds: 1)
  trails = growth.network.trails
  sides = [column(1, 0, 1), row(0, 0, 1).reversed(), column(0, 0, 1), row(1, 0, 1).reversed()]
  expect trails.map(trail => trail.cells) == if min_walkers == 0 { sides[..] } else { sides[..3] }
  expect trails[0].walkers == 2 and trails[0].wear == 4 and growth.traffic.at(Cell(1, 1)) == 1
}
