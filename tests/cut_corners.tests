// Parks whose walkers cut the corners of their trails.
import footworn { Cell, Grid, Node, Park, Rules, grow }
import ./helpers/parks { column, figures, lawn, paving, row, spans }

fn cells_where(side: Int, test: fn(Cell) -> Bool) -> List<Cell> {
  Grid.filled(side, side, 0).cells_where(_ => true).filter(test)
}

// Everyone steps diagonally from the gate onto the top walk.
fn two_walks() -> Park {
  walks = paving(row(0, 0, 11) + row(2, 0, 11) + [Cell(11, 1)], 25)
  Park { ..lawn(12, 3, [(Cell(0, 1), Cell(11, 0), 100)]), areas: [walks] }
}

test "walkers who cut a corner between two trails count on it, but aren't its traffic" {
  growth = grow(two_walks())
  expect spans(growth) == [
    (Cell(0, 1), Cell(0, 2), 0),
    (Cell(0, 2), Cell(11, 0), 0),
    (Cell(0, 1), Cell(0, 0), 100),
    (Cell(0, 0), Cell(11, 0), 100),
  ]
  expect growth.traffic.at(Cell(0, 0)) == 0
}

test "the walk that everyone takes stays, and the one that nobody takes goes" {
  growth = grow(two_walks(), Rules { min_walkers: each(1, 100, 101) })
  expect spans(growth) == [(Cell(0, 1), Cell(0, 0), 100), (Cell(0, 0), Cell(11, 0), 100)]
  expect growth.network.nodes[2..] == [Node { cell: Cell(0, 0), kind: :kerb }]
}

test "a busy walk stays though quiet trails also join its ends" {
  (gate, far, south) = (Cell(0, 1), Cell(8, 0), Cell(4, 4))
  park = Park {
    ..lawn(9, 5, [(gate, far, 100), (gate, south, 1), (far, south, 1)]),
    obstacles: row(1, 2, 7) + row(2, 2, 7) + row(3, 2, 7),
    areas: [paving(row(0, 0, 8), 25)],
  }

  expect grow(park).network.trails.size == 4
  expect grow(park, Rules { min_walkers: 1 }) == grow(park)
  expect spans(grow(park, Rules { min_walkers: 50 }))
    == [(gate, south, 1), (gate, Cell(0, 0), 100), (Cell(0, 0), far, 100)]
}

test "a diagonal walk counts those who go down its middle" {
  walk = paving(cells_where(9, cell => (cell.x - cell.y).abs() <= 1), 25)
  growth = grow(Park { ..lawn(9, 9, [(Cell(0, 0), Cell(8, 8), 100)]), areas: [walk] })
  expect figures(growth) == [(true, 100, 0)]
  expect growth.traffic.values == List.filled_by(81, i => if i % 9 == i / 9 { 100 } else { 0 })
}

test "a busy diagonal walk stays when a quiet one goes" {
  (west, south, east) = (Cell(0, 2), Cell(10, 12), Cell(12, 0))
  diagonal = cells_where(13, cell => 1 <= cell.y - cell.x <= 3)
  park = Park {
    ..lawn(13, 13, [(west, south, 100), (west, east, 2), (south, east, 1)]),
    areas: [paving(row(0, 0, 12) + column(12, 0, 12) + diagonal, 25)],
  }

  all = figures(grow(park, Rules { min_walkers: each(0, 1) }))
  expect all.sorted() == [(true, 1, 0), (true, 2, 0), (true, 100, 0)]
  expect figures(grow(park, Rules { min_walkers: 50 })).sorted() == [(true, 2, 0), (true, 100, 0)]
}

test "a walker who cuts two corners of one cell counts there once" {
  places: List<Cell> = [Cell(0, 1), Cell(2, 1), Cell(1, 0)]
  growth = grow(Park {
    ..lawn(3, 2, [(places[0], places[1], 5)]),
    destinations: places,
    areas: [paving(places, 25), paving([Cell(1, 1)], 1_000)],
  })

  expect growth.routes[0] == :completed([Cell(0, 1), Cell(1, 0), Cell(2, 1)])
  expect growth.network.trails.map(trail => (trail.cells[1], trail.walkers))
    == [(Cell(1, 1), 5), (Cell(1, 1), 5)]
}
