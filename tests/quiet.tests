// Parks whose quiet trails are left out.
import footworn { Cell, Grid, Growth, NodeKind, Park, Rules, Trip, Walkers, Wear, grow }
import ./helpers/parks { block, column, figures, park_of, paving, row }
import ./helpers/random_parks { random_park, surveyed }

fn one_round(park: Park, min_walkers: Walkers) -> Growth { grow(park, Rules { min_walkers }, 1) }

// The nodes that follow the destinations.
fn other_nodes(growth: Growth) -> List<(Cell, NodeKind)> {
  places = growth.network.destination_nodes.size
  expect growth.network.destination_nodes == List.filled_by(places, at => at)
  expect growth.network.nodes[..places].all(node => node.kind is :destination)
  growth.network.nodes[places..].map(node => (node.cell, node.kind))
}

fn walkers_of(growth: Growth) -> List<Int> { growth.network.trails.map(trail => trail.walkers) }

// Three places on the one path around a pond.
fn ring(trips: [(Int, Int, Walkers)]) -> Park {
  Park {
    ..park_of(7, 5, [(0, 0), (6, 0), (3, 4)], trips),
    obstacles: block(Cell(1, 1), Cell(5, 3)),
  }
}

test "a trail with just the fewest walkers stays, and one with fewer goes" {
  park = ring([(0, 1, 5), (0, 2, 4), (1, 2, 2)])
  expect one_round(park, 2) == one_round(park, 0) and walkers_of(one_round(park, 2)) == [5, 4, 2]
  expect walkers_of(one_round(park, 3)) == [5, 4]

  growth = one_round(park, each(2, 3))
  expect other_nodes(growth).is_empty()
  expect growth.wear.at(Cell(6, 2)) == 8 and growth.traffic.at(Cell(6, 2)) == 2
  expect growth.routes[2] is :completed(cells) and cells.has(Cell(6, 2))
}

fn two_ponds() -> Park {
  Park {
    ..park_of(9, 5, [(2, 0), (6, 4), (8, 0)], [(0, 1, 1), (0, 2, 5), (1, 2, 5)]),
    obstacles: block(Cell(1, 1), Cell(3, 3)) + block(Cell(5, 1), Cell(7, 3)),
  }
}

test "a junction that's left with two trails goes, and they become one" {
  full = one_round(two_ponds(), 0)
  expect full.network.trails.size == 4 and other_nodes(full) == [(Cell(4, 0), NodeKind.junction)]

  growth = one_round(two_ponds(), 2)
  expect other_nodes(growth).is_empty() and figures(growth) == [(false, 5, 20), (false, 5, 20)]
  expect growth.network.trails[0].cells == row(0, 2, 8)
  expect growth.network.trails[0].corners == [Cell(2, 0), Cell(8, 0)]
  expect growth.network.trails[1].cells == row(4, 6, 7) + column(8, 0, 4).reversed()
}

test "a junction at the edge of paving becomes a kerb" {
  growth = one_round(Park { ..two_ponds(), areas: [paving(row(0, 4, 8), 100)] }, 2)
  expect other_nodes(growth) == [(Cell(4, 0), NodeKind.kerb)]
  expect figures(growth) == [(false, 6, 24), (true, 5, 0), (false, 5, 20)]
  expect growth.network.trails.map(trail => trail.cells)
    == [row(0, 2, 4), row(0, 4, 8), row(4, 6, 7) + column(8, 0, 4).reversed()]
}

test "a walk that nobody uses goes, and its destination keeps its node" {
  var park = park_of(9, 5, [(0, 0), (8, 0), (4, 4)], [(0, 1, 3)])
  park.areas = [paving(row(0, 0, 8) + column(4, 0, 4), 25)]
  full = grow(park)
  expect full.network.trails.size == 3 and other_nodes(full) == [(Cell(4, 0), NodeKind.junction)]

  growth = grow(park, Rules { min_walkers: 1 })
  expect figures(growth) == [(true, 3, 0)] and growth.network.trails[0].cells == row(0, 0, 8)
  expect other_nodes(growth).is_empty() and growth.network.nodes[2].cell == Cell(4, 4)
}

test "a shortcut stays, and the walk that it cuts off goes" {
  var park = park_of(7, 5, [(0, 4), (6, 4)], [(0, 1, 5)])
  park.areas = [paving(column(0, 0, 4) + row(0, 0, 6) + column(6, 0, 4), 60)]
  growth = grow(park, Rules { min_walkers: 1 })
  expect growth.outcome == :settled and growth.rounds == 14
  expect figures(growth) == [(false, 5, 255)] and growth.network.trails[0].cells == row(4, 0, 6)
}

test "an old path that nobody walks goes, and keeps its wear" {
  var wear = Grid<Wear>.filled(5, 3, 0)
  for cell in row(2, 0, 4) + [Cell(0, 1), Cell(4, 1)] { wear.set(cell, 150) }
  park = Park { ..park_of(5, 3, [(0, 0), (4, 0)], [(0, 1, 1)]), obstacles: row(1, 1, 3), wear }
  expect figures(one_round(park, 0)) == [(false, 1, 4), (false, 0, 134)]

  growth = one_round(park, 1)
  expect growth.network.trails.map(trail => trail.cells) == [row(0, 0, 4)]
  expect growth.wear.at(Cell(2, 2)) == 134
}

test "a busy trail goes if it's left as a dead end" {
  places = [(4, 0), (2, 2), (6, 2), (0, 0), (8, 0)]
  trips: List<(Int, Int, Walkers)> = [
    (0, 1, 2),
    (0, 2, 2),
    (3, 0, 5),
    (3, 1, 5),
    (4, 0, 5),
    (4, 2, 5),
  ]
  park = Park { ..park_of(9, 3, places, trips), obstacles: row(1, 1, 3) + row(1, 5, 7) }

  full = one_round(park, 0)
  expect walkers_of(full).sorted() == [2, 2, 4, 5, 5, 5, 5]
  expect other_nodes(full) == [(Cell(4, 2), NodeKind.junction)]

  growth = one_round(park, 3)
  expect walkers_of(growth) == [5, 5, 5, 5] and other_nodes(growth).is_empty()
}

test "a quiet trail stays if a walked trip has no other way" {
  park = ring([(0, 1, 5), (0, 2, 1)])
  expect one_round(park, each(2, 6, (1 << 32) - 1)) == one_round(park, 0)
}

test "of two quiet trails that would each join a trip's ends, the busier stays" {
  expect walkers_of(one_round(ring([(0, 1, 5), (0, 2, 1), (1, 2, 2)]), 3)) == [5, 2]
  expect walkers_of(one_round(ring([(0, 1, 5), (0, 2, 2), (1, 2, 1)]), 3)) == [5, 2]
}

test "a trip with no walkers keeps no trail" {
  var park = park_of(5, 1, [(0, 0), (4, 0)], [(0, 1, 0)])
  park.areas = [paving(row(0, 0, 4), 25)]
  expect walkers_of(one_round(park, 0)) == [0] and walkers_of(one_round(park, 1)).is_empty()
}

test "a junction that's left with two ways to go moves to the fork" {
  park = park_of(9, 9, [(2, 4), (1, 7), (7, 8)], [(2, 0, 1), (2, 1, 1)])
  growth = grow(park, Rules { min_walkers: 2 })
  expect other_nodes(growth) == [(Cell(4, 7), NodeKind.junction)]
  expect growth.network.trails.all(trail => trail.to == 3)
  expect growth.network.trails.size == 3
  expect Set.of(growth.network.trails.map(trail => trail.cells[trail.cells.size - 2])).size == 3
}

test "what's left is what the slow model leaves, and is tidy" (seed: u32) {
  has_areas = each(false, true)
  min_walkers = each(1, 3, 6)
  full = surveyed(seed, has_areas).growth
  expect surveyed(seed, has_areas, min_walkers).broken_quiet_rules(full, min_walkers).is_empty()
}

test "the order of trips doesn't change which trails stay" (seed: u32) {
  (park, plain) = random_park(seed, has_areas: true, min_side: 9)
  rules = Rules { ..plain, min_walkers: 5 }
  trips = park.trips.reversed().map(trip => Trip { ..trip, from: trip.to, to: trip.from })
  expect grow(Park { ..park, trips }, rules, 2).network == grow(park, rules, 2).network
}
