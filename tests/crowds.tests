// Only the total of walkers between each pair of cells counts, however the trips are written down.
import footworn { Cell, Growth, Park, Route, Trip, Walkers, grow }

// The two ways around the hedge, from (0, 0) to (4, 2), are equally long.
fn hedge_park(places: [(Int, Int)], trips: [(Int, Int, Walkers)]) -> Park {
  Park {
    width: 5,
    height: 3,
    obstacles: [Cell(1, 1), Cell(2, 1), Cell(3, 1)],
    destinations: places.map(((x, y)) => Cell(x, y)),
    trips: trips.map(((from, to, walkers)) => Trip { from, to, walkers }),
  }
}

fn way(cells: [(Int, Int)]) -> Route { :completed(cells.map(((x, y)) => Cell(x, y))) }

fn top_way() -> Route {
  way([(0, 0), (1, 0), (2, 0), (3, 0), (4, 0), (4, 1), (4, 2)])
}

fn bottom_way() -> Route {
  way([(0, 0), (0, 1), (0, 2), (1, 2), (2, 2), (3, 2), (4, 2)])
}

// Leaves out the two lists that have an item for each trip or each destination.
fn sketch(take growth: Growth) -> Growth {
  growth.routes.clear()
  growth.network.destination_nodes.clear()
  growth
}

test "a trip that nobody walks doesn't move the paths" {
  growth = grow(hedge_park([(0, 0), (4, 2), (0, 2)], [(0, 1, 6), (0, 2, 0)]))
  expect growth.outcome == :settled and growth.rounds == 12
  expect growth.routes == [top_way(), way([(0, 0), (0, 1), (0, 2)])]
  expect growth.wear.at(Cell(0, 2)) == 0
  expect growth.network.trails.map(trail => trail.walkers) == [6]
}

test "two trips of one walker are the same as one trip of two" {
  places = [(0, 0), (4, 2), (0, 1), (4, 1)]
  growth = grow(hedge_park(places, [(0, 1, 6), (0, 2, 1), (2, 0, 1), (1, 3, 2)]))
  expect growth.outcome == :settled and growth.rounds == 33 and growth.routes[0] == top_way()
  expect growth.traffic.at(Cell(0, 0)) == 8 and growth.traffic.at(Cell(0, 1)) == 2
  expect sketch(growth) == sketch(grow(hedge_park(places, [(0, 1, 6), (0, 2, 2), (1, 3, 2)])))
}

test "trips between the same cells add up, whichever destinations name them" {
  places = [(0, 0), (4, 2), (0, 1), (4, 1)]
  growth = grow(hedge_park(places + [(0, 0)], [(0, 1, 6), (0, 2, 1), (4, 2, 1), (1, 3, 2)]))
  expect growth.routes[0] == top_way()
  expect sketch(growth)
    == sketch(grow(hedge_park(places, [(0, 1, 6), (0, 2, 1), (2, 0, 1), (1, 3, 2)])))
}

test "a second trip that has walkers does decide a tie" {
  growth = grow(hedge_park([(0, 0), (4, 2), (0, 1)], [(0, 1, 6), (0, 2, 2)]))
  expect growth.outcome == :settled and growth.rounds == 12 and growth.routes[0] == bottom_way()
}
