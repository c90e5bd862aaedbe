// Only the total of walkers between each pair of cells counts, however the trips are written down.
import footworn { Cell, Growth, Park, Route, Trip, Walkers, grow }
import random
import ./helpers/parks { cells_at, park_of, row }
import ./helpers/random_parks { plain_form, random_park }

// The two ways around the hedge, from (0, 0) to (4, 2), are equally long.
fn hedge_park(places: [(Int, Int)], trips: [(Int, Int, Walkers)]) -> Park {
  Park { ..park_of(5, 3, places, trips), obstacles: row(1, 1, 3) }
}

fn way(cells: [(Int, Int)]) -> Route { :completed(cells_at(cells)) }

fn top_way() -> Route {
  way([(0, 0), (1, 0), (2, 0), (3, 0), (4, 0), (4, 1), (4, 2)])
}

fn bottom_way() -> Route {
  way([(0, 0), (0, 1), (0, 2), (1, 2), (2, 2), (3, 2), (4, 2)])
}

// Leaves out the two lists that have an item for each trip or each destination.
fn without_lists(take growth: Growth) -> Growth {
  growth.routes.clear()
  growth.network.destination_nodes.clear()
  growth
}

test "a trip that nobody walks doesn't move the paths" {
  growth = grow(hedge_park([(0, 0), (4, 2), (0, 2)], [(0, 1, 6), (0, 2, 0)]))
  expect growth.outcome == :settled and growth.rounds == 12
  expect growth.routes == [top_way(), way([(0, 0), (0, 1), (0, 2)])]
  expect growth.wear.at(Cell(0, 2)) == 0
  expect growth.network.trails.map(trail => trail.walkers) == [6]
}

test "two trips of one walker are the same as one trip of two" {
  places = [(0, 0), (4, 2), (0, 1), (4, 1)]
  growth = grow(hedge_park(places, [(0, 1, 6), (0, 2, 1), (2, 0, 1), (1, 3, 2)]))
  expect growth.outcome == :settled and growth.rounds == 33 and growth.routes[0] == top_way()
  expect growth.traffic.at(Cell(0, 0)) == 8 and growth.traffic.at(Cell(0, 1)) == 2
  expect without_lists(growth)
    == without_lists(grow(hedge_park(places, [(0, 1, 6), (0, 2, 2), (1, 3, 2)])))
}

test "trips between the same cells add up, whichever destinations name them" {
  places = [(0, 0), (4, 2), (0, 1), (4, 1)]
  growth = grow(hedge_park(places + [(0, 0)], [(0, 1, 6), (0, 2, 1), (4, 2, 1), (1, 3, 2)]))
  expect growth.routes[0] == top_way()
  expect without_lists(growth)
    == without_lists(grow(hedge_park(places, [(0, 1, 6), (0, 2, 1), (2, 0, 1), (1, 3, 2)])))
}

test "a second trip that has walkers does decide a tie" {
  growth = grow(hedge_park([(0, 0), (4, 2), (0, 1)], [(0, 1, 6), (0, 2, 2)]))
  expect growth.outcome == :settled and growth.rounds == 12 and growth.routes[0] == bottom_way()
}

test "a second trip that has walkers decides a tie even if it's unreachable" {
  alone = grow(hedge_park([(0, 0), (4, 2)], [(0, 1, 6)]))
  expect alone.outcome == :settled and alone.rounds == 12 and alone.routes == [top_way()]

  growth = grow(hedge_park([(0, 0), (4, 2), (2, 1)], [(0, 1, 6), (0, 2, 1)]))
  expect growth.outcome == :settled and growth.rounds == 12
  expect growth.routes == [bottom_way(), :unreachable]
}

test "repeated trips may add up to more walkers than one trip can have" {
  most = (1 << 32) - 1
  growth = grow(hedge_park([(0, 0), (4, 2)], [(0, 1, most), (1, 0, most), (0, 1, most)]))
  expect growth.traffic.at(Cell(4, 0)) == 3 * most
}

// The same crowd, in trips that are split up, turned around and shuffled among empty ones. Each
// cell gets a second destination, and a trip may name either.
fn rewritten(park: Park, seed: u32) -> Park {
  var rng = random.new(u64(seed) + 1), trips = List<Trip>()
  places = park.destinations.size
  for trip in park.trips {
    some_of_them = rng.below(trip.walkers + 1)
    trips.push(Trip { ..trip, walkers: some_of_them })
    trips.push(Trip { ..trip, walkers: trip.walkers - some_of_them })
  }

  for _ in 0..rng.below(20) {
    trips.push(Trip { from: rng.below(places), to: rng.below(places), walkers: 0 })
  }

  for edit trip in trips {
    if rng.below(2) == 0 { swap(edit trip.from, edit trip.to) }
    trip.from += places * rng.below(2)
    trip.to += places * rng.below(2)
  }

  rng.shuffle(edit trips)
  Park { ..park, destinations: park.destinations + park.destinations, trips }
}

test "however a crowd is written down, it gives the results of its plain form" (seed: u32) {
  (drawn, rules) = random_park(seed, has_areas: each(false, true), min_side: 3)
  plain = plain_form(drawn)
  messy = rewritten(drawn, seed)

  // Routes tie most in the first round, before anyone has worn a path.
  for max_rounds in [1, 30] {
    expected = grow(plain, rules, max_rounds)
    growth = grow(messy, rules, max_rounds)
    expect without_lists(growth) == without_lists(expected)

    // Trips between the same two cells take the same route, even if they're empty.
    var routes = Map<(Cell, Cell), Route>()
    for (park, taken) in [(plain, expected.routes), (messy, growth.routes)] {
      for i, trip in park.trips {
        from = park.destinations[trip.from]
        to = park.destinations[trip.to]
        back: Route = if taken[i] is :completed(cells) {
          :completed(cells.reversed())
        } else {
          :unreachable
        }

        expect routes.get_or_insert((from, to), taken[i]) == taken[i]
        expect routes.get_or_insert((to, from), back) == back
      }
    }
  }
}
