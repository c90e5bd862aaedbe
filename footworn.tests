import ./tests/helpers/parks as test_parks { park_of }

test "one walker wears a path bare, and then it has settled" {
  growth = grow(park_of(3, 2, [(0, 0), (2, 0)], [(0, 1, 1)]))
  expect growth.wear.values == [255, 255, 255, 0, 0, 0]
  expect growth.traffic.values == [1, 1, 1, 0, 0, 0]
  expect growth.routes == [Route.completed([Cell(0, 0), Cell(1, 0), Cell(2, 0)])]

  // It takes 64 rounds to reach the limit, and one more to see that nothing changes.
  expect growth.outcome == :settled and growth.rounds == 65
}

test "a run that's cut short says so, and can be carried on" {
  park = park_of(3, 2, [(0, 0), (2, 0)], [(0, 1, 1)])
  first = grow(park, max_rounds: 10)
  expect first.outcome == :unsettled and first.rounds == 10 and first.wear.at(Cell(1, 0)) == 40
  rest = grow(Park { ..park, wear: first.wear })
  expect rest.rounds == 55 and rest.wear == grow(park).wear
}

test "a quiet path joins a busy one nearby, and grows over" {
  park = park_of(20, 4, [(0, 0), (19, 0), (0, 3), (19, 3)], [(0, 1, 20), (2, 3, 1)])
  expect grow(park, max_rounds: 1).wear.at(Cell(10, 3)) == 4
  growth = grow(park)
  expect growth.traffic.at(Cell(10, 0)) == 21 and growth.wear.at(Cell(10, 3)) == 0
}

test "walkers who avoid mud keep changing sides around a tree" {
  park = Park { ..park_of(3, 3, [(0, 1), (2, 1)], [(0, 1, 1)]), obstacles: [Cell(1, 1)] }
  rules = Rules { max_wear: 1, mud_cost: 200 }
  growth = grow(park, rules)
  expect growth.outcome == :alternating(2) and growth.rounds == 3
  expect grow(park, rules, max_rounds: 2).routes != growth.routes
  expect grow(park, rules, max_rounds: 1).routes == growth.routes
}

test "a trip that's walled off is reported, and the others still go" {
  park = park_of(4, 1, [(0, 0), (1, 0), (2, 0), (3, 0)], [(0, 2, 1), (3, 2, 1), (2, 1, 1)])
  growth = grow(Park { ..park, obstacles: [Cell(1, 0)] })
  expect growth.routes == [Route.unreachable, :completed([Cell(3, 0), Cell(2, 0)]), :unreachable]
  expect growth.wear.values == [0, 0, 255, 255]
}

test "a trip with no walkers has a route, but leaves no mark" {
  growth = grow(park_of(2, 1, [(0, 0), (1, 0)], [(0, 1, 0)]))
  expect growth.routes[0] is :completed(_) and growth.wear.values == [0, 0]
}

test "an empty park settles at once" {
  growth = grow(park_of(0, 0, [], []))
  expect growth.outcome == :settled and growth.rounds == 1
}

expect grow(park_of(2, 2, [(0, 0)], [(0, 1, 1)])) fails :unknown_destination(_)

test "a short trail doesn't report the traffic of the roads at its ends" {
  places = [(0, 0), (20, 0), (0, 2), (20, 2), (10, 0), (10, 2)]
  park = park_of(21, 3, places, [(0, 1, 100), (2, 3, 100), (4, 5, 1)])
  (max_rounds, gap_wear) = each((1, 4), (1_000, 255))
  trails = grow(park, max_rounds: max_rounds).network.trails
  expect trails.size == 5
  expect trails.count(trail => trail.walkers == 100 and trail.wear == 255) == 4
  gap = trails.first_where(trail => trail.cells == [Cell(10, 0), Cell(10, 1), Cell(10, 2)])
  expect gap?.walkers == 1 and gap?.wear == gap_wear
}

test "a trail doesn't count those who stay at its nodes" {
  park = park_of(3, 1, [(0, 0), (2, 0)], [(0, 1, 3), (0, 0, 5), (1, 1, 5)])
  trails = grow(park, max_rounds: 1).network.trails
  expect trails.map(trail => (trail.walkers, trail.wear)) == [(3, 12)]
}

test "a trail with no cell between its nodes reports the lower of its ends" {
  park = park_of(2, 1, [(0, 0), (1, 0)], [(0, 1, 3), (0, 0, 5), (1, 1, 2)])
  trails = grow(park, max_rounds: 1).network.trails
  expect trails.map(trail => (trail.walkers, trail.wear)) == [(5, 20)]
}
