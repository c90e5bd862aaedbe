import ./tests/helpers/parks as test_parks { park_of, paving }

test "one walker wears a path bare, and then it has settled" {
  growth = grow(park_of(3, 2, [(0, 0), (2, 0)], [(0, 1, 1)]))
  expect growth.wear.values == [255, 255, 255, 0, 0, 0]
  expect growth.traffic.values == [1, 1, 1, 0, 0, 0]
  expect growth.routes == [Route.completed([Cell(0, 0), Cell(1, 0), Cell(2, 0)])]

  // It takes 64 rounds to reach the limit, and one more to see that nothing changes.
  expect growth.outcome == :settled and growth.rounds == 65
}

test "a run that's cut short says so, and can be carried on" {
  park = park_of(3, 2, [(0, 0), (2, 0)], [(0, 1, 1)])
  first = grow(park, max_rounds: 10)
  expect first.outcome == :unsettled and first.rounds == 10 and first.wear.at(Cell(1, 0)) == 40
  rest = grow(Park { ..park, wear: first.wear })
  expect rest.rounds == 55 and rest.wear == grow(park).wear
}

test "a quiet path joins a busy one nearby, and grows over" {
  park = park_of(20, 4, [(0, 0), (19, 0), (0, 3), (19, 3)], [(0, 1, 20), (2, 3, 1)])
  expect grow(park, max_rounds: 1).wear.at(Cell(10, 3)) == 4
  growth = grow(park)
  expect growth.traffic.at(Cell(10, 0)) == 21 and growth.wear.at(Cell(10, 3)) == 0
}

test "walkers who avoid mud keep changing sides around a tree" {
  park = Park { ..park_of(3, 3, [(0, 1), (2, 1)], [(0, 1, 1)]), obstacles: [Cell(1, 1)] }
  rules = Rules { max_wear: 1, mud_cost: 200 }
  growth = grow(park, rules)
  expect growth.outcome == :alternating(2) and growth.rounds == 3
  expect grow(park, rules, max_rounds: 2).routes != growth.routes
  expect grow(park, rules, max_rounds: 1).routes == growth.routes
}

test "single rounds never report an alternation" {
  var park = Park { ..park_of(3, 3, [(0, 1), (2, 1)], [(0, 1, 1)]), obstacles: [Cell(1, 1)] }
  for y in [2, 0, 2, 0, 2] {
    growth = grow(park, Rules { max_wear: 1, mud_cost: 200 }, max_rounds: 1)
    expect growth.outcome == :unsettled
    expect growth.routes[0] is :completed(cells) and cells.has(Cell(1, y))
    park.wear = growth.wear
  }
}

test "a trip that's walled off is reported, and the others still go" {
  park = park_of(4, 1, [(0, 0), (1, 0), (2, 0), (3, 0)], [(0, 2, 1), (3, 2, 1), (2, 1, 1)])
  growth = grow(Park { ..park, obstacles: [Cell(1, 0)] })
  expect growth.routes == [Route.unreachable, :completed([Cell(3, 0), Cell(2, 0)]), :unreachable]
  expect growth.wear.values == [0, 0, 255, 255]
}

test "a trip with no walkers has a route, but leaves no mark" {
  growth = grow(park_of(2, 1, [(0, 0), (1, 0)], [(0, 1, 0)]))
  expect growth.routes[0] is :completed(_) and growth.wear.values == [0, 0]
}

test "a trip may go nowhere, unless it's on an obstacle" {
  park = park_of(3, 1, [(0, 0), (0, 0), (2, 0)], [(0, 1, 3), (2, 2, 1)])
  growth = grow(Park { ..park, obstacles: [Cell(2, 0)] })
  expect growth.routes == [Route.completed([Cell(0, 0)]), :unreachable]
  expect growth.outcome == :settled and growth.rounds == 23 and growth.wear.values == [255, 0, 0]
  expect growth.network.nodes.size == 2 and growth.network.trails.is_empty()
  expect growth.network.destination_nodes == [0, 0, 1]
}

test "an empty park settles at once" {
  growth = grow(park_of(0, 0, [], []))
  expect growth.outcome == :settled and growth.rounds == 1
}

expect grow(park_of(2, 2, [(0, 0)], [(0, 1, 1)])) fails :unknown_destination(_)

fn refusal_of(park: Park) -> Text? {
  _ = grow(park) catch problem { return "{problem}" }
  none
}

test "a park with several faults is refused for the first of them" {
  var park = Park {
    ..park_of(3, 1, [(0, 0), (5, 0)], [(0, 7, 1)]),
    obstacles: [Cell(0, 4)],
    wear: Grid<Wear>.filled(4, 1, 256),
    areas: [paving([Cell(9, 0)], 25)],
  }

  expect refusal_of(park) == "the obstacle at (0, 4) is outside the park"
  park.obstacles.clear()
  expect refusal_of(park) == "the destination at (5, 0) is outside the park"
  park.destinations[1] = Cell(2, 0)
  expect refusal_of(park) == "the trip from 0 to 7 names a destination that isn't listed"
  park.trips[0].to = 1
  expect refusal_of(park) == "the starting wear isn't the same size as the park"
  park.wear = Grid<Wear>.filled(3, 1, 256)
  expect refusal_of(park) == "the starting wear has a cell that's over max_wear"
  park.wear = Grid<Wear>.filled(3, 1, 255)
  expect refusal_of(park) == "an area's cell at (9, 0) is outside the park"
  park.areas.clear()
  expect refusal_of(park) is none
}

test "a short trail doesn't report the traffic of the roads at its ends" {
  places = [(0, 0), (20, 0), (0, 2), (20, 2), (10, 0), (10, 2)]
  park = park_of(21, 3, places, [(0, 1, 100), (2, 3, 100), (4, 5, 1)])
  (max_rounds, link_wear) = each((1, 4), (1_000, 255))
  trails = grow(park, max_rounds: max_rounds).network.trails
  expect trails.size == 5
  expect trails.count(trail => trail.walkers == 100 and trail.wear == 255) == 4
  link = trails.first_where(trail => trail.cells == [Cell(10, 0), Cell(10, 1), Cell(10, 2)])
  expect link?.walkers == 1 and link?.wear == link_wear
}

test "a trail doesn't count those who stay at its nodes" {
  park = park_of(3, 1, [(0, 0), (2, 0)], [(0, 1, 3), (0, 0, 5), (1, 1, 5)])
  trails = grow(park, max_rounds: 1).network.trails
  expect trails.map(trail => (trail.walkers, trail.wear)) == [(3, 12)]
}

test "a trail with no cell between its nodes reports the lower of its ends" {
  park = park_of(2, 1, [(0, 0), (1, 0)], [(0, 1, 3), (0, 0, 5), (1, 1, 2)])
  trails = grow(park, max_rounds: 1).network.trails
  expect trails.map(trail => (trail.walkers, trail.wear)) == [(5, 20)]
}
