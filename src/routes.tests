import ./drawings { ground_of }
import ./legs { walked_legs }

fn legs_of(destinations: [Cell], trips: [Trip]) -> List<Leg> {
  walked_legs(Park { width: 10, height: 10, destinations, trips })
}

test "trips to one busy place share a hub, whichever way they go" {
  houses_and_well = [Cell(0, 0), Cell(9, 9), Cell(5, 5)]
  legs = legs_of(houses_and_well, [Trip { from: 0, to: 2 }, Trip { from: 2, to: 1 }])
  expect legs.map(leg => leg.hub) == [Cell(5, 5), Cell(5, 5)]
}

test "a trip back goes around the same side of an obstacle" {
  ground = ground_of("...\n.#.\n...")
  ends = [Cell(0, 1), Cell(2, 1)]
  legs = legs_of(ends, [Trip { from: 0, to: 1, walkers: 2 }, Trip { from: 1, to: 0, walkers: 3 }])
  routes = Routes.find(ground, legs)
  there = [Cell(0, 1), Cell(0, 2), Cell(1, 2), Cell(2, 2), Cell(2, 1)]
  expect routes.between(ends[0], ends[1]) == :completed(there)
  expect routes.between(ends[1], ends[0]) == :completed(there.reversed())
  expect routes.traffic(ground, legs).values == [0, 0, 0, 5, 0, 5, 5, 5, 5]
}

test "walkers who can't get through tread on nothing" {
  ground = ground_of(".#..")
  ends = [Cell(0, 0), Cell(2, 0), Cell(3, 0)]
  legs = legs_of(ends, [Trip { from: 0, to: 1 }, Trip { from: 1, to: 2 }])
  routes = Routes.find(ground, legs)
  expect routes.between(ends[0], ends[1]) == :unreachable
  expect routes.traffic(ground, legs).values == [0, 0, 1, 1]
}
