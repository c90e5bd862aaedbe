// Why the legs' routes stand for those of the trips that they were made from.
part of routes

pub proof fn every_trip_has_a_route(
  park: Park,
  legs: [Leg],
  empty: [Leg],
  walked: Routes,
  found: Routes,
) {
  require leg_lists.are_walked_legs(legs, park) and park.lists_its_trips()
  require empty == leg_lists.turned_to_hubs(trip_legs(park)).filter(leg => leg.walkers == 0)
  require walked.are_for(legs) and found.include(walked) and found.are_for(empty)
  claim every trip in park.trips {
    found.joins(park.destinations[trip.from], park.destinations[trip.to])
  } by {
    leg_lists.every_trip_has_a_leg(park, legs, empty, trip)
  }
}

pub proof fn legs_carry_the_walkers(
  park: Park,
  legs: [Leg],
  walked: Routes,
  found: Routes,
  routes: [Route],
  cell: Cell,
) {
  require leg_lists.are_walked_legs(legs, park) and walked.are_for(legs)
  require found.include(walked) and found.gives_all(routes, park)
  claim walked.walkers_at(legs, cell) == crossings(park.trips, routes, cell)

  prove every leg in legs {
    walked.visits(leg.start, leg.hub, cell) == found.visits(leg.start, leg.hub, cell)
  }

  prove walked.walkers_at(legs, cell) == found.walkers_at(legs, cell)

  spec listed = trip_legs(park)
  leg_lists.trip_legs_keep_the_walkers(park)
  prove every a: Cell, b: Cell { walkers_between(legs, a, b) == park.walkers_between(a, b) } by {
    leg_lists.walked_legs_keep_the_walkers(legs, park, a, b)
  }

  same_walkers_make_same_traffic(found, legs, listed, cell)
  prove every i, trip in park.trips {
    listed[i].walkers * found.visits(listed[i].start, listed[i].hub, cell)
      == routes[i].crossings(trip.walkers, cell)
  }
}

// One pair of cells at a time is taken out of both lists.
proof fn same_walkers_make_same_traffic(found: Routes, one: [Leg], other: [Leg], cell: Cell) {
  require every a: Cell, b: Cell { walkers_between(one, a, b) == walkers_between(other, a, b) }
  claim found.walkers_at(one, cell) == found.walkers_at(other, cell)
  decreases one.size + other.size

  if (one.first() else other.first()) is some(pair) {
    spec one_rest = without_pair(one, pair)
    spec other_rest = without_pair(other, pair)
    prove every a: Cell, b: Cell {
      walkers_between(one_rest, a, b) == walkers_between(other_rest, a, b)
    }

    pair_adds_its_traffic(found, one, pair, cell)
    pair_adds_its_traffic(found, other, pair, cell)
    same_walkers_make_same_traffic(found, one_rest, other_rest, cell)
  }
}

spec fn without_pair(legs: [Leg], pair: Leg) -> [Leg] {
  claim result.size <= legs.size - Int(legs.has(pair))

  legs.filter(leg => not leg.joins(pair.start, pair.hub))
}

proof fn pair_adds_its_traffic(found: Routes, legs: [Leg], pair: Leg, cell: Cell) {
  claim found.walkers_at(legs, cell)
    == found.walkers_at(without_pair(legs, pair), cell)
      + walkers_between(legs, pair.start, pair.hub) * found.visits(pair.start, pair.hub, cell)

  if legs.size > 0 {
    pair_adds_its_traffic(found, legs[..legs.size - 1], pair, cell)
  }
}
