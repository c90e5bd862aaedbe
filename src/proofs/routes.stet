// Why the legs stand for the trips that they were made from.
part of routes

pub proof fn legs_match_trips(park: Park, legs: [Leg]) {
  require is_permutation(legs, park.trips.map(trip => leg_of(park.destinations, park.trips, trip)))
  claim every trip in park.trips { legs.has(leg_of(park.destinations, park.trips, trip)) }
  claim are_one_way(legs)
}

pub proof fn legs_carry_the_walkers(
  park: Park,
  legs: [Leg],
  found: Routes,
  routes: [Route],
  cell: Cell,
) {
  require is_permutation(legs, park.trips.map(trip => leg_of(park.destinations, park.trips, trip)))
  require found.are_for(legs) and found.gives_all(routes, park)
  claim found.walkers_at(legs, cell) == crossings(park.trips, routes, cell)

  spec unsorted = park.trips.map(trip => leg_of(park.destinations, park.trips, trip))
  prove every i, trip in park.trips {
    found.walkers_of(unsorted[i], cell) == routes[i].crossings(trip.walkers, cell)
  } by {
    leg_carries_its_walkers(
      legs,
      found,
      unsorted[i],
      routes[i],
      park.destinations[trip.from],
      park.destinations[trip.to],
      cell,
    )
  }
}

proof fn leg_carries_its_walkers(
  legs: [Leg],
  found: Routes,
  leg: Leg,
  route: Route,
  from: Cell,
  to: Cell,
  cell: Cell,
) {
  require are_one_way(legs) and found.are_for(legs) and legs.has(leg)
  require leg.joins(from, to) and found.gives(route, from, to)
  claim found.walkers_of(leg, cell) == route.crossings(leg.walkers, cell)
}

pub proof fn legs_ignore_order(destinations: [Cell], a: [Trip], b: [Trip]) {
  require are_same_trips(a, b)
  claim a.map(trip => leg_of(destinations, a, trip)).sorted()
    == b.map(trip => leg_of(destinations, b, trip)).sorted()

  spec plain_a = a.map(trip => trip.undirected())
  spec plain_b = b.map(trip => trip.undirected())
  legs_ignore_direction(destinations, a)
  legs_ignore_direction(destinations, b)
  prove every cell: Cell {
    trip_count(destinations, plain_a, cell) == trip_count(destinations, plain_b, cell)
  }

  prove plain_b.map(trip => leg_of(destinations, plain_a, trip))
    == plain_b.map(trip => leg_of(destinations, plain_b, trip))
  permutation_map(plain_a, plain_b, trip => leg_of(destinations, plain_a, trip))
}

proof fn legs_ignore_direction(destinations: [Cell], trips: [Trip]) {
  spec plain = trips.map(trip => trip.undirected())
  claim trips.map(trip => leg_of(destinations, trips, trip))
    == plain.map(trip => leg_of(destinations, plain, trip))

  prove every cell: Cell {
    trip_count(destinations, trips, cell) == trip_count(destinations, plain, cell)
  }
}
