// Why the legs' routes stand for those of the trips that they were made from.
part of routes

pub proof fn every_trip_has_a_route(
  park: Park,
  legs: [Leg],
  empty: [Leg],
  walked: Routes,
  found: Routes,
) {
  require leg_lists.are_walked_legs(legs, park) and park.lists_its_trips()
  require empty == leg_lists.turned_to_hubs(trip_legs(park)).filter(leg => leg.walkers == 0)
  require walked.are_for(legs) and found.include(walked) and found.are_for(empty)
  claim every trip in park.trips {
    found.joins(park.destinations[trip.from], park.destinations[trip.to])
  } by {
    leg_lists.every_trip_has_a_leg(park, legs, empty, trip)
  }
}

pub proof fn legs_carry_the_walkers(
  park: Park,
  legs: [Leg],
  walked: Routes,
  found: Routes,
  routes: [Route],
  cell: Cell,
) {
  require leg_lists.are_walked_legs(legs, park) and walked.are_for(legs)
  require found.include(walked) and found.gives_all(routes, park)
  claim walked.walkers_at(legs, cell) == crossings(park.trips, routes, cell)

  prove every leg in legs {
    walked.visits(leg.start, leg.hub, cell) == found.visits(leg.start, leg.hub, cell)
  }

  prove walked.walkers_at(legs, cell) == found.walkers_at(legs, cell)

  spec listed = trip_legs(park)
  legs_keep_the_walkers(park, legs)
  same_walkers_make_same_sum(legs, listed, (a, b) => found.visits(a, b, cell))
  prove every i, trip in park.trips {
    listed[i].walkers * found.visits(listed[i].start, listed[i].hub, cell)
      == routes[i].crossings(trip.walkers, cell)
  }
}

pub proof fn flows_carry_the_cutters(
  park: Park,
  legs: [Leg],
  walked: Routes,
  found: Routes,
  routes: [Route],
  flows: [Flow],
  graph: [List<Cell>],
  cell: Cell,
) {
  require leg_lists.are_walked_legs(legs, park) and walked.are_for(legs)
  require walked.are_flows(flows, legs)
  require found.include(walked) and found.gives_all(routes, park)
  claim cutters(flows, graph, cell) == corner_cutters(park.trips, routes, graph, cell)

  prove every i, leg in legs {
    Int(cuts_corner(flows[i].cells, graph, cell))
      == found.cuts_between(leg.start, leg.hub, graph, cell)
  } by {
    cut_corners.corners_are_cut_both_ways(flows[i].cells, graph, cell)
  }

  prove cutters(flows, graph, cell)
    == weighted(legs, (a, b) => found.cuts_between(a, b, graph, cell))

  spec listed = trip_legs(park)
  legs_keep_the_walkers(park, legs)
  same_walkers_make_same_sum(legs, listed, (a, b) => found.cuts_between(a, b, graph, cell))
  prove every i, trip in park.trips {
    listed[i].walkers * found.cuts_between(listed[i].start, listed[i].hub, graph, cell)
      == trip.walkers * cuts(routes[i], graph, cell)
  } by {
    cut_corners.corners_are_cut_both_ways(cells_on(routes[i]), graph, cell)
  }
}

// Whether the route between a and b cuts a corner of the graph on this cell, as 1 or 0.
spec fn Routes.cuts_between(self, a: Cell, b: Cell, graph: [List<Cell>], cell: Cell) -> Int {
  if (@by_ends.get((a, b)) else @by_ends.get((b, a))) is some(route) {
    cuts(route, graph, cell)
  } else {
    0
  }
}

pub proof fn walked_trips_are_flows(
  park: Park,
  legs: [Leg],
  walked: Routes,
  found: Routes,
  routes: [Route],
  flows: [Flow],
  at: Int,
) {
  require leg_lists.are_walked_legs(legs, park) and walked.are_for(legs)
  require walked.are_flows(flows, legs)
  require found.include(walked) and found.gives_all(routes, park)
  require 0 <= at < park.trips.size and park.trips[at].walkers > 0
  claim if routes[at] is :completed(walk) { is_flow(walk, flows) }

  leg_lists.walked_trip_has_a_leg(legs, park, at)
}

proof fn legs_keep_the_walkers(park: Park, legs: [Leg]) {
  require leg_lists.are_walked_legs(legs, park) and park.lists_its_trips()
  claim every a: Cell, b: Cell {
    walkers_between(legs, a, b) == walkers_between(trip_legs(park), a, b)
  } by {
    leg_lists.trip_legs_keep_the_walkers(park)
    leg_lists.walked_legs_keep_the_walkers(legs, park, a, b)
  }
}

spec fn weighted(legs: [Leg], weight: fn(Cell, Cell) -> Int) -> Int {
  legs.sum(leg => leg.walkers * weight(leg.start, leg.hub))
}

// One pair of cells at a time is taken out of both lists.
proof fn same_walkers_make_same_sum(one: [Leg], other: [Leg], weight: fn(Cell, Cell) -> Int) {
  require every a: Cell, b: Cell { walkers_between(one, a, b) == walkers_between(other, a, b) }
  require every a: Cell, b: Cell { weight(a, b) == weight(b, a) }
  claim weighted(one, weight) == weighted(other, weight)
  decreases one.size + other.size

  if (one.first() else other.first()) is some(pair) {
    spec one_rest = without_pair(one, pair)
    spec other_rest = without_pair(other, pair)
    prove every a: Cell, b: Cell {
      walkers_between(one_rest, a, b) == walkers_between(other_rest, a, b)
    }

    pair_adds_its_weight(one, pair, weight)
    pair_adds_its_weight(other, pair, weight)
    same_walkers_make_same_sum(one_rest, other_rest, weight)
  }
}

spec fn without_pair(legs: [Leg], pair: Leg) -> [Leg] {
  claim result.size <= legs.size - Int(legs.has(pair))

  legs.filter(leg => not leg.joins(pair.start, pair.hub))
}

proof fn pair_adds_its_weight(legs: [Leg], pair: Leg, weight: fn(Cell, Cell) -> Int) {
  require weight(pair.start, pair.hub) == weight(pair.hub, pair.start)
  claim weighted(legs, weight)
    == weighted(without_pair(legs, pair), weight)
      + walkers_between(legs, pair.start, pair.hub) * weight(pair.start, pair.hub)

  if legs.size > 0 { pair_adds_its_weight(legs[..legs.size - 1], pair, weight) }
}
