// Why a trip that was walked leaves a way for the trails to follow, and counts on their corners.
part of footworn

proof fn walked_trips_are_joined(
  network: Network,
  park: Park,
  routes: [Route],
  ground: Ground,
  traffic: Grid<Int>,
  flows: [Flow],
  legs: [Leg],
) {
  require park.lists_its_trips() and are_walked_legs(legs, park)
  require are_best(routes, park, ground) and traffic.has_shape_of(ground.efforts)
  require every cell: Cell {
    if traffic.has(cell) { traffic.at(cell) == crossings(park.trips, routes, cell) }
  }

  require every i, trip in park.trips {
    if trip.walkers > 0 and routes[i] is :completed(walk) { is_flow(walk, flows) }
  }

  require every walk: List<Cell>, from: Cell, to: Cell {
    if park.destinations.has(from)
        and park.destinations.has(to)
        and has_leg(legs, from, to)
        and is_trodden_walk(ground, traffic, flows, walk, from, to) {
      network.joins(from, to)
    }
  }

  claim joins_walked_trips(network, park, routes)

  prove every i, trip in park.trips {
    if trip.walkers > 0 {
      has_leg(legs, park.destinations[trip.from], park.destinations[trip.to])
    }
  } by {
    leg_lists.walked_trip_has_a_leg(legs, park, i)
  }

  prove every i, trip in park.trips {
    if trip.walkers > 0 and routes[i] is :completed(walk) {
      is_trodden_walk(
        ground,
        traffic,
        flows,
        walk,
        park.destinations[trip.from],
        park.destinations[trip.to],
      )
    }
  } by {
    if routes[i] is :completed(cells) {
      prove every cell in cells { crossings(park.trips, routes, cell) > 0 } by {
        walkers_are_counted(park.trips, routes, i, cell)
      }
    }
  }
}

proof fn walkers_are_counted(trips: [Trip], routes: [Route], at: Int, cell: Cell) {
  require routes.size == trips.size and 0 <= at < trips.size and trips[at].walkers > 0
  require routes[at] is :completed(walk) and walk.has(cell)
  claim crossings(trips, routes, cell) > 0
}

proof fn counts_are_of_trips(
  park: Park,
  legs: [Leg],
  walked: Routes,
  found: Routes,
  routes: [Route],
  flows: [Flow],
  traffic: Grid<Int>,
) {
  require are_walked_legs(legs, park) and walked.are_for(legs) and walked.are_flows(flows, legs)
  require found.include(walked) and found.gives_all(routes, park)
  claim every graph: List<List<Cell>>, counts: Grid<Int> {
    if adds_cutters(counts, traffic, flows, graph) {
      are_counts_on(graph, counts, park, routes, traffic)
    }
  }

  prove every graph: List<List<Cell>>, cell: Cell {
    cutters(flows, graph, cell) == corner_cutters(park.trips, routes, graph, cell)
  } by {
    routing.flows_carry_the_cutters(park, legs, walked, found, routes, flows, graph, cell)
  }
}
