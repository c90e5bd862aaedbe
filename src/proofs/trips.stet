// Why a trip that was walked leaves a way for the trails to follow, and counts on their corners.
part of footworn

// The site's traffic, flows and cut corners are those of the park's own trips, on these routes.
spec fn have_left(routes: [Route], park: Park, site: Site) -> Bool {
  routes.size == park.trips.size
    and (every cell: Cell {
      if site.traffic.has(cell) { site.traffic.at(cell) == crossings(park.trips, routes, cell) }
    })
    and (every i, trip in park.trips {
      if trip.walkers > 0 and routes[i] is :completed(walk) { is_flow(walk, site.flows) }
    })
    and every graph: List<List<Cell>>, counts: Grid<Int> {
      if adds_cutters(counts, site.traffic, site.flows, graph) {
        are_counts_on(graph, counts, park, routes, site.traffic)
      }
    }
}

proof fn trips_have_left_the_site(
  park: Park,
  site: Site,
  walked: Routes,
  found: Routes,
  routes: [Route],
) {
  require are_walked_legs(site.legs, park) and walked.have_left(site)
  require found.include(walked) and found.gives_all(routes, park)
  claim have_left(routes, park, site)

  prove every cell: Cell {
    walked.walkers_at(site.legs, cell) == crossings(park.trips, routes, cell)
  } by {
    routing.legs_carry_the_walkers(park, site.legs, walked, found, routes, cell)
  }

  prove every i, trip in park.trips {
    if trip.walkers > 0 and routes[i] is :completed(walk) { is_flow(walk, site.flows) }
  } by {
    routing.walked_trips_are_flows(park, site.legs, walked, found, routes, site.flows, i)
  }

  prove every graph: List<List<Cell>>, cell: Cell {
    cutters(site.flows, graph, cell) == corner_cutters(park.trips, routes, graph, cell)
  } by {
    routing.flows_carry_the_cutters(park, site.legs, walked, found, routes, site.flows, graph, cell)
  }
}

proof fn walked_trips_are_joined(network: Network, park: Park, routes: [Route], site: Site) {
  require park.lists_its_trips() and are_walked_legs(site.legs, park)
  require are_best(routes, park, site.ground) and have_left(routes, park, site)
  require every walk: List<Cell>, from: Cell, to: Cell {
    if park.destinations.has(from)
        and park.destinations.has(to)
        and has_leg(site.legs, from, to)
        and site.is_trodden(walk, from, to) {
      network.joins(from, to)
    }
  }

  claim joins_walked_trips(network, park, routes)

  prove every i, trip in park.trips {
    if trip.walkers > 0 {
      has_leg(site.legs, park.destinations[trip.from], park.destinations[trip.to])
    }
  } by {
    leg_lists.walked_trip_has_a_leg(site.legs, park, i)
  }

  prove every i, trip in park.trips {
    if trip.walkers > 0 and routes[i] is :completed(walk) {
      site.is_trodden(walk, park.destinations[trip.from], park.destinations[trip.to])
    }
  } by {
    if routes[i] is :completed(cells) {
      prove every cell in cells { crossings(park.trips, routes, cell) > 0 } by {
        walkers_are_counted(park.trips, routes, i, cell)
      }
    }
  }
}

proof fn walkers_are_counted(trips: [Trip], routes: [Route], at: Int, cell: Cell) {
  require routes.size == trips.size and 0 <= at < trips.size and trips[at].walkers > 0
  require routes[at] is :completed(walk) and walk.has(cell)
  claim crossings(trips, routes, cell) > 0
}
