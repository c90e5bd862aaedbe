// What `grow` promises of its result, in the order in which it claims them.
part of footworn

// The wear is what that many rounds leave, each of which starts from the last one's wear. More
// rounds would bear out the outcome.
spec fn follows_rounds(growth: Growth, lawn: Lawn, start: Grid<Wear>, max_rounds: Int) -> Bool {
  lawn.wear_after(start, growth.rounds) == growth.wear
    and growth.rounds <= max_rounds
    and match growth.outcome {
      :settled => lawn.has_period(growth.wear, 1)
      :alternating(period) => period >= 2 and lawn.has_period(growth.wear, period)
      :unsettled => growth.rounds == max_rounds
    }
}

// The routes are the best over the wear that the last round began with, and each cell's wear then
// changed by its own ground's figures. If they've settled, they're still the best.
spec fn follows_last_round(
  growth: Growth,
  park: Park,
  rules: Rules,
  lawn: Lawn,
  start: Grid<Wear>,
) -> Bool {
  lawn.wear_after(start, growth.rounds - 1) is some(before)
    and are_best_over(before, growth.routes, park, lawn)
    and (growth.outcome is not :settled or are_best_over(growth.wear, growth.routes, park, lawn))
    and is_worn_from(before, growth.traffic, growth.wear, park, rules)
}

spec fn is_worn_from(
  before: Grid<Wear>,
  traffic: Grid<Int>,
  wear: Grid<Wear>,
  park: Park,
  rules: Rules,
) -> Bool {
  opaque

  before.has_shape_of(wear) and rules.allows(before) and every cell: Cell {
    if park.has(cell) {
      before.has(cell)
        and traffic.has(cell)
        and wear.at(cell) == park.surface_at(cell, rules)
          .wear_after(before.at(cell), traffic.at(cell), rules.max_wear)
    }
  }
}

spec fn are_best_over(wear: Grid<Wear>, routes: [Route], park: Park, lawn: Lawn) -> Bool {
  lawn.fits(wear) and are_best(routes, park, lawn.terrain.ground(wear))
}

spec fn are_best(routes: [Route], park: Park, ground: Ground) -> Bool {
  routes.size == park.trips.size and every i, trip in park.trips {
    park.lists(trip)
      and ground.is_best(routes[i], park.destinations[trip.from], park.destinations[trip.to])
  }
}

// It has the park's shape and is within the limit, and paving has none.
spec fn is_wear_of(park: Park, rules: Rules, wear: Grid<Wear>) -> Bool {
  wear.width == park.width
    and wear.height == park.height
    and rules.allows(wear)
    and has_unworn_paving(park, rules, wear)
}

spec fn has_unworn_paving(park: Park, rules: Rules, wear: Grid<Wear>) -> Bool {
  opaque

  every cell: Cell {
    if wear.has(cell) and park.surface_at(cell, rules) is :paving(_) { wear.at(cell) == 0 }
  }
}

// Each trip gets around the park's obstacles if it can, and is unreachable if it can't. Each trail
// goes around them too, and so do the lines between its corners.
spec fn keeps_off_obstacles(growth: Growth, park: Park) -> Bool {
  any ground: Ground {
    is_layout_of(park, ground)
      and are_best(growth.routes, park, ground)
      and every trail in growth.network.trails { is_trail_of(growth.network, ground, trail) }
  }
}

spec fn is_layout_of(park: Park, ground: Ground) -> Bool {
  every cell: Cell {
    (ground.effort(cell) > 0) == (park.has(cell) and not park.obstacles.has(cell))
  }
}

// Traffic is the walkers of the park's own trips, on the routes that are returned.
spec fn has_traffic_of_trips(growth: Growth, park: Park) -> Bool {
  growth.traffic.has_shape_of(growth.wear)
    and growth.routes.size == park.trips.size
    and every cell: Cell {
      if park.has(cell) {
        growth.traffic.has(cell)
          and growth.traffic.at(cell) == crossings(park.trips, growth.routes, cell)
      }
    }
}

// Each destination has a node, and trails join the ends of every trip that was walked. No trail is
// listed twice or mixes paving with other ground between its nodes, and each says which it is.
spec fn is_graph_for(growth: Growth, park: Park, terrain: Terrain) -> Bool {
  growth.network.has_nodes_at(park.destinations)
    and joins_walked_trips(growth.network, park, growth.routes)
    and growth.network.lists_trails_once()
    and every trail in growth.network.trails { trail.keeps_paving_apart(terrain.paved_cells()) }
}

spec fn joins_walked_trips(network: Network, park: Park, routes: [Route]) -> Bool {
  routes.size == park.trips.size and every i, trip in park.trips {
    if trip.walkers > 0 and routes[i] is :completed(_) {
      park.lists(trip) and network.joins(park.destinations[trip.from], park.destinations[trip.to])
    }
  }
}

// A trail takes its wear and walkers from the cells between its nodes. Walkers count on the cells
// that they tread, and on those at which they cut a corner of the full graph.
spec fn has_trail_figures(growth: Growth, park: Park, terrain: Terrain, full: FullGraph) -> Bool {
  are_counts_on(cells_of(full.network.trails), full.counts, park, growth.routes, growth.traffic)
    and every trail in growth.network.trails {
      trail.has_medians_of(terrain.paved_cells(), growth.wear, full.counts)
    }
}

spec fn are_counts_on(
  graph: [List<Cell>],
  counts: Grid<Int>,
  park: Park,
  routes: [Route],
  traffic: Grid<Int>,
) -> Bool {
  opaque

  routes.size == park.trips.size and counts.has_shape_of(traffic) and every cell: Cell {
    if counts.has(cell) {
      counts.at(cell) == traffic.at(cell) + corner_cutters(park.trips, routes, graph, cell)
    }
  }
}

// Nothing else goes into a result.
spec fn is_made_from(growth: Growth, ending: Ending, park: Park, min_walkers: Walkers) -> Bool {
  growth.outcome == ending.outcome
    and growth.rounds == ending.rounds
    and growth.wear == ending.site.wear
    and growth.traffic == ending.site.traffic
    and ending.site.is_sound()
    and network_for(ending.site, park.destinations, min_walkers) returns _
    and growth.network == network_for(ending.site, park.destinations, min_walkers)
    and are_taken_from(growth.routes, ending.routes, park, ending.site)
}

spec fn are_taken_from(routes: [Route], walked: Routes, park: Park, site: Site) -> Bool {
  walked.are_best(site.ground)
    and park.lists_its_trips()
    and walked.extended(site.ground, empty_legs(park)) returns _
    and walked.extended(site.ground, empty_legs(park)).gives_all(routes, park)
}
