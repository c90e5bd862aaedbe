// Leaves the quiet trails out of the full graph.
part of graph

fn without_quiet_trails(
  take full: FullGraph,
  site: Site,
  destinations: [Cell],
  min_walkers: Walkers,
) -> Network {
  proved require full.is_on(site, destinations)
  claim is_laid_on(result, site, destinations) and is_measured_by(result, site, old full.counts)
  claim if min_walkers == 0 { result == old full.network }
  claim result.keeps_to_trails_of(old full.network)

  // No leg is parted.
  claim every a: Cell, b: Cell {
    if has_leg(site.legs, a, b)
        and destinations.has(a)
        and destinations.has(b)
        and (old full.network).joins(a, b) {
      result.joins(a, b)
    }
  }

  claim never panics
  claim terminates

  FullGraph { network, counts } = take full
  prove every trail in network.trails { trail.cells.size >= 2 and trail.walkers >= 0 } by {
    medians_need_a_step(trail, site.is_paved, site.wear, counts)
  }

  prove network.keeps_to_trails_of(network)
  if network.trails.all(trail => trail.walkers >= min_walkers) { return network }

  spec source = cells_of(network.trails)
  proof steps_are_on_the_ground(network, site.ground)
  var web = kept_trails(network.trails, min_walkers, site.legs, destinations)
  kerbs = tidy(edit web, network.nodes, site.is_paved, Set.of(destinations))
  prove every a: Cell, b: Cell {
    if has_leg(site.legs, a, b)
        and destinations.has(a)
        and destinations.has(b)
        and walks_join(source, a, b) {
      walks_join(web.walks, a, b)
    }
  }

  walks = cut_web(web, site)
  nodes = remaining_nodes(destinations, web, kerbs, walks)
  trails = walks.map(cells => trail_along(cells, nodes, site, counts))
  prove cells_of(trails) == walks
  Network {
    trails,
    destination_nodes: destinations.map(cell => nodes.by_cell[cell]),
    nodes: nodes.list,
  }
}

// The busy trails, and the quiet ones without which a leg's ends would be parted. Any that then
// lead to no destination are left out too.
fn kept_trails(trails: [Trail], min_walkers: Walkers, legs: [Leg], destinations: [Cell]) -> Web {
  proved require every trail in trails { trail.cells.size >= 2 }
  claim result.source == cells_of(trails)
  claim every a: Cell, b: Cell {
    if has_leg(legs, a, b) and destinations.has(a) and walks_join(cells_of(trails), a, b) {
      walks_join(result.walks, a, b)
    }
  }

  claim never panics
  claim terminates

  var web = Web(trails.map(trail => trail.cells))
  walkers = trails.map(trail => trail.walkers)
  spec all = cells_of(trails)
  busiest = Forest(web, walkers, destinations)
  needed = busiest.walks_between(legs)
  for at, trail in trails {
    invariant web.source == all and web.walks.size == all.size
    invariant every i, cells in all {
      web.walks[i] == cells or (web.walks[i].is_empty() and not needed.has(i))
    }

    if trail.walkers < min_walkers and not needed.has(at) { _ = web.remove(at) }
  }

  spec kept = web.walks
  reached = Forest(web, walkers, destinations)
  for at, trail in trails {
    if not reached.has(trail.cells[0]) { _ = web.remove(at) }
  }

  prove every a: Cell, b: Cell {
    if has_leg(legs, a, b) and destinations.has(a) and walks_join(all, a, b) {
      walks_join(web.walks, a, b)
    }
  } by {
    forests.taken_walks_keep_a_join(busiest, all, needed, kept, a, b)
    forests.reached_walks_keep_a_join(reached, kept, web.walks, a, b)
  }

  web
}
