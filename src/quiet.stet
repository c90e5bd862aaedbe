// Leaves the quiet trails out of a network, and tidies what's left.
part of graph

fn without_quiet_trails(
  take full: FullGraph,
  site: Site,
  destinations: [Cell],
  min_walkers: Walkers,
) -> Network {
  proved require full.is_on(site, destinations)
  claim is_laid_on(result, site, destinations) and is_measured_by(result, site, old full.counts)
  claim if min_walkers == 0 { result == old full.network }
  claim result.keeps_to_trails_of(old full.network)

  // No leg is parted.
  claim every a: Cell, b: Cell {
    if has_leg(site.legs, a, b)
        and destinations.has(a)
        and destinations.has(b)
        and (old full.network).joins(a, b) {
      result.joins(a, b)
    }
  }

  claim never panics
  claim terminates

  FullGraph { network, counts } = take full
  prove every trail in network.trails { trail.cells.size >= 2 and trail.walkers >= 0 } by {
    medians_need_a_step(trail, site.is_paved, site.wear, counts)
  }

  prove network.keeps_to_trails_of(network)
  if network.trails.all(trail => trail.walkers >= min_walkers) { return network }

  spec source = cells_of(network.trails)
  proof steps_are_on_the_ground(network, site.ground)
  var web = kept_trails(network.trails, min_walkers, site.legs, destinations)
  places = Set.of(destinations)
  web.drop_dead_ends(places)
  web.join_pairs(places)
  kerbs = forking_kerbs(web, network.nodes, site.is_paved)
  settle_junctions(edit web, network.nodes, kerbs, places)
  prove every a: Cell, b: Cell {
    if has_leg(site.legs, a, b)
        and destinations.has(a)
        and destinations.has(b)
        and walks_join(source, a, b) {
      walks_join(web.walks, a, b)
    }
  }

  walks = cut_web(web, site)
  nodes = remaining_nodes(destinations, web, kerbs, walks)
  trails = walks.map(cells => trail_along(cells, nodes, site, counts))
  prove cells_of(trails) == walks
  Network {
    trails,
    destination_nodes: destinations.map(cell => nodes.by_cell[cell]),
    nodes: nodes.list,
  }
}

// The busy trails, and the quiet ones without which a leg's ends would be parted. Any that then
// lead to no destination are left out too.
fn kept_trails(trails: [Trail], min_walkers: Walkers, legs: [Leg], destinations: [Cell]) -> Web {
  proved require every trail in trails { trail.cells.size >= 2 }
  claim result.source == cells_of(trails)
  claim every a: Cell, b: Cell {
    if has_leg(legs, a, b) and destinations.has(a) and walks_join(cells_of(trails), a, b) {
      walks_join(result.walks, a, b)
    }
  }

  claim never panics
  claim terminates

  var web = Web(trails.map(trail => trail.cells))
  walkers = trails.map(trail => trail.walkers)
  spec all = cells_of(trails)
  busiest = Forest(web, walkers, destinations)
  needed = busiest.walks_between(legs)
  for at, trail in trails {
    invariant web.source == all and web.walks.size == all.size
    invariant every i, cells in all {
      web.walks[i] == cells or (web.walks[i].is_empty() and not needed.has(i))
    }

    if trail.walkers < min_walkers and not needed.has(at) { _ = web.remove(at) }
  }

  spec kept = web.walks
  reached = Forest(web, walkers, destinations)
  for at, trail in trails {
    if not reached.has(trail.cells[0]) { _ = web.remove(at) }
  }

  prove every a: Cell, b: Cell {
    if has_leg(legs, a, b) and destinations.has(a) and walks_join(all, a, b) {
      walks_join(web.walks, a, b)
    }
  } by {
    forests.taken_walks_keep_a_join(busiest, all, needed, kept, a, b)
    forests.reached_walks_keep_a_join(reached, kept, web.walks, a, b)
  }

  web
}

// The kerbs at which three or more trails still meet, one of which steps off the paving there.
fn forking_kerbs(web: Web, nodes: [Node], is_paved: Grid<Bool>) -> Set<Cell> {
  proved require every a: Cell, b: Cell {
    if has_step(web.source, a, b) { is_paved.has(b) }
  }

  claim never panics

  var kerbs = Set<Cell>()
  for Node { cell, kind } in nodes {
    if kind is :kerb and web.steps_from(cell).any(next => not is_paved.at(next)) { kerbs.add(cell) }
  }

  kerbs
}

// Puts the junctions where the full graph would have them, now that some of their trails are gone.
fn settle_junctions(edit web: Web, nodes: [Node], kerbs: Set<Cell>, destinations: Set<Cell>) {
  claim web.source == old web.source and keeps_joins(old web.walks, web.walks, destinations)
  claim never panics

  for Node { cell, kind } in nodes {
    if destinations.has(cell) { continue }
    steps = web.steps_from(cell)
    if kind is :junction and Set.of(steps).size < 3 {
      // Nothing forks here any more, but only on the one or two cells that several trails lead to.
      forks = steps.filter(next => steps.count(other => other == next) > 1)
      fork = forks.first() else continue
      if forks.first_where(next => next != fork) is some(second) { web.branch_at(cell, second) }
      web.move_ends(cell, fork)
    } else if kind is :kerb and not kerbs.has(cell) {
      // It's now a fork like any other, and is merged into a node beside it.
      beside = steps.filter(next => not kerbs.has(next) and not web.walks_at(next).is_empty())
      if beside.min() is some(center) { web.move_ends(cell, center) }
    }
  }
}

// The pieces that the kerbs along its walks cut a web into.
fn cut_web(web: Web, site: Site) -> List<List<Cell>> {
  proved require every a: Cell, b: Cell {
    if has_step(web.source, a, b) { site.ground.is_step(a, b) }
  }

  claim every piece in result {
    piece.size >= 2
      and keeps_to(piece, web.source)
      and is_unmixed(piece, site.is_paved)
      and site.ground.is_walk(piece, piece[0], piece[piece.size - 1])
  }

  claim every a: Cell, b: Cell {
    if walks_join(web.walks, a, b) { walks_join(result, a, b) }
  }

  claim are_listed_once(result)
  claim never panics

  prove every cells in web.walks {
    every cell in cells { site.is_paved.has(cell) }
  } by {
    walk_is_on_the_ground(cells, web.source, site.ground)
  }

  kerbs = find_kerbs(web.walks, site.is_paved)
  pieces = cut_at_kerbs(web.walks, kerbs)
  prove every piece in pieces {
    piece.size >= 2
      and keeps_to(piece, web.source)
      and is_unmixed(piece, site.is_paved)
      and site.ground.is_walk(piece, piece[0], piece[piece.size - 1])
  } by {
    piece_is_unmixed(web.walks, site.is_paved, kerbs, piece)
  }

  pieces
}

// `walks` are the web's, cut at the kerbs that lie along them.
fn remaining_nodes(destinations: [Cell], web: Web, kerbs: Set<Cell>, walks: [List<Cell>]) -> Nodes {
  proved require every cells in walks { cells.size >= 2 }
  claim result.are_indexed() and every cell in destinations { result.is_center(cell) }
  claim every cells in walks {
    result.is_center(cells[0]) and result.is_center(cells[cells.size - 1])
  }

  claim never panics

  var nodes = Nodes {}
  for at, cell in destinations {
    invariant nodes.are_centers() and every i in 0..at { nodes.by_cell.has(destinations[i]) }

    _ = nodes.add(Node { cell, kind: :destination })
  }

  for cell in web.ends() {
    invariant nodes.are_centers() and every place in destinations { nodes.by_cell.has(place) }

    if not kerbs.has(cell) { _ = nodes.add(Node { cell, kind: :junction }) }
  }

  for at, cells in walks {
    invariant nodes.are_centers() and every place in destinations { nodes.by_cell.has(place) }
    invariant every i in 0..at {
      nodes.by_cell.has(walks[i][0]) and nodes.by_cell.has(walks[i][walks[i].size - 1])
    }

    _ = nodes.add(Node { cell: cells[0], kind: :kerb })
    _ = nodes.add(Node { cell: cells[cells.size - 1], kind: :kerb })
  }

  nodes
}
