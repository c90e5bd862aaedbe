// Leaves the quiet trails out of a network, and tidies what's left.
part of graph

fn without_quiet_trails(
  take full: Network,
  min_walkers: Walkers,
  legs: [Leg],
  ground: Ground,
  is_paved: Grid<Bool>,
  wear: Grid<Wear>,
  counts: Grid<Int>,
  destinations: [Cell],
) -> Network {
  proved require wear.has_shape_of(ground.efforts) and counts.has_shape_of(ground.efforts)
  proved require is_paved.has_shape_of(ground.efforts)
  proved require every walkers in counts.values { walkers >= 0 }
  proved require full.has_nodes_at(destinations) and full.lists_trails_once()
  proved require every trail in full.trails { is_trail_of(full, ground, trail) }
  proved require every trail in full.trails { trail.has_medians_of(is_paved, wear, counts) }
  proved require every trail in full.trails { trail.keeps_paving_apart(is_paved) }
  claim result.has_nodes_at(destinations) and result.lists_trails_once()
  claim every trail in result.trails { is_trail_of(result, ground, trail) }
  claim every trail in result.trails { trail.has_medians_of(is_paved, wear, counts) }
  claim every trail in result.trails { trail.keeps_paving_apart(is_paved) }
  claim if min_walkers == 0 { result == old full }
  claim result.keeps_to_trails_of(old full)

  // No leg is parted.
  claim every a: Cell, b: Cell {
    if has_leg(legs, a, b)
        and destinations.has(a)
        and destinations.has(b)
        and (old full).joins(a, b) {
      result.joins(a, b)
    }
  }

  claim never panics
  claim terminates

  prove every trail in full.trails { trail.cells.size >= 2 and trail.walkers >= 0 } by {
    medians_need_a_step(trail, is_paved, wear, counts)
  }

  prove full.keeps_to_trails_of(full)
  if full.trails.all(trail => trail.walkers >= min_walkers) { return full }

  spec source = cells_of(full.trails)
  proof steps_are_on_the_ground(full, ground)
  var web = kept_trails(full.trails, min_walkers, legs, destinations)
  places = Set.of(destinations)
  web.drop_dead_ends(places)
  web.join_pairs(places)
  kerbs = forking_kerbs(web, full.nodes, is_paved)
  settle_junctions(edit web, full.nodes, kerbs, places)
  prove every a: Cell, b: Cell {
    if has_leg(legs, a, b)
        and destinations.has(a)
        and destinations.has(b)
        and walks_join(source, a, b) {
      walks_join(web.walks, a, b)
    }
  }

  walks = cut_web(web, ground, is_paved)
  nodes = remaining_nodes(destinations, web, kerbs, walks)
  trails = walks.map(cells => trail_along(cells, nodes, ground, is_paved, wear, counts))
  prove cells_of(trails) == walks
  Network {
    trails,
    destination_nodes: destinations.map(cell => nodes.by_cell[cell]),
    nodes: nodes.list,
  }
}

// The busy trails, and the quiet ones without which a leg's ends would be parted. Any that then
// lead to no destination are left out too.
fn kept_trails(trails: [Trail], min_walkers: Walkers, legs: [Leg], destinations: [Cell]) -> Web {
  proved require every trail in trails { trail.cells.size >= 2 }
  claim result.source == cells_of(trails)
  claim every a: Cell, b: Cell {
    if has_leg(legs, a, b) and destinations.has(a) and walks_join(cells_of(trails), a, b) {
      walks_join(result.walks, a, b)
    }
  }

  claim never panics
  claim terminates

  var web = Web(trails.map(trail => trail.cells))
  walkers = trails.map(trail => trail.walkers)
  spec all = cells_of(trails)
  busiest = Forest(web, walkers, destinations)
  needed = busiest.walks_between(legs)
  for at, trail in trails {
    invariant web.source == all and web.walks.size == all.size
    invariant every i, cells in all {
      web.walks[i] == cells or (web.walks[i].is_empty() and not needed.has(i))
    }

    if trail.walkers < min_walkers and not needed.has(at) { _ = web.remove(at) }
  }

  spec kept = web.walks
  reached = Forest(web, walkers, destinations)
  for at, trail in trails {
    if not reached.has(trail.cells[0]) { _ = web.remove(at) }
  }

  prove every a: Cell, b: Cell {
    if has_leg(legs, a, b) and destinations.has(a) and walks_join(all, a, b) {
      walks_join(web.walks, a, b)
    }
  } by {
    forests.taken_walks_keep_a_join(busiest, all, needed, kept, a, b)
    forests.reached_walks_keep_a_join(reached, kept, web.walks, a, b)
  }

  web
}

// The kerbs at which three or more trails still meet, one of which steps off the paving there.
fn forking_kerbs(web: Web, nodes: [Node], is_paved: Grid<Bool>) -> Set<Cell> {
  proved require every a: Cell, b: Cell {
    if has_step(web.source, a, b) { is_paved.has(b) }
  }

  claim never panics

  var kerbs = Set<Cell>()
  for Node { cell, kind } in nodes {
    if kind is :kerb and web.steps_from(cell).any(next => not is_paved.at(next)) { kerbs.add(cell) }
  }

  kerbs
}

// Puts the junctions where the full graph would have them, now that some of their trails are gone.
fn settle_junctions(edit web: Web, nodes: [Node], kerbs: Set<Cell>, destinations: Set<Cell>) {
  claim web.source == old web.source and keeps_joins(old web.walks, web.walks, destinations)
  claim never panics

  for Node { cell, kind } in nodes {
    if destinations.has(cell) { continue }
    steps = web.steps_from(cell)
    if kind is :junction and Set.of(steps).size < 3 {
      // Nothing forks here any more, but only on the one or two cells that several trails lead to.
      forks = steps.filter(next => steps.count(other => other == next) > 1)
      fork = forks.first() else continue
      if forks.first_where(next => next != fork) is some(second) { web.branch_at(cell, second) }
      web.move_ends(cell, fork)
    } else if kind is :kerb and not kerbs.has(cell) {
      // It's now a fork like any other, and is merged into a node beside it.
      beside = steps.filter(next => not kerbs.has(next) and not web.walks_at(next).is_empty())
      if beside.min() is some(center) { web.move_ends(cell, center) }
    }
  }
}

// The pieces that the kerbs along its walks cut a web into.
fn cut_web(web: Web, ground: Ground, is_paved: Grid<Bool>) -> List<List<Cell>> {
  proved require is_paved.has_shape_of(ground.efforts)
  proved require every a: Cell, b: Cell {
    if has_step(web.source, a, b) { ground.is_step(a, b) }
  }

  claim every piece in result {
    piece.size >= 2
      and keeps_to(piece, web.source)
      and is_unmixed(piece, is_paved)
      and ground.is_walk(piece, piece[0], piece[piece.size - 1])
  }

  claim every a: Cell, b: Cell {
    if walks_join(web.walks, a, b) { walks_join(result, a, b) }
  }

  claim are_listed_once(result)
  claim never panics

  prove every cells in web.walks {
    every cell in cells { is_paved.has(cell) }
  } by {
    walk_is_on_the_ground(cells, web.source, ground)
  }

  kerbs = find_kerbs(web.walks, is_paved)
  pieces = cut_at_kerbs(web.walks, kerbs)
  prove every piece in pieces {
    piece.size >= 2
      and keeps_to(piece, web.source)
      and is_unmixed(piece, is_paved)
      and ground.is_walk(piece, piece[0], piece[piece.size - 1])
  } by {
    piece_is_unmixed(web.walks, is_paved, kerbs, piece)
  }

  pieces
}

// `walks` are the web's, cut at the kerbs that lie along them.
fn remaining_nodes(destinations: [Cell], web: Web, kerbs: Set<Cell>, walks: [List<Cell>]) -> Nodes {
  proved require every cells in walks { cells.size >= 2 }
  claim result.are_indexed() and every cell in destinations { result.is_center(cell) }
  claim every cells in walks {
    result.is_center(cells[0]) and result.is_center(cells[cells.size - 1])
  }

  claim never panics

  var nodes = Nodes {}
  for at, cell in destinations {
    invariant nodes.are_centers() and every i in 0..at { nodes.by_cell.has(destinations[i]) }

    _ = nodes.add(Node { cell, kind: :destination })
  }

  for cell in web.ends() {
    invariant nodes.are_centers() and every place in destinations { nodes.by_cell.has(place) }

    if not kerbs.has(cell) { _ = nodes.add(Node { cell, kind: :junction }) }
  }

  for at, cells in walks {
    invariant nodes.are_centers() and every place in destinations { nodes.by_cell.has(place) }
    invariant every i in 0..at {
      nodes.by_cell.has(walks[i][0]) and nodes.by_cell.has(walks[i][walks[i].size - 1])
    }

    _ = nodes.add(Node { cell: cells[0], kind: :kerb })
    _ = nodes.add(Node { cell: cells[cells.size - 1], kind: :kerb })
  }

  nodes
}
