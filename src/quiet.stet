// Leaves the quiet trails out of a network, and tidies what's left.
part of network

pub fn without_quiet_trails(
  take full: Network,
  min_walkers: Walkers,
  legs: [Leg],
  ground: Ground,
  is_paved: Grid<Bool>,
  wear: Grid<Wear>,
  traffic: Grid<Int>,
) -> Network {
  if full.trails.all(trail => trail.walkers >= min_walkers) { return full }

  destinations = full.destination_nodes.map(at => full.nodes[at].cell)
  var web = kept_trails(full.trails, min_walkers, legs, destinations)
  places = Set.of(destinations)
  web.drop_dead_ends(places)
  web.join_pairs(places)
  kerbs = forking_kerbs(web, full.nodes, is_paved)
  settle_junctions(edit web, full.nodes, kerbs)

  walks = cut_at_kerbs(web.walks, find_kerbs(web.walks, is_paved))
  nodes = remaining_nodes(destinations, web, kerbs, walks)
  Network {
    trails: walks.map(cells => trail_along(cells, nodes, ground, is_paved, wear, traffic)),
    destination_nodes: destinations.map(cell => nodes.by_cell[cell]),
    nodes: nodes.list,
  }
}

// The busy trails, and the quiet ones without which a leg's ends would be parted. Any that then
// lead to no destination are left out too.
fn kept_trails(trails: [Trail], min_walkers: Walkers, legs: [Leg], destinations: [Cell]) -> Web {
  var web = Web(trails.map(trail => trail.cells))
  walkers = trails.map(trail => trail.walkers)
  needed = Forest(web, walkers, destinations).walks_between(legs)
  for at, trail in trails {
    if trail.walkers < min_walkers and not needed.has(at) { _ = web.remove(at) }
  }

  reached = Forest(web, walkers, destinations)
  for at, trail in trails {
    if not reached.has(trail.cells[0]) { _ = web.remove(at) }
  }

  web
}

// The kerbs at which three or more trails still meet, one of which steps off the paving there.
fn forking_kerbs(web: Web, nodes: [Node], is_paved: Grid<Bool>) -> Set<Cell> {
  var kerbs = Set<Cell>()
  for Node { cell, kind } in nodes {
    if kind is :kerb and web.steps_from(cell).any(next => not is_paved.at(next)) { kerbs.add(cell) }
  }

  kerbs
}

// Puts the junctions where the full graph would have them, now that some of their trails are gone.
fn settle_junctions(edit web: Web, nodes: [Node], kerbs: Set<Cell>) {
  for Node { cell, kind } in nodes {
    steps = web.steps_from(cell)
    if kind is :junction and steps is [fork] {
      // Its trails all leave by the same step, which would be a stub.
      web.move_ends(cell, fork)
    } else if kind is :kerb and not kerbs.has(cell) {
      // It's now a fork like any other, and is merged into a node beside it.
      beside = steps.filter(next => not kerbs.has(next) and not web.walks_at(next).is_empty())
      if beside.min() is some(center) { web.move_ends(cell, center) }
    }
  }
}

// `walks` are the web's, cut at the kerbs that lie along them.
fn remaining_nodes(destinations: [Cell], web: Web, kerbs: Set<Cell>, walks: [List<Cell>]) -> Nodes {
  var nodes = Nodes {}
  for cell in destinations { _ = nodes.add(Node { cell, kind: :destination }) }
  for cell in web.ends() {
    if not kerbs.has(cell) { _ = nodes.add(Node { cell, kind: :junction }) }
  }

  for cells in walks {
    _ = nodes.add(Node { cell: cells[0], kind: :kerb })
    _ = nodes.add(Node { cell: cells[cells.size - 1], kind: :kerb })
  }

  nodes
}
