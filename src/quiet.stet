// Leaves the quiet trails out of a network, and tidies what's left.
part of network

pub fn without_quiet_trails(
  take full: Network,
  min_walkers: Walkers,
  legs: [Leg],
  ground: Ground,
  is_paved: Grid<Bool>,
  wear: Grid<Wear>,
  traffic: Grid<Int>,
) -> Network {
  if full.trails.all(trail => trail.walkers >= min_walkers) { return full }

  destinations = full.destination_nodes.map(at => full.nodes[at].cell)
  var web = kept_trails(full.trails, min_walkers, legs, destinations)
  places = Set.of(destinations)
  web.drop_dead_ends(places)
  web.join_pairs(places)

  walks = cut_at_kerbs(web.walks, find_kerbs(web.walks, is_paved))
  nodes = remaining_nodes(full.nodes, web, walks, is_paved)
  Network {
    trails: walks.map(cells => trail_along(cells, nodes, ground, is_paved, wear, traffic)),
    destination_nodes: destinations.map(cell => nodes.by_cell[cell]),
    nodes: nodes.list,
  }
}

// The busy trails, and the quiet ones without which a leg's ends would be parted. Any that then
// lead to no destination are left out too.
fn kept_trails(trails: [Trail], min_walkers: Walkers, legs: [Leg], destinations: [Cell]) -> Web {
  var web = Web(trails.map(trail => trail.cells))
  walkers = trails.map(trail => trail.walkers)
  needed = Forest(web, walkers, destinations).walks_between(legs)
  for at, trail in trails {
    if trail.walkers < min_walkers and not needed.has(at) { _ = web.remove(at) }
  }

  reached = Forest(web, walkers, destinations)
  for at, trail in trails {
    if not reached.has(trail.cells[0]) { _ = web.remove(at) }
  }

  web
}

// `walks` are the web's, cut at kerbs.
fn remaining_nodes(before: [Node], web: Web, walks: [List<Cell>], is_paved: Grid<Bool>) -> Nodes {
  var nodes = Nodes {}
  for node in before {
    if node.kind is :destination {
      _ = nodes.add(node)
    } else if is_junction(node, web, is_paved) {
      _ = nodes.add(Node { cell: node.cell, kind: :junction })
    }
  }

  for cells in walks {
    _ = nodes.add(Node { cell: cells[0], kind: :kerb })
    _ = nodes.add(Node { cell: cells[cells.size - 1], kind: :kerb })
  }

  nodes
}

// Trails may still fork at a kerb, though none of them steps off the paving there any more.
fn is_junction(node: Node, web: Web, is_paved: Grid<Bool>) -> Bool {
  steps = web.steps_from(node.cell)
  not steps.is_empty() and match node.kind {
    :destination => false
    :junction => true
    :kerb => steps.all(cell => is_paved.at(cell))
  }
}
