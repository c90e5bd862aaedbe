// Once quiet trails are gone, puts the nodes where the full graph would have had them.
part of graph

// `nodes` are the full graph's. Returns the kerbs at which trails still fork.
fn tidy(edit web: Web, nodes: [Node], is_paved: Grid<Bool>, destinations: Set<Cell>) -> Set<Cell> {
  proved require every a: Cell, b: Cell {
    if has_step(web.source, a, b) { is_paved.has(b) }
  }

  claim web.source == old web.source and keeps_joins(old web.walks, web.walks, destinations)
  claim never panics
  claim terminates

  web.drop_dead_ends(destinations)
  web.join_pairs(destinations)
  kerbs = forking_kerbs(web, nodes, is_paved)

  // The junctions go first, since a former kerb may be merged into one.
  for Node { cell, kind } in nodes {
    if kind is :junction and not destinations.has(cell) { move_to_forks(edit web, cell) }
  }

  for Node { cell, kind } in nodes {
    if kind is :kerb and not kerbs.has(cell) and not destinations.has(cell) {
      merge_former_kerb(edit web, cell, kerbs)
    }
  }

  kerbs
}

// The kerbs at which three or more trails still meet, one of which steps off the paving there.
fn forking_kerbs(web: Web, nodes: [Node], is_paved: Grid<Bool>) -> Set<Cell> {
  proved require every a: Cell, b: Cell {
    if has_step(web.source, a, b) { is_paved.has(b) }
  }

  claim never panics

  var kerbs = Set<Cell>()
  for Node { cell, kind } in nodes {
    if kind is :kerb and web.steps_from(cell).any(next => not is_paved.at(next)) { kerbs.add(cell) }
  }

  kerbs
}

// If a junction's trails leave it by fewer than three steps, they only fork on the cells that
// several of them lead to. It moves to that cell, or is split between them if there are two.
fn move_to_forks(edit web: Web, junction: Cell) {
  claim web.source == old web.source and keeps_other_joins(old web.walks, web.walks, junction)
  claim never panics

  steps = web.steps_from(junction)
  if Set.of(steps).size >= 3 { return }
  forks = steps.filter(next => steps.count(other => other == next) > 1)
  fork = forks.first() else return
  if forks.first_where(next => next != fork) is some(second) { web.branch_at(junction, second) }
  web.move_ends(junction, fork)
}

// No trail steps off the paving here any more. So it's a fork like any other, and is merged into a
// destination or a junction that's one step away.
fn merge_former_kerb(edit web: Web, cell: Cell, kerbs: Set<Cell>) {
  claim web.source == old web.source and keeps_other_joins(old web.walks, web.walks, cell)
  claim never panics

  steps = web.steps_from(cell)
  beside = steps.filter(next => not kerbs.has(next) and not web.walks_at(next).is_empty())
  if beside.min() is some(center) { web.move_ends(cell, center) }
}

// The pieces that the kerbs along its walks cut a web into.
fn cut_web(web: Web, site: Site) -> List<List<Cell>> {
  proved require every a: Cell, b: Cell {
    if has_step(web.source, a, b) { site.ground.is_step(a, b) }
  }

  claim every piece in result {
    piece.size >= 2
      and keeps_to(piece, web.source)
      and is_unmixed(piece, site.is_paved)
      and site.ground.is_walk(piece, piece[0], piece[piece.size - 1])
  }

  claim every a: Cell, b: Cell {
    if walks_join(web.walks, a, b) { walks_join(result, a, b) }
  }

  claim are_listed_once(result)
  claim never panics

  prove every cells in web.walks {
    every cell in cells { site.is_paved.has(cell) }
  } by {
    walk_is_on_the_ground(cells, web.source, site.ground)
  }

  kerbs = find_kerbs(web.walks, site.is_paved)
  pieces = cut_at_kerbs(web.walks, kerbs)
  prove every piece in pieces {
    piece.size >= 2
      and keeps_to(piece, web.source)
      and is_unmixed(piece, site.is_paved)
      and site.ground.is_walk(piece, piece[0], piece[piece.size - 1])
  } by {
    piece_is_unmixed(web.walks, site.is_paved, kerbs, piece)
  }

  pieces
}

// `walks` are the web's, cut at the kerbs that lie along them.
fn remaining_nodes(destinations: [Cell], web: Web, kerbs: Set<Cell>, walks: [List<Cell>]) -> Nodes {
  proved require every cells in walks { cells.size >= 2 }
  claim result.are_indexed() and every cell in destinations { result.is_center(cell) }
  claim every cells in walks {
    result.is_center(cells[0]) and result.is_center(cells[cells.size - 1])
  }

  claim never panics

  var nodes = Nodes {}
  for at, cell in destinations {
    invariant nodes.are_centers() and every i in 0..at { nodes.by_cell.has(destinations[i]) }

    _ = nodes.add(Node { cell, kind: :destination })
  }

  for cell in web.ends() {
    invariant nodes.are_centers() and every place in destinations { nodes.by_cell.has(place) }

    if not kerbs.has(cell) { _ = nodes.add(Node { cell, kind: :junction }) }
  }

  for at, cells in walks {
    invariant nodes.are_centers() and every place in destinations { nodes.by_cell.has(place) }
    invariant every i in 0..at {
      nodes.by_cell.has(walks[i][0]) and nodes.by_cell.has(walks[i][walks[i].size - 1])
    }

    _ = nodes.add(Node { cell: cells[0], kind: :kerb })
    _ = nodes.add(Node { cell: cells[cells.size - 1], kind: :kerb })
  }

  nodes
}
