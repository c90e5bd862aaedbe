// Why the trails join whatever the skeleton joins.
part of graph

spec fn is_whole_stretch(skeleton: Skeleton, nodes: Nodes, cells: [Cell]) -> Bool {
  opaque

  is_stretch(skeleton, nodes, cells) and nodes.by_cell.has(cells[cells.size - 1])
}

// A stretch is only left out if it comes back to the node that it left.
spec fn is_listed(walks: [List<Cell>], nodes: Nodes, cells: [Cell]) -> Bool {
  if cells.is_empty() { return false }
  from = nodes.center(cells[0])
  to = nodes.center(cells[cells.size - 1])
  from == to or any walk in walks { walk.first() == from and walk.last() == to }
}

// This step leads into the stretch, at one end or the other.
spec fn is_way_in(cells: [Cell], from: Cell, to: Cell) -> Bool {
  opaque

  cells.size >= 2
    and ((cells[0] == from and cells[1] == to)
      or (cells[cells.size - 1] == from and cells[cells.size - 2] == to))
}

spec fn Walks.cover(self, from: Cell, to: Cell) -> Bool {
  any cells in @stretches { is_way_in(cells, from, to) }
}

spec fn Walks.cover_all_of(self, earlier: Walks) -> Bool {
  every from: Cell, to: Cell {
    if earlier.cover(from, to) { @cover(from, to) }
  }
}

spec fn Walks.are_complete(self, skeleton: Skeleton, nodes: Nodes) -> Bool {
  nodes.end_every_trail(skeleton) and @are_on(skeleton, nodes) and every from: Cell, to: Cell {
    if nodes.by_cell.has(from) and skeleton.is_link(from, to) { @cover(from, to) }
  }
}

spec fn starts_in(region: Region, nodes: Nodes, cells: [Cell]) -> Bool {
  cells.size > 0 and region.cells.has(nodes.center(cells[0]))
}

// All the cells of the region's nodes, and of the stretches that leave them.
spec fn widened(region: Region, nodes: Nodes, stretches: [List<Cell>]) -> Region {
  opaque

  claim every cell: Cell {
    result.cells.has(cell)
      == ((nodes.by_cell.has(cell) and region.cells.has(nodes.center(cell)))
        or any cells in stretches { cells.has(cell) and starts_in(region, nodes, cells) })
  }

  of_nodes = nodes.by_cell.keys().filter(cell => region.cells.has(nodes.center(cell)))
  cells = stretches.last() else return Region { cells: of_nodes }
  others = widened(region, nodes, stretches[..stretches.size - 1])
  if starts_in(region, nodes, cells) { Region { cells: others.cells + cells } } else { others }
}

proof fn widening_adds_no_node(
  skeleton: Skeleton,
  nodes: Nodes,
  walks: Walks,
  region: Region,
  cell: Cell,
) {
  require walks.are_on(skeleton, nodes)
    and walks_never_leave(walks.list, region)
    and nodes.by_cell.has(cell)
  claim widened(region, nodes, walks.stretches).cells.has(cell)
    == region.cells.has(nodes.center(cell))

  prove every cells in walks.stretches {
    if cells.has(cell) and starts_in(region, nodes, cells) { region.cells.has(nodes.center(cell)) }
  } by {
    // A stretch has nodes only at its ends.
    prove cell == cells[0] or cell == cells[cells.size - 1]
  }
}

proof fn no_link_leaves(
  skeleton: Skeleton,
  nodes: Nodes,
  walks: Walks,
  region: Region,
  from: Cell,
  to: Cell,
) {
  require walks.are_complete(skeleton, nodes) and walks_never_leave(walks.list, region)

  spec wide = widened(region, nodes, walks.stretches)

  require skeleton.is_link(from, to) and wide.cells.has(from)

  claim wide.cells.has(to)

  if nodes.by_cell.has(from) {
    widening_adds_no_node(skeleton, nodes, walks, region, from)
    prove every cells in walks.stretches {
      if is_way_in(cells, from, to) { cells.has(to) and starts_in(region, nodes, cells) }
    }
  } else {
    prove every cells in walks.stretches {
      if cells.has(from) { cells.has(to) }
    } by {
      if cells.find(from) is some(at) { stretch_has_no_side_turns(skeleton, nodes, cells, at, to) }
    }
  }
}

proof fn walks_keep_a_join(
  skeleton: Skeleton,
  nodes: Nodes,
  walks: Walks,
  region: Region,
  a: Cell,
  b: Cell,
) {
  require walks.are_complete(skeleton, nodes) and walks_never_leave(walks.list, region)
  require skeleton.joins(a, b) and nodes.is_center(a) and nodes.is_center(b)
  claim not region.splits(a, b)

  spec wide = widened(region, nodes, walks.stretches)
  prove every from: Cell, to: Cell {
    if skeleton.is_link(from, to) and wide.cells.has(from) { wide.cells.has(to) }
  } by {
    no_link_leaves(skeleton, nodes, walks, region, from, to)
  }

  steps_go_by_links(skeleton, wide)
  widening_adds_no_node(skeleton, nodes, walks, region, a)
}

proof fn steps_go_by_links(skeleton: Skeleton, region: Region) {
  require every from: Cell, to: Cell {
    if skeleton.is_link(from, to) and region.cells.has(from) { region.cells.has(to) }
  }

  claim skeleton.never_leaves(region)

  prove every from: Cell, to: Cell {
    if skeleton.is_step(from, to) and region.cells.has(from) { region.cells.has(to) }
  } by {
    // A diagonal that isn't a link goes by way of a corner.
    prove region.cells.has(skeleton.link_toward(from, to))
  }
}
