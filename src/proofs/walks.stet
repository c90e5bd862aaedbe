// Why following a trail always leads to a node.
part of graph

// Each cell that belongs to a node is that node's own, or one step from it.
spec fn Nodes.are_on(self, skeleton: Skeleton) -> Bool {
  (every at, node in @list { @by_cell.get(node.cell) == at }) and every cell, at in @by_cell {
    0 <= at < @list.size and (@list[at].cell == cell or skeleton.is_step(@list[at].cell, cell))
  }
}

spec fn Nodes.is_center(self, cell: Cell) -> Bool {
  @by_cell.get(cell) is some(at) and 0 <= at < @list.size and @list[at].cell == cell
}

spec fn Nodes.include(self, earlier: Nodes) -> Bool {
  @list == earlier.list and every cell, at in earlier.by_cell { @by_cell.get(cell) == at }
}

// Every other cell has just two links.
spec fn Nodes.end_every_trail(self, skeleton: Skeleton) -> Bool {
  every cell: Cell {
    @by_cell.has(cell) or (not skeleton.is_dead_end(cell) and skeleton.has_two_links_at_most(cell))
  }
}

// It leaves a node and follows links, without turning back or passing another node.
spec fn is_stretch(skeleton: Skeleton, nodes: Nodes, cells: [Cell]) -> Bool {
  cells.size >= 2
    and nodes.by_cell.has(cells[0])
    and (every i in 1..cells.size { skeleton.is_link(cells[i - 1], cells[i]) })
    and every i in 1..cells.size - 1 {
      not nodes.by_cell.has(cells[i]) and cells[i - 1] != cells[i + 1]
    }
}

spec fn are_distinct(cells: [Cell], count: Int) -> Bool {
  count <= cells.size and every j in 0..count {
    every i in 0..j { cells[i] != cells[j] }
  }
}

proof fn stretch_has_no_side_turns(
  skeleton: Skeleton,
  nodes: Nodes,
  cells: [Cell],
  at: Int,
  other: Cell,
) {
  require nodes.end_every_trail(skeleton) and is_stretch(skeleton, nodes, cells)
  require 0 < at < cells.size - 1
  claim if skeleton.is_link(cells[at], other) { other == cells[at - 1] or other == cells[at + 1] }

  prove skeleton.is_link(cells[at], cells[at - 1]) and skeleton.is_link(cells[at], cells[at + 1])
}

proof fn stretch_never_meets_itself(skeleton: Skeleton, nodes: Nodes, cells: [Cell]) {
  require nodes.end_every_trail(skeleton) and is_stretch(skeleton, nodes, cells)
  require are_distinct(cells, cells.size - 1) and not nodes.by_cell.has(cells[cells.size - 1])
  claim are_distinct(cells, cells.size)

  spec last = cells.size - 1
  prove every at in 1..last { cells[at] != cells[last] } by {
    stretch_has_no_side_turns(skeleton, nodes, cells, at, cells[last - 1])
  }
}

proof fn stretch_fits_the_grid(skeleton: Skeleton, nodes: Nodes, cells: [Cell]) {
  require is_stretch(skeleton, nodes, cells) and are_distinct(cells, cells.size - 1)
  claim cells.size - 1 <= skeleton.ground.efforts.values.size

  spec area = skeleton.ground.efforts
  spec passed = cells[..cells.size - 1]
  prove every i, cell in passed { skeleton.is_link(cell, cells[i + 1]) and area.has(cell) }
  pigeonhole_in_range(passed, cell => cell.y * area.width + cell.x, 0, area.values.size)
}

spec fn is_between_nodes(skeleton: Skeleton, nodes: Nodes, cells: [Cell]) -> Bool {
  opaque

  cells.size >= 2
    and nodes.is_center(cells[0])
    and nodes.is_center(cells[cells.size - 1])
    and skeleton.ground.is_walk(cells, cells[0], cells[cells.size - 1])
    and (every at in 1..cells.size - 1 { not nodes.is_center(cells[at]) })
    and every cell in cells { skeleton.has(cell) }
}

spec fn Walks.are_on(self, skeleton: Skeleton, nodes: Nodes) -> Bool {
  (every cells in @list { is_between_nodes(skeleton, nodes, cells) })
    and (every cells in @stretches {
      is_whole_stretch(skeleton, nodes, cells) and is_listed(@list, nodes, cells)
    })
    and every step in @arrivals { @cover(step.1, step.0) }
}

spec fn Nodes.center(self, cell: Cell) -> Cell {
  if @by_cell.get(cell) is some(at) and 0 <= at < @list.size { @list[at].cell } else { cell }
}

spec fn extended(from: Cell, cells: [Cell], to: Cell) -> [Cell] {
  begun = if cells.first() == from { cells } else { [from] + cells }
  if cells.last() == to { begun } else { begun + [to] }
}

proof fn ends_reach_the_nodes(skeleton: Skeleton, nodes: Nodes, cells: [Cell], walk: [Cell]) {
  require nodes.are_on(skeleton) and is_stretch(skeleton, nodes, cells)
  require nodes.by_cell.has(cells[cells.size - 1])
  require walk == extended(nodes.center(cells[0]), cells, nodes.center(cells[cells.size - 1]))
  claim is_between_nodes(skeleton, nodes, walk)
  claim walk.first() == nodes.center(cells[0])
    and walk.last() == nodes.center(cells[cells.size - 1])

  prove every i in 1..walk.size { skeleton.is_step(walk[i - 1], walk[i]) }
}
