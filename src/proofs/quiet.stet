// Why walks that keep to the full graph's steps are trails too.
part of graph

// No fork is merged into any of them.
spec fn Nodes.are_centers(self) -> Bool {
  @are_indexed() and every cell, _ in @by_cell { @is_center(cell) }
}

proof fn medians_need_a_step(
  trail: Trail,
  is_paved: Grid<Bool>,
  wear: Grid<Wear>,
  counts: Grid<Int>,
) {
  require trail.has_medians_of(is_paved, wear, counts)
  require every walkers in counts.values { walkers >= 0 }
  claim trail.cells.size >= 2 and trail.walkers >= 0
}

proof fn steps_are_on_the_ground(network: Network, ground: Ground) {
  require every trail in network.trails { is_trail_of(network, ground, trail) }
  claim every a: Cell, b: Cell {
    if has_step(cells_of(network.trails), a, b) { ground.is_step(a, b) }
  }
}

proof fn walk_is_on_the_ground(cells: [Cell], source: [List<Cell>], ground: Ground) {
  require cells.size != 1 and keeps_to(cells, source)
  require every a: Cell, b: Cell {
    if has_step(source, a, b) { ground.is_step(a, b) }
  }

  claim cells.is_empty() or ground.is_walk(cells, cells[0], cells[cells.size - 1])
  claim every cell in cells { ground.effort(cell) > 0 }
}
