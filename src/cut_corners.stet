// Counts the walkers who cut the graph's corners, so that a trail has all those who follow it.
import ./flows { Flow }
import ./grid { Cell, Grid }
import ./ground { Ground }
import ./steps { Steps, takes_step }
import ./traffic { add_walkers, traffic_overflows }
import ./web { has_step }

// The traffic, and on each cell where the graph turns a corner, those who cut that corner too.
pub fn with_cut_corners(
  take traffic: Grid<Int>,
  ground: Ground,
  flows: [Flow],
  graph: [List<Cell>],
) -> Grid<Int> {
  proved require traffic.has_shape_of(ground.efforts)
  proved require every walkers in traffic.values { walkers >= 0 }
  proved require every flow in flows { ground.has_steps(flow.cells) }
  proved require every cells in graph { ground.has_steps(cells) }
  claim result.has_shape_of(ground.efforts) and every walkers in result.values { walkers >= 0 }
  claim adds_cutters(result, old traffic, flows, graph)
  claim never panics except [traffic_overflows]

  steps = steps_of(graph, ground)
  for at, flow in flows {
    invariant every cell: Cell {
      if traffic.has(cell) {
        traffic.at(cell) == (old traffic).at(cell) + cutters(flows[..at], graph, cell)
      }
    }

    corners = corners_cut(flow.cells, steps)
    prove every cell: Cell { corners.has(cell) == cuts_corner(flow.cells, graph, cell) }
    add_walkers(edit traffic, corners, flow.walkers)
  }

  traffic
}

fn steps_of(walks: [List<Cell>], ground: Ground) -> Steps {
  proved require every cells in walks { ground.has_steps(cells) }
  claim result.fit(ground.efforts)
  claim every a: Cell, b: Cell { result.hold(a, b) == has_step(walks, a, b) }
  claim never panics

  var steps = Steps(ground.efforts)
  for at, cells in walks {
    invariant every a: Cell, b: Cell {
      steps.hold(a, b) == any i in 0..at { takes_step(walks[i], a, b) }
    }

    steps.add_walk(cells)
  }

  steps
}

// Each cell is listed once, and none that the route treads.
fn corners_cut(route: [Cell], graph: Steps) -> List<Cell> {
  proved require every at in 1..route.size { graph.can_hold(route[at - 1], route[at]) }
  claim result.all_distinct(cell => cell) and every cell: Cell {
    result.has(cell)
      == (not route.has(cell)
        and any at in 1..route.size { is_cut_by(cell, route[at - 1], route[at], graph) })
  }

  claim never panics

  var corners = Set<Cell>()
  for at in 1..route.size {
    invariant every cell: Cell {
      corners.has(cell) == any i in 1..at {
        i < route.size and is_cut_by(cell, route[i - 1], route[i], graph)
      }
    }

    (from, to) = (route[at - 1], route[at])
    if from.x == to.x or from.y == to.y { continue }
    for corner in [Cell(from.x, to.y), Cell(to.x, from.y)] {
      if graph.has(from, corner) and graph.has(corner, to) { corners.add(corner) }
    }
  }

  spec cut = corners
  for at, trodden in route {
    invariant every cell: Cell {
      corners.has(cell) == (cut.has(cell) and not route[..at].has(cell))
    }

    _ = corners.swap_remove(trodden)
  }

  corners.keys()
}

pub spec fn adds_cutters(
  counts: Grid<Int>,
  traffic: Grid<Int>,
  flows: [Flow],
  graph: [List<Cell>],
) -> Bool {
  opaque

  counts.has_shape_of(traffic) and every cell: Cell {
    if traffic.has(cell) {
      counts.at(cell) == traffic.at(cell) + cutters(flows, graph, cell)
    }
  }
}

pub spec fn cutters(flows: [Flow], graph: [List<Cell>], cell: Cell) -> Int {
  flows.sum(flow => flow.walkers * Int(cuts_corner(flow.cells, graph, cell)))
}

// The graph turns a right angle on a cell that the route doesn't tread, and one diagonal step of
// the route takes the place of those two.
pub spec fn cuts_corner(route: [Cell], graph: [List<Cell>], cell: Cell) -> Bool {
  opaque

  not route.has(cell) and any at in 1..route.size {
    is_corner_between(cell, route[at - 1], route[at])
      and has_step(graph, route[at - 1], cell)
      and has_step(graph, cell, route[at])
  }
}

spec fn is_cut_by(cell: Cell, a: Cell, b: Cell, graph: Steps) -> Bool {
  is_corner_between(cell, a, b) and graph.hold(a, cell) and graph.hold(cell, b)
}

spec fn is_corner_between(cell: Cell, a: Cell, b: Cell) -> Bool {
  a.x != b.x and a.y != b.y and (cell == Cell { x: a.x, y: b.y } or cell == Cell { x: b.x, y: a.y })
}

pub proof fn corners_are_cut_both_ways(route: [Cell], graph: [List<Cell>], cell: Cell) {
  claim cuts_corner(route.reversed(), graph, cell) == cuts_corner(route, graph, cell)
}
