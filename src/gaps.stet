// Finds where two walked paths only touch at a corner, so that the graph can keep them apart.
import ./flows { Flow }
import ./grid { Cell, Grid }
import ./ground { Ground }
import ./steps { Steps, takes_step }

// The pairs of walked cells that touch only at a corner, where nobody steps across. Each has its
// left cell first.
pub fn find_gaps(
  ground: Ground,
  survives: Grid<Bool>,
  traffic: Grid<Int>,
  flows: [Flow],
) -> Set<(Cell, Cell)> {
  proved require survives.has_shape_of(ground.efforts) and traffic.has_shape_of(ground.efforts)
  proved require every flow in flows { ground.has_steps(flow.cells) }
  claim every gap in result {
    every flow in flows { not takes_step(flow.cells, gap.0, gap.1) }
  }

  claim never panics

  var taken = Steps(traffic), gaps = Set<(Cell, Cell)>()
  for at, flow in flows {
    invariant every i in 0..at, a: Cell, b: Cell {
      if takes_step(flows[i].cells, a, b) { taken.hold(a, b) }
    }

    taken.add_walk(flow.cells)
  }

  for cell in traffic.cells_where(walkers => walkers > 0) {
    for next in [Cell(cell.x + 1, cell.y - 1), Cell(cell.x + 1, cell.y + 1)] {
      if not traffic.has(next) or traffic.at(next) == 0 or taken.has(cell, next) { continue }
      if survives.at(Cell(cell.x, next.y)) or survives.at(Cell(next.x, cell.y)) { continue }
      gaps.add((cell, next))
    }
  }

  gaps
}
