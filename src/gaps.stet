// Finds where two walked paths only touch at a corner, so that the graph can keep them apart.
import ./flows { Flow }
import ./grid { Cell, Grid }
import ./ground { Ground }
import ./steps { Steps, takes_step }

// The diagonal steps that nobody takes between two walked cells, where neither of the cells beside
// both has survived.
pub fn find_gaps(ground: Ground, survives: Grid<Bool>, traffic: Grid<Int>, flows: [Flow]) -> Steps {
  proved require survives.has_shape_of(ground.efforts) and traffic.has_shape_of(ground.efforts)
  proved require every flow in flows { ground.has_steps(flow.cells) }
  claim result.fit(ground.efforts) and result.are_diagonal()
  claim every flow in flows {
    every a: Cell, b: Cell {
      if takes_step(flow.cells, a, b) { not result.hold(a, b) }
    }
  }

  claim never panics

  var gaps = corner_touches(survives, traffic)
  for flow in flows { gaps.remove_walk(flow.cells) }

  gaps
}

fn corner_touches(survives: Grid<Bool>, traffic: Grid<Int>) -> Steps {
  proved require survives.has_shape_of(traffic)
  claim result.fit(traffic) and result.are_diagonal()
  claim never panics

  var touches = Steps(traffic)
  for cell in traffic.cells_where(walkers => walkers > 0) {
    for next in [Cell(cell.x + 1, cell.y - 1), Cell(cell.x + 1, cell.y + 1)] {
      if not traffic.has(next) or traffic.at(next) == 0 { continue }
      if survives.at(Cell(cell.x, next.y)) or survives.at(Cell(next.x, cell.y)) { continue }
      touches.add_walk([cell, next])
    }
  }

  touches
}
