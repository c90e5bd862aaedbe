// What the graph needs to know of the last round's routes, beyond the cells that they trod.
import ./grid { Cell }
import ./traffic { Crowd }

// Those who take one route. It has no cells if they can't get through.
pub data Flow { cells: List<Cell>, walkers: Crowd }

// It's one of their routes, in one direction or the other.
pub spec fn is_flow(walk: [Cell], flows: [Flow]) -> Bool {
  any flow in flows { walk == flow.cells or walk == flow.cells.reversed() }
}
