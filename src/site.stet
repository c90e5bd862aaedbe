// A park as its last round left it. The graph is built from this and the destinations.
import ./flows { Flow, is_flow }
import ./grid { Cell, Grid }
import ./ground { Ground }
import ./legs { Leg }
import ./rules { Wear }

// `ground` is what that round's walkers found, and `wear` is what they left.
pub data Site {
  ground: Ground,
  is_paved: Grid<Bool>,
  wear: Grid<Wear>,
  max_wear: Wear,
  traffic: Grid<Int>,
  legs: List<Leg>,
  flows: List<Flow>,
}
  where is_paved.has_shape_of(ground.efforts)
    and wear.has_shape_of(ground.efforts)
    and traffic.has_shape_of(ground.efforts)

// The cells that are paved, were walked or are still at least half worn.
pub fn Site.surviving_cells(self) -> Grid<Bool> {
  claim result.has_shape_of(@ground.efforts)
  claim every cell: Cell {
    if result.has(cell) { result.at(cell) == @has_survived(cell) }
  }

  claim never panics

  is_worn = @wear.combine(@traffic, (level, walkers) => walkers > 0 or 2 * level >= @max_wear)
  is_worn.combine(@is_paved, (worn, paved) => worn or paved)
}

// These would be in the `where` too, if they took no time to test.
pub spec fn Site.is_sound(self) -> Bool {
  @can_count(@traffic) and every flow in @flows { @ground.has_steps(flow.cells) }
}

// It has a number of walkers for each cell.
pub spec fn Site.can_count(self, counts: Grid<Int>) -> Bool {
  counts.has_shape_of(@ground.efforts) and every walkers in counts.values { walkers >= 0 }
}

// Somebody took this walk, and it shows in the traffic.
pub spec fn Site.is_trodden(self, walk: [Cell], from: Cell, to: Cell) -> Bool {
  @ground.is_walk(walk, from, to)
    and is_flow(walk, @flows)
    and every cell in walk { @traffic.has(cell) and @traffic.at(cell) > 0 }
}

pub spec fn Site.has_survived(self, cell: Cell) -> Bool {
  @wear.has(cell)
    and (@is_paved.at(cell) or @traffic.at(cell) > 0 or 2 * @wear.at(cell) >= @max_wear)
}
