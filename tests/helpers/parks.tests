// Helpers for parks that a test writes out, and for reading their graphs.
import footworn { Area, Cell, Growth, Park, Trip, Walkers, Wear }

pub fn row(y: Int, first: Int, last: Int) -> List<Cell> {
  List.filled_by(last - first + 1, i => Cell(first + i, y))
}

pub fn column(x: Int, first: Int, last: Int) -> List<Cell> {
  List.filled_by(last - first + 1, i => Cell(x, first + i))
}

pub fn paving(cells: List<Cell>, cost: Int) -> Area { Area { cells, surface: :paving(cost) } }

// Whether each trail is paved, with its walkers and its wear.
pub fn figures(growth: Growth) -> List<(Bool, Int, Wear)> {
  growth.network.trails.map(trail => (trail.is_paved, trail.walkers, trail.wear))
}

// An open park, whose trips name their ends by cell. Its destinations are in the order in which
// they're first named.
pub fn lawn(width: Int, height: Int, trips: [(Cell, Cell, Walkers)]) -> Park {
  destinations = Set.of(trips.flat_map(((from, to, _)) => [from, to])).keys()
  Park {
    width,
    height,
    destinations,
    trips: trips.map(((from, to, walkers)) => Trip {
      from: destinations.find(from) else never,
      to: destinations.find(to) else never,
      walkers,
    }),
  }
}

// Each trail's first cell, last cell and walkers.
pub fn spans(growth: Growth) -> List<(Cell, Cell, Int)> {
  growth.network.trails.map(trail => {
    (trail.cells[0], trail.cells[trail.cells.size - 1], trail.walkers)
  })
}
