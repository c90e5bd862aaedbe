// Helpers for parks that a test writes out, and for reading their graphs.
import footworn { Area, Cell, Growth, Park, Side, Trip, Walkers, Wear }

// A park of open grass. Each trip has the positions of its two places, and then its walkers.
pub fn park_of(
  width: Side,
  height: Side,
  places: [(Int, Int)],
  trips: [(Int, Int, Walkers)],
) -> Park {
  Park {
    width,
    height,
    destinations: cells_at(places),
    trips: trips.map(((from, to, walkers)) => Trip { from, to, walkers }),
  }
}

pub fn cells_at(places: [(Int, Int)]) -> List<Cell> { places.map(((x, y)) => Cell(x, y)) }

pub fn row(y: Int, first: Int, last: Int) -> List<Cell> {
  List.filled_by(last - first + 1, i => Cell(first + i, y))
}

pub fn column(x: Int, first: Int, last: Int) -> List<Cell> {
  List.filled_by(last - first + 1, i => Cell(x, first + i))
}

// A rectangle, given its top left and bottom right cells.
pub fn block(first: Cell, last: Cell) -> List<Cell> {
  List
    .filled_by(last.y - first.y + 1, i => row(first.y + i, first.x, last.x))
    .flat_map(cells => cells)
}

pub fn paving(cells: List<Cell>, cost: Int) -> Area { Area { cells, surface: :paving(cost) } }

// Whether each trail is paved, with its walkers and its wear.
pub fn figures(growth: Growth) -> List<(Bool, Int, Wear)> {
  growth.network.trails.map(trail => (trail.is_paved, trail.walkers, trail.wear))
}

// Each trail's first cell, last cell and walkers.
pub fn spans(growth: Growth) -> List<(Cell, Cell, Int)> {
  growth.network.trails.map(trail => {
    (trail.cells[0], trail.cells[trail.cells.size - 1], trail.walkers)
  })
}
