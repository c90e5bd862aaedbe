// Sums of walkers.
import ./grid { Cell, Grid }

// Unlike one trip's walkers, this can hold the total of many.
pub type Crowd = Int where it >= 0

pub fn add_walkers(edit traffic: Grid<Int>, cells: [Cell], walkers: Crowd) {
  proved require every cell in cells { traffic.has(cell) }
  proved require every count in traffic.values { count >= 0 }
  claim every count in traffic.values { count >= 0 }
  claim traffic.has_shape_of(old traffic)
  claim every cell: Cell {
    if traffic.has(cell) {
      traffic.at(cell) == (old traffic).at(cell) + walkers * cells.count_of(cell)
    }
  }

  for cell in cells {
    traffic.set(cell, traffic.at(cell).checked_add(walkers) else traffic_overflows())
  }
}

// It takes more than 2^31 trips to get here.
pub fn traffic_overflows() -> never { panic("a sum of walkers doesn't fit in an Int") }
