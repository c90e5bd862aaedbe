// Simplifies a walk to a few straight lines, by the Douglas-Peucker algorithm.
import ./grid { Cell }
import ./ground { Ground }

// How far a cell may be from the line that stands for it, in cells.
const tolerance = 1.0

// Returns the cells at which a walk turns, with both of its ends. No line between two of them
// touches an obstacle.
pub fn corners_of(ground: Ground, cells: [Cell]) -> List<Cell> {
  require cells.size >= 2

  var corners: List<Cell> = [cells[0]], from = 0, targets: List<Int> = [cells.size - 1]
  while targets.last() is some(to) {
    if needed_corner(ground, cells[from..to + 1]) is some(at) {
      targets.push(from + at)
    } else {
      corners.push(cells[to])
      _ = targets.pop()
      from = to
    }
  }

  corners
}

// Where to split a walk, unless one line will do for all of it.
fn needed_corner(ground: Ground, cells: [Cell]) -> Int? {
  first = cells[0]
  last = cells[cells.size - 1]
  farthest =
    1 + try cells[1..cells.size - 1].find_max_by(cell => distance_to_line(cell, first, last))
  is_close = distance_to_line(cells[farthest], first, last) <= tolerance
  if is_close and is_clear(ground, first, last) { none } else { farthest }
}

// The line stops at a and b.
fn distance_to_line(cell: Cell, a: Cell, b: Cell) -> F64 {
  if (cell.x - a.x) * (b.x - a.x) + (cell.y - a.y) * (b.y - a.y) <= 0 { return distance(cell, a) }
  if (cell.x - b.x) * (a.x - b.x) + (cell.y - b.y) * (a.y - b.y) <= 0 { return distance(cell, b) }
  F64(cell.offset_from_line(a, b)) / distance(a, b)
}

fn distance(a: Cell, b: Cell) -> F64 { F64((a.x - b.x).pow(2) + (a.y - b.y).pow(2)).sqrt() }

// Steps through each cell that the line between two cells' centers passes through.
fn is_clear(ground: Ground, from: Cell, to: Cell) -> Bool {
  across = (to.x - from.x).abs()
  down = (to.y - from.y).abs()
  var here = from
  while here != to {
    // These compare when the line next leaves its column, and its row. They tie at a corner.
    leaves_column = (2 * (here.x - from.x).abs() + 1) * down
    leaves_row = (2 * (here.y - from.y).abs() + 1) * across
    var next = here
    if leaves_column <= leaves_row { next.x += (to.x - from.x).sign() }
    if leaves_row <= leaves_column { next.y += (to.y - from.y).sign() }
    if not ground.can_step(here, next) { return false }
    here = next
  }

  true
}
