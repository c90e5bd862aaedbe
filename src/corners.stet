// Simplifies a walk to a few straight lines, by the Douglas-Peucker algorithm.
import ./grid { Cell }
import ./ground { Ground }

part proofs/corners

// How far a cell may be from the line that stands for it, in cells.
const tolerance = 1.0

// On a zigzag, the farthest cell may be at the very next turn every time, so that finding each
// corner takes a pass over all that's left. So after this many lopsided splits in a row, the next
// one has to be in the middle half.
const max_patience = 6

type Patience = Int where 0 <= it <= max_patience

// The end of a piece of the walk that has yet to be simplified.
data Target { at: Int, patience: Patience }

// Returns the cells at which a walk turns, with both of its ends. No line between two of them
// touches an obstacle.
pub fn corners_of(ground: Ground, cells: [Cell]) -> List<Cell> {
  require cells.size >= 2
  proved require ground.is_walk(cells, cells[0], cells[cells.size - 1])
  claim are_corners(ground, result, cells)
  claim never panics
  claim terminates

  var corners: List<Cell> = [cells[0]], from = 0
  var targets: List<Target> = [Target { at: cells.size - 1, patience: max_patience }]
  while targets.last() is some(Target { at: to, patience }) {
    invariant 0 <= from < cells.size and (targets.first()?.at else from) == cells.size - 1
    invariant every target in targets { from < target.at < cells.size }
    invariant every j in 0..targets.size {
      every i in 0..j { targets[j].at < targets[i].at }
    }

    invariant corners.first() == cells[0] and corners.last() == cells[from]
    decreases (cells.size - from, targets.last()?.at else 0)

    if needed_corner(ground, cells[from..to + 1], is_patient: patience > 0) is some(at) {
      is_lopsided = min(at, to - from - at) < (to - from) / 16
      left = if patience > 0 and is_lopsided { patience - 1 } else { max_patience }
      targets[targets.size - 1].patience = left
      targets.push(Target { at: from + at, patience: left })
    } else {
      corners.push(cells[to])
      _ = targets.pop()
      from = to
    }
  }

  corners
}

// Where to split a walk, unless one line will do for all of it.
fn needed_corner(ground: Ground, cells: [Cell], is_patient: Bool) -> Int? {
  proved require cells.size >= 2 and ground.is_walk(cells, cells[0], cells[cells.size - 1])
  claim if result is some(at) {
    0 < at < cells.size - 1
  } else {
    is_clear_line(ground, cells[0], cells[cells.size - 1])
  }

  claim never panics

  first = cells[0]
  last = cells[cells.size - 1]
  farthest = try farthest_cell(cells, margin: 1)
  is_close = distance_to_line(cells[farthest], first, last) <= tolerance
  if is_close and is_clear(ground, first, last) { return none }
  if is_patient { farthest } else { farthest_cell(cells, margin: max(cells.size / 4, 1)) }
}

// Where a walk is farthest from the line between its ends, leaving out `margin` cells at each.
fn farthest_cell(cells: [Cell], margin: Int) -> Int? {
  proved require 1 <= margin <= cells.size / 2 and every cell in cells { cell.fits_a_grid() }
  claim if result is some(at) {
    margin <= at < cells.size - margin
  } else {
    cells.size == 2 * margin
  }

  claim never panics

  first = cells[0]
  last = cells[cells.size - 1]
  inner = cells[margin..cells.size - margin]
  margin + try inner.find_max_by(cell => distance_to_line(cell, first, last))
}

// The line stops at a and b.
fn distance_to_line(cell: Cell, a: Cell, b: Cell) -> F64 {
  proved require cell.fits_a_grid() and a.fits_a_grid() and b.fits_a_grid()

  if cell.minus(a).dot(b.minus(a)) <= 0 { return distance(cell, a) }
  if cell.minus(b).dot(a.minus(b)) <= 0 { return distance(cell, b) }
  F64(cell.offset_from_line(a, b)) / distance(a, b)
}

fn distance(a: Cell, b: Cell) -> F64 {
  proved require a.fits_a_grid() and b.fits_a_grid()

  F64(a.minus(b).dot(a.minus(b))).sqrt()
}

// Steps through each cell that the line between two cells' centers passes through.
fn is_clear(ground: Ground, from: Cell, to: Cell) -> Bool {
  proved require ground.effort(from) > 0 and ground.effort(to) > 0
  claim if result { is_clear_line(ground, from, to) }
  claim never panics

  var here = from
  while here != to {
    // The line goes through this cell, and all that it has touched so far is open.
    invariant is_crossed(from, to, here)
    invariant every cell: Cell {
      if touches(from, to, cell) and steps(from, cell) <= steps(from, here) {
        ground.effort(cell) > 0
      }
    }

    decreases steps(here, to)

    next = next_on_line(from, to, here)
    if not ground.can_step(here, next) { return false }
    here = next
  }

  true
}

fn next_on_line(from: Cell, to: Cell, here: Cell) -> Cell {
  proved require from.fits_a_grid()
    and to.fits_a_grid()
    and is_crossed(from, to, here)
    and here != to
  claim is_crossed(from, to, result) and steps(result, to) < steps(here, to)
  claim every cell: Cell {
    if touches(from, to, cell) and steps(from, here) < steps(from, cell) <= steps(from, result) {
      is_between(here, result, cell)
    }
  }

  claim never panics

  line = to.minus(from)
  done = here.minus(from)

  // These compare when the line next leaves its column, and its row. They tie at a corner.
  leaves_column = (2 * done.x.abs() + 1) * line.y.abs()
  leaves_row = (2 * done.y.abs() + 1) * line.x.abs()
  var next = here
  if leaves_column <= leaves_row { next.x += line.x.sign() }
  if leaves_row <= leaves_column { next.y += line.y.sign() }
  proof step_follows_line(from, to, here, next, leaves_column - leaves_row)
  next
}

// They run from one end of the walk to the other, by lines that touch no obstacle.
pub spec fn are_corners(ground: Ground, corners: [Cell], cells: [Cell]) -> Bool {
  corners.first() == cells.first()
    and corners.last() == cells.last()
    and (every corner in corners { cells.has(corner) })
    and every i in 1..corners.size { is_clear_line(ground, corners[i - 1], corners[i]) }
}

spec fn is_clear_line(ground: Ground, a: Cell, b: Cell) -> Bool {
  opaque

  every cell: Cell {
    if touches(a, b, cell) { ground.effort(cell) > 0 }
  }
}

// Whether the line between two cells' centers touches a cell's square, even at a corner.
spec fn touches(a: Cell, b: Cell, cell: Cell) -> Bool {
  is_between(a, b, cell) and 2 * offset(a, b, cell) <= steps(a, b)
}

spec fn is_between(a: Cell, b: Cell, cell: Cell) -> Bool {
  min(a.x, b.x) <= cell.x <= max(a.x, b.x) and min(a.y, b.y) <= cell.y <= max(a.y, b.y)
}

spec fn offset(a: Cell, b: Cell, cell: Cell) -> Int {
  opaque

  apart((cell.x - a.x) * (b.y - a.y), (cell.y - a.y) * (b.x - a.x))
}

spec fn steps(a: Cell, b: Cell) -> Int { apart(a.x, b.x) + apart(a.y, b.y) }

// How far apart two numbers are.
spec fn apart(a: Int, b: Int) -> Int {
  if a < b { b - a } else { a - b }
}
