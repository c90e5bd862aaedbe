// Why stepping along a line misses no cell that the line touches.
part of corners

// The line goes through the inside of this cell.
spec fn is_crossed(a: Cell, b: Cell, cell: Cell) -> Bool {
  is_between(a, b, cell) and (a == b or 2 * offset(a, b, cell) < steps(a, b))
}

// A cell's offset from the line, with a sign. It's positive if the cell is too far across, and
// negative if it's too far up or down.
spec fn drift(a: Cell, b: Cell, cell: Cell) -> Int {
  opaque

  claim if is_between(a, b, cell) { offset(a, b, cell) == apart(result, 0) }

  apart(a.x, cell.x) * apart(a.y, b.y) - apart(a.y, cell.y) * apart(a.x, b.x)
}

proof fn step_follows_line(a: Cell, b: Cell, here: Cell, next: Cell, lead: Int) {
  require is_crossed(a, b, here) and here != b
  require lead
    == (2 * apart(a.x, here.x) + 1) * apart(a.y, b.y)
      - (2 * apart(a.y, here.y) + 1) * apart(a.x, b.x)
  require next.x == here.x + if lead <= 0 { direction(a.x, b.x) } else { 0 }
  require next.y == here.y + if lead >= 0 { direction(a.y, b.y) } else { 0 }
  claim is_crossed(a, b, next) and steps(next, b) < steps(here, b)
  claim every cell: Cell {
    if touches(a, b, cell) and steps(a, here) < steps(a, cell) <= steps(a, next) {
      is_between(here, next, cell)
    }
  } by {
    drifts_are_apart(a, b, cell, next)
    drifts_are_apart(a, b, next, cell)
    drifts_are_apart(a, b, cell, Cell { x: next.x, y: here.y })
    drifts_are_apart(a, b, Cell { x: here.x, y: next.y }, cell)
  }

  prove lead == 2 * drift(a, b, here) + apart(a.y, b.y) - apart(a.x, b.x)
  prove if here.y == b.y { lead < 0 }

  drift_of_step(a, b, here, next)
}

spec fn direction(from: Int, to: Int) -> Int {
  if from < to { 1 } else if from > to { -1 } else { 0 }
}

proof fn drift_of_step(a: Cell, b: Cell, here: Cell, next: Cell) {
  require next.x == here.x or apart(a.x, next.x) == apart(a.x, here.x) + 1
  require next.y == here.y or apart(a.y, next.y) == apart(a.y, here.y) + 1
  claim drift(a, b, next)
    == drift(a, b, here)
      + (if next.x == here.x { 0 } else { apart(a.y, b.y) })
      - (if next.y == here.y { 0 } else { apart(a.x, b.x) })
}

// So of the cells that are equally many steps along, the line touches at most two.
proof fn drifts_are_apart(a: Cell, b: Cell, one: Cell, other: Cell) {
  claim if steps(a, one) == steps(a, other) and apart(a.x, one.x) > apart(a.x, other.x) {
    drift(a, b, one) >= drift(a, b, other) + steps(a, b)
  }
}
