// The ground as a walker finds it: which steps can be taken, and what they cost.
import ./grid { Cell, Grid }

part proofs/ground

// The highest cost, times the highest `max_wear`.
pub const max_effort = 10_000 * 65_535

// What it takes to cross a cell. An obstacle has 0.
pub type Effort = u32 where it <= max_effort

// On a grid that has no more cells than this, the cost of any route fits in an Int.
pub const max_safe_cells = 70_000_000

// 99/70 is the square root of 2, to within one part in 10,000.
pub const straight_length = 70
pub const diagonal_length = 99

// A completed route lists every cell that's walked on, including both ends.
pub type Route = completed(List<Cell>) | unreachable

internal fn Route.reversed(self) -> Route {
  claim result.is_reverse_of(self)
  claim every ground: Ground, from: Cell, to: Cell {
    if ground.is_best(self, from, to) { ground.is_best(result, to, from) }
  } by {
    reversed_best(ground, self, result, from, to)
  }

  match self {
    :completed(cells) => :completed(cells.reversed())
    :unreachable => :unreachable
  }
}

pub data Ground { efforts: Grid<Effort> }

pub inline fn Ground.is_open(self, cell: Cell) -> Bool {
  @efforts.has(cell) and @efforts.at(cell) > 0
}

// A diagonal step needs both of the cells beside it, so that nobody clips an obstacle's corner or
// slips through a diagonal fence.
pub inline fn Ground.can_step(self, from: Cell, to: Cell) -> Bool {
  claim result == @is_step(from, to)

  @is_open(from)
    and @is_open(to)
    and from != to
    and (from.x - to.x).abs() <= 1
    and (from.y - to.y).abs() <= 1
    and (from.x == to.x
      or from.y == to.y
      or (@is_open(Cell(from.x, to.y)) and @is_open(Cell(to.x, from.y))))
}

// Half of a step is in each cell, so it costs the same in both directions.
pub inline fn Ground.step_cost(self, from: Cell, to: Cell) -> Int {
  require @efforts.has(from), @efforts.has(to)
  claim result == @price(from, to)

  efforts = Int(@efforts.at(from)) + Int(@efforts.at(to))
  if from.x == to.x or from.y == to.y {
    straight_length * efforts
  } else {
    diagonal_length * efforts
  }
}

// The claims about routes are written in these terms.

pub spec fn Route.is_reverse_of(self, other: Route) -> Bool {
  match other {
    :completed(cells) => self is :completed(turned) and turned == cells.reversed()
    :unreachable => self is :unreachable
  }
}

pub spec fn Route.crossings(self, walkers: Int, cell: Cell) -> Int {
  if self is :completed(cells) { walkers * cells.count_of(cell) } else { 0 }
}

pub spec fn Ground.effort(self, cell: Cell) -> Int {
  if @efforts.has(cell) { @efforts.at(cell) } else { 0 }
}

pub spec fn Ground.is_step(self, from: Cell, to: Cell) -> Bool {
  from != to
    and -1 <= to.x - from.x <= 1
    and -1 <= to.y - from.y <= 1
    and @effort(from) > 0
    and @effort(to) > 0
    and @effort(Cell { x: from.x, y: to.y }) > 0
    and @effort(Cell { x: to.x, y: from.y }) > 0
}

pub spec fn Ground.price(self, from: Cell, to: Cell) -> Int {
  efforts = @effort(from) + @effort(to)
  if from.x != to.x and from.y != to.y { 99 * efforts } else { 70 * efforts }
}

pub spec fn Ground.is_walk(self, cells: [Cell], from: Cell, to: Cell) -> Bool {
  cells.size > 0
    and cells[0] == from
    and cells[cells.size - 1] == to
    and @effort(from) > 0
    and every i in 1..cells.size { @is_step(cells[i - 1], cells[i]) }
}

pub spec fn Ground.has_steps(self, cells: [Cell]) -> Bool {
  every i in 1..cells.size { @is_step(cells[i - 1], cells[i]) }
}

pub spec fn Ground.walk_price(self, cells: [Cell]) -> Int {
  claim result >= 0

  if cells.size < 2 { return 0 }
  @walk_price(cells[..cells.size - 1]) + @price(cells[cells.size - 2], cells[cells.size - 1])
}

// A route is a walk that no other walk beats, and a trip is unreachable only if there's no walk.
pub spec fn Ground.is_best(self, route: Route, from: Cell, to: Cell) -> Bool {
  opaque

  if route is :completed(cells) {
    @is_walk(cells, from, to) and every other: List<Cell> {
      if @is_walk(other, from, to) { @walk_price(cells) <= @walk_price(other) }
    }
  } else {
    every other: List<Cell> { not @is_walk(other, from, to) }
  }
}
