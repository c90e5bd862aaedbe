// A set of steps between neighboring cells, in which a step's direction doesn't matter.
import ./grid { Cell, Grid }

// Every step of every route is looked up, so this is a grid and not a Set. A step is kept under the
// lesser of its cells.
pub type Steps { ways: Grid<[Bool; 4]> }

// An empty set, with room for the steps on this grid.
pub fn Steps.new<T: Plain>(area: Grid<T>) -> Steps {
  claim result.fit(area) and every a: Cell, b: Cell { not result.hold(a, b) }

  Steps { ways: Grid.filled(area.width, area.height, [false; 4]) }
}

pub inline fn Steps.has(self, a: Cell, b: Cell) -> Bool {
  proved require @can_hold(a, b)
  claim result == @hold(a, b)
  claim never panics

  @ways.at(min(a, b))[way_between(a, b)]
}

pub fn Steps.add_walk(edit self, cells: [Cell]) {
  proved require every at in 1..cells.size { @can_hold(cells[at - 1], cells[at]) }
  claim @fit(old @ways)
  claim every a: Cell, b: Cell {
    @hold(a, b) == ((old self).hold(a, b) or takes_step(cells, a, b))
  }

  claim never panics

  for at in 1..cells.size { @set(cells[at - 1], cells[at], is_held: true) }
}

pub fn Steps.remove_walk(edit self, cells: [Cell]) {
  proved require every at in 1..cells.size { @can_hold(cells[at - 1], cells[at]) }
  claim @fit(old @ways)
  claim every a: Cell, b: Cell {
    @hold(a, b) == ((old self).hold(a, b) and not takes_step(cells, a, b))
  }

  claim never panics

  for at in 1..cells.size { @set(cells[at - 1], cells[at], is_held: false) }
}

fn Steps.set(edit self, from: Cell, to: Cell, is_held: Bool) {
  proved require @can_hold(from, to)
  claim @fit(old @ways)
  claim every a: Cell, b: Cell {
    is_same_step = (a == from and b == to) or (a == to and b == from)
    @hold(a, b) == if is_same_step { is_held } else { (old self).hold(a, b) }
  }

  var ways = @ways.at(min(from, to))
  ways[way_between(from, to)] = is_held
  @ways.set(min(from, to), ways)
}

// From the lesser cell, a step goes to one of the three cells on its right, or else down.
fn way_between(a: Cell, b: Cell) -> Int {
  proved require a.is_beside(b)

  if a.x == b.x { 3 } else if a.x < b.x { 1 + (b.y - a.y) } else { 1 + (a.y - b.y) }
}

pub spec fn Steps.fit<T: Plain>(self, area: Grid<T>) -> Bool { @ways.has_shape_of(area) }

pub spec fn Steps.can_hold(self, a: Cell, b: Cell) -> Bool {
  a.is_beside(b) and @ways.has(a) and @ways.has(b)
}

pub spec fn Steps.hold(self, a: Cell, b: Cell) -> Bool {
  opaque

  @can_hold(a, b) and @ways.at(min(a, b))[way_between(a, b)]
}

pub spec fn Steps.are_diagonal(self) -> Bool {
  every a: Cell, b: Cell {
    if @hold(a, b) { a.x != b.x and a.y != b.y }
  }
}

// In one direction or the other.
pub spec fn takes_step(cells: [Cell], a: Cell, b: Cell) -> Bool {
  any at in 1..cells.size {
    (cells[at - 1] == a and cells[at] == b) or (cells[at - 1] == b and cells[at] == a)
  }
}
