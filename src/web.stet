// Walks that meet at their ends, and can be dropped or joined. Here a trail is just its cells.
import ./grid { Cell }

// A walk keeps its position, and one that has gone is empty. `by_end` lists a loop twice.
pub type Web { pub readonly walks: List<List<Cell>>, by_end: Map<Cell, List<Int>> }

pub fn Web.new(walks: [List<Cell>]) -> Web {
  var web = Web { walks: List.filled(walks.size, List<Cell>()), by_end: Map() }
  for at, cells in walks { web.put(at, cells) }
  web
}

// The cells on which some walk ends.
pub fn Web.ends(self) -> List<Cell> {
  @by_end.keys().filter(cell => not @walks_at(cell).is_empty())
}

// The positions of the walks that end on this cell.
pub fn Web.walks_at(self, cell: Cell) -> List<Int> { @by_end.get(cell) else [] }

// The cells to which walks lead first from this end.
pub fn Web.steps_from(self, end: Cell) -> List<Cell> {
  var steps = List<Cell>()
  for at in @walks_at(end) {
    cells = @walks[at]
    if cells[0] == end { steps.push_unique(cells[1]) }
    if cells[cells.size - 1] == end { steps.push_unique(cells[cells.size - 2]) }
  }

  steps
}

pub fn Web.far_end(self, at: Int, near: Cell) -> Cell {
  cells = @walks[at]
  if cells[0] == near { cells[cells.size - 1] } else { cells[0] }
}

pub fn Web.remove(edit self, at: Int) -> List<Cell> {
  cells = replace(edit @walks[at], [])
  if cells.is_empty() { return cells }
  for end in [cells[0], cells[cells.size - 1]] {
    @by_end[end] = @walks_at(end).filter(other => other != at)
  }

  cells
}

// A walk with no steps is left out.
fn Web.put(edit self, at: Int, take cells: List<Cell>) {
  if cells.size < 2 { return }
  for end in [cells[0], cells[cells.size - 1]] { @by_end[end] = @walks_at(end) + [at] }
  @walks[at] = cells
}

// Removes the one walk that ends on this cell, and returns its cells from there on. It's none if
// several do, or the cell is a destination.
fn Web.remove_only_walk(edit self, end: Cell, destinations: Set<Cell>) -> List<Cell>? {
  if destinations.has(end) { return none }
  [at] = @walks_at(end) else return none
  cells = @remove(at)
  if cells[0] == end { cells } else { cells.reversed() }
}

pub fn Web.drop_dead_ends(edit self, destinations: Set<Cell>) {
  for start in @ends() {
    var end = start
    while @remove_only_walk(end, destinations) is some(cells) { end = cells[cells.size - 1] }
  }
}

// Wherever just two walks meet, other than at a destination, they become one. It has the position
// and the direction of the first of its pieces.
pub fn Web.join_pairs(edit self, destinations: Set<Cell>) {
  for at in 0..@walks.size {
    if @walks[at].is_empty() { continue }
    var cells = @remove(at)
    for _ in 0..2 {
      @carry_on(edit cells, destinations)
      cells.reverse()
    }

    @put(at, cells)
  }
}

// Extends a walk that's been removed, for as long as there's just one way on.
fn Web.carry_on(edit self, edit cells: List<Cell>, destinations: Set<Cell>) {
  while cells[0] != cells[cells.size - 1] {
    onward = @remove_only_walk(cells[cells.size - 1], destinations) else return
    for cell in onward[1..] { step_to(edit cells, cell) }
  }
}

// The walks that end on one cell end on another instead, which is one step along one of them.
pub fn Web.move_ends(edit self, from: Cell, to: Cell) {
  for at in @walks_at(from) {
    var cells = @remove(at)
    for _ in 0..2 {
      if cells.last() == from { step_to(edit cells, to) }
      cells.reverse()
    }

    @put(at, cells)
  }
}

// A step back undoes the last one. That comes up where walks leave a node by the same fork.
fn step_to(edit cells: List<Cell>, next: Cell) {
  if cells.get(cells.size - 2) == next { _ = cells.pop() } else { cells.push(next) }
}
