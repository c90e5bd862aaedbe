// Walks that meet at their ends, and can be dropped or joined. Here a trail is just its cells.
import ./grid { Cell, Region }

part proofs/web

// A walk keeps its position, and one that has gone is empty. `by_end` lists a loop twice, and
// `source` has the walks that it began with.
pub type Web {
  pub readonly walks: List<List<Cell>>,
  by_end: Map<Cell, List<Int>>,
  pub readonly source: ProofOnly<List<List<Cell>>>,
}
  claim every cells in @walks { cells.size != 1 and keeps_to(cells, @source) }
  claim is_index_of(@by_end, @walks)

pub fn Web.new(walks: [List<Cell>]) -> Web {
  proved require every cells in walks { cells.size >= 2 }
  claim result.walks == walks and result.source == walks

  empty = List.filled(walks.size, List<Cell>())
  var web = Web { walks: empty, by_end: Map(), source: proof_only(copy walks) }
  for at, cells in walks { web.put(at, cells) }
  web
}

// The cells on which some walk ends.
pub fn Web.ends(self) -> List<Cell> {
  @by_end.keys().filter(cell => not @walks_at(cell).is_empty())
}

// The positions of the walks that end on this cell.
pub fn Web.walks_at(self, cell: Cell) -> List<Int> {
  claim every at: Int { result.has(at) == is_walk_at(@walks, at, cell) }

  @by_end.get(cell) else []
}

// The cells to which walks lead first from this end. One that several lead to is listed for each.
pub fn Web.steps_from(self, end: Cell) -> List<Cell> {
  claim every next in result { has_step(@source, end, next) }
  claim never panics

  var steps = List<Cell>()
  for at in @walks_at(end) {
    cells = @walks[at]
    if cells[0] == end { steps.push(cells[1]) }
    if cells[cells.size - 1] == end { steps.push(cells[cells.size - 2]) }
  }

  steps
}

pub fn Web.far_end(self, at: Int, near: Cell) -> Cell {
  proved require is_walk_at(@walks, at, near)
  claim is_between(@walks[at], near, result)

  cells = @walks[at]
  if cells[0] == near { cells[cells.size - 1] } else { cells[0] }
}

pub fn Web.remove(edit self, at: Int) -> List<Cell> {
  proved require 0 <= at < @walks.size
  claim result == (old @walks)[at] and @is_like(old self, at) and @walks[at].is_empty()

  cells = replace(edit @walks[at], [])
  if cells.is_empty() { return cells }
  for end in [cells[0], cells[cells.size - 1]] {
    @by_end[end] = (@by_end.get(end) else []).filter(other => other != at)
  }

  cells
}

// A walk with no steps is left out.
fn Web.put(edit self, at: Int, take cells: List<Cell>) {
  proved require 0 <= at < @walks.size and @walks[at].is_empty() and keeps_to(cells, @source)
  claim @is_like(old self, at)
  claim if (old cells).size < 2 { @walks[at].is_empty() } else { @walks[at] == old cells }

  if cells.size < 2 { return }
  for end in [cells[0], cells[cells.size - 1]] { @by_end.get_or_insert(end, []).push(at) }
  @walks[at] = cells
}

// Removes the one walk that ends on this cell, and returns its cells from there on. It's none if
// several do, or the cell is a destination.
fn Web.remove_only_walk(edit self, end: Cell, destinations: Set<Cell>) -> List<Cell>? {
  claim @is_within(old self)
  claim if result is some(cells) {
    not destinations.has(end)
      and cells.size >= 2
      and cells[0] == end
      and keeps_to(cells, @source)
      and @size() < (old self).size()
      and are_moved(old @walks, @walks, end, cells[cells.size - 1])
  } else {
    @walks == old @walks
  }

  if destinations.has(end) { return none }
  [at] = @walks_at(end) else return none
  cells = @remove(at)
  if cells[0] == end { cells } else { cells.reversed() }
}

pub fn Web.drop_dead_ends(edit self, destinations: Set<Cell>) {
  claim @source == old @source and keeps_joins(old @walks, @walks, destinations)
  claim never panics
  claim terminates

  for start in @ends() {
    var end = start
    loop {
      invariant @source == old @source and keeps_joins(old @walks, @walks, destinations)
      decreases @size()

      spec before = @walks
      cells = @remove_only_walk(end, destinations) else break
      proof moving_keeps_joins(before, @walks, end, cells[cells.size - 1], destinations)
      end = cells[cells.size - 1]
    }
  }
}

// Wherever just two walks meet, other than at a destination, they become one. It has the position
// and the direction of the first of its pieces.
pub fn Web.join_pairs(edit self, destinations: Set<Cell>) {
  claim @source == old @source and keeps_joins(old @walks, @walks, destinations)
  claim never panics
  claim terminates

  for at in 0..@walks.size {
    if @walks[at].is_empty() { continue }
    spec before = @walks
    var cells = @remove(at)
    proof linking_keeps_joins(before, @walks + [cells], destinations)

    // Each end has its turn at being the last.
    for _ in 0..2 {
      invariant keeps_joins(old @walks, @walks + [cells], destinations)

      @carry_on(edit cells, destinations)
      spec ahead = cells
      cells.reverse()
      proof linking_keeps_joins(@walks + [ahead], @walks + [cells], destinations)
    }

    spec held = @walks + [cells]
    @put(at, cells)
    proof linking_keeps_joins(held, @walks, destinations)
  }
}

// Extends a walk that's been removed, for as long as there's just one way on.
fn Web.carry_on(edit self, edit cells: List<Cell>, destinations: Set<Cell>) {
  proved require cells.size > 0 and keeps_to(cells, @source)
  claim @is_within(old self) and cells.size > 0 and keeps_to(cells, @source)
  claim keeps_joins(old @walks + [old cells], @walks + [cells], destinations)
  claim never panics
  claim terminates

  while cells[0] != cells[cells.size - 1] {
    decreases @size()

    spec before = @walks
    spec behind = cells
    onward = @remove_only_walk(cells[cells.size - 1], destinations) else return
    for at in 1..onward.size {
      invariant cells.size > 0 and keeps_to(cells, @source)
      invariant cells[0] == behind[0] and cells[cells.size - 1] == onward[at - 1]

      step_to(edit cells, onward[at])
    }

    proof joining_keeps_joins(before, behind, @walks, cells, destinations)
  }
}

// The walks that end on one cell end on another instead, which is one step along one of them.
pub fn Web.move_ends(edit self, from: Cell, to: Cell) {
  proved require has_step(@source, from, to)
  claim @source == old @source
  claim every places: Set<Cell> {
    if not places.has(from) { keeps_joins(old @walks, @walks, places) }
  } by {
    moving_keeps_joins(old @walks, @walks, from, to, places)
  }

  claim never panics

  positions = @walks_at(from)
  for done, at in positions {
    invariant every i, cells in old @walks {
      if positions[..done].has(i) {
        is_moved(cells, @walks[i], from, to)
      } else {
        @walks[i] == cells
      }
    }

    @move_ends_of(at, from, to, may_grow: true)
  }
}

// The walks that leave this end by way of `fork` end there instead, and one new walk takes that
// step.
pub fn Web.branch_at(edit self, end: Cell, fork: Cell) {
  proved require has_step(@source, end, fork)
  claim @source == old @source
  claim every places: Set<Cell> { keeps_joins(old @walks, @walks, places) }
  claim never panics

  for at in @walks_at(end) { @move_ends_of(at, end, fork, may_grow: false) }

  spec shortened = @walks
  @walks.push([])
  @put(@walks.size - 1, [end, fork])
  prove every places: Set<Cell> { keeps_joins(old @walks, @walks, places) } by {
    branching_keeps_joins(old @walks, shortened, end, fork, places)
  }
}

// Moves each of a walk's ends that's on `from` to `to`. The walk gets a step shorter if it leads
// that way, and otherwise a step longer, or is left alone if it mustn't grow.
fn Web.move_ends_of(edit self, at: Int, from: Cell, to: Cell, may_grow: Bool) {
  proved require 0 <= at < @walks.size and has_step(@source, from, to)
  claim @is_like(old self, at) and is_near((old @walks)[at], @walks[at], from, to)
  claim if may_grow { is_moved((old @walks)[at], @walks[at], from, to) }

  var cells = @remove(at)

  // `step_to` works on the last cell, so each end has its turn at being that. The second reversal
  // gives the walk its direction back.
  for _ in 0..2 {
    if cells.last() == from and (may_grow or cells.get(cells.size - 2) == to) {
      step_to(edit cells, to)
    }

    cells.reverse()
  }

  @put(at, cells)
}

// A step back undoes the last one. That comes up where walks leave a node by the same fork.
fn step_to(edit cells: List<Cell>, next: Cell) {
  proved require cells.size > 0
  claim cells.size > 0 and cells[0] == (old cells)[0] and cells[cells.size - 1] == next
  claim every source: List<List<Cell>> {
    if keeps_to(old cells, source) and has_step(source, (old cells)[old cells.size - 1], next) {
      keeps_to(cells, source)
    }
  }

  if cells.get(cells.size - 2) == next { _ = cells.pop() } else { cells.push(next) }
}

// Each of its steps is one that some walk of the source takes, in one direction or the other.
pub spec fn keeps_to(cells: [Cell], source: [List<Cell>]) -> Bool {
  every at in 1..cells.size { has_step(source, cells[at - 1], cells[at]) }
}

pub spec fn has_step(walks: [List<Cell>], a: Cell, b: Cell) -> Bool {
  steps_forward(walks, a, b) or steps_forward(walks, b, a)
}

pub spec fn steps_forward(walks: [List<Cell>], from: Cell, to: Cell) -> Bool {
  opaque

  any cells in walks {
    any at in 1..cells.size { cells[at - 1] == from and cells[at] == to }
  }
}

pub spec fn keeps_joins(before: [List<Cell>], after: [List<Cell>], places: Set<Cell>) -> Bool {
  every a: Cell, b: Cell {
    if places.has(a) and places.has(b) and walks_join(before, a, b) { walks_join(after, a, b) }
  }
}

// Only this cell may have been parted from others.
pub spec fn keeps_other_joins(before: [List<Cell>], after: [List<Cell>], cell: Cell) -> Bool {
  every places: Set<Cell> {
    if not places.has(cell) { keeps_joins(before, after, places) }
  }
}

pub spec fn walks_join(walks: [List<Cell>], a: Cell, b: Cell) -> Bool {
  opaque

  every region: Region {
    if walks_never_leave(walks, region) { not region.splits(a, b) }
  }
}

// Only a walk's two ends count, since that's where it meets the others.
pub spec fn walks_never_leave(walks: [List<Cell>], region: Region) -> Bool {
  every cells in walks {
    cells.is_empty() or not region.splits(cells[0], cells[cells.size - 1])
  }
}
