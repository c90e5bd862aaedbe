// Thins the surviving ground down to lines that are one cell wide, and keeps what they connect.
import ./grid { Cell, Grid, Region }
import ./ground { Ground }
import ./steps { Steps }

part proofs/skeleton

// `gaps` are the diagonal steps that no trail takes.
pub type Skeleton { pub readonly ground: read Ground, gaps: Steps, is_trail: Grid<Bool> }
  claim @gaps.fit(@ground.efforts) and @gaps.are_diagonal()

// Cells are taken away in this order. `layer` counts inward from the edge of the worn ground, so
// that what's left of an evenly used patch is its middle.
data Candidate { traffic: Int, layer: Int, cell: Cell }

Candidate is Ordered

// Starts from the surviving cells that can be reached from a destination, and thins them.
pub fn Skeleton.new(
  ground: Ground,
  survives: Grid<Bool>,
  traffic: Grid<Int>,
  take gaps: Steps,
  destinations: [Cell],
) -> Skeleton {
  from ground
  proved require survives.has_shape_of(ground.efforts) and traffic.has_shape_of(ground.efforts)
  proved require gaps.fit(ground.efforts) and gaps.are_diagonal()
  claim result.ground == ground
  claim every cell: Cell {
    if result.has(cell) { ground.effort(cell) > 0 and survives.at(cell) }
  }

  claim every cell: Cell {
    if result.is_dead_end(cell) { destinations.has(cell) }
  }

  // If a walk on surviving ground leads from one destination to another, and crosses no gap, so
  // does the skeleton.
  claim every walk: List<Cell>, from: Cell, to: Cell {
    if destinations.has(from)
        and destinations.has(to)
        and is_surviving_walk(ground, survives, old gaps, walk, from, to) {
      result.joins(from, to)
    }
  }

  claim never panics
  claim terminates

  is_trail = Grid.filled(survives.width, survives.height, false)
  var skeleton = Skeleton { ground, gaps, is_trail }
  skeleton.flood(survives, destinations)
  prove every walk: List<Cell>, from: Cell, to: Cell {
    if destinations.has(from)
        and is_surviving_walk(ground, survives, skeleton.gaps, walk, from, to) {
      skeleton.joins(from, to)
    }
  } by {
    flood_follows_a_walk(skeleton, survives, walk, from, to, walk.size - 1)
  }

  skeleton.thin(traffic, Set.of(destinations))
  skeleton
}

pub fn Skeleton.has(self, cell: Cell) -> Bool { @is_trail.has(cell) and @is_trail.at(cell) }

fn Skeleton.cells(self) -> List<Cell> {
  claim every cell: Cell { result.has(cell) == @has(cell) }

  @is_trail.cells_where(is_trail => is_trail)
}

// The trail cells that are one step away.
pub fn Skeleton.around(self, cell: Cell) -> List<Cell> {
  proved require @has(cell)
  claim every next: Cell { result.has(next) == @is_step(cell, next) }
  claim result.all_distinct(next => next)
  claim never panics

  cell.neighbors().filter(next => @has(next) and @can_step(cell, next))
}

// Only a diagonal can be a gap, which saves looking the others up.
inline fn Skeleton.can_step(self, from: Cell, to: Cell) -> Bool {
  @ground.can_step(from, to) and (from.x == to.x or from.y == to.y or not @gaps.has(from, to))
}

// The cells that a trail goes on to. A diagonal doesn't count if the trail also goes around that
// corner, or every bend would be a little triangle.
pub fn Skeleton.links(self, cell: Cell) -> List<Cell> {
  proved require @has(cell)
  claim every next: Cell { result.has(next) == @is_link(cell, next) }
  claim result.all_distinct(next => next)
  claim never panics

  @around(cell).filter(next => {
    next.x == cell.x
      or next.y == cell.y
      or not (@has(Cell(cell.x, next.y)) or @has(Cell(next.x, cell.y)))
  })
}

// Where a trail goes next, if it doesn't turn back.
pub fn Skeleton.link_after(self, previous: Cell, cell: Cell) -> Cell {
  proved require @has(cell) and not @is_dead_end(cell)
  claim @is_link(cell, result) and result != previous
  claim never panics

  links = @links(cell)
  links.first_where(next => next != previous) else never
}

pub fn Skeleton.is_fork(self, cell: Cell) -> Bool {
  proved require @has(cell)
  claim result or @has_two_links_at_most(cell)

  @links(cell).size >= 3
}

pub fn Skeleton.forks(self) -> List<Cell> {
  claim every cell in result { @has(cell) }
  claim every cell: Cell { result.has(cell) or @has_two_links_at_most(cell) }

  cells = @cells()
  var forks = List<Cell>()
  for at, cell in cells {
    invariant every i in 0..at { forks.has(cells[i]) or @has_two_links_at_most(cells[i]) }

    if @is_fork(cell) { forks.push(cell) }
  }

  forks
}

fn Skeleton.flood(edit self, survives: Grid<Bool>, destinations: [Cell]) {
  proved require survives.has_shape_of(@ground.efforts) and @is_trail.has_shape_of(survives)
  proved require every cell: Cell { not @has(cell) }
  claim @ground == old @ground and @gaps == old @gaps and @is_trail.has_shape_of(survives)
  claim every cell: Cell {
    if @has(cell) { @ground.effort(cell) > 0 and survives.at(cell) }
  }

  claim every cell in destinations {
    if @ground.effort(cell) > 0 and survives.at(cell) { @has(cell) }
  }

  claim @is_flooded(survives, [])
  claim never panics

  var pending = destinations.filter(cell => @ground.is_open(cell))
  while pending.pop() is some(cell) {
    invariant every waiting in pending { @ground.effort(waiting) > 0 }

    invariant every start in destinations {
      if @ground.effort(start) > 0 and survives.at(start) { @has(start) or pending.has(start) }
    }

    invariant @is_flooded(survives, pending)
    decreases (@is_trail.values.size - @size(), pending.size)

    if @has(cell) or not survives.at(cell) { continue }
    @is_trail.set(cell, true)
    pending.extend(cell.neighbors().filter(next => not @has(next) and @can_step(cell, next)))
  }
}

fn Skeleton.thin(edit self, traffic: Grid<Int>, destinations: Set<Cell>) {
  proved require traffic.has_shape_of(@is_trail)
  claim @is_part_of(old self) and @keeps_joins_of(old self)
  claim every cell: Cell {
    if destinations.has(cell) and (old self).has(cell) { @has(cell) }
  }

  claim every cell: Cell {
    if @is_dead_end(cell) { destinations.has(cell) }
  }

  claim never panics

  var queue = @first_candidates(traffic)
  while queue.pop(comes_first) is some(candidate) {
    // No cell that was taken away has cut a trail.
    invariant @keeps_joins_of(old self)
    invariant @is_part_of(old self) and @bounds_layers(queue.items())
    invariant every end: Cell {
      if @is_dead_end(end) { destinations.has(end) or is_queued(queue.items(), end) }
    }

    decreases (@size(), queue.size)

    cell = candidate.cell
    if not @has(cell) or destinations.has(cell) or not @is_spare(cell) { continue }
    @remove(cell)
    @queue_neighbors(edit queue, traffic, candidate)
  }
}

fn Skeleton.first_candidates(self, traffic: Grid<Int>) -> Heap<Candidate> {
  proved require traffic.has_shape_of(@is_trail)
  claim @bounds_layers(result.items())
  claim every end: Cell {
    if @is_dead_end(end) { is_queued(result.items(), end) }
  }

  claim never panics

  cells = @cells()
  var candidates = List<Candidate>()
  for at, cell in cells {
    invariant every i in 0..at {
      if @is_dead_end(cells[i]) { is_queued(candidates, cells[i]) }
    }

    if @is_spare(cell) {
      candidates.push(Candidate { traffic: traffic.at(cell), layer: 0, cell })
    }
  }

  Heap.of(candidates, comes_first)
}

fn Skeleton.remove(edit self, cell: Cell) {
  proved require @has(cell) and @has_way_past(cell)
  claim @keeps_joins_of(old self) by { removal_keeps_joins(old self, self, cell) }
  claim @is_part_of(old self) and @size() < (old self).size()
  claim every other: Cell { @has(other) == ((old self).has(other) and other != cell) }
  claim every end: Cell {
    if @is_dead_end(end) {
      end != cell and ((old self).is_dead_end(end) or end.is_beside(cell))
    }
  }

  @is_trail.set(cell, false)
}

// Taking a cell away can only make those around it spare.
fn Skeleton.queue_neighbors(
  self,
  edit queue: Heap<Candidate>,
  traffic: Grid<Int>,
  gone: Candidate,
) {
  proved require traffic.has_shape_of(@is_trail) and traffic.has(gone.cell)
  proved require @bounds_layers(queue.items()) and gone.layer + @size() < @is_trail.values.size
  claim @bounds_layers(queue.items())
  claim every cell: Cell {
    if is_queued((old queue).items(), cell) or (@has(cell) and cell.is_beside(gone.cell)) {
      is_queued(queue.items(), cell)
    }
  }

  claim never panics

  neighbors = gone.cell.neighbors()
  for at, cell in neighbors {
    invariant @bounds_layers(queue.items())

    invariant every i in 0..at {
      if @has(neighbors[i]) { is_queued(queue.items(), neighbors[i]) }
    }

    if @has(cell) {
      queue.push(Candidate { traffic: traffic.at(cell), layer: gone.layer + 1, cell }, comes_first)
    }
  }
}

fn comes_first(a: Candidate, b: Candidate) -> Bool { a < b }

// A cell is spare if it's a dead end, or if it's at the side of a wide trail that's still in one
// piece without it.
fn Skeleton.is_spare(self, cell: Cell) -> Bool {
  proved require @has(cell)
  claim if @is_dead_end(cell) { result }
  claim if result { @has_way_past(cell) }
  claim never panics

  links = @links(cell)
  if links.size <= 1 {
    proof dead_end_has_way_past(self, cell)
    return true
  }

  // So this isn't a dead end.
  prove @is_link(cell, links[0]) and @is_link(cell, links[1]) and links[0] != links[1]

  is_wide = [1, 3, 5, 7].any(corner => {
    opposite = cell.neighbors()[corner]
    @has(opposite) and @has(Cell(cell.x, opposite.y)) and @has(Cell(opposite.x, cell.y))
  })

  is_wide and not cell.sides().all(side => @has(side)) and @is_connected_around(cell)
}

// Whether a walker could visit all of the trail cells around this one without leaving them.
fn Skeleton.is_connected_around(self, center: Cell) -> Bool {
  proved require @has(center)
  claim if result { @has_way_past(center) }
  claim never panics

  var cells = @around(center)
  first = cells.pop() else return true
  var pending: List<Cell> = [first]
  while pending.pop() is some(cell) {
    invariant every other in cells { @is_step(center, other) }
    invariant every other in pending {
      @is_step(center, other) and @joins_without(center, first, other)
    }

    invariant every other: Cell {
      if @is_step(center, other) { cells.has(other) or @joins_without(center, first, other) }
    }

    decreases pending.size + cells.size

    pending.extend(cells.filter(next => @can_step(cell, next)))
    cells.retain(next => not @can_step(cell, next))
  }

  cells.is_empty()
}

pub spec fn Skeleton.is_step(self, a: Cell, b: Cell) -> Bool {
  @has(a) and @has(b) and @ground.is_step(a, b) and not @gaps.hold(a, b)
}

pub spec fn Skeleton.is_link(self, a: Cell, b: Cell) -> Bool {
  @is_step(a, b)
    and (a.x == b.x
      or a.y == b.y
      or not (@has(Cell { x: a.x, y: b.y }) or @has(Cell { x: b.x, y: a.y })))
}

pub spec fn Skeleton.is_dead_end(self, cell: Cell) -> Bool {
  @has(cell) and every a: Cell, b: Cell {
    if @is_link(cell, a) and @is_link(cell, b) { a == b }
  }
}

pub spec fn Skeleton.has_two_links_at_most(self, cell: Cell) -> Bool {
  every a: Cell, b: Cell, c: Cell {
    if @is_link(cell, a) and @is_link(cell, b) and @is_link(cell, c) { a == b or b == c or a == c }
  }
}

pub spec fn is_surviving_walk(
  ground: Ground,
  survives: Grid<Bool>,
  gaps: Steps,
  walk: [Cell],
  from: Cell,
  to: Cell,
) -> Bool {
  ground.is_walk(walk, from, to)
    and (every cell in walk { survives.has(cell) and survives.at(cell) })
    and every at in 1..walk.size { not gaps.hold(walk[at - 1], walk[at]) }
}

pub spec fn Skeleton.joins(self, a: Cell, b: Cell) -> Bool {
  opaque

  claim if result { @has(a) and @has(b) }

  @has(a) and @has(b) and every region: Region {
    if @never_leaves(region) { not region.splits(a, b) }
  }
}

pub spec fn Skeleton.never_leaves(self, region: Region) -> Bool {
  opaque

  every a: Cell, b: Cell {
    if @is_step(a, b) { not region.splits(a, b) }
  }
}
