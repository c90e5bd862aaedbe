// Thins the surviving ground down to lines that are one cell wide, and keeps what they connect.
import ./grid { Cell, Grid }
import ./ground { Ground }

pub type Skeleton { ground: Ground, is_trail: Grid<Bool> }

// Cells are taken away in this order. `layer` counts inward from the edge of the worn ground, so
// that what's left of an evenly used patch is its middle.
data Candidate { traffic: Int, layer: Int, cell: Cell }

Candidate is Ordered

// Starts from the surviving cells that can be reached from a destination, and thins them.
pub fn Skeleton.new(
  ground: Ground,
  survives: Grid<Bool>,
  traffic: Grid<Int>,
  destinations: [Cell],
) -> Skeleton {
  var skeleton = Skeleton { ground, is_trail: Grid.filled(survives.width, survives.height, false) }
  skeleton.flood(survives, destinations)
  skeleton.thin(traffic, Set.of(destinations))
  skeleton
}

pub fn Skeleton.has(self, cell: Cell) -> Bool { @is_trail.has(cell) and @is_trail.at(cell) }

pub fn Skeleton.cells(self) -> List<Cell> { @is_trail.cells_where(is_trail => is_trail) }

// The trail cells that are one step away.
pub fn Skeleton.around(self, cell: Cell) -> List<Cell> {
  cell.neighbors().filter(next => @has(next) and @ground.can_step(cell, next))
}

// The cells that a trail goes on to. A diagonal doesn't count if the trail also goes around that
// corner, or every bend would be a little triangle.
pub fn Skeleton.links(self, cell: Cell) -> List<Cell> {
  @around(cell).filter(next => {
    next.x == cell.x
      or next.y == cell.y
      or not (@has(Cell(cell.x, next.y)) or @has(Cell(next.x, cell.y)))
  })
}

pub fn Skeleton.is_fork(self, cell: Cell) -> Bool { @links(cell).size >= 3 }

fn Skeleton.flood(edit self, survives: Grid<Bool>, destinations: [Cell]) {
  var pending = destinations.filter(cell => @ground.is_open(cell))
  while pending.pop() is some(cell) {
    if @has(cell) or not survives.at(cell) { continue }
    @is_trail.set(cell, true)
    pending.extend(cell.neighbors().filter(next => @ground.can_step(cell, next) and not @has(next)))
  }
}

fn Skeleton.thin(edit self, traffic: Grid<Int>, destinations: Set<Cell>) {
  edge = @cells().filter(cell => @is_spare(cell))
  var queue =
    Heap.of(edge.map(cell => Candidate { traffic: traffic.at(cell), layer: 0, cell }), comes_first)
  while queue.pop(comes_first) is some(candidate) {
    cell = candidate.cell
    if not @has(cell) or destinations.has(cell) or not @is_spare(cell) { continue }
    @is_trail.set(cell, false)
    for next in cell.neighbors() {
      if @has(next) {
        queue.push(
          Candidate { traffic: traffic.at(next), layer: candidate.layer + 1, cell: next },
          comes_first,
        )
      }
    }
  }
}

fn comes_first(a: Candidate, b: Candidate) -> Bool { a < b }

// A cell is spare if it's a dead end, or if it's at the side of a wide trail that's still in one
// piece without it.
fn Skeleton.is_spare(self, cell: Cell) -> Bool {
  if @links(cell).size <= 1 { return true }

  is_wide = [1, 3, 5, 7].any(corner => {
    opposite = cell.neighbors()[corner]
    @has(opposite) and @has(Cell(cell.x, opposite.y)) and @has(Cell(opposite.x, cell.y))
  })

  is_wide and not cell.sides().all(side => @has(side)) and @are_connected(@around(cell))
}

// Whether a walker could visit all of these cells without leaving them.
fn Skeleton.are_connected(self, take cells: List<Cell>) -> Bool {
  var pending: List<Cell> = [cells.pop() else return true]
  while pending.pop() is some(cell) {
    pending.extend(cells.filter(next => @ground.can_step(cell, next)))
    cells.retain(next => not @ground.can_step(cell, next))
  }

  cells.is_empty()
}
