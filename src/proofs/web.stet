// Why dropping dead ends, joining walks, and moving or branching their ends never part two
// destinations.
part of web

spec fn has_end(cells: [Cell], end: Cell) -> Bool {
  cells.size > 0 and (cells[0] == end or cells[cells.size - 1] == end)
}

pub spec fn is_between(cells: [Cell], a: Cell, b: Cell) -> Bool {
  cells.size > 0
    and ((cells[0] == a and cells[cells.size - 1] == b)
      or (cells[0] == b and cells[cells.size - 1] == a))
}

pub spec fn is_walk_at(walks: [List<Cell>], at: Int, end: Cell) -> Bool {
  0 <= at < walks.size and has_end(walks[at], end)
}

spec fn is_index_of(by_end: Map<Cell, List<Int>>, walks: [List<Cell>]) -> Bool {
  every end: Cell, at: Int {
    (by_end.get(end) is some(positions) and positions.has(at)) == is_walk_at(walks, at, end)
  }
}

spec fn Web.size(self) -> Int { @walks.count(cells => not cells.is_empty()) }

// Only the walk at this position may differ.
pub spec fn Web.is_like(self, earlier: Web, at: Int) -> Bool {
  @source == earlier.source
    and @walks.size == earlier.walks.size
    and every i, cells in earlier.walks { i == at or @walks[i] == cells }
}

// It differs only in that walks have gone.
spec fn Web.is_within(self, earlier: Web) -> Bool {
  @source == earlier.source
    and @walks.size == earlier.walks.size
    and every i, cells in earlier.walks { @walks[i].is_empty() or @walks[i] == cells }
}

spec fn moved(cell: Cell, from: Cell, to: Cell) -> Cell {
  if cell == from { to } else { cell }
}

// The two have the same ends, with `to` in place of `from`. A loop may have gone.
spec fn is_moved(before: [Cell], after: [Cell], from: Cell, to: Cell) -> Bool {
  if before.is_empty() { return after.is_empty() }
  first = moved(before[0], from, to)
  last = moved(before[before.size - 1], from, to)
  is_between(after, first, last) or (after.is_empty() and first == last)
}

pub spec fn are_moved(before: [List<Cell>], after: [List<Cell>], from: Cell, to: Cell) -> Bool {
  before.size == after.size and every i, cells in before { is_moved(cells, after[i], from, to) }
}

pub proof fn moving_keeps_joins(
  before: [List<Cell>],
  after: [List<Cell>],
  from: Cell,
  to: Cell,
  places: Set<Cell>,
) {
  require are_moved(before, after, from, to) and not places.has(from)
  claim keeps_joins(before, after, places)

  prove every a: Cell, b: Cell, region: Region {
    if a != from and b != from and walks_join(before, a, b) and walks_never_leave(after, region) {
      not region.splits(a, b)
    }
  } by {
    prove walks_never_leave(before, moved_back(region, from, to))
  }
}

// The cells that are in the region once they've been moved.
spec fn moved_back(region: Region, from: Cell, to: Cell) -> Region {
  opaque

  claim every cell: Cell {
    result.cells.has(cell) == region.cells.has(moved(cell, from, to))
  }

  others = region.cells.filter(cell => cell != from)
  Region { cells: if region.cells.has(to) { others + [from] } else { others } }
}

// Neither the order of walks matters, nor their direction.
proof fn linking_keeps_joins(before: [List<Cell>], after: [List<Cell>], places: Set<Cell>) {
  require every region: Region {
    if walks_never_leave(after, region) { walks_never_leave(before, region) }
  }

  claim keeps_joins(before, after, places)
}

proof fn joining_keeps_joins(
  before: [List<Cell>],
  behind: List<Cell>,
  after: [List<Cell>],
  cells: List<Cell>,
  places: Set<Cell>,
) {
  require behind.size > 0 and cells.size > 0 and cells[0] == behind[0]

  spec from = behind[behind.size - 1]
  spec to = cells[cells.size - 1]

  require behind[0] != from and not places.has(from) and are_moved(before, after, from, to)

  claim keeps_joins(before + [behind], after + [cells], places)

  moving_keeps_joins(before + [behind], after + [cells], from, to, places)
}

// The two have the same ends, if `end` and `fork` count as one cell. A loop may have gone.
spec fn is_near(before: [Cell], after: [Cell], end: Cell, fork: Cell) -> Bool {
  if before.is_empty() { return after.is_empty() }
  first = moved(before[0], end, fork)
  last = moved(before[before.size - 1], end, fork)
  if after.is_empty() { return first == last }
  first == moved(after[0], end, fork) and last == moved(after[after.size - 1], end, fork)
}

proof fn branching_keeps_joins(
  before: [List<Cell>],
  after: [List<Cell>],
  end: Cell,
  fork: Cell,
  places: Set<Cell>,
) {
  require before.size == after.size
    and every i, cells in before { is_near(cells, after[i], end, fork) }
  claim keeps_joins(before, after + [[end, fork]], places)
}
