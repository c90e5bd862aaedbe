// Remembers which parts of the ground have turned out to be cut off from the rest, so that nobody
// has to search them again to learn it.
import ./grid { Cell, Grid }
import ./ground { Ground }

// An island's cells share a label. Those that aren't on a known island have 0.
pub type Islands { labels: Grid<Int> }

pub fn Islands.new(ground: Ground) -> Islands {
  claim result.are_on(ground)

  Islands { labels: Grid.filled(ground.efforts.width, ground.efforts.height, 0) }
}

// Adds an island, given all of its cells.
pub fn Islands.add(edit self, ground: Ground, cells: [Cell]) {
  proved require @are_on(ground) and every cell in cells { ground.effort(cell) > 0 }
  proved require every a: Cell, b: Cell {
    if ground.is_step(a, b) { cells.has(a) == cells.has(b) }
  }

  claim @are_on(ground)

  // Islands don't overlap, so no other has this label.
  first = cells.first() else return
  label = 1 + first.y * @labels.width + first.x
  for at, cell in cells {
    invariant every other: Cell {
      if @labels.has(other) {
        @labels.at(other) == if cells[..at].has(other) { label } else { (old @labels).at(other) }
      }
    }

    @labels.set(cell, label)
  }
}

// Whether it's already known that no walk joins two open cells.
pub fn Islands.divide(self, ground: Ground, from: Cell, to: Cell) -> Bool {
  proved require @are_on(ground) and ground.effort(from) > 0 and ground.effort(to) > 0
  claim every walk: List<Cell> {
    if ground.is_walk(walk, from, to) { not result }
  } by {
    walk_stays_on_its_island(self, ground, walk, from, to, walk.size - 1)
  }

  @labels.at(from) != @labels.at(to)
}

// No step leaves an island.
pub spec fn Islands.are_on(self, ground: Ground) -> Bool {
  @labels.has_shape_of(ground.efforts) and every a: Cell, b: Cell {
    if ground.is_step(a, b) { @labels.at(a) == @labels.at(b) }
  }
}

proof fn walk_stays_on_its_island(
  islands: Islands,
  ground: Ground,
  walk: [Cell],
  from: Cell,
  to: Cell,
  at: Int,
) {
  require islands.are_on(ground) and ground.is_walk(walk, from, to) and 0 <= at < walk.size
  claim islands.labels.has(walk[at]) and islands.labels.at(walk[at]) == islands.labels.at(from)
  decreases at

  if at > 0 {
    walk_stays_on_its_island(islands, ground, walk, from, to, at - 1)
  }
}
