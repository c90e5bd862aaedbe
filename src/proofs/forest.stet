// Why the walks that are taken join the ends of each leg, if the web does.
part of forest

pub spec fn Forest.spans(self, walks: [List<Cell>]) -> Bool {
  @lies_on(walks) and every cells in walks {
    cells.is_empty() or @root_of(cells[0]) == @root_of(cells[cells.size - 1])
  }
}

spec fn Forest.root_of(self, cell: Cell) -> Int? {
  if @positions.get(cell) is some(at) and 0 <= at < @branches.size {
    @branches[at].root
  } else {
    none
  }
}

pub spec fn Forest.is_in_order(self) -> Bool {
  (every cell, at in @positions { 0 <= at < @branches.size and @branches[at].cell == cell })
    and every at, branch in @branches {
      @positions.get(branch.cell) == at and @follows_parent(branch, at)
    }
}

spec fn Forest.follows_parent(self, branch: Branch, at: Int) -> Bool {
  if branch.walk is none { return branch.root == at }
  0 <= branch.root <= branch.parent < at <= @branches.size
    and @branches[branch.parent].root == branch.root
}

spec fn Forest.lies_on(self, walks: [List<Cell>]) -> Bool {
  @is_in_order() and every at, branch in @branches { @fits(walks, branch, at) }
}

spec fn Forest.fits(self, walks: [List<Cell>], branch: Branch, at: Int) -> Bool {
  @follows_parent(branch, at)
    and if branch.walk is some(walk) {
      0 <= walk < walks.size and is_between(walks[walk], @branches[branch.parent].cell, branch.cell)
    } else {
      true
    }
}

spec fn Forest.can_take(self, walks: [List<Cell>], offer: Offer, root: Int) -> Bool {
  0 <= root <= offer.parent < @branches.size
    and @branches[offer.parent].root == root
    and 0 <= offer.walk < walks.size
    and is_between(walks[offer.walk], @branches[offer.parent].cell, offer.cell)
}

spec fn is_offered(queue: [Offer], cell: Cell) -> Bool {
  any offer in queue { offer.cell == cell }
}

// A walk may leave only the tree that's growing, for a cell that's on offer or is about to be
// added.
spec fn Forest.is_closed(
  self,
  walks: [List<Cell>],
  queue: [Offer],
  root: Int,
  next: Cell?,
) -> Bool {
  every cells in walks, from: Cell, to: Cell {
    if is_between(cells, from, to) and @has(from) {
      if @has(to) {
        @root_of(from) == @root_of(to)
      } else {
        @root_of(from) == root and (next == to or is_offered(queue, to))
      }
    }
  }
}

spec fn Forest.is_growing(self, walks: [List<Cell>], queue: [Offer], root: Int) -> Bool {
  @lies_on(walks)
    and (every offer in queue { @can_take(walks, offer, root) })
    and @is_closed(walks, queue, root, none)
}

// How many ends of walks aren't in the forest yet.
spec fn Forest.unreached(self, walks: [List<Cell>]) -> Int {
  opaque

  claim result >= 0

  walks.count(cells => cells.size > 0 and not @has(cells[0]))
    + walks.count(cells => cells.size > 0 and not @has(cells[cells.size - 1]))
}

proof fn adding_reaches_more(
  before: Forest,
  after: Forest,
  walks: [List<Cell>],
  walk: Int,
  added: Cell,
) {
  require is_walk_at(walks, walk, added) and not before.has(added)
  require every cell: Cell { after.has(cell) == (before.has(cell) or cell == added) }
  claim after.unreached(walks) < before.unreached(walks)
}

spec fn Forest.are_in_one_tree(self, a: Int, b: Int) -> Bool {
  0 <= a < @branches.size and 0 <= b < @branches.size and @branches[a].root == @branches[b].root
}

spec fn Forest.never_leaves(self, taken: Set<Int>, region: Region) -> Bool {
  every branch in @branches {
    if branch.walk is some(walk) and taken.has(walk) and 0 <= branch.parent < @branches.size {
      not region.splits(branch.cell, @branches[branch.parent].cell)
    }
  }
}

// The walks that are taken lead from one of these branches to the other.
spec fn Forest.ties(self, taken: Set<Int>, a: Int, b: Int) -> Bool {
  0 <= a < @branches.size and 0 <= b < @branches.size and every region: Region {
    if @never_leaves(taken, region) { not region.splits(@branches[a].cell, @branches[b].cell) }
  }
}

pub spec fn Forest.ties_ends(self, taken: Set<Int>, from: Cell, to: Cell) -> Bool {
  if @positions.get(from) is some(a) and @positions.get(to) is some(b) and @are_in_one_tree(a, b) {
    @ties(taken, a, b)
  } else {
    true
  }
}

spec fn Climb.is_on(self, forest: Forest) -> Bool {
  @skips.size == forest.branches.size and every at, skip in @skips {
    skip <= at and forest.are_in_one_tree(at, skip) and forest.ties(@taken, at, skip)
  }
}

spec fn Climb.extends(self, earlier: Climb, forest: Forest) -> Bool {
  every region: Region {
    if forest.never_leaves(@taken, region) { forest.never_leaves(earlier.taken, region) }
  }
}

pub proof fn taken_walks_keep_a_join(
  forest: Forest,
  walks: [List<Cell>],
  taken: Set<Int>,
  kept: [List<Cell>],
  a: Cell,
  b: Cell,
) {
  require forest.spans(walks) and forest.has(a) and forest.ties_ends(taken, a, b)
  require kept.size == walks.size
    and every at, cells in walks { not taken.has(at) or kept[at] == cells }
  require walks_join(walks, a, b)
  claim walks_join(kept, a, b)

  // So b is in the same tree as a, and the walks between them were taken.
  prove walks_never_leave(walks, forest.tree_of(a))
}

spec fn Forest.tree_of(self, start: Cell) -> Region {
  opaque

  claim every cell: Cell {
    result.cells.has(cell) == (@has(cell) and @root_of(cell) == @root_of(start))
  }

  Region { cells: @positions.keys().filter(cell => @root_of(cell) == @root_of(start)) }
}

pub proof fn reached_walks_keep_a_join(
  forest: Forest,
  walks: [List<Cell>],
  kept: [List<Cell>],
  a: Cell,
  b: Cell,
) {
  require forest.spans(walks) and forest.has(a) and walks_join(walks, a, b)
  require kept.size == walks.size and every at, cells in walks {
    cells.is_empty() or not forest.has(cells[0]) or kept[at] == cells
  }

  claim walks_join(kept, a, b)

  prove walks_never_leave(walks, forest.tree_of(a))
  prove forest.has(b)
  prove every region: Region {
    if walks_never_leave(kept, region) { not region.splits(a, b) }
  } by {
    spec reached = Region { cells: region.cells.filter(cell => forest.has(cell)) }
    prove walks_never_leave(walks, reached)
  }
}
