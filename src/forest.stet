// The busiest ways from the destinations to all that they lead to, without any loop. It's a maximum
// spanning forest, by Prim's algorithm.
import ./grid { Cell, Region }
import ./legs { Leg }
import ./web { Web, is_between, is_walk_at, walks_join, walks_never_leave }

part proofs/forest

// A node's branch is always listed after its parent's.
pub type Forest { branches: List<Branch>, positions: Map<Cell, Int> }

// `root` and `parent` are positions in the forest. `walk` is the position in the web of the walk
// from the parent. A root has none, and is its own parent.
data Branch { cell: Cell, root: Int, parent: Int, walk: Int? }

// A walk that leads out of the tree that's growing.
data Offer { walkers: Int, walk: Int, parent: Int, cell: Cell }

// `walkers` has a figure for each of the web's walks.
pub fn Forest.new(web: Web, walkers: [Int], destinations: [Cell]) -> Forest {
  proved require walkers.size == web.walks.size
  claim result.spans(web.walks) and every cell in destinations { result.has(cell) }
  claim never panics
  claim terminates

  var forest = Forest { branches: [], positions: Map() }
  for cell in destinations {
    if not forest.has(cell) { forest.add_tree(web, walkers, cell) }
  }

  forest
}

pub fn Forest.has(self, cell: Cell) -> Bool { @positions.has(cell) }

fn Forest.add_tree(edit self, web: Web, walkers: [Int], start: Cell) {
  proved require walkers.size == web.walks.size and @spans(web.walks) and not @has(start)
  claim @spans(web.walks) and @has(start)
  claim every cell: Cell {
    if (old self).has(cell) { @has(cell) }
  }

  claim never panics
  claim terminates

  root = @branches.size
  var queue = Heap<Offer>()
  @add(edit queue, web, walkers, Branch { cell: start, root, parent: root, walk: none })
  while queue.pop(is_busier) is some(Offer { walk, parent, cell, .. }) {
    invariant @is_growing(web.walks, queue.items(), root) and @has(start)
    decreases (@unreached(web.walks), queue.size)

    if not @has(cell) {
      spec before = self
      @add(edit queue, web, walkers, Branch { cell, root, parent, walk })
      proof adding_reaches_more(before, self, web.walks, walk, cell)
    }
  }
}

fn Forest.add(edit self, edit queue: Heap<Offer>, web: Web, walkers: [Int], branch: Branch) {
  proved require walkers.size == web.walks.size and not @has(branch.cell)
  proved require @lies_on(web.walks) and @fits(web.walks, branch, @branches.size)
  proved require every offer in queue.items() { @can_take(web.walks, offer, branch.root) }
  proved require @is_closed(web.walks, queue.items(), branch.root, some(branch.cell))
  claim @is_growing(web.walks, queue.items(), branch.root)
  claim every cell: Cell { @has(cell) == ((old self).has(cell) or cell == branch.cell) }
  claim never panics

  parent = @branches.size
  @positions[branch.cell] = parent
  @branches.push(branch)
  walks = web.walks_at(branch.cell)
  for at, walk in walks {
    invariant every offer in queue.items() { @can_take(web.walks, offer, branch.root) }
    invariant every cell: Cell {
      if is_offered((old queue).items(), cell) { is_offered(queue.items(), cell) }
    }

    invariant every i in 0..at, cell: Cell {
      if is_between(web.walks[walks[i]], branch.cell, cell) { is_offered(queue.items(), cell) }
    }

    cell = web.far_end(walk, branch.cell)
    queue.push(Offer { walkers: walkers[walk], walk, parent, cell }, is_busier)
  }
}

fn is_busier(a: Offer, b: Offer) -> Bool {
  a.walkers > b.walkers or (a.walkers == b.walkers and a.walk < b.walk)
}

// The walks that the forest takes between the two ends of each leg, if it joins them.
pub fn Forest.walks_between(self, legs: [Leg]) -> Set<Int> {
  proved require @is_in_order()
  claim every leg in legs { @ties_ends(result, leg.start, leg.hub) }
  claim never panics
  claim terminates

  var climb = Climb { taken: Set(), skips: List.filled_by(@branches.size, at => at) }
  for at, leg in legs {
    invariant every i in 0..at { @ties_ends(climb.taken, legs[i].start, legs[i].hub) }

    if @positions.get(leg.start) is some(a)
        and @positions.get(leg.hub) is some(b)
        and @branches[a].root == @branches[b].root {
      climb.join(self, a, b)
    }
  }

  climb.taken
}

// Each branch skips to an ancestor to which the walks are all taken, or else to itself. So legs
// don't pay again for the way that they share.
data Climb { taken: Set<Int>, skips: List<Int> }

// The later of two branches can't be above the other, so the way between them goes up from it.
fn Climb.join(edit self, forest: Forest, from: Int, to: Int) {
  proved require forest.is_in_order() and @is_on(forest) and forest.are_in_one_tree(from, to)
  claim @is_on(forest) and @extends(old self, forest) and forest.ties(@taken, from, to)
  claim never panics
  claim terminates

  var a = from, b = to
  while a != b {
    invariant @is_on(forest) and @extends(old self, forest) and forest.are_in_one_tree(a, b)
    invariant forest.ties(@taken, from, a) and forest.ties(@taken, to, b)
    decreases a + b

    if a > b { a = @up_from(forest, a) } else { b = @up_from(forest, b) }
  }
}

fn Climb.up_from(edit self, forest: Forest, at: Int) -> Int {
  proved require forest.is_in_order() and @is_on(forest)
  proved require 0 <= at < forest.branches.size and forest.branches[at].root < at
  claim @is_on(forest) and @extends(old self, forest)
  claim result < at and forest.are_in_one_tree(at, result) and forest.ties(@taken, at, result)
  claim never panics

  if @skips[at] == at {
    @taken.add(forest.branches[at].walk else never)
    @skips[at] = forest.branches[at].parent
  }

  @skips[at] = @skips[@skips[at]]
  @skips[at]
}
