// The busiest ways from the destinations to all that they lead to, without any loop. It's a maximum
// spanning forest, by Prim's algorithm.
import ./grid { Cell }
import ./legs { Leg }
import ./web { Web }

// A node's branch is always listed after its parent's.
pub type Forest { branches: List<Branch>, positions: Map<Cell, Int> }

// `root` and `parent` are positions in the forest. `walk` is the position in the web of the walk
// from the parent. A root has none, and is its own parent.
data Branch { cell: Cell, root: Int, parent: Int, walk: Int? }

// A walk that leads out of the tree that's growing.
data Offer { walkers: Int, walk: Int, parent: Int, cell: Cell }

// `walkers` has a figure for each of the web's walks.
pub fn Forest.new(web: Web, walkers: [Int], destinations: [Cell]) -> Forest {
  var forest = Forest { branches: [], positions: Map() }
  for cell in destinations {
    if not forest.has(cell) { forest.add_tree(web, walkers, cell) }
  }

  forest
}

pub fn Forest.has(self, cell: Cell) -> Bool { @positions.has(cell) }

fn Forest.add_tree(edit self, web: Web, walkers: [Int], start: Cell) {
  root = @branches.size
  var queue = Heap<Offer>()
  @add(edit queue, web, walkers, Branch { cell: start, root, parent: root, walk: none })
  while queue.pop(is_busier) is some(Offer { walk, parent, cell, .. }) {
    if not @has(cell) {
      @add(edit queue, web, walkers, Branch { cell, root, parent, walk })
    }
  }
}

fn Forest.add(edit self, edit queue: Heap<Offer>, web: Web, walkers: [Int], branch: Branch) {
  parent = @branches.size
  @positions[branch.cell] = parent
  @branches.push(branch)
  for walk in web.walks_at(branch.cell) {
    cell = web.far_end(walk, branch.cell)
    queue.push(Offer { walkers: walkers[walk], walk, parent, cell }, is_busier)
  }
}

fn is_busier(a: Offer, b: Offer) -> Bool {
  a.walkers > b.walkers or (a.walkers == b.walkers and a.walk < b.walk)
}

// The walks that the forest takes between the two ends of each leg, if it joins them.
pub fn Forest.walks_between(self, legs: [Leg]) -> Set<Int> {
  var climb = Climb { taken: Set(), skips: List.filled_by(@branches.size, at => at) }
  for leg in legs {
    if @positions.get(leg.start) is some(a)
        and @positions.get(leg.hub) is some(b)
        and @branches[a].root == @branches[b].root {
      climb.join(self, a, b)
    }
  }

  climb.taken
}

// Each branch skips to an ancestor to which the walks are all taken, or else to itself. So legs
// don't pay again for the way that they share.
data Climb { taken: Set<Int>, skips: List<Int> }

// The later of two branches can't be above the other, so the way between them goes up from it.
fn Climb.join(edit self, forest: Forest, from: Int, to: Int) {
  var a = from, b = to
  while a != b {
    if a > b { a = @up_from(forest, a) } else { b = @up_from(forest, b) }
  }
}

fn Climb.up_from(edit self, forest: Forest, at: Int) -> Int {
  if @skips[at] == at {
    @taken.add(forest.branches[at].walk else never)
    @skips[at] = forest.branches[at].parent
  }

  @skips[at] = @skips[@skips[at]]
  @skips[at]
}
