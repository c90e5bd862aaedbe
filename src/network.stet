// Turns the surviving paths into a graph of trails between destinations, junctions and kerbs.
import ./corners { are_corners, corners_of }
import ./cut_corners { adds_cutters, with_cut_corners }
import ./flows { Flow, is_flow }
import ./forest as forests { Forest }
import ./gaps { find_gaps }
import ./grid { Cell, Grid, Region }
import ./ground { Ground }
import ./legs { Leg, has_leg }
import ./rules { Walkers, Wear }
import ./skeleton { Skeleton, is_surviving_walk }
import ./traffic { traffic_overflows }
import ./web as webs { Web, has_step, keeps_joins, keeps_to, walks_join, walks_never_leave }

part kerbs, quiet, proofs/network, proofs/joins, proofs/kerbs, proofs/quiet

// A kerb is a paved cell at which a trail steps on or off the paving.
pub type NodeKind = destination | junction | kerb

pub data Node { cell: Cell, kind: NodeKind }

pub data Trail {
  // Positions in the network's nodes. They're the same for a loop.
  from: Int,
  to: Int,

  // Every step from one node to the other, including both.
  cells: List<Cell>,

  // The few of those cells that are enough to draw it with straight lines, including both ends.
  corners: List<Cell>,

  // The medians over the cells between its nodes, of their wear and of how many walked there in the
  // last round, or cut a corner of the full graph there. If there's no such cell, each is the lower
  // of its two ends', except that a paved end doesn't count toward an unpaved trail's wear.
  wear: Wear,
  walkers: Int,

  // Whether all of its cells are paved. If they aren't, then none between its nodes is.
  is_paved: Bool,
}

pub data Network {
  nodes: List<Node>,
  trails: List<Trail>,

  // The node of each of the park's destinations. Those on the same cell share one.
  destination_nodes: List<Int>,
}

// The network with no trail left out. `counts` has the walkers who trod each cell or cut its
// corner.
pub data FullGraph { network: Network, counts: Grid<Int> }

// `by_cell` also has the forks that were merged into a node beside them.
data Nodes { list: List<Node> = [], by_cell: Map<Cell, Int> = Map() }

// `arrivals` has the last step of each trail that's been followed, and `stretches` has all its
// cells.
data Walks {
  list: List<List<Cell>> = [],
  arrivals: Set<(Cell, Cell)> = Set(),
  stretches: ProofOnly<List<List<Cell>>> = proof_only([]),
}

pub fn full_graph(
  ground: Ground,
  is_paved: Grid<Bool>,
  wear: Grid<Wear>,
  max_wear: Wear,
  traffic: Grid<Int>,
  flows: [Flow],
  destinations: [Cell],
) -> FullGraph {
  proved require wear.has_shape_of(ground.efforts) and traffic.has_shape_of(ground.efforts)
  proved require is_paved.has_shape_of(ground.efforts)
  proved require every walkers in traffic.values { walkers >= 0 }
  proved require every flow in flows { ground.has_steps(flow.cells) }
  claim adds_cutters(result.counts, traffic, flows, cells_of(result.network.trails))
  claim result.counts.has_shape_of(traffic) and every count in result.counts.values { count >= 0 }
  claim result.network.has_nodes_at(destinations)
  claim every trail in result.network.trails { is_trail_of(result.network, ground, trail) }
  claim every trail in result.network.trails { trail.has_medians_of(is_paved, wear, result.counts) }
  claim every trail in result.network.trails { trail.keeps_paving_apart(is_paved) }
  claim result.network.lists_trails_once()
  claim every trail in result.network.trails {
    every cell in trail.cells {
      wear.has(cell)
        and (is_paved.at(cell) or traffic.at(cell) > 0 or 2 * wear.at(cell) >= max_wear)
    }
  }

  // If walkers took a route from one destination to another, trails join the two.
  claim every walk: List<Cell>, from: Cell, to: Cell {
    if destinations.has(from)
        and destinations.has(to)
        and is_trodden_walk(ground, traffic, flows, walk, from, to) {
      result.network.joins(from, to)
    }
  }

  claim never panics except [traffic_overflows]
  claim terminates

  is_worn = wear.combine(traffic, (level, walkers) => walkers > 0 or 2 * level >= max_wear)
  survives = is_worn.combine(is_paved, (worn, paved) => worn or paved)
  gaps = find_gaps(ground, survives, traffic, flows)
  prove every walk: List<Cell>, from: Cell, to: Cell {
    if is_trodden_walk(ground, traffic, flows, walk, from, to) {
      is_surviving_walk(ground, survives, gaps, walk, from, to)
    }
  }

  skeleton = Skeleton.new(ground, survives, traffic, gaps, destinations)
  prove every cell: Cell {
    if skeleton.has(cell) {
      wear.has(cell)
        and (is_paved.at(cell) or traffic.at(cell) > 0 or 2 * wear.at(cell) >= max_wear)
    }
  }

  var nodes = find_nodes(skeleton, traffic, destinations)
  uncut = find_walks(skeleton, nodes)
  walks = with_kerbs(skeleton, edit nodes, uncut, is_paved)
  counts = with_cut_corners(traffic, ground, flows, walks)
  trails = walks.map(cells => trail_along(cells, nodes, ground, is_paved, wear, counts))
  prove cells_of(trails) == walks
  prove are_listed_once(cells_of(trails))
  prove every a: Cell, b: Cell {
    if walks_join(uncut, a, b) { walks_join(cells_of(trails), a, b) }
  }

  destination_nodes = destinations.map(cell => nodes.by_cell[cell])
  FullGraph { network: Network { nodes: nodes.list, trails, destination_nodes }, counts }
}

fn trail_along(
  cells: [Cell],
  nodes: Nodes,
  ground: Ground,
  is_paved: Grid<Bool>,
  wear: Grid<Wear>,
  counts: Grid<Int>,
) -> Trail {
  proved require wear.has_shape_of(ground.efforts) and counts.has_shape_of(ground.efforts)
  proved require is_paved.has_shape_of(ground.efforts)
  proved require cells.size >= 2 and ground.is_walk(cells, cells[0], cells[cells.size - 1])
  proved require nodes.by_cell.has(cells[0]) and nodes.by_cell.has(cells[cells.size - 1])
  proved require is_unmixed(cells, is_paved)
  claim result.cells == cells and are_corners(ground, result.corners, cells)
  claim result.has_medians_of(is_paved, wear, counts)
  claim result.keeps_paving_apart(is_paved)
  claim result.from == nodes.by_cell[cells[0]] and result.to == nodes.by_cell[cells[cells.size - 1]]
  claim never panics

  prove every cell in cells { ground.effort(cell) > 0 }

  // A node's cell has the walkers of every trail that meets there.
  measured = if cells.size > 2 { cells[1..cells.size - 1] } else { cells }

  // A step off the paving is as worn as the cell that it leads to.
  leaves_paving = cells.size == 2 and is_paved.at(cells[0]) != is_paved.at(cells[1])
  worn = if not leaves_paving {
    measured
  } else if is_paved.at(cells[0]) {
    cells[1..]
  } else {
    cells[..1]
  }

  levels = worn.map(cell => Int(wear.at(cell)))
  passing = measured.map(cell => counts.at(cell))
  prove levels == worn.map(cell => wear_at(wear, cell))
  prove passing == measured.map(cell => count_at(counts, cell))
  Trail {
    from: nodes.by_cell[cells[0]],
    to: nodes.by_cell[cells[cells.size - 1]],
    corners: corners_of(ground, cells),
    wear: median(levels),
    walkers: median(passing),
    is_paved: cells.all(cell => is_paved.at(cell)),
    cells,
  }
}

// One crossing often forks at several cells side by side, and those become one node: a destination
// if there's one among them, and otherwise the busiest.
fn find_nodes(skeleton: Skeleton, traffic: Grid<Int>, destinations: [Cell]) -> Nodes {
  proved require every cell: Cell {
    if skeleton.has(cell) { traffic.has(cell) }
  }

  proved require every cell: Cell {
    if skeleton.is_dead_end(cell) { destinations.has(cell) }
  }

  proved require every walkers in traffic.values { walkers >= 0 }
  claim never panics
  claim result.are_on(skeleton) and result.end_every_trail(skeleton)
  claim every cell in destinations { result.is_center(cell) }

  var nodes = Nodes {}
  for at, cell in destinations {
    invariant nodes.are_on(skeleton) and every added, _ in nodes.by_cell { nodes.is_center(added) }
    invariant every i in 0..at { nodes.by_cell.has(destinations[i]) }

    _ = nodes.add(Node { cell, kind: :destination })
  }

  for cell in destinations {
    invariant nodes.are_on(skeleton) and every place in destinations { nodes.is_center(place) }

    if skeleton.has(cell) { nodes.merge_forks_into(skeleton, cell) }
  }

  busiest_first = skeleton.forks().sorted_by(cell => -traffic.at(cell))
  for at, cell in busiest_first {
    invariant nodes.are_on(skeleton) and every place in destinations { nodes.is_center(place) }
    invariant every i in 0..at { nodes.by_cell.has(busiest_first[i]) }

    if nodes.add(Node { cell, kind: :junction }) { nodes.merge_forks_into(skeleton, cell) }
  }

  nodes
}

// Returns false if the node's cell already belongs to one.
fn Nodes.add(edit self, node: Node) -> Bool {
  if @by_cell.has(node.cell) { return false }
  @by_cell[node.cell] = @list.size
  @list.push(node)
  true
}

fn Nodes.merge_forks_into(edit self, skeleton: Skeleton, center: Cell) {
  proved require skeleton.has(center) and @are_on(skeleton) and @is_center(center)
  claim @are_on(skeleton) and @include(old self)

  for cell in skeleton.around(center) {
    invariant @are_on(skeleton) and @include(old self)

    if skeleton.is_fork(cell) and not @by_cell.has(cell) { @by_cell[cell] = @by_cell[center] }
  }
}

fn Nodes.center_of(self, cell: Cell) -> Cell { @list[@by_cell[cell]].cell }

// The cells of each trail, from one node's own cell to another's.
fn find_walks(skeleton: Skeleton, nodes: Nodes) -> List<List<Cell>> {
  proved require nodes.are_on(skeleton) and nodes.end_every_trail(skeleton)
  claim every cells in result { is_between_nodes(skeleton, nodes, cells) }
  claim every a: Cell, b: Cell {
    if skeleton.joins(a, b) and nodes.is_center(a) and nodes.is_center(b) {
      walks_join(result, a, b)
    }
  }

  claim never panics

  var walks = Walks {}
  for start, _ in nodes.by_cell {
    invariant every from: Cell, to: Cell {
      if nodes.by_cell.has(from) and not _rest.has(from) and skeleton.is_link(from, to) {
        walks.cover(from, to)
      }
    }

    if skeleton.has(start) { walks.add_all_from(skeleton, nodes, start) }
  }

  prove every a: Cell, b: Cell, region: Region {
    if skeleton.joins(a, b)
        and nodes.is_center(a)
        and nodes.is_center(b)
        and walks_never_leave(walks.list, region) {
      not region.splits(a, b)
    }
  } by {
    walks_keep_a_join(skeleton, nodes, walks, region, a, b)
  }

  walks.list
}

fn Walks.add_all_from(edit self, skeleton: Skeleton, nodes: Nodes, start: Cell) {
  proved require nodes.are_on(skeleton) and nodes.end_every_trail(skeleton)
  proved require @are_on(skeleton, nodes) and nodes.by_cell.has(start) and skeleton.has(start)
  claim @are_on(skeleton, nodes)
  claim @cover_all_of(old self)
  claim every next: Cell {
    if skeleton.is_link(start, next) { @cover(start, next) }
  }

  claim never panics

  links = skeleton.links(start)
  for at, next in links {
    invariant @are_on(skeleton, nodes) and @cover_all_of(old self)
    invariant every i in 0..at { @cover(start, links[i]) }

    if @arrivals.has((next, start)) { continue }  // It's been followed from its other end.
    @add(skeleton, nodes, start, next)
  }
}

fn Walks.add(edit self, skeleton: Skeleton, nodes: Nodes, start: Cell, next: Cell) {
  proved require nodes.are_on(skeleton) and nodes.end_every_trail(skeleton)
  proved require @are_on(skeleton, nodes)
    and nodes.by_cell.has(start)
    and skeleton.is_link(start, next)
  claim @are_on(skeleton, nodes)
  claim @cover_all_of(old self) and @cover(start, next)
  claim never panics

  cells = follow(skeleton, nodes, start, next)
  @stretches = proof_only(@stretches + [cells])
  end = cells[cells.size - 1]
  @arrivals.add((cells[cells.size - 2], end))

  from = nodes.center_of(start)
  to = nodes.center_of(end)
  is_inside_node = from == to and cells.all(cell => cell == from or from.neighbors().has(cell))
  if is_inside_node { return }
  spec stretch = cells
  walk = with_ends(from, cells, to)
  proof ends_reach_the_nodes(skeleton, nodes, stretch, walk)
  @list.push(walk)
}

fn with_ends(from: Cell, take cells: List<Cell>, to: Cell) -> List<Cell> {
  proved require cells.size > 0
  claim result == extended(from, old cells, to)

  if cells.first() != from { cells.insert(0, from) }
  if cells.last() != to { cells.push(to) }
  cells
}

// Follows a trail from its first step until it meets a node.
fn follow(skeleton: Skeleton, nodes: Nodes, start: Cell, next: Cell) -> List<Cell> {
  proved require nodes.end_every_trail(skeleton)
  proved require nodes.by_cell.has(start) and skeleton.is_link(start, next)
  claim is_stretch(skeleton, nodes, result) and result[0] == start and result[1] == next
  claim nodes.by_cell.has(result[result.size - 1])
  claim never panics
  claim terminates

  var cells: List<Cell> = [start, next], here = next
  while not nodes.by_cell.has(here) {
    // It never comes back to a cell, so it has to meet a node before the grid runs out.
    invariant is_stretch(skeleton, nodes, cells)
    invariant here == cells[cells.size - 1] and are_distinct(cells, cells.size - 1)
    invariant cells.size - 1 <= skeleton.ground.efforts.values.size by {
      stretch_fits_the_grid(skeleton, nodes, cells)
    }

    decreases skeleton.ground.efforts.values.size - (cells.size - 1)

    proof stretch_never_meets_itself(skeleton, nodes, cells)
    here = skeleton.link_after(cells[cells.size - 2], here)
    cells.push(here)
  }

  cells
}

// Of two values in the middle, this is the lower.
fn median(values: [Int]) -> Int {
  require values.size > 0
  claim is_median(result, values) and values.has(result)
  claim if values.size == 2 { result == min(values[0], values[1]) }

  sorted = values.sorted()
  sorted[(sorted.size - 1) / 2]
}

pub spec fn Network.has_nodes_at(self, destinations: [Cell]) -> Bool {
  @nodes.all_distinct(node => node.cell)
    and @destination_nodes.size == destinations.size
    and every i, node in @destination_nodes {
      0 <= node < @nodes.size and @nodes[node].cell == destinations[i]
    }
}

// It's a walk from one of its nodes to the other, and none of its lines touches an obstacle.
pub spec fn is_trail_of(network: Network, ground: Ground, trail: Trail) -> Bool {
  0 <= trail.from < network.nodes.size
    and 0 <= trail.to < network.nodes.size
    and ground.is_walk(trail.cells, network.nodes[trail.from].cell, network.nodes[trail.to].cell)
    and are_corners(ground, trail.corners, trail.cells)
}

// A paved trail has only paved cells. Any other has an unpaved one, and no paving between its
// nodes.
pub spec fn Trail.keeps_paving_apart(self, is_paved: Grid<Bool>) -> Bool {
  opaque

  @is_paved == (every cell in @cells { is_paving(is_paved, cell) })
    and (@is_paved or every at in 1..@cells.size - 1 { not is_paving(is_paved, @cells[at]) })
}

spec fn is_paving(is_paved: Grid<Bool>, cell: Cell) -> Bool {
  is_paved.has(cell) and is_paved.at(cell)
}

pub spec fn Network.lists_trails_once(self) -> Bool { are_listed_once(cells_of(@trails)) }

// No two are the same, in either direction.
spec fn are_listed_once(walks: [List<Cell>]) -> Bool {
  opaque

  every j in 0..walks.size {
    every i in 0..j { walks[i] != walks[j] and walks[i] != walks[j].reversed() }
  }
}

// Its nodes' cells count only if there are no others. Even then, if just one of them is paved, its
// wear is the other's.
pub spec fn Trail.has_medians_of(
  self,
  is_paved: Grid<Bool>,
  wear: Grid<Wear>,
  counts: Grid<Int>,
) -> Bool {
  opaque

  if @cells.size < 2 or not @cells.all(cell => wear.has(cell) and counts.has(cell)) { return false }

  between = @cells[1..@cells.size - 1]
  if between.is_empty() {
    level = match (is_paving(is_paved, @cells[0]), is_paving(is_paved, @cells[1])) {
      (true, false) => wear.at(@cells[1])
      (false, true) => wear.at(@cells[0])
      else => min(wear.at(@cells[0]), wear.at(@cells[1]))
    }

    @wear == level and @walkers == min(counts.at(@cells[0]), counts.at(@cells[1]))
  } else {
    is_median(@wear, between.map(cell => wear_at(wear, cell)))
      and is_median(@walkers, between.map(cell => count_at(counts, cell)))
  }
}

// A spec's `map` needs a value for every cell, even one that a trail can't have.
spec fn wear_at(wear: Grid<Wear>, cell: Cell) -> Int {
  if wear.has(cell) { wear.at(cell) } else { 0 }
}

spec fn count_at(counts: Grid<Int>, cell: Cell) -> Int {
  if counts.has(cell) { counts.at(cell) } else { 0 }
}

// Fewer than half of the values are below it, and at least half are no higher.
spec fn is_median(middle: Int, values: [Int]) -> Bool {
  2 * values.count(value => value < middle)
    < values.size
    <= 2 * values.count(value => value <= middle)
}

// Trails lead from the node on one of these cells to the node on the other.
pub spec fn Network.joins(self, a: Cell, b: Cell) -> Bool { walks_join(cells_of(@trails), a, b) }

pub spec fn cells_of(trails: [Trail]) -> [List<Cell>] { trails.map(trail => trail.cells) }

pub spec fn is_trodden_walk(
  ground: Ground,
  traffic: Grid<Int>,
  flows: [Flow],
  walk: [Cell],
  from: Cell,
  to: Cell,
) -> Bool {
  ground.is_walk(walk, from, to)
    and is_flow(walk, flows)
    and every cell in walk { traffic.has(cell) and traffic.at(cell) > 0 }
}
