// The graph that a caller gets, and the terms in which claims describe it. graph.stet builds it.
import ./corners { are_corners }
import ./grid { Cell, Grid }
import ./ground { Ground }
import ./rules { Wear }
import ./web { keeps_to, walks_join }

// A kerb is a paved cell at which a trail steps on or off the paving.
pub type NodeKind = destination | junction | kerb

pub data Node { cell: Cell, kind: NodeKind }

pub data Trail {
  // Positions in the network's nodes. They're the same for a loop.
  from: Int,
  to: Int,

  // Every step from one node to the other, including both.
  cells: List<Cell>,

  // The few of those cells that are enough to draw it with straight lines, including both ends.
  corners: List<Cell>,

  // The medians over the cells between its nodes, of their wear and of how many walked there in the
  // last round, or cut a corner of the full graph there. If there's no such cell, each is the lower
  // of its two ends', except that a paved end doesn't count toward an unpaved trail's wear.
  wear: Wear,
  walkers: Int,

  // Whether all of its cells are paved. If they aren't, then none between its nodes is.
  is_paved: Bool,
}

pub data Network {
  nodes: List<Node>,
  trails: List<Trail>,

  // The node of each of the park's destinations. Those on the same cell share one.
  destination_nodes: List<Int>,
}

pub spec fn Network.has_nodes_at(self, destinations: [Cell]) -> Bool {
  @nodes.all_distinct(node => node.cell)
    and @destination_nodes.size == destinations.size
    and every i, node in @destination_nodes {
      0 <= node < @nodes.size and @nodes[node].cell == destinations[i]
    }
}

// It's a walk from one of its nodes to the other, and none of its lines touches an obstacle.
pub spec fn is_trail_of(network: Network, ground: Ground, trail: Trail) -> Bool {
  0 <= trail.from < network.nodes.size
    and 0 <= trail.to < network.nodes.size
    and ground.is_walk(trail.cells, network.nodes[trail.from].cell, network.nodes[trail.to].cell)
    and are_corners(ground, trail.corners, trail.cells)
}

// A paved trail has only paved cells. Any other has an unpaved one, and no paving between its
// nodes.
pub spec fn Trail.keeps_paving_apart(self, is_paved: Grid<Bool>) -> Bool {
  opaque

  @is_paved == (every cell in @cells { is_paving(is_paved, cell) })
    and (@is_paved or every at in 1..@cells.size - 1 { not is_paving(is_paved, @cells[at]) })
}

pub spec fn is_paving(is_paved: Grid<Bool>, cell: Cell) -> Bool {
  is_paved.has(cell) and is_paved.at(cell)
}

pub spec fn Network.lists_trails_once(self) -> Bool { are_listed_once(cells_of(@trails)) }

// No two are the same, in either direction.
pub spec fn are_listed_once(walks: [List<Cell>]) -> Bool {
  opaque

  every j in 0..walks.size {
    every i in 0..j { walks[i] != walks[j] and walks[i] != walks[j].reversed() }
  }
}

// Its nodes' cells count only if there are no others. Even then, if just one of them is paved, its
// wear is the other's.
pub spec fn Trail.has_medians_of(
  self,
  is_paved: Grid<Bool>,
  wear: Grid<Wear>,
  counts: Grid<Int>,
) -> Bool {
  opaque

  if @cells.size < 2 or not @cells.all(cell => wear.has(cell) and counts.has(cell)) { return false }

  between = @cells[1..@cells.size - 1]
  if between.is_empty() {
    level = match (is_paving(is_paved, @cells[0]), is_paving(is_paved, @cells[1])) {
      (true, false) => wear.at(@cells[1])
      (false, true) => wear.at(@cells[0])
      else => min(wear.at(@cells[0]), wear.at(@cells[1]))
    }

    @wear == level and @walkers == min(counts.at(@cells[0]), counts.at(@cells[1]))
  } else {
    is_median(@wear, between.map(cell => wear_at(wear, cell)))
      and is_median(@walkers, between.map(cell => count_at(counts, cell)))
  }
}

// A spec's `map` needs a value for every cell, even one that a trail can't have.
pub spec fn wear_at(wear: Grid<Wear>, cell: Cell) -> Int {
  if wear.has(cell) { wear.at(cell) } else { 0 }
}

pub spec fn count_at(counts: Grid<Int>, cell: Cell) -> Int {
  if counts.has(cell) { counts.at(cell) } else { 0 }
}

// Fewer than half of the values are below it, and at least half are no higher.
pub spec fn is_median(middle: Int, values: [Int]) -> Bool {
  2 * values.count(value => value < middle)
    < values.size
    <= 2 * values.count(value => value <= middle)
}

// Trails lead from the node on one of these cells to the node on the other.
pub spec fn Network.joins(self, a: Cell, b: Cell) -> Bool { walks_join(cells_of(@trails), a, b) }

pub spec fn cells_of(trails: [Trail]) -> [List<Cell>] { trails.map(trail => trail.cells) }

// Every step of its trails is a step of one of the other's, in one direction or the other.
pub spec fn Network.keeps_to_trails_of(self, other: Network) -> Bool {
  opaque

  every cells in cells_of(@trails) { keeps_to(cells, cells_of(other.trails)) }
}
