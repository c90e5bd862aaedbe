// Follows the skeleton from node to node. Here a trail is just its cells.
part of graph

// `arrivals` has the last step of each trail that's been followed, and `stretches` has all its
// cells.
data Walks {
  list: List<List<Cell>> = [],
  arrivals: Set<(Cell, Cell)> = Set(),
  stretches: ProofOnly<List<List<Cell>>> = proof_only([]),
}

// The cells of each trail, from one node's own cell to another's.
fn find_walks(skeleton: Skeleton, nodes: Nodes) -> List<List<Cell>> {
  proved require nodes.are_on(skeleton) and nodes.end_every_trail(skeleton)
  claim every cells in result { is_between_nodes(skeleton, nodes, cells) }
  claim every a: Cell, b: Cell {
    if skeleton.joins(a, b) and nodes.is_center(a) and nodes.is_center(b) {
      walks_join(result, a, b)
    }
  }

  claim never panics

  var walks = Walks {}
  for start, _ in nodes.by_cell {
    invariant every from: Cell, to: Cell {
      if nodes.by_cell.has(from) and not _rest.has(from) and skeleton.is_link(from, to) {
        walks.cover(from, to)
      }
    }

    if skeleton.has(start) { walks.add_all_from(skeleton, nodes, start) }
  }

  prove every a: Cell, b: Cell, region: Region {
    if skeleton.joins(a, b)
        and nodes.is_center(a)
        and nodes.is_center(b)
        and walks_never_leave(walks.list, region) {
      not region.splits(a, b)
    }
  } by {
    walks_keep_a_join(skeleton, nodes, walks, region, a, b)
  }

  walks.list
}

fn Walks.add_all_from(edit self, skeleton: Skeleton, nodes: Nodes, start: Cell) {
  proved require nodes.are_on(skeleton) and nodes.end_every_trail(skeleton)
  proved require @are_on(skeleton, nodes) and nodes.by_cell.has(start) and skeleton.has(start)
  claim @are_on(skeleton, nodes)
  claim @cover_all_of(old self)
  claim every next: Cell {
    if skeleton.is_link(start, next) { @cover(start, next) }
  }

  claim never panics

  links = skeleton.links(start)
  for at, next in links {
    invariant @are_on(skeleton, nodes) and @cover_all_of(old self)
    invariant every i in 0..at { @cover(start, links[i]) }

    if @arrivals.has((next, start)) { continue }  // It's been followed from its other end.
    @add(skeleton, nodes, start, next)
  }
}

fn Walks.add(edit self, skeleton: Skeleton, nodes: Nodes, start: Cell, next: Cell) {
  proved require nodes.are_on(skeleton) and nodes.end_every_trail(skeleton)
  proved require @are_on(skeleton, nodes)
    and nodes.by_cell.has(start)
    and skeleton.is_link(start, next)
  claim @are_on(skeleton, nodes)
  claim @cover_all_of(old self) and @cover(start, next)
  claim never panics

  cells = follow(skeleton, nodes, start, next)
  @stretches = proof_only(@stretches + [cells])
  end = cells[cells.size - 1]
  @arrivals.add((cells[cells.size - 2], end))

  from = nodes.center_of(start)
  to = nodes.center_of(end)
  is_inside_node = from == to and cells.all(cell => cell == from or from.neighbors().has(cell))
  if is_inside_node { return }
  spec stretch = cells
  walk = with_ends(from, cells, to)
  proof ends_reach_the_nodes(skeleton, nodes, stretch, walk)
  @list.push(walk)
}

fn with_ends(from: Cell, take cells: List<Cell>, to: Cell) -> List<Cell> {
  proved require cells.size > 0
  claim result == extended(from, old cells, to)

  if cells.first() != from { cells.insert(0, from) }
  if cells.last() != to { cells.push(to) }
  cells
}

// Follows a trail from its first step until it meets a node.
fn follow(skeleton: Skeleton, nodes: Nodes, start: Cell, next: Cell) -> List<Cell> {
  proved require nodes.end_every_trail(skeleton)
  proved require nodes.by_cell.has(start) and skeleton.is_link(start, next)
  claim is_stretch(skeleton, nodes, result) and result[0] == start and result[1] == next
  claim nodes.by_cell.has(result[result.size - 1])
  claim never panics
  claim terminates

  var cells: List<Cell> = [start, next], here = next
  while not nodes.by_cell.has(here) {
    // It never comes back to a cell, so it has to meet a node before the grid runs out.
    invariant is_stretch(skeleton, nodes, cells)
    invariant here == cells[cells.size - 1] and are_distinct(cells, cells.size - 1)
    invariant cells.size - 1 <= skeleton.ground.efforts.values.size by {
      stretch_fits_the_grid(skeleton, nodes, cells)
    }

    decreases skeleton.ground.efforts.values.size - (cells.size - 1)

    proof stretch_never_meets_itself(skeleton, nodes, cells)
    here = skeleton.link_after(cells[cells.size - 2], here)
    cells.push(here)
  }

  cells
}
