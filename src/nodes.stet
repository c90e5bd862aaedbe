// Puts a node on each destination, and wherever the skeleton forks.
part of graph

// `by_cell` also has the forks that were merged into a node beside them.
data Nodes { list: List<Node> = [], by_cell: Map<Cell, Int> = Map() }

// One crossing often forks at several cells side by side, and those become one node: a destination
// if there's one among them, and otherwise the busiest.
fn find_nodes(skeleton: Skeleton, traffic: Grid<Int>, destinations: [Cell]) -> Nodes {
  proved require every cell: Cell {
    if skeleton.has(cell) { traffic.has(cell) }
  }

  proved require every cell: Cell {
    if skeleton.is_dead_end(cell) { destinations.has(cell) }
  }

  proved require every walkers in traffic.values { walkers >= 0 }
  claim never panics
  claim result.are_on(skeleton) and result.end_every_trail(skeleton)
  claim every cell in destinations { result.is_center(cell) }

  var nodes = Nodes {}
  for at, cell in destinations {
    invariant nodes.are_on(skeleton) and every added, _ in nodes.by_cell { nodes.is_center(added) }
    invariant every i in 0..at { nodes.by_cell.has(destinations[i]) }

    _ = nodes.add(Node { cell, kind: :destination })
  }

  for cell in destinations {
    invariant nodes.are_on(skeleton) and every place in destinations { nodes.is_center(place) }

    if skeleton.has(cell) { nodes.merge_forks_into(skeleton, cell) }
  }

  busiest_first = skeleton.forks().sorted_by(cell => -traffic.at(cell))
  for at, cell in busiest_first {
    invariant nodes.are_on(skeleton) and every place in destinations { nodes.is_center(place) }
    invariant every i in 0..at { nodes.by_cell.has(busiest_first[i]) }

    if nodes.add(Node { cell, kind: :junction }) { nodes.merge_forks_into(skeleton, cell) }
  }

  nodes
}

// Returns false if the node's cell already belongs to one.
fn Nodes.add(edit self, node: Node) -> Bool {
  if @by_cell.has(node.cell) { return false }
  @by_cell[node.cell] = @list.size
  @list.push(node)
  true
}

fn Nodes.merge_forks_into(edit self, skeleton: Skeleton, center: Cell) {
  proved require skeleton.has(center) and @are_on(skeleton) and @is_center(center)
  claim @are_on(skeleton) and @include(old self)

  for cell in skeleton.around(center) {
    invariant @are_on(skeleton) and @include(old self)

    if skeleton.is_fork(cell) and not @by_cell.has(cell) { @by_cell[cell] = @by_cell[center] }
  }
}

fn Nodes.center_of(self, cell: Cell) -> Cell { @list[@by_cell[cell]].cell }
