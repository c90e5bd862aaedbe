// The rules for a graph whose quiet trails were left out, and a slow model of what's left of it.
part of survey

// `full` is the same park's result at a `min_walkers` of 0.
pub fn Survey.broken_quiet_rules(self, full: Growth, min_walkers: Int) -> List<Text> {
  @broken_common_rules(full.network) + failed([
    ("changes_only_the_graph", Growth { ..@growth, network: full.network } == full),
    ("keeps_node_numbers", @growth.network.destination_nodes == full.network.destination_nodes),
    ("has_right_steps", @has_right_steps(full.network, min_walkers)),
    ("has_nodes_in_order", @growth.network.nodes.map(node => Int(node.kind)).is_sorted()),
    ("is_tidy", @is_tidy()),
  ])
}

// No trail goes through a node, or steps out and back.
fn Survey.is_tidy(self) -> Bool {
  nodes = Set.of(@growth.network.nodes.map(node => node.cell))
  for trail in @growth.network.trails {
    cells = trail.cells
    for at in 1..cells.size - 1 {
      if nodes.has(cells[at]) or cells[at - 1] == cells[at + 1] { return false }
    }
  }

  true
}

// The model knows nothing of nodes. It takes the steps of the trails that stay, and rubs out those
// that lead to a dead end, or to no destination.
fn Survey.has_right_steps(self, full: Network, min_walkers: Int) -> Bool {
  var steps = steps_of(@staying_trails(full, min_walkers))
  loop {
    ways = ways_by(steps)
    reached = pieces_from(@park.destinations, cell => ways.get(cell) else [])
    count = steps.size
    steps.retain(((a, b)) => {
      [a, b].all(end => reached.has(end) and (ways[end].size > 1 or @park.destinations.has(end)))
    })

    if steps.size == count { return steps == steps_of(@growth.network.trails) }
  }
}

// The quiet ones go one at a time, from the quietest, unless that would part a walked trip's ends.
fn Survey.staying_trails(self, full: Network, min_walkers: Int) -> List<Trail> {
  var trails = full.trails
  quiet = full.trails.filter(trail => trail.walkers < min_walkers)
  for gone in quiet.reversed().sorted_by(trail => trail.walkers) {
    others = trails.filter(trail => trail.cells != gone.cells)
    if @are_walked_trips_joined_by(others) { trails = others }
  }

  trails
}

fn Survey.are_walked_trips_joined_by(self, trails: [Trail]) -> Bool {
  ends = trails.map(trail => (trail.cells[0], trail.cells[trail.cells.size - 1]))
  ways = ways_by(Set.of(ends))
  pieces = pieces_from(@park.destinations, cell => ways.get(cell) else [])
  for i, trip in @park.trips {
    is_joined = pieces[@park.destinations[trip.from]] == pieces[@park.destinations[trip.to]]
    if trip.walkers > 0 and @growth.routes[i] is :completed(_) and not is_joined { return false }
  }

  true
}

fn steps_of(trails: [Trail]) -> Set<(Cell, Cell)> {
  Set.of(trails.flat_map(trail => pairs(trail.cells).map(((a, b)) => (min(a, b), max(a, b)))))
}

fn ways_by(links: Set<(Cell, Cell)>) -> Map<Cell, List<Cell>> {
  var ways = Map<Cell, List<Cell>>()
  for (a, b) in links {
    ways.get_or_insert(a, []).push(b)
    ways.get_or_insert(b, []).push(a)
  }

  ways
}
