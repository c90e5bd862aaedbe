// Checks the graph's rules on generated parks. Half of them start with random wear, which leaves
// far more tangled ground than walkers do.
import footworn { Cell, Growth, Park, Rules, Trail, grow }
import ./parks { is_open, is_step, random_park }

fn grown(seed: u32) -> (Park, Rules, Growth) {
  (park, rules) = random_park(seed, min_side: if seed % 3 == 0 { 1 } else { 9 })
  (park, rules, grow(park, rules, max_rounds: if seed % 2 == 0 { 1 } else { 20 }))
}

// Everything that can be reached from `start`.
fn reached<T: Key + Plain>(start: T, all: [T], is_link: fn(T, T) -> Bool) -> List<T> {
  var found: List<T> = [start], done = 0
  while done < found.size {
    here = found[done]
    for next in all {
      if is_link(here, next) { found.push_unique(next) }
    }

    done += 1
  }

  found
}

fn are_joined(growth: Growth, a: Int, b: Int) -> Bool {
  network = growth.network
  nodes = reached(
    network.destination_nodes[a],
    List.filled_by(network.nodes.size, i => i),
    (p, q) => {
      network.trails.any(
        trail => (trail.from, trail.to) == (p, q) or (trail.from, trail.to) == (q, p)
      )
    },
  )

  nodes.has(network.destination_nodes[b])
}

fn surviving_cells(park: Park, rules: Rules, growth: Growth) -> List<Cell> {
  growth.wear.cells_where(_ => true).filter(cell => {
    is_open(park, cell)
      and (growth.traffic.at(cell) > 0 or growth.wear.at(cell) * 2 >= rules.max_wear)
  })
}

test "the graph joins the ends of every trip that was walked" (seed: u32) {
  (park, _, growth) = grown(seed)
  for i, trip in park.trips {
    if growth.routes[i] is :unreachable {
      expect park.destinations[trip.from] == park.destinations[trip.to]
        or not are_joined(growth, trip.from, trip.to)
    } else if trip.walkers > 0 {
      expect are_joined(growth, trip.from, trip.to)
    }
  }
}

test "the graph joins just the destinations that surviving ground joins" (seed: u32) {
  (park, rules, growth) = grown(seed)
  surviving = surviving_cells(park, rules, growth)
  for a, start in park.destinations {
    cells = reached(start, surviving, (p, q) => surviving.has(p) and is_step(park, p, q))
    for b, end in park.destinations { expect are_joined(growth, a, b) == cells.has(end) }
  }
}

test "each destination has a node, and three or more trails meet at each junction" (seed: u32) {
  (park, _, growth) = grown(seed)
  network = growth.network
  expect network.destination_nodes.map(i => network.nodes[i].cell) == park.destinations
  expect Set.of(network.nodes.map(node => node.cell)).size == network.nodes.size
  for i, node in network.nodes {
    expect (node.kind is :destination) == park.destinations.has(node.cell)
    ends = network.trails.sum(trail => Int(trail.from == i) + Int(trail.to == i))
    if node.kind is :junction { expect ends >= 3 }
  }
}

// Whether a line touches a cell's square, even at a corner.
fn touches(a: Cell, b: Cell, cell: Cell) -> Bool {
  sides = [(-1, -1), (-1, 1), (1, -1), (1, 1)].map(((dx, dy)) => {
    (2 * (cell.x - a.x) + dx) * (b.y - a.y) - (2 * (cell.y - a.y) + dy) * (b.x - a.x)
  })

  min(a.x, b.x) <= cell.x <= max(a.x, b.x)
    and min(a.y, b.y) <= cell.y <= max(a.y, b.y)
    and sides.any(side => side <= 0)
    and sides.any(side => side >= 0)
}

fn is_near_a_line(trail: Trail, cell: Cell) -> Bool {
  for i in 1..trail.corners.size {
    a = trail.corners[i - 1]
    b = trail.corners[i]
    dx = F64(b.x - a.x)
    dy = F64(b.y - a.y)
    along =
      ((F64(cell.x - a.x) * dx + F64(cell.y - a.y) * dy) / (dx * dx + dy * dy)).clamp(0.0, 1.0)
    if (F64(a.x - cell.x) + along * dx).hypot(F64(a.y - cell.y) + along * dy) < 1.000001 {
      return true
    }
  }

  false
}

test "a trail is a walk on surviving ground, and its lines stay near it and off obstacles" (
  seed: u32,
) {
  (park, rules, growth) = grown(seed)
  surviving = surviving_cells(park, rules, growth)
  for trail in growth.network.trails {
    from = growth.network.nodes[trail.from].cell
    to = growth.network.nodes[trail.to].cell
    expect trail.cells.first() == from and trail.cells.last() == to
    expect trail.corners.first() == from and trail.corners.last() == to
    expect trail.cells.all(cell => surviving.has(cell) and is_near_a_line(trail, cell))
    for i in 1..trail.cells.size { expect is_step(park, trail.cells[i - 1], trail.cells[i]) }
    for i in 1..trail.corners.size {
      expect not park.obstacles.any(cell => touches(trail.corners[i - 1], trail.corners[i], cell))
    }
  }
}

test "no trail is listed twice" (seed: u32) {
  (_, _, growth) = grown(seed)
  trails = growth.network.trails
  for i, trail in trails {
    back = trail.cells.reversed()
    expect not trails[..i].any(other => other.cells == trail.cells or other.cells == back)
  }
}
