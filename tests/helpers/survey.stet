// The rules of the graph, as checks that share no code with the package and suit a park of any
// size.
import footworn { Cell, Grid, Growth, Network, Park, Rules, Trail }

part quiet_survey

pub type Survey {
  park: Park,
  pub readonly growth: Growth,
  obstacles: Set<Cell>,
  paved: Set<Cell>,
  surviving: Set<Cell>,

  // The diagonal steps that anyone took, in both directions.
  diagonals: Set<(Cell, Cell)>,
}

pub fn Survey.new(park: Park, rules: Rules, growth: Growth) -> Survey {
  obstacles = Set.of(park.obstacles)
  var is_paved = Map<Cell, Bool>()
  for area in park.areas {
    for cell in area.cells { is_paved[cell] = area.surface is :paving(_) }
  }

  paved = Set.of(is_paved.keys().filter(cell => is_paved[cell]))
  surviving = growth.wear.cells_where(_ => true).filter(cell => {
    not obstacles.has(cell)
      and (paved.has(cell)
        or growth.traffic.at(cell) > 0
        or growth.wear.at(cell) * 2 >= rules.max_wear)
  })

  var diagonals = Set<(Cell, Cell)>()
  for i, trip in park.trips {
    :completed(cells) = growth.routes[i] else continue
    for (a, b) in pairs(cells) {
      if trip.walkers > 0 and not are_side_by_side(a, b) { diagonals.extend([(a, b), (b, a)]) }
    }
  }

  Survey { park, growth, obstacles, paved, surviving: Set.of(surviving), diagonals }
}

// The names of the rules that a full graph breaks.
pub fn Survey.broken_rules(self) -> List<Text> {
  @broken_common_rules(@growth.network) + failed([
    ("joins_what_survives", @joins_what_survives()),
    ("keeps_every_way_around", @keeps_every_way_around()),
    ("follows_narrow_paths", @follows_narrow_paths()),
  ])
}

// These hold at any `min_walkers`. `full` is the graph with no trail left out.
fn Survey.broken_common_rules(self, full: Network) -> List<Text> {
  failed([
    ("joins_walked_trips", @joins_walked_trips()),
    ("has_medians", @has_medians(full)),
    ("counts_its_followers", @counts_its_followers()),
    ("has_right_nodes", @has_right_nodes()),
    ("has_right_trails", @has_right_trails()),
    ("has_corners_in_order", @has_corners_in_order()),
    ("lists_trails_once", @lists_trails_once()),
    ("keeps_paving_apart", @keeps_paving_apart()),
    ("has_right_kerbs", @has_right_kerbs()),
  ])
}

fn failed(checks: [(Str, Bool)]) -> List<Text> {
  checks.filter(((_, holds)) => not holds).map(((name, _)) => "{name}")
}

pub fn Survey.joins_walked_trips(self) -> Bool {
  pieces = @destination_pieces()
  for i, trip in @park.trips {
    are_joined = pieces[trip.from] == pieces[trip.to]
    if @growth.routes[i] is :unreachable {
      if are_joined and @park.destinations[trip.from] != @park.destinations[trip.to] {
        return false
      }
    } else if trip.walkers > 0 and not are_joined {
      return false
    }
  }

  true
}

pub fn Survey.joins_what_survives(self) -> Bool {
  patches = @patches()
  @destination_pieces() == @park.destinations.map(cell => patches[cell])
}

// The trails divide the grass and the obstacles into the same fields as the paths do. So if walkers
// pass on both sides of a pond, so do trails, however wide the paths are.
pub fn Survey.keeps_every_way_around(self) -> Bool {
  paths = Set.of(@patches().keys()).intersection(@surviving)
  trail_cells = @trail_cells()
  steps = Set.of(@growth.network.trails.flat_map(trail => pairs(trail.cells)))
  grass = @growth.wear.cells_where(_ => true).filter(cell => not paths.has(cell)) + [Cell(-1, -1)]
  by_paths = @fields(grass, paths, (a, b) => paths.has(a) and paths.has(b) and @is_path(a, b))
  by_trails = @fields(grass, trail_cells, (a, b) => steps.has((a, b)) or steps.has((b, a)))
  grass.all(cell => by_paths[cell] == by_trails[cell])
}

// Where a walked path is one cell wide, there's no choice of where its trail goes. But a node takes
// in the forks around it, and the corners that lie between.
pub fn Survey.follows_narrow_paths(self) -> Bool {
  var covered = @trail_cells()
  for trail in @growth.network.trails {
    cells = trail.cells
    for (node, next) in [(cells[0], cells[1]), (cells[cells.size - 1], cells[cells.size - 2])] {
      covered.extend([Cell(node.x, next.y), Cell(next.x, node.y)])
    }
  }

  for i, trip in @park.trips {
    :completed(cells) = @growth.routes[i] else continue
    for at in 1..cells.size - 1 {
      is_narrow = not @is_wide(cells[at - 1], cells[at], cells[at + 1])
      if trip.walkers > 0 and is_narrow and not covered.has(cells[at]) { return false }
    }
  }

  true
}

// A route's path is wide at a cell that's in a square of four, or that only sidesteps another.
fn Survey.is_wide(self, previous: Cell, cell: Cell, next: Cell) -> Bool {
  around(cell).any(other => {
    [other, Cell(cell.x, other.y), Cell(other.x, cell.y)].all(near => @surviving.has(near))
      and (not are_side_by_side(cell, other)
        or (are_side_by_side(previous, other) and are_side_by_side(next, other)))
  })
}

// A trail's figures come from the cells between its nodes, or else from the lower of its ends. An
// unpaved trail takes no wear from a paved end. `full` is the graph with no trail left out.
pub fn Survey.has_medians(self, full: Network) -> Bool {
  counts = @counts_on(full)
  @growth.network.trails.all(trail => {
    ends = [trail.from, trail.to].map(node => @growth.network.nodes[node].cell)
    between = trail.cells.filter(cell => not ends.has(cell))
    if between.is_empty() {
      worn_ends = ends.filter(cell => trail.is_paved or not @paved.has(cell))
      return worn_ends.map(cell => @growth.wear.at(cell)).min() == trail.wear
        and ends.map(cell => counts.at(cell)).min() == trail.walkers
    }

    is_median(trail.wear, between.map(cell => Int(@growth.wear.at(cell))))
      and is_median(trail.walkers, between.map(cell => counts.at(cell)))
  })
}

// Each walker counts once on each cell that they tread, or at which they cut a corner of the graph.
fn Survey.counts_on(self, full: Network) -> Grid<Int> {
  steps = steps_of(full.trails)
  var counts = Grid.filled(@park.width, @park.height, 0)
  for i, trip in @park.trips {
    :completed(cells) = @growth.routes[i] else continue
    var passed = Set.of(cells)
    for (a, b) in pairs(cells) {
      if are_side_by_side(a, b) { continue }
      for corner in [Cell(a.x, b.y), Cell(b.x, a.y)] {
        if [a, b].all(end => steps.has((min(end, corner), max(end, corner)))) { passed.add(corner) }
      }
    }

    for cell in passed { counts.set(cell, counts.at(cell) + trip.walkers) }
  }

  counts
}

// A trail never reports fewer walkers than follow it from end to end, in either direction.
pub fn Survey.counts_its_followers(self) -> Bool {
  trails = @growth.network.trails
  var starting_on = Map<Cell, List<Int>>(), uncounted = trails.map(trail => trail.walkers)
  for at, trail in trails { starting_on.get_or_insert(trail.cells[0], []).push(at) }
  for i, trip in @park.trips {
    :completed(there) = @growth.routes[i] else continue
    for route in [there, there.reversed()] {
      for step, cell in route {
        for at in starting_on.get(cell) else [] {
          if follows(route[step..], trails[at].cells) { uncounted[at] -= trip.walkers }
        }
      }
    }
  }

  uncounted.all(walkers => walkers >= 0)
}

// Whether a route that starts where a trail does keeps to it until its end. It may cut corners.
fn follows(route: [Cell], trail: [Cell]) -> Bool {
  var at = 0
  for cell in route[1..] {
    is_cut = trail.get(at + 2) == cell
      and [trail[at], cell].all(end => are_side_by_side(end, trail[at + 1]))
    at += if is_cut { 2 } else { 1 }
    if trail[at] != cell { return false }
    if at == trail.size - 1 { return true }
  }

  false
}

// Each destination has a node, and trails leave each junction by three or more different steps.
pub fn Survey.has_right_nodes(self) -> Bool {
  network = @growth.network
  var ways_out = network.nodes.map(_ => List<Cell>())
  for trail in network.trails {
    ways_out[trail.from].push_unique(trail.cells[1])
    ways_out[trail.to].push_unique(trail.cells[trail.cells.size - 2])
  }

  for i, node in network.nodes {
    if node.kind is :junction and ways_out[i].size < 3 { return false }
    if (node.kind is :destination) != @park.destinations.has(node.cell) { return false }
  }

  network.destination_nodes.map(i => network.nodes[i].cell) == @park.destinations
    and Set.of(network.nodes.map(node => node.cell)).size == network.nodes.size
}

// A trail is a walk on surviving ground, and its lines stay near it and off obstacles.
pub fn Survey.has_right_trails(self) -> Bool {
  @growth.network.trails.all(trail => {
    from = @growth.network.nodes[trail.from].cell
    to = @growth.network.nodes[trail.to].cell
    trail.cells.first() == from
      and trail.cells.last() == to
      and trail.corners.first() == from
      and trail.corners.last() == to
      and trail.cells.all(cell => @surviving.has(cell) and is_near_a_line(trail, cell))
      and pairs(trail.cells).all(((a, b)) => @is_path(a, b))
      and pairs(trail.corners).all(((a, b)) => not @park.obstacles.any(cell => touches(a, b, cell)))
  })
}

pub fn Survey.has_corners_in_order(self) -> Bool {
  @growth.network.trails.all(trail => {
    var passed = 0
    for cell in trail.cells {
      if trail.corners.get(passed) == cell { passed += 1 }
    }

    passed == trail.corners.size
  })
}

pub fn Survey.lists_trails_once(self) -> Bool {
  var seen = Set<List<Cell>>()
  for trail in @growth.network.trails {
    if seen.has(trail.cells) or seen.has(trail.cells.reversed()) { return false }
    seen.add(trail.cells)
  }

  true
}

pub fn Survey.keeps_paving_apart(self) -> Bool {
  @growth.network.trails.all(trail => {
    between = trail.cells[1..trail.cells.size - 1]
    trail.is_paved == trail.cells.all(cell => @paved.has(cell))
      and (trail.is_paved or not between.any(cell => @paved.has(cell)))
  })
}

// A kerb is paved, and trails leave it by two or more steps, one of which is off the paving. No
// trail goes through one.
pub fn Survey.has_right_kerbs(self) -> Bool {
  var ways_out = Map<Cell, Set<Cell>>()
  for node in @growth.network.nodes {
    if node.kind is :kerb { ways_out[node.cell] = Set() }
  }

  for trail in @growth.network.trails {
    if trail.cells[1..trail.cells.size - 1].any(cell => ways_out.has(cell)) { return false }
    for cells in [trail.cells, trail.cells.reversed()] {
      if edit ways_out.get(cells[0]) is some(ways) { ways.add(cells[1]) }
    }
  }

  ways_out.all((kerb, ways) => {
    @paved.has(kerb) and ways.size >= 2 and ways.any(next => not @paved.has(next))
  })
}

// For each destination, the first one that trails join it to.
fn Survey.destination_pieces(self) -> List<Int> {
  network = @growth.network
  var links = network.nodes.map(_ => List<Int>())
  for trail in network.trails {
    links[trail.from].push(trail.to)
    links[trail.to].push(trail.from)
  }

  pieces = pieces_from(network.destination_nodes, node => links[node])
  network.destination_nodes.map(node => pieces[node])
}

// For each cell that surviving ground joins to a destination, the first such destination.
fn Survey.patches(self) -> Map<Cell, Int> {
  pieces_from(@park.destinations, cell => { around(cell).filter(next => @is_path(cell, next)) })
}

fn Survey.trail_cells(self) -> Set<Cell> {
  Set.of(@growth.network.trails.flat_map(trail => trail.cells))
}

// The pieces that a fence cuts the park into, along with a margin of one cell all around it.
// `is_rail` says whether the fence runs between two cells that meet at a corner.
fn Survey.fields(
  self,
  starts: [Cell],
  fence: Set<Cell>,
  is_rail: fn(Cell, Cell) -> Bool,
) -> Map<Cell, Int> {
  pieces_from(starts, cell => around(cell).filter(next => {
    -1 <= next.x <= @park.width
      and -1 <= next.y <= @park.height
      and not fence.has(next)
      and not is_rail(Cell(cell.x, next.y), Cell(next.x, cell.y))
  }))
}

// A step on surviving ground. Two walked cells that only touch at a corner need someone to take it.
fn Survey.is_path(self, a: Cell, b: Cell) -> Bool {
  @surviving.has(a)
    and @surviving.has(b)
    and @is_step(a, b)
    and (@surviving.has(Cell(a.x, b.y))
      or @surviving.has(Cell(b.x, a.y))
      or [a, b].any(cell => @growth.traffic.at(cell) == 0)
      or @diagonals.has((a, b)))
}

fn Survey.is_step(self, a: Cell, b: Cell) -> Bool {
  max((a.x - b.x).abs(), (a.y - b.y).abs()) == 1
    and [a, b, Cell(a.x, b.y), Cell(b.x, a.y)].all(
      cell => @park.has(cell) and not @obstacles.has(cell)
    )
}

// Everything that can be reached from the starts, with the position of the first that reaches it.
fn pieces_from<T: Key + Plain>(starts: [T], links: fn(T) -> List<T>) -> Map<T, Int> {
  var pieces = Map<T, Int>()
  for at, start in starts {
    var pending: List<T> = [start]
    while pending.pop() is some(here) {
      if pieces.has(here) { continue }
      pieces[here] = at
      pending.append(links(here))
    }
  }

  pieces
}

fn around(cell: Cell) -> List<Cell> {
  [0, 1, 2, 3, 5, 6, 7, 8].map(i => Cell(cell.x + i % 3 - 1, cell.y + i / 3 - 1))
}

fn are_side_by_side(a: Cell, b: Cell) -> Bool { (a.x - b.x).abs() + (a.y - b.y).abs() <= 1 }

fn pairs(cells: [Cell]) -> List<(Cell, Cell)> {
  List.filled_by(cells.size - 1, i => (cells[i], cells[i + 1]))
}

fn is_median(middle: Int, values: [Int]) -> Bool {
  2 * values.count(value => value < middle)
    < values.size
    <= 2 * values.count(value => value <= middle)
}

// Whether a line touches a cell's square, even at a corner.
fn touches(a: Cell, b: Cell, cell: Cell) -> Bool {
  if not min(a.x, b.x) <= cell.x <= max(a.x, b.x) { return false }
  if not min(a.y, b.y) <= cell.y <= max(a.y, b.y) { return false }
  sides = [(-1, -1), (-1, 1), (1, -1), (1, 1)].map(((dx, dy)) => {
    (2 * (cell.x - a.x) + dx) * (b.y - a.y) - (2 * (cell.y - a.y) + dy) * (b.x - a.x)
  })

  sides.any(side => side <= 0) and sides.any(side => side >= 0)
}

fn is_near_a_line(trail: Trail, cell: Cell) -> Bool {
  for i in 1..trail.corners.size {
    a = trail.corners[i - 1]
    b = trail.corners[i]
    dx = F64(b.x - a.x)
    dy = F64(b.y - a.y)
    along =
      ((F64(cell.x - a.x) * dx + F64(cell.y - a.y) * dy) / (dx * dx + dy * dy)).clamp(0.0, 1.0)
    if (F64(a.x - cell.x) + along * dx).hypot(F64(a.y - cell.y) + along * dy) < 1.000001 {
      return true
    }
  }

  false
}
