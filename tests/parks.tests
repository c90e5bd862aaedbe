// Turns generated values into small, crowded parks, and has helpers for parks that are written out.
import footworn { Area, Cell, Grid, Growth, Park, Rules, SoftGround, Surface, Trip, Walkers, Wear }
import random

// A whole park comes from one seed, since generated lists are mostly too short to fill one.
pub fn random_park(seed: u32, has_areas: Bool, min_side: Int = 1) -> (Park, Rules) {
  var rng = random.new(u64(seed))
  width = min_side + rng.below(10)
  height = min_side + rng.below(8)
  rules = Rules {
    max_wear: 1 + rng.below(12),
    wear_per_walker: 1 + rng.below(3),
    regrowth: rng.below(5),
    grass_cost: 1 + rng.below(8),
    path_cost: 1 + rng.below(2),
    mud_cost: if rng.below(3) == 0 { 1 + rng.below(20) } else { none },
  }

  var park = Park { width, height, destinations: [], trips: [] }
  for _ in 0..rng.below(1 + width * height / 3) {
    park.obstacles.push(Cell(rng.below(width), rng.below(height)))
  }

  for _ in 0..1 + rng.below(7) {
    park.destinations.push(Cell(rng.below(width), rng.below(height)))
  }

  places = park.destinations.size
  for _ in 0..rng.below(10) {
    park.trips.push(Trip { from: rng.below(places), to: rng.below(places), walkers: rng.below(5) })
  }

  if rng.below(2) == 0 {
    var wear = Grid<Wear>.filled(width, height, 0)
    for cell in wear.cells_where(_ => true) { wear.set(cell, rng.below(rules.max_wear + 1)) }
    park.wear = wear
  }

  if has_areas {
    park.areas = List.filled_by(1 + rng.below(6), _ => random_area(edit rng, width, height))
  }

  (park, rules)
}

// A rectangle, or some scattered cells.
fn random_area(edit rng: random.Rng, width: Int, height: Int) -> Area {
  var cells = List<Cell>()
  if rng.below(2) == 0 {
    for _ in 0..rng.below(width * height) { cells.push(Cell(rng.below(width), rng.below(height))) }
  } else {
    corner = Cell(rng.below(width), rng.below(height))
    columns = 1 + rng.below(width - corner.x)
    for i in 0..columns * (1 + rng.below(height - corner.y)) {
      cells.push(Cell(corner.x + i % columns, corner.y + i / columns))
    }
  }

  Area { cells, surface: random_surface(edit rng) }
}

fn random_surface(edit rng: random.Rng) -> Surface {
  if rng.below(2) == 0 { return :paving(1 + rng.below(8)) }
  :soft(SoftGround {
    wear_per_walker: 1 + rng.below(3),
    regrowth: rng.below(5),
    fresh_cost: 1 + rng.below(8),
    path_cost: 1 + rng.below(3),
    mud_cost: if rng.below(3) == 0 { 1 + rng.below(20) } else { none },
  })
}

// Adds up the trips between the same cells, and leaves out those with no walkers.
pub fn plain_form(park: Park) -> Park {
  var trips = List<Trip>()
  for trip in park.trips {
    if trips.find_where(other => ends(park, other) == ends(park, trip)) is some(at) {
      trips[at].walkers += trip.walkers
    } else if trip.walkers > 0 {
      trips.push(trip)
    }
  }

  Park { ..park, trips }
}

pub fn ends(park: Park, trip: Trip) -> List<Cell> {
  [park.destinations[trip.from], park.destinations[trip.to]].sorted()
}

pub fn is_open(park: Park, cell: Cell) -> Bool {
  0 <= cell.x < park.width and 0 <= cell.y < park.height and not park.obstacles.has(cell)
}

pub fn is_step(park: Park, a: Cell, b: Cell) -> Bool {
  max((a.x - b.x).abs(), (a.y - b.y).abs()) == 1
    and [a, b, Cell(a.x, b.y), Cell(b.x, a.y)].all(cell => is_open(park, cell))
}

pub fn row(y: Int, first: Int, last: Int) -> List<Cell> {
  List.filled_by(last - first + 1, i => Cell(first + i, y))
}

pub fn column(x: Int, first: Int, last: Int) -> List<Cell> {
  List.filled_by(last - first + 1, i => Cell(x, first + i))
}

pub fn paving(cells: List<Cell>, cost: Int) -> Area { Area { cells, surface: :paving(cost) } }

// Whether each trail is paved, with its walkers and its wear.
pub fn figures(growth: Growth) -> List<(Bool, Int, Wear)> {
  growth.network.trails.map(trail => (trail.is_paved, trail.walkers, trail.wear))
}

// An open park, whose trips name their ends by cell. Its destinations are in the order in which
// they're first named.
pub fn lawn(width: Int, height: Int, trips: [(Cell, Cell, Walkers)]) -> Park {
  destinations = Set.of(trips.flat_map(((from, to, _)) => [from, to])).keys()
  Park {
    width,
    height,
    destinations,
    trips: trips.map(((from, to, walkers)) => Trip {
      from: destinations.find(from) else never,
      to: destinations.find(to) else never,
      walkers,
    }),
  }
}

// Each trail's first cell, last cell and walkers.
pub fn spans(growth: Growth) -> List<(Cell, Cell, Int)> {
  growth.network.trails.map(trail => {
    (trail.cells[0], trail.cells[trail.cells.size - 1], trail.walkers)
  })
}
