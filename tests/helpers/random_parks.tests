// Helpers that turn a seed into a small, crowded park, survey it or put it in its plain form.
import footworn { Area, Cell, Grid, Park, Rules, SoftGround, Surface, Trip, Walkers, Wear, grow }
import random
import ./survey { Survey }

// A whole park comes from one seed, since generated lists are mostly too short to fill one.
pub fn random_park(seed: u32, has_areas: Bool, min_side: Int = 1) -> (Park, Rules) {
  var rng = random.new(u64(seed))
  width = min_side + rng.below(10)
  height = min_side + rng.below(8)
  rules = Rules {
    max_wear: 1 + rng.below(12),
    wear_per_walker: 1 + rng.below(3),
    regrowth: rng.below(5),
    grass_cost: 1 + rng.below(8),
    path_cost: 1 + rng.below(2),
    mud_cost: if rng.below(3) == 0 { 1 + rng.below(20) } else { none },
  }

  var park = Park { width, height, destinations: [], trips: [] }
  for _ in 0..rng.below(1 + width * height / 3) {
    park.obstacles.push(Cell(rng.below(width), rng.below(height)))
  }

  for _ in 0..1 + rng.below(7) {
    park.destinations.push(Cell(rng.below(width), rng.below(height)))
  }

  places = park.destinations.size
  for _ in 0..rng.below(10) {
    park.trips.push(Trip { from: rng.below(places), to: rng.below(places), walkers: rng.below(5) })
  }

  if rng.below(2) == 0 {
    var wear = Grid<Wear>.filled(width, height, 0)
    for cell in wear.cells_where(_ => true) { wear.set(cell, rng.below(rules.max_wear + 1)) }
    park.wear = wear
  }

  if has_areas {
    park.areas = List.filled_by(1 + rng.below(6), _ => random_area(edit rng, width, height))
  }

  (park, rules)
}

// A rectangle, or some scattered cells.
fn random_area(edit rng: random.Rng, width: Int, height: Int) -> Area {
  var cells = List<Cell>()
  if rng.below(2) == 0 {
    for _ in 0..rng.below(width * height) { cells.push(Cell(rng.below(width), rng.below(height))) }
  } else {
    corner = Cell(rng.below(width), rng.below(height))
    columns = 1 + rng.below(width - corner.x)
    for i in 0..columns * (1 + rng.below(height - corner.y)) {
      cells.push(Cell(corner.x + i % columns, corner.y + i / columns))
    }
  }

  Area { cells, surface: random_surface(edit rng) }
}

fn random_surface(edit rng: random.Rng) -> Surface {
  if rng.below(2) == 0 { return :paving(1 + rng.below(8)) }
  :soft(SoftGround {
    wear_per_walker: 1 + rng.below(3),
    regrowth: rng.below(5),
    fresh_cost: 1 + rng.below(8),
    path_cost: 1 + rng.below(3),
    mud_cost: if rng.below(3) == 0 { 1 + rng.below(20) } else { none },
  })
}

// Grows a seed's park, for the checks on its graph. Most are large enough to have junctions.
pub fn surveyed(seed: u32, has_areas: Bool, min_walkers: Walkers = 0) -> Survey {
  (park, drawn) = random_park(seed, has_areas, min_side: if seed % 3 == 0 { 1 } else { 9 })
  rules = Rules { ..drawn, min_walkers }
  Survey(park, rules, grow(park, rules, max_rounds: if seed % 2 == 0 { 1 } else { 20 }))
}

// Adds up the trips between the same cells, and leaves out those with no walkers.
pub fn plain_form(park: Park) -> Park {
  var trips = List<Trip>()
  for trip in park.trips {
    if trips.find_where(other => ends(park, other) == ends(park, trip)) is some(at) {
      trips[at].walkers += trip.walkers
    } else if trip.walkers > 0 {
      trips.push(trip)
    }
  }

  Park { ..park, trips }
}

pub fn ends(park: Park, trip: Trip) -> List<Cell> {
  [park.destinations[trip.from], park.destinations[trip.to]].sorted()
}
