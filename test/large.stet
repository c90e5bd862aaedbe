// Grows parks that are far larger than the other tests', checks their graphs, and prints how long
// each one takes.
import footworn { Area, Cell, Grid, Growth, Park, Rules, SoftGround, Surface, Trip, Wear, grow }
import random
import ./survey { Survey }

fn timed(name: Str, park: Park, rules: Rules = Rules {}) -> Growth {
  start = Clock.monotonic()
  growth = grow(park, rules)
  took = Clock.monotonic() - start
  Console.print("{name}: {growth.rounds} rounds, {growth.network.trails.size} trails, {took}")
  if growth.outcome != :settled { panic("{name} didn't settle") }
  if growth.routes.any(route => route is :unreachable) { panic("{name} lost a trip") }
  check_graph(name, park, rules, growth)
  growth
}

fn check_graph(name: Str, park: Park, rules: Rules, growth: Growth) {
  broken = Survey(park, rules, growth).broken_rules()
  if not broken.is_empty() { panic("{name} breaks {broken}") }
}

// The model takes time for each quiet trail, so this doesn't suit the largest parks.
fn check_quiet_graph(name: Str, park: Park, max_rounds: Int, min_walkers: Int) {
  rules = Rules { min_walkers }
  survey = Survey(park, rules, grow(park, rules, max_rounds))
  broken = survey.broken_quiet_rules(grow(park, max_rounds: max_rounds), min_walkers)
  if not broken.is_empty() { panic("{name} breaks {broken}, at {min_walkers} walkers") }
}

fn scattered(side: Int, count: Int) -> List<Cell> {
  var rng = random.new(1)
  List.filled_by(count, _ => Cell(rng.below(side), rng.below(side)))
}

fn campus(side: Int) -> Park {
  var trips = List<Trip>()
  for to in 0..10 {
    for from in 0..to { trips.push(Trip { from, to, walkers: 1 + from }) }
  }

  Park { width: side, height: side, destinations: scattered(side, 10), trips }
}

// Each house sends a walker to each of the first three places.
fn village(side: Int, houses: Int) -> Park {
  trips = List.filled_by(houses * 3, i => Trip { from: 3 + i / 3, to: i % 3 })
  Park { width: side, height: side, destinations: scattered(side, 3 + houses), trips }
}

// One corridor that winds through every other row. `side` has to be odd.
fn maze(side: Int) -> Park {
  var obstacles = List<Cell>()
  for y in 1..side by 2 {
    for x in 0..side - 1 {
      obstacles.push(Cell(if y % 4 == 1 { x } else { x + 1 }, y))
    }
  }

  destinations: List<Cell> = [Cell(0, 0), Cell(side - 1, side - 1)]
  Park {
    width: side,
    height: side,
    obstacles,
    destinations,
    trips: [Trip { from: 0, to: 1, walkers: 64 }],
  }
}

// Random obstacles and wear, of a density that depends on the seed, leave hundreds of loops.
fn thicket(side: Int, seed: u64) -> Park {
  var rng = random.new(seed), park = campus(side), wear = Grid<Wear>.filled(side, side, 0)
  blocked_percent = rng.below(25)
  worn_percent = 20 + rng.below(80)
  for cell in wear.cells_where(_ => true) {
    if rng.below(100) < blocked_percent { park.obstacles.push(cell) }
    if rng.below(100) < worn_percent { wear.set(cell, 200 + rng.below(56)) }
  }

  Park { ..park, wear }
}

// Gives every cell an area of its own, with figures of its own.
fn patchwork(take park: Park, paved_percent: Int, seed: u64) -> Park {
  var rng = random.new(seed)
  for i in 0..park.width * park.height {
    surface: Surface = if rng.below(100) < paved_percent {
      :paving(20 + rng.below(80))
    } else {
      :soft(SoftGround { fresh_cost: 50 + rng.below(200), regrowth: 8 + rng.below(16) })
    }

    park.areas.push(Area { cells: [Cell(i % park.width, i / park.width)], surface })
  }

  park
}

fn main() {
  side = if Env.args() is [arg] { arg.to_int() else panic("give a side, in cells") } else { 200 }
  _ = timed("campus", campus(side))
  _ = timed("village", village(side, 500))
  _ = timed("patchwork", patchwork(campus(side), 30, 1))
  if timed("maze", maze(side / 2 * 2 + 1)).network.trails.size != 1 {
    panic("a maze has one trail")
  }

  // All of this park has to be thinned.
  bare = Park { ..campus(side), wear: Grid<Wear>.filled(side, side, 255) }
  _ = timed("bare ground", bare, Rules { regrowth: 0 })

  // The most walkers and the dearest ground, on a long way.
  avenue = Park {
    width: 1_000_000,
    height: 1,
    destinations: [Cell(0, 0), Cell(999_999, 0)],
    trips: List.filled(3, Trip { from: 0, to: 1, walkers: (1 << 32) - 1 }),
  }

  dearest = Rules {
    max_wear: 65_535,
    wear_per_walker: 65_535,
    grass_cost: 10_000,
    mud_cost: 10_000,
  }

  _ = timed("avenue", avenue, dearest)

  for seed in 0..100 {
    park = thicket(20 + seed, u64(seed))
    check_graph("thicket {seed}", park, Rules {}, grow(park, max_rounds: 1 + seed % 6))
    if seed < 50 {
      patched = patchwork(park, 2 * seed, u64(100 + seed))
      check_graph("patched {seed}", patched, Rules {}, grow(patched, max_rounds: 1 + seed % 6))
    }
  }

  for seed in 0..40 {
    park = patchwork(thicket(20 + seed / 2, u64(seed)), 5 * (seed % 20), u64(200 + seed))
    check_quiet_graph("quiet {seed}", park, 1 + seed % 6, min_walkers: 1 + seed % 11)
  }
}
