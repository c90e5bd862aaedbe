// The parks that several scripts use, and their checks on a graph.
import footworn { Area, Cell, Growth, Park, Rules, SoftGround, Surface, Trip, Walkers, grow }
import random
import ../../tests/helpers/survey { Survey }

pub fn check_graph(name: Str, park: Park, rules: Rules, growth: Growth) {
  broken = Survey(park, rules, growth).broken_rules()
  if not broken.is_empty() { panic("{name} breaks {broken}") }
}

// Grows a park until it settles, prints how long that took, and checks its graph.
pub fn timed(name: Str, park: Park, rules: Rules = Rules {}) -> Growth {
  start = Clock.monotonic()
  growth = grow(park, rules)
  took = Clock.monotonic() - start
  Console.print("{name}: {growth.rounds} rounds, {growth.network.trails.size} trails, {took}")
  if growth.outcome != :settled { panic("{name} didn't settle") }
  if growth.routes.any(route => route is :unreachable) { panic("{name} lost a trip") }
  check_graph(name, park, rules, growth)
  growth
}

// A large park's side is 200 cells, unless the script's argument gives another.
pub fn large_side() -> Int {
  if Env.args() is [arg] { arg.to_int() else panic("give a side, in cells") } else { 200 }
}

pub fn scattered(side: Int, count: Int) -> List<Cell> {
  var rng = random.new(1)
  List.filled_by(count, _ => Cell(rng.below(side), rng.below(side)))
}

pub fn campus(side: Int) -> Park {
  var trips = List<Trip>()
  for to in 0..10 {
    for from in 0..to { trips.push(Trip { from, to, walkers: 1 + from }) }
  }

  Park { width: side, height: side, destinations: scattered(side, 10), trips }
}

// Gives every cell an area of its own, with figures of its own.
pub fn patchwork(take park: Park, paved_percent: Int, seed: u64) -> Park {
  var rng = random.new(seed)
  for i in 0..park.width * park.height {
    surface: Surface = if rng.below(100) < paved_percent {
      :paving(20 + rng.below(80))
    } else {
      :soft(SoftGround { fresh_cost: 50 + rng.below(200), regrowth: 8 + rng.below(16) })
    }

    park.areas.push(Area { cells: [Cell(i % park.width, i / park.width)], surface })
  }

  park
}

// One corridor that winds through every other row. `height` has to be odd.
pub fn switchbacks(width: Int, height: Int, walkers: Walkers = 1) -> Park {
  var obstacles = List<Cell>()
  for y in 1..height by 2 {
    for x in 0..width - 1 {
      obstacles.push(Cell(if y % 4 == 1 { x } else { x + 1 }, y))
    }
  }

  destinations: List<Cell> = [Cell(0, 0), Cell(width - 1, height - 1)]
  Park { width, height, obstacles, destinations, trips: [Trip { from: 0, to: 1, walkers }] }
}
