// Grows parks that are far larger than the other tests', checks their graphs, and prints how long
// each one takes.
import footworn { Cell, Grid, Growth, Park, Rules, Trip, Wear, grow }
import ./helpers/scenes { campus, check_graph, patchwork, scattered, switchbacks }

fn timed(name: Str, park: Park, rules: Rules = Rules {}) -> Growth {
  start = Clock.monotonic()
  growth = grow(park, rules)
  took = Clock.monotonic() - start
  Console.print("{name}: {growth.rounds} rounds, {growth.network.trails.size} trails, {took}")
  if growth.outcome != :settled { panic("{name} didn't settle") }
  if growth.routes.any(route => route is :unreachable) { panic("{name} lost a trip") }
  check_graph(name, park, rules, growth)
  growth
}

// Each house sends a walker to each of the first three places.
fn village(side: Int, houses: Int) -> Park {
  trips = List.filled_by(houses * 3, i => Trip { from: 3 + i / 3, to: i % 3 })
  Park { width: side, height: side, destinations: scattered(side, 3 + houses), trips }
}

fn main() {
  side = if Env.args() is [arg] { arg.to_int() else panic("give a side, in cells") } else { 200 }
  _ = timed("campus", campus(side))
  _ = timed("village", village(side, 500))
  _ = timed("patchwork", patchwork(campus(side), 30, 1))
  odd = side / 2 * 2 + 1
  if timed("maze", switchbacks(odd, odd, walkers: 64)).network.trails.size != 1 {
    panic("a maze has one trail")
  }

  // All of this park has to be thinned.
  bare = Park { ..campus(side), wear: Grid<Wear>.filled(side, side, 255) }
  _ = timed("bare ground", bare, Rules { regrowth: 0 })

  // The most walkers and the dearest ground, on a long way.
  avenue = Park {
    width: 1_000_000,
    height: 1,
    destinations: [Cell(0, 0), Cell(999_999, 0)],
    trips: List.filled(3, Trip { from: 0, to: 1, walkers: (1 << 32) - 1 }),
  }

  dearest = Rules {
    max_wear: 65_535,
    wear_per_walker: 65_535,
    grass_cost: 10_000,
    mud_cost: 10_000,
  }

  _ = timed("avenue", avenue, dearest)
}
