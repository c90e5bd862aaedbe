// Grows parks that are far larger than the other tests', checks their graphs, and prints how long
// each one takes. The two slowest have scripts of their own, so that none takes near a minute.
import footworn { Cell, Grid, Park, Rules, Trip, Wear }
import ./helpers/scenes { campus, large_side, switchbacks, timed }

fn main() {
  side = large_side()
  _ = timed("campus", campus(side))
  odd = side / 2 * 2 + 1
  if timed("maze", switchbacks(odd, odd, walkers: 64)).network.trails.size != 1 {
    panic("a maze has one trail")
  }

  // All of this park has to be thinned.
  bare = Park { ..campus(side), wear: Grid<Wear>.filled(side, side, 255) }
  _ = timed("bare ground", bare, Rules { regrowth: 0 })

  // The most walkers and the dearest ground, on a long way.
  avenue = Park {
    width: 1_000_000,
    height: 1,
    destinations: [Cell(0, 0), Cell(999_999, 0)],
    trips: List.filled(3, Trip { from: 0, to: 1, walkers: (1 << 32) - 1 }),
  }

  dearest = Rules {
    max_wear: 65_535,
    wear_per_walker: 65_535,
    grass_cost: 10_000,
    mud_cost: 10_000,
  }

  _ = timed("avenue", avenue, dearest)
}
