// Checks the graphs of parks that have hundreds of loops, with and without their quiet trails.
import footworn { Grid, Park, Rules, Wear, grow }
import random
import ./helpers/scenes { campus, check_graph, patchwork }
import ../tests/helpers/survey { Survey }

// Random obstacles and wear, of a density that depends on the seed, leave hundreds of loops.
fn thicket(side: Int, seed: u64) -> Park {
  var rng = random.new(seed), park = campus(side), wear = Grid<Wear>.filled(side, side, 0)
  blocked_percent = rng.below(25)
  worn_percent = 20 + rng.below(80)
  for cell in wear.cells_where(_ => true) {
    if rng.below(100) < blocked_percent { park.obstacles.push(cell) }
    if rng.below(100) < worn_percent { wear.set(cell, 200 + rng.below(56)) }
  }

  Park { ..park, wear }
}

// The model takes time for each quiet trail, so this doesn't suit the largest parks.
fn check_quiet_graph(name: Str, park: Park, max_rounds: Int, min_walkers: Int) {
  rules = Rules { min_walkers }
  survey = Survey(park, rules, grow(park, rules, max_rounds))
  broken = survey.broken_quiet_rules(grow(park, max_rounds: max_rounds), min_walkers)
  if not broken.is_empty() { panic("{name} breaks {broken}, at {min_walkers} walkers") }
}

fn main() {
  for seed in 0..100 {
    park = thicket(20 + seed, u64(seed))
    check_graph("thicket {seed}", park, Rules {}, grow(park, max_rounds: 1 + seed % 6))
    if seed < 50 {
      patched = patchwork(park, 2 * seed, u64(100 + seed))
      check_graph("patched {seed}", patched, Rules {}, grow(patched, max_rounds: 1 + seed % 6))
    }
  }

  for seed in 0..40 {
    park = patchwork(thicket(20 + seed / 2, u64(seed)), 5 * (seed % 20), u64(200 + seed))
    check_quiet_graph("quiet {seed}", park, 1 + seed % 6, min_walkers: 1 + seed % 11)
  }
}
