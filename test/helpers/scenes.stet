// The parks that large.stet and tangled.stet both use, and their check on a graph.
import footworn { Area, Cell, Growth, Park, Rules, SoftGround, Surface, Trip }
import random
import ../../tests/helpers/survey { Survey }

pub fn check_graph(name: Str, park: Park, rules: Rules, growth: Growth) {
  broken = Survey(park, rules, growth).broken_rules()
  if not broken.is_empty() { panic("{name} breaks {broken}") }
}

pub fn scattered(side: Int, count: Int) -> List<Cell> {
  var rng = random.new(1)
  List.filled_by(count, _ => Cell(rng.below(side), rng.below(side)))
}

pub fn campus(side: Int) -> Park {
  var trips = List<Trip>()
  for to in 0..10 {
    for from in 0..to { trips.push(Trip { from, to, walkers: 1 + from }) }
  }

  Park { width: side, height: side, destinations: scattered(side, 10), trips }
}

// Gives every cell an area of its own, with figures of its own.
pub fn patchwork(take park: Park, paved_percent: Int, seed: u64) -> Park {
  var rng = random.new(seed)
  for i in 0..park.width * park.height {
    surface: Surface = if rng.below(100) < paved_percent {
      :paving(20 + rng.below(80))
    } else {
      :soft(SoftGround { fresh_cost: 50 + rng.below(200), regrowth: 8 + rng.below(16) })
    }

    park.areas.push(Area { cells: [Cell(i % park.width, i / park.width)], surface })
  }

  park
}
