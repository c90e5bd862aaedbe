// Checks that a call's time keeps in step with what it's asked to do. Each check compares calls
// with each other, so that the machine's own speed doesn't matter.
import footworn { Area, Cell, Park, Rules, SoftGround, Trip, Walkers, grow }
import random
import unix
import ./helpers/scenes { switchbacks }

// Unlike the clock, this stands still while other programs have the processor.
fn cpu_time() -> Duration { 1us * (unix.Process.read_clock(:thread) / 1_000) }

// The least of three tries, since noise only ever adds time.
fn time_of(park: Park, max_rounds: Int = 1, rules: Rules = Rules {}) -> Duration {
  times = List.filled_by(3, _ => {
    start = cpu_time()
    _ = grow(park, rules, max_rounds)
    cpu_time() - start
  })

  times.min() else never
}

// Prints the comparison, and returns whether it passed. The margin is for noise.
fn keeps_up(name: Str, took: Duration, fair: Duration) -> Bool {
  is_ok = took <= fair * 4
  Console.print("{if is_ok { "ok" } else { "TOO SLOW" }}: {name} took {took}, and {fair} is fair")
  is_ok
}

// Houses in rows, each of which sends a walker three cells along.
fn next_door(houses: Int) -> Park {
  Park {
    width: 1_000,
    height: 1_000,
    destinations: List.filled_by(2 * houses, i => Cell(i % 300 * 3, i / 300 * 3)),
    trips: List.filled_by(houses, i => Trip { from: 2 * i, to: 2 * i + 1 }),
  }
}

// What lies between the two ends of a trip.
type Barrier = nothing | river | fence

// Short trips among some trees, all in the first 105 rows and columns of a park.
fn hamlet(side: Int, barrier: Barrier, trip_count: Int, seed: u64) -> Park {
  var rng = random.new(seed), park = Park { width: side, height: side, destinations: [], trips: [] }
  for _ in 0..rng.below(500) { park.obstacles.push(Cell(rng.below(100), rng.below(100))) }
  if barrier is :river {
    park.obstacles.extend(List.filled_by(side, y => Cell(50, y)))
  }

  for i in 0..trip_count {
    from = match barrier {
      :nothing => Cell(rng.below(100), rng.below(100))
      :river => Cell(49, rng.below(100))
      :fence => Cell(1 + 5 * rng.below(20), 1 + 5 * rng.below(20))
    }

    if barrier is :fence {
      for step in [-1, 1] {
        park.obstacles.extend([Cell(from.x + step, from.y), Cell(from.x, from.y + step)])
      }
    }

    park.destinations.extend([from, Cell(from.x + 2 + rng.below(2), from.y + rng.below(4))])
    park.trips.push(Trip { from: 2 * i, to: 2 * i + 1, walkers: rng.below(4) })
  }

  park
}

// Lawn that nobody goes near costs no more with many trips than it does with a few.
fn lawn_is_paid_for_once(side: Int, barrier: Barrier, trip_count: Int, seed: u64) -> Bool {
  took = time_of(hamlet(side, barrier, trip_count, seed))
  lawn = time_of(hamlet(side, barrier, 5, seed))
  trips = time_of(hamlet(105, barrier, trip_count, seed))
  keeps_up("hamlet {seed}, with {barrier} in the way,", took, lawn + trips)
}

// Houses each list two trips to a well, and have one walker who goes next door. So if the trips to
// the well are empty, a house is busier than it is.
fn well_and_houses(houses: Int, there: Walkers, back: Walkers) -> Park {
  var park = Park { width: 500, height: 500, destinations: [Cell(0, 0)], trips: [] }
  for i in 0..houses {
    house = park.destinations.size
    cell = Cell(498 - i % 50 * 2, 499 - i / 50)
    park.destinations.extend([cell, Cell(cell.x + 1, cell.y)])
    park.trips.push(Trip { from: house, to: 0, walkers: there })
    park.trips.push(Trip { from: 0, to: house, walkers: back })
    park.trips.push(Trip { from: house, to: house + 1 })
  }

  park
}

// Trips to one place share a search, whether they have walkers or not.
fn one_place_is_searched_once(there: Walkers, back: Walkers) -> Bool {
  took = time_of(well_and_houses(1_000, there, back))
  fair = time_of(well_and_houses(2, 1, 1)) * 2
  keeps_up("2,000 trips to a well, of {there} and {back} walkers,", took, fair)
}

// A narrow strip with a trip from end to end, past walls that stick out from alternate sides. They
// follow a short pattern, which repeats.
fn slalom(length: Int, seed: u64) -> Park {
  var rng = random.new(seed), obstacles = List<Cell>()
  height = 2 + rng.below(6)
  spacing = 2 + rng.below(3)
  walls = List.filled_by(1 + rng.below(4), _ => height - 1 - rng.below(height / 2))
  for at in 1..length / spacing - 1 {
    for y in 0..walls[at % walls.size] {
      obstacles.push(Cell(at * spacing, if at % 2 == 0 { y } else { height - 1 - y }))
    }
  }

  destinations: List<Cell> = [Cell(0, rng.below(height)), Cell(length - 1, rng.below(height))]
  Park { width: length, height, obstacles, destinations, trips: [Trip { from: 0, to: 1 }] }
}

// However a trail winds, one that's 16 times as long takes about 16 times as long.
fn time_follows_length(seed: u64) -> Bool {
  keeps_up("slalom {seed}", time_of(slalom(32_000, seed)), time_of(slalom(2_000, seed)) * 16)
}

// One walker takes over 60 rounds to wear a path bare, so both parks run for that long.
fn areas_dont_slow_the_rounds() -> Bool {
  lawn = Park { ..next_door(1), width: 500, height: 500 }
  var rng = random.new(1)
  var areas = List.filled_by(500 * 500, i => {
    soft = SoftGround { fresh_cost: 100 + i % 500, regrowth: i / 500 }
    Area { cells: [Cell(i % 500, i / 500)], surface: :soft(soft) }
  })

  rng.shuffle(edit areas)
  keeps_up("an area for each cell", time_of(Park { ..lawn, areas }, 60), time_of(lawn, 60))
}

// One long trail, with a kerb on every other cell.
fn stepping_stones(length: Int) -> Park {
  stones = Area { cells: List.filled_by(length / 2, i => Cell(2 * i, 0)), surface: :paving(50) }
  destinations: List<Cell> = [Cell(0, 0), Cell(length - 1, 0)]
  Park { width: length, height: 1, areas: [stones], destinations, trips: [Trip { from: 0, to: 1 }] }
}

// A paved ladder, whose top is walked from end to end. Its rungs go, and its top becomes one trail.
fn ladder(rungs: Int) -> Park {
  width = 4 * rungs - 3
  var walk = List<Cell>()
  for x in 0..width {
    for y in 0..5 {
      if y % 4 == 0 or x % 4 == 0 { walk.push(Cell(x, y)) }
    }
  }

  Park {
    width,
    height: 5,
    areas: [Area { cells: walk, surface: :paving(25) }],
    destinations: [Cell(0, 0), Cell(width - 1, 0)],
    trips: [Trip { from: 0, to: 1 }],
  }
}

// A row of houses, each of which sends a walker next door. Every trail is quiet, and is needed.
fn terrace(houses: Int) -> Park {
  destinations = List.filled_by(houses, i => Cell(2 * i, 0))
  trips = List.filled_by(houses - 1, i => Trip { from: i, to: i + 1 })
  Park { width: 2 * houses, height: 1, destinations, trips }
}

// A graph with many trails takes about as long whether or not its quiet ones are left out.
fn quiet_trails_go_quickly(name: Str, park: Park) -> Bool {
  keeps_up(
    "leaving trails out of {name}",
    time_of(park, rules: Rules { min_walkers: 2 }),
    time_of(park),
  )
}

// The ends of 289 short trips turn to mud, and stay so. Their walkers go around all the other mud.
fn dear_mud_takes_no_longer() -> Bool {
  park = Park {
    width: 250,
    height: 250,
    destinations: List.filled_by(2 * 289, i => {
      Cell(2 + i / 2 % 17 * 14 + i % 2 * 3, 2 + i / 2 / 17 * 14)
    }),
    trips: List.filled_by(289, i => Trip { from: 2 * i, to: 2 * i + 1, walkers: 5 }),
  }

  (dear, cheap) = (Rules { mud_cost: 10_000 }, Rules { mud_cost: 1_000 })
  growth = grow(park, dear)
  is_right = growth.outcome == :alternating(2)
    and growth.rounds == 134
    and growth.routes.all(route => route is :completed(cells) and cells.size <= 6)
    and growth == grow(park, cheap)
  if not is_right { panic("dear mud gives the wrong result") }
  keeps_up("the dearest mud", time_of(park, 1_000, dear), time_of(park, 1_000, cheap))
}

fn main() -> u8 {
  var passes: List<Bool> = [
    keeps_up("2,000 trips next door", time_of(next_door(2_000)), time_of(next_door(1))),
    keeps_up(
      "5,000 switchbacks",
      time_of(switchbacks(11, 10_001)),
      time_of(switchbacks(1_001, 111)),
    ),
    areas_dont_slow_the_rounds(),
    dear_mud_takes_no_longer(),
    keeps_up(
      "32,000 kerbs",
      time_of(stepping_stones(64_000)),
      time_of(stepping_stones(4_000)) * 16,
    ),
    quiet_trails_go_quickly("16,000 rungs", ladder(16_000)),
    quiet_trails_go_quickly("32,000 houses", terrace(32_000)),
    quiet_trails_go_quickly("32,000 kerbs", stepping_stones(64_000)),
  ]

  for seed in [u64(1), 2] {
    passes.push(lawn_is_paid_for_once(2_000, :nothing, 4_000, seed))
    passes.push(lawn_is_paid_for_once(500, :river, 100, seed))
    passes.push(lawn_is_paid_for_once(500, :fence, 100, seed))
  }

  for (there, back) in [(0, 0), (1, 0), (1, 1)] {
    passes.push(one_place_is_searched_once(there, back))
  }

  for seed in 0..8 { passes.push(time_follows_length(u64(seed))) }
  if passes.has(false) { 1 } else { 0 }
}
