// Compares the package with a slow model, which uses none of its code.
import footworn { Cell, Grid, Growth, Park, Rules, Surface, Wear, grow }
import random
import ./helpers/random_parks { ends, plain_form, random_park }

fn is_open(park: Park, cell: Cell) -> Bool {
  0 <= cell.x < park.width and 0 <= cell.y < park.height and not park.obstacles.has(cell)
}

fn is_step(park: Park, a: Cell, b: Cell) -> Bool {
  max((a.x - b.x).abs(), (a.y - b.y).abs()) == 1
    and [a, b, Cell(a.x, b.y), Cell(b.x, a.y)].all(cell => is_open(park, cell))
}

// This is none for grass.
fn surface_at(park: Park, cell: Cell) -> Surface? {
  park.areas.last_where(area => area.cells.has(cell))?.surface
}

fn wear_at(park: Park, cell: Cell) -> Int {
  if surface_at(park, cell) is some(:paving(_)) { return 0 }
  if park.wear is some(wear) { wear.at(cell) } else { 0 }
}

fn cell_cost(park: Park, rules: Rules, cell: Cell) -> Int {
  (fresh_cost, path_cost, mud_cost) = match surface_at(park, cell) {
    none => (rules.grass_cost, rules.path_cost, rules.mud_cost)
    some(:soft(soft)) => (soft.fresh_cost, soft.path_cost, soft.mud_cost)
    some(:paving(cost)) => return cost * rules.max_wear
  }

  wear = wear_at(park, cell)
  if wear == rules.max_wear and mud_cost is some(mud) { return mud * rules.max_wear }
  fresh_cost * rules.max_wear + (path_cost - fresh_cost) * wear
}

fn step_cost(park: Park, rules: Rules, a: Cell, b: Cell) -> Int {
  length = if a.x != b.x and a.y != b.y { 99 } else { 70 }
  length * (cell_cost(park, rules, a) + cell_cost(park, rules, b))
}

// Tries every step again and again, until none of them helps.
fn least_costs(park: Park, rules: Rules, from: Cell) -> Map<Cell, Int> {
  var costs = Map<Cell, Int>()
  if is_open(park, from) { costs[from] = 0 }
  loop {
    before = copy costs
    for cell, cost in before {
      for i in 0..9 {
        next = Cell(cell.x + i % 3 - 1, cell.y + i / 3 - 1)
        if not is_step(park, cell, next) { continue }
        total = cost + step_cost(park, rules, cell, next)
        costs[next] = min(costs.get(next) else total, total)
      }
    }

    if costs == before { return costs }
  }
}

test "a round takes cheapest routes, wears the cells on them and mends the rest" (seed: u32) {
  (park, rules) = random_park(seed, has_areas: each(false, true))
  growth = grow(park, rules, max_rounds: 1)
  var walkers = Map<Cell, Int>()
  for i, trip in park.trips {
    from = park.destinations[trip.from]
    to = park.destinations[trip.to]
    least = least_costs(park, rules, from).get(to)
    match growth.routes[i] {
      :unreachable => expect least is none
      :completed(cells) => {
        expect cells.first() == from and cells.last() == to
        var cost = 0
        for at in 1..cells.size {
          expect is_step(park, cells[at - 1], cells[at])
          cost += step_cost(park, rules, cells[at - 1], cells[at])
        }

        expect least == cost
        for cell in cells { walkers.get_or_insert(cell, 0) += trip.walkers }
      }
    }
  }

  for cell in growth.wear.cells_where(_ => true) {
    count = walkers.get(cell) else 0
    change = match surface_at(park, cell) {
      none => if count > 0 { count * rules.wear_per_walker } else { -rules.regrowth }
      some(:soft(soft)) => if count > 0 { count * soft.wear_per_walker } else { -soft.regrowth }
      some(:paving(_)) => 0
    }

    expect growth.traffic.at(cell) == count
    expect growth.wear.at(cell) == (wear_at(park, cell) + change).clamp(0, rules.max_wear)
  }
}

// The cheapest route whose steps keep nearest to the straight line, and otherwise take the first
// way clockwise from the right.
fn straightest_route(park: Park, rules: Rules, from: Cell, to: Cell) -> List<Cell> {
  costs = least_costs(park, rules, to)
  var cells: List<Cell> = [from], here = from
  while here != to {
    steps = [(1, 0), (1, 1), (0, 1), (-1, 1), (-1, 0), (-1, -1), (0, -1), (1, -1)]
      .map(((dx, dy)) => Cell(here.x + dx, here.y + dy))
      .filter(next => is_step(park, here, next))
      .filter(next => step_cost(park, rules, here, next) + costs[next] == costs[here])
    here = steps.min_by(next => {
      ((next.x - from.x) * (to.y - from.y) - (next.y - from.y) * (to.x - from.x)).abs()
    }) else panic("a cell's cost comes from a neighbor")

    cells.push(here)
  }

  cells
}

test "walkers break ties from the end that has fewer trips in the park's plain form" (seed: u32) {
  (park, rules) = random_park(seed, has_areas: each(false, true), min_side: 3)
  named = plain_form(park).trips.flat_map(trip => ends(park, trip))
  for given in [plain_form(park), park] {
    growth = grow(given, rules, max_rounds: 1)
    for i, trip in given.trips {
      :completed(cells) = growth.routes[i] else continue
      if trip.walkers == 0 { continue }
      quiet_first = ends(park, trip).sorted_by(end => named.count(cell => cell == end))
      expected = straightest_route(park, rules, quiet_first[0], quiet_first[1])
      expect cells == if cells[0] == expected[0] { expected } else { expected.reversed() }
    }
  }
}

test "a run is single rounds, which stop when the wear first repeats" (seed: u32) {
  (park, rules) = random_park(seed, has_areas: each(false, true))
  growth = grow(park, rules, max_rounds: 12)
  var start = Grid<Wear>.filled(park.width, park.height, 0)
  for cell in start.cells_where(_ => true) { start.set(cell, wear_at(park, cell)) }
  var history: List<Grid<Wear>> = [start]
  for round in 1..=12 {
    step = grow(Park { ..park, wear: history[round - 1] }, rules, max_rounds: 1)
    earlier = history.find(step.wear)
    if earlier is none and round < 12 {
      history.push(step.wear)
      continue
    }

    expect growth.rounds == round and growth.wear == step.wear and growth.routes == step.routes
    match earlier {
      none => expect growth.outcome == :unsettled
      some(at) if at == round - 1 => expect growth.outcome == :settled
      some(at) => expect growth.outcome == :alternating(round - at)
    }

    return
  }
}

test "an alternation brings back the same routes, traffic and network after each period" {
  has_areas = each(false, true)
  var periods = Set<Int>()
  for seed in 0..200 {
    (park, plain) = random_park(u32(seed), has_areas)
    rules = Rules { ..plain, mud_cost: 20 }
    growth = grow(park, rules, max_rounds: 30)
    :alternating(period) = growth.outcome else continue
    periods.add(period)
    expect grow(Park { ..park, wear: growth.wear }, rules) == Growth { ..growth, rounds: period }
  }

  expect periods.has(2) and periods.size >= 4
}

test "without mud, routes that prefer worn ground always settle" (seed: u32) {
  (park, rules) = random_park(seed, has_areas: each(false, true))
  preferring = Rules { ..rules, path_cost: min(rules.path_cost, rules.grass_cost), mud_cost: none }
  var areas = park.areas
  for edit area in areas {
    if edit area.surface is :soft(soft) {
      soft.path_cost = min(soft.path_cost, soft.fresh_cost)
      soft.mud_cost = none
    }
  }

  expect grow(Park { ..park, areas }, preferring).outcome == :settled
}

test "shuffling the trips, or walking them the other way, changes nothing" (seed: u32) {
  (park, rules) = random_park(seed, has_areas: each(false, true))
  var rng = random.new(u64(seed) + 1), order = List.filled_by(park.trips.size, i => i)
  rng.shuffle(edit order)
  var trips = order.map(i => park.trips[i])
  for edit trip in trips {
    if rng.below(2) == 0 { swap(edit trip.from, edit trip.to) }
  }

  // Routes tie most in the first round, before anyone has worn a path.
  for max_rounds in [1, 30] {
    a = grow(park, rules, max_rounds)
    b = grow(Park { ..park, trips }, rules, max_rounds)
    expect a == Growth { ..b, routes: a.routes }
    for now, was in order {
      if trips[now] != park.trips[was] and a.routes[was] is :completed(cells) {
        expect b.routes[now] == :completed(cells.reversed())
      } else {
        expect b.routes[now] == a.routes[was]
      }
    }
  }
}
