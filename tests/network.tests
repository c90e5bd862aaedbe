// Checks the full graph's rules, mostly on generated parks. Half of those start with random wear,
// which leaves far more tangled ground than walkers do.
import footworn { Cell, Grid, Park, Rules, Wear, grow }
import ./helpers/parks { block, cells_at, column, figures, park_of, paving, row }
import ./helpers/random_parks { surveyed }
import ./helpers/survey { Survey }

fn grown(seed: u32) -> Survey { surveyed(seed, has_areas: each(false, true)) }

test "the graph joins the ends of every trip that was walked" (seed: u32) {
  expect grown(seed).joins_walked_trips()
}

test "the graph joins just the destinations that surviving ground joins" (seed: u32) {
  expect grown(seed).joins_what_survives()
}

test "every way around a pond or a patch of grass has a trail" (seed: u32) {
  expect grown(seed).keeps_every_way_around()
}

test "a narrow path that was walked has a trail on it" (seed: u32) {
  expect grown(seed).follows_narrow_paths()
}

// In this park and the next, the survey has to allow a walked cell that has no trail on it.
test "a walker's step around one muddy cell leaves no trail of its own" {
  places = [(0, 0), (1, 3), (1, 3), (1, 3), (0, 3), (0, 0), (0, 1)]
  park = park_of(3, 4, places, [
    (3, 3, 0),
    (4, 1, 3),
    (4, 1, 0),
    (5, 4, 1),
    (6, 0, 3),
    (3, 5, 4),
    (3, 2, 0),
  ])
  rules = Rules {
    max_wear: 3,
    wear_per_walker: 2,
    regrowth: 4,
    grass_cost: 5,
    path_cost: 2,
    mud_cost: 18,
  }

  growth = grow(park, rules, max_rounds: 20)
  expect growth.routes[3] == :completed(cells_at([(0, 0), (1, 1), (0, 2), (0, 3)]))
  expect not growth.network.trails.any(trail => trail.cells.has(Cell(1, 1)))
  expect Survey(park, rules, growth).broken_rules().is_empty()
}

// The fork is on (1, 12), and the corner on (1, 13).
test "a trail cuts the corner between a destination and a fork that's merged into it" {
  places = [(11, 10), (8, 0), (0, 13), (2, 9), (7, 0), (5, 1), (11, 9)]
  park = Park {
    ..park_of(12, 15, places, [(2, 3, 1), (6, 6, 4), (4, 0, 0), (0, 2, 1), (4, 2, 1)]),
    obstacles: [Cell(7, 0)],
  }

  rules = Rules {
    max_wear: 3,
    wear_per_walker: 2,
    regrowth: 0,
    grass_cost: 5,
    path_cost: 2,
    mud_cost: 13,
  }

  growth = grow(park, rules, max_rounds: 1)
  expect growth.routes[3] is :completed(cells)
    and cells.last_items(3) == cells_at([(2, 12), (1, 13), (0, 13)])
  expect growth.network.trails[0].cells.last_items(3) == cells_at([(2, 12), (1, 12), (0, 13)])
  expect Survey(park, rules, growth).broken_rules().is_empty()
}

test "two trips that pass a pond on different sides both leave a trail" {
  park = Park {
    ..park_of(9, 5, [(0, 0), (8, 0), (8, 4), (0, 4)], [(0, 1, 1), (1, 2, 1), (2, 3, 1), (3, 0, 1)]),
    obstacles: block(Cell(2, 1), Cell(6, 3)),
  }

  var growth = grow(park)
  expect growth.network.trails.size == 4
  expect Survey(park, Rules {}, growth).broken_rules().is_empty()

  // Without one of them, the destinations are all still joined. The survey has to notice anyway.
  growth.network.trails.remove(each(0..4))
  expect Survey(park, Rules {}, growth).broken_rules()
    == ["keeps_every_way_around", "follows_narrow_paths"]
}

test "a trail's wear and walkers are the medians between its nodes" (seed: u32) {
  survey = grown(seed)
  expect survey.has_medians(survey.growth.network)
}

test "a loop that leaves and comes back by one step counts that cell twice" {
  levels = [0, 255, 0, 250, 255, 240, 230, 0, 220, 210, 200, 190]
  var wear = Grid<Wear>.filled(3, 4, 0)
  for at, level in levels { wear.set(Cell(at % 3, at / 3), level) }
  park = Park { ..park_of(3, 4, [(1, 0)], []), obstacles: [Cell(1, 2)], wear }
  growth = grow(park, Rules { regrowth: 0 })

  // Counting (1, 1) once would give a wear of 220.
  expect figures(growth) == [(false, 0, 230)]
  cells = growth.network.trails[0].cells
  expect cells.size == 11
    and cells[..2] == column(1, 0, 1)
    and cells[9..] == column(1, 0, 1).reversed()
}

test "a fork beside two destinations is merged into the one that's listed first" {
  (first, second) = each((0, 2), (2, 0))
  park = park_of(3, 4, [(first, 0), (second, 0), (1, 3)], [])
  network = grow(Park { ..park, areas: [paving(row(0, 0, 2) + column(1, 0, 3), 25)] }).network
  expect network.nodes.map(node => node.cell) == park.destinations
  expect network.trails.map(trail => (trail.from, trail.to)) == [(1, 0), (2, 0)]
}

test "a trail's walkers include all who follow it from end to end" (seed: u32) {
  expect grown(seed).counts_its_followers()
}

test "each destination has a node, and there are three or more ways from each junction" (
  seed: u32,
) {
  expect grown(seed).has_right_nodes()
}

test "a trail is a walk on surviving ground, and its lines stay near it and off obstacles" (
  seed: u32,
) {
  expect grown(seed).has_right_trails()
}

test "a trail's corners come in the order in which it passes them" (seed: u32) {
  expect grown(seed).has_corners_in_order()
}

test "no trail is listed twice" (seed: u32) { expect grown(seed).lists_trails_once() }

test "no trail mixes paving with other ground, and each says which it is" (seed: u32) {
  expect grown(seed).keeps_paving_apart()
}

test "a kerb is where a trail leaves the paving, and no trail goes through it" (seed: u32) {
  expect grown(seed).has_right_kerbs()
}
