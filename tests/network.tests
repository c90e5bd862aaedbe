// Checks the graph's rules on generated parks. Half of them start with random wear, which leaves
// far more tangled ground than walkers do.
import footworn { grow }
import ../test/survey { Survey }
import ./parks { random_park }

fn grown(seed: u32) -> Survey {
  (park, rules) = random_park(seed, min_side: if seed % 3 == 0 { 1 } else { 9 })
  Survey(park, rules, grow(park, rules, max_rounds: if seed % 2 == 0 { 1 } else { 20 }))
}

test "the graph joins the ends of every trip that was walked" (seed: u32) {
  expect grown(seed).joins_walked_trips()
}

test "the graph joins just the destinations that surviving ground joins" (seed: u32) {
  expect grown(seed).joins_what_survives()
}

test "each destination has a node, and three or more trails meet at each junction" (seed: u32) {
  expect grown(seed).has_right_nodes()
}

test "a trail is a walk on surviving ground, and its lines stay near it and off obstacles" (
  seed: u32,
) {
  expect grown(seed).has_right_trails()
}

test "no trail is listed twice" (seed: u32) { expect grown(seed).lists_trails_once() }
