// A law about two calls of `grow`.
part of footworn

// Listing the same trips in another order gives the same result, and each trip keeps its route.
fn order_of_trips_never_matters(
  park: Park,
  trips: List<Trip>,
  rules: Rules,
  max_rounds: RoundCount,
) -> ProofOnly<Bool> {
  proved require park.is_valid(rules) and is_permutation(park.trips, trips)
  claim succeeds and result

  shuffled = Park { ..park, trips }
  proof legs_ignore_order(park.destinations, park.trips, trips)
  a = grow(park, rules, max_rounds)
  b = grow(shuffled, rules, max_rounds)

  // Both calls take their routes from this one run.
  run = lawn_of(park, rules).run(park.starting_wear(), max_rounds)
  other_run = lawn_of(shuffled, rules).run(shuffled.starting_wear(), max_rounds)
  prove identical(run, other_run)
  prove reports(a, park, run)
  prove reports(b, shuffled, run)
  prove a.network == b.network
  proof_only(are_alike(a, park.trips, b, trips))
}

spec fn are_alike(a: Growth, a_trips: [Trip], b: Growth, b_trips: [Trip]) -> Bool {
  a.outcome == b.outcome
    and a.rounds == b.rounds
    and a.wear == b.wear
    and a.traffic == b.traffic
    and a.network == b.network
    and a.routes.size == a_trips.size
    and b.routes.size == b_trips.size
    and every i, one in a_trips {
      every j, other in b_trips {
        if one == other { a.routes[i] == b.routes[j] }
      }
    }
}
