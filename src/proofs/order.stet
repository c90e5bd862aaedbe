// A law about two calls of `grow`.
part of footworn

// Listing the same trips in another order, or turning any of them around, gives the same result,
// and each trip keeps its route.
fn order_of_trips_never_matters(
  park: Park,
  trips: List<Trip>,
  rules: Rules,
  max_rounds: RoundCount,
) -> ProofOnly<Bool> {
  proved require park.is_valid(rules)
  proved require is_permutation(park.trips, trips) or are_same_trips(park.trips, trips)
  claim succeeds and result

  shuffled = Park { ..park, trips }
  proof permutation_map(park.trips, trips, trip => trip.undirected())
  proof same_trips_are_listed(park, trips)
  proof routing.legs_ignore_order(park.destinations, park.trips, trips)
  a = grow(park, rules, max_rounds)
  b = grow(shuffled, rules, max_rounds)

  // Both calls take their routes from this one run.
  lawn = lawn_of(park, rules)
  other_lawn = lawn_of(shuffled, rules)
  prove identical(lawn, other_lawn)
  run = lawn.run(park.starting_wear(), max_rounds)
  other_run = other_lawn.run(shuffled.starting_wear(), max_rounds)
  prove identical(run, other_run)
  prove reports(a, park, run)
  prove reports(b, shuffled, run)
  prove a.network == b.network
  proof routing.legs_match_trips(park, lawn.legs)
  proof reports_are_alike(a, park, b, shuffled, lawn, run)
  proof_only(are_alike(a, park, b, shuffled))
}

spec fn are_alike(a: Growth, a_park: Park, b: Growth, b_park: Park) -> Bool {
  opaque

  a.outcome == b.outcome
    and a.rounds == b.rounds
    and a.wear == b.wear
    and a.traffic == b.traffic
    and a.network == b.network
    and a.routes.size == a_park.trips.size
    and b.routes.size == b_park.trips.size
    and every i, one in a_park.trips {
      every j, other in b_park.trips {
        a_park.lists(one)
          and b_park.lists(other)
          and is_same_way(a.routes[i], a_park.ends(one), b.routes[j], b_park.ends(other))
      }
    }
}

spec fn is_same_way(a: Route, a_ends: (Cell, Cell), b: Route, b_ends: (Cell, Cell)) -> Bool {
  if b_ends == a_ends { b == a } else { b_ends != (a_ends.1, a_ends.0) or b.is_reverse_of(a) }
}

proof fn same_trips_are_listed(park: Park, trips: [Trip]) {
  require are_same_trips(park.trips, trips), every trip in park.trips { park.lists(trip) }
  claim every trip in trips { park.lists(trip) }

  prove every plain in park.trips.map(trip => trip.undirected()) { park.lists(plain) }
  prove every plain in trips.map(trip => trip.undirected()) { park.lists(plain) }
}

proof fn reports_are_alike(a: Growth, a_park: Park, b: Growth, b_park: Park, lawn: Lawn, run: Run) {
  require reports(a, a_park, run) and reports(b, b_park, run) and a.network == b.network
  require routing.are_one_way(lawn.legs) and run.last.routes.are_for(lawn.legs)
  claim are_alike(a, a_park, b, b_park)

  prove every i, one in a_park.trips {
    every j, other in b_park.trips {
      is_same_way(a.routes[i], a_park.ends(one), b.routes[j], b_park.ends(other))
    }
  } by {
    routing.routes_agree(
      lawn.legs,
      run.last.routes,
      a.routes[i],
      b.routes[j],
      a_park.ends(one).0,
      a_park.ends(one).1,
    )
  }
}
