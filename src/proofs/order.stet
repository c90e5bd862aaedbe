// Laws about two calls of `grow`, whose trips are written down differently.
part of footworn

// Only the total of walkers between each pair of cells counts. The network has a node for each
// destination, so it's only compared if those are the same.
fn only_the_crowd_matters(
  park: Park,
  destinations: List<Cell>,
  trips: List<Trip>,
  rules: Rules,
  max_rounds: RoundCount,
) -> ProofOnly<Bool> {
  proved require park.is_valid(rules) and Park { ..park, destinations, trips }.is_valid(rules)
  proved require every a: Cell, b: Cell {
    park.walkers_between(a, b) == Park { ..park, destinations, trips }.walkers_between(a, b)
  }

  claim succeeds and result

  rewritten = Park { ..park, destinations, trips }
  _ = shared_lawn(park, rewritten, rules)
  a = grow(park, rules, max_rounds)
  b = grow(rewritten, rules, max_rounds)
  proof_only(
    a.outcome == b.outcome
      and a.rounds == b.rounds
      and a.wear == b.wear
      and a.traffic == b.traffic
      and (destinations != park.destinations or a.network == b.network)
  )
}

// Listing the same trips in another order, or turning any of them around, gives the same result,
// and each trip keeps its route.
fn order_of_trips_never_matters(
  park: Park,
  trips: List<Trip>,
  rules: Rules,
  max_rounds: RoundCount,
) -> ProofOnly<Bool> {
  proved require park.is_valid(rules)
  proved require is_permutation(park.trips, trips) or are_same_trips(park.trips, trips)
  claim succeeds and result

  shuffled = Park { ..park, trips }
  proof leg_lists.legs_ignore_order(park, shuffled)
  _ = shared_lawn(park, shuffled, rules)
  a = grow(park, rules, max_rounds)
  b = grow(shuffled, rules, max_rounds)

  // Both calls take their routes from these.
  ending = ending_of(park, rules, max_rounds)
  other = ending_of(shuffled, rules, max_rounds)
  prove identical(ending, other)
  found = ending.routes.extended(ending.site.ground, empty_legs(park))
  other_found = other.routes.extended(other.site.ground, empty_legs(shuffled))
  prove identical(found, other_found)
  prove found.gives_all(a.routes, park)
  prove found.gives_all(b.routes, shuffled)
  proof same_routes_are_alike(a, park, b, shuffled, found)
  proof_only(are_alike(a, park, b, shuffled))
}

spec fn are_alike(a: Growth, a_park: Park, b: Growth, b_park: Park) -> Bool {
  opaque

  a.outcome == b.outcome
    and a.rounds == b.rounds
    and a.wear == b.wear
    and a.traffic == b.traffic
    and a.network == b.network
    and a.routes.size == a_park.trips.size
    and b.routes.size == b_park.trips.size
    and every i, one in a_park.trips {
      every j, other in b_park.trips {
        a_park.lists(one)
          and b_park.lists(other)
          and is_same_way(a.routes[i], a_park.ends(one), b.routes[j], b_park.ends(other))
      }
    }
}

spec fn is_same_way(a: Route, a_ends: (Cell, Cell), b: Route, b_ends: (Cell, Cell)) -> Bool {
  if b_ends == a_ends { b == a } else { b_ends != (a_ends.1, a_ends.0) or b.is_reverse_of(a) }
}

proof fn same_routes_are_alike(a: Growth, a_park: Park, b: Growth, b_park: Park, found: Routes) {
  require a.outcome == b.outcome and a.rounds == b.rounds
  require a.wear == b.wear and a.traffic == b.traffic and a.network == b.network
  require found.gives_all(a.routes, a_park) and found.gives_all(b.routes, b_park)
  claim are_alike(a, a_park, b, b_park)
}

// Two parks with the same ground and the same crowd have one lawn. So from the same wear, their
// rounds have one ending.
fn shared_lawn(park: Park, other: Park, rules: Rules) -> Lawn {
  proved require park.is_valid(rules) and other.is_valid(rules)
  proved require other
    == Park { ..park, destinations: other.destinations, trips: other.trips, wear: other.wear }
  proved require every a: Cell, b: Cell {
    park.walkers_between(a, b) == other.walkers_between(a, b)
  }

  claim identical(result, lawn_of(park, rules)) and identical(result, lawn_of(other, rules))

  lawn = lawn_of(park, rules)
  other_lawn = lawn_of(other, rules)
  proof leg_lists.same_walkers_give_same_legs(lawn.legs, park, other_lawn.legs, other)
  lawn
}
