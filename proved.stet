// Laws about more than one call. Nothing imports this file.
import ./footworn { Park, RoundCount, Rules, Trip, grow }

// Listing the same trips in another order gives the same result, and each trip keeps its route.
pub proof fn order_of_trips_never_matters(
  park: Park,
  trips: List<Trip>,
  rules: Rules,
  max_rounds: RoundCount,
  i: Size,
  j: Size,
) {
  require is_permutation(park.trips, trips)

  spec shuffled = Park { ..park, trips }
  claim park.is_valid(rules) == shuffled.is_valid(rules)
  claim if grow(park, rules, max_rounds) returns a and grow(shuffled, rules, max_rounds) returns b {
    a.outcome == b.outcome
      and a.rounds == b.rounds
      and a.wear == b.wear
      and a.traffic == b.traffic
      and if i < trips.size and j < trips.size and park.trips[i] == trips[j] {
        a.routes[i] == b.routes[j]
      } else {
        true
      }
  }

  prove park.trips.sorted() == trips.sorted()
  prove if park.is_valid(rules) { park.blocked_cells() == shuffled.blocked_cells() }
}
