// Why the legs stand for the park's walkers, and for nothing else about its trips.
part of legs

pub proof fn trip_legs_keep_the_walkers(park: Park) {
  require park.lists_its_trips()
  claim every a: Cell, b: Cell {
    walkers_between(trip_legs(park), a, b) == park.walkers_between(a, b)
  }
}

pub proof fn walked_legs_keep_the_walkers(legs: [Leg], park: Park, a: Cell, b: Cell) {
  require park.lists_its_trips() and are_walked_legs(legs, park)
  claim walkers_between(legs, a, b) == park.walkers_between(a, b)

  trip_legs_keep_the_walkers(park)
  prove every plain: List<Leg> {
    if is_plain_form(plain, trip_legs(park)) {
      walkers_between(turned_to_hubs(plain), a, b) == park.walkers_between(a, b)
    }
  } by {
    turning_keeps_the_walkers(plain, a, b)
    plain_form_keeps_the_walkers(plain, trip_legs(park), a, b)
  }
}

pub proof fn walked_trip_has_a_leg(legs: [Leg], park: Park, at: Int) {
  require park.lists_its_trips() and are_walked_legs(legs, park)
  require 0 <= at < park.trips.size and park.trips[at].walkers > 0

  spec ends = park.ends(park.trips[at])

  claim has_leg(legs, ends.0, ends.1)

  walked_legs_keep_the_walkers(legs, park, ends.0, ends.1)
}

proof fn turning_keeps_the_walkers(legs: [Leg], a: Cell, b: Cell) {
  claim walkers_between(turned_to_hubs(legs), a, b) == walkers_between(legs, a, b)

  spec turned = legs.map(leg => leg.turned(legs))
  prove every i, leg in legs {
    turned[i].joins(a, b) == leg.joins(a, b) and turned[i].walkers == leg.walkers
  }

  prove walkers_between(turned, a, b) == walkers_between(legs, a, b)
  permutation_sum(turned_to_hubs(legs), turned, leg => if leg.joins(a, b) {
    leg.walkers
  } else {
    0
  })
}

proof fn plain_form_keeps_the_walkers(plain: [Leg], legs: [Leg], a: Cell, b: Cell) {
  require is_plain_form(plain, legs)
  claim walkers_between(plain, a, b) == walkers_between(legs, a, b)

  spec total = walkers_between(legs, a, b)
  if plain.find_where(leg => leg.joins(a, b)) is some(at) {
    prove every i, leg in plain { plain.has(leg) and (i == at or not leg.joins(a, b)) }
  } else if total > 0 {
    prove plain.has(Leg { hub: max(a, b), start: min(a, b), walkers: total })
  }
}

pub proof fn same_walkers_give_same_legs(a: [Leg], a_park: Park, b: [Leg], b_park: Park) {
  require a_park.lists_its_trips() and b_park.lists_its_trips()
  require are_walked_legs(a, a_park) and are_walked_legs(b, b_park)
  require every from: Cell, to: Cell {
    a_park.walkers_between(from, to) == b_park.walkers_between(from, to)
  }

  claim a == b

  trip_legs_keep_the_walkers(a_park)
  trip_legs_keep_the_walkers(b_park)
  prove every one: List<Leg>, other: List<Leg> {
    if is_plain_form(one, trip_legs(a_park)) and is_plain_form(other, trip_legs(b_park)) {
      turned_to_hubs(one) == turned_to_hubs(other)
    }
  } by {
    prove every leg: Leg { one.has(leg) == other.has(leg) }
    prove is_permutation(one, other)
    hubs_ignore_order(one, other)
  }
}

proof fn hubs_ignore_order(a: [Leg], b: [Leg]) {
  require is_permutation(a, b)
  claim turned_to_hubs(a) == turned_to_hubs(b)

  prove b.map(leg => leg.turned(a)) == b.map(leg => leg.turned(b))

  permutation_map(a, b, leg => leg.turned(a))
}

pub proof fn legs_ignore_order(a: Park, b: Park) {
  require a.destinations == b.destinations and are_same_trips(a.trips, b.trips)
  require a.lists_its_trips() and b.lists_its_trips()
  claim turned_to_hubs(trip_legs(a)) == turned_to_hubs(trip_legs(b))
  claim every from: Cell, to: Cell { a.walkers_between(from, to) == b.walkers_between(from, to) }

  spec plain_a = a.trips.map(trip => trip.undirected())
  spec plain_b = b.trips.map(trip => trip.undirected())
  prove trip_legs(a) == plain_a.map(trip => leg_of(a.destinations, trip))
  prove trip_legs(b) == plain_b.map(trip => leg_of(a.destinations, trip))
  permutation_map(plain_a, plain_b, trip => leg_of(a.destinations, trip))
  hubs_ignore_order(trip_legs(a), trip_legs(b))
  trip_legs_keep_the_walkers(a)
  trip_legs_keep_the_walkers(b)
}

pub proof fn every_trip_has_a_leg(park: Park, walked: [Leg], empty: [Leg], trip: Trip) {
  require park.lists_its_trips() and park.trips.has(trip) and are_walked_legs(walked, park)
  require empty == turned_to_hubs(trip_legs(park)).filter(leg => leg.walkers == 0)

  spec from = park.destinations[trip.from]
  spec to = park.destinations[trip.to]

  claim if trip.walkers > 0 {
    any leg in walked { leg.joins(from, to) }
  } else {
    any leg in empty { leg.joins(from, to) }
  }

  walked_legs_keep_the_walkers(walked, park, from, to)
}
