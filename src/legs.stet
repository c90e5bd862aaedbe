// Turns a park's trips into legs, which keep no trace of how the trips were written down.
import ./grid { Cell }
import ./park { Park, Trip, are_same_trips }
import ./traffic { Crowd, traffic_overflows }

part proofs/legs

// Those who walk between two cells, in either direction. Legs that share a hub share one search,
// and ties are broken from the start.
pub data Leg { hub: Cell, start: Cell, walkers: Crowd }

Leg is Ordered

// One leg for each pair of cells that anyone walks between, with all of its walkers.
pub fn walked_legs(park: Park) -> List<Leg> {
  proved require park.lists_its_trips()
  claim are_walked_legs(result, park)

  toward_hubs(added_up(legs_of(park)))
}

// A leg for each trip that has no walkers. Every trip counts toward the choice of their hubs, so
// that empty trips to one place share a search too.
pub fn empty_legs(park: Park) -> List<Leg> {
  proved require park.lists_its_trips()
  claim result == turned_to_hubs(trip_legs(park)).filter(leg => leg.walkers == 0)

  toward_hubs(legs_of(park)).filter(leg => leg.walkers == 0)
}

// One leg for each trip, with the greater of its cells as the hub.
fn legs_of(park: Park) -> List<Leg> {
  proved require park.lists_its_trips()
  claim result == trip_legs(park)

  park.trips.map(trip => {
    from = park.destinations[trip.from]
    to = park.destinations[trip.to]
    Leg { hub: max(from, to), start: min(from, to), walkers: trip.walkers }
  })
}

// Makes one leg of those that have the same start and hub, unless it would have no walkers.
fn added_up(legs: [Leg]) -> List<Leg> {
  proved require every leg in legs { leg.start <= leg.hub }
  claim is_plain_form(result, legs)

  var totals = Map<(Cell, Cell), Crowd>()
  for at, leg in legs {
    invariant every ends, walkers in totals { ends.1 <= ends.0 and walkers > 0 }
    invariant every hub: Cell, start: Cell {
      if start <= hub {
        (totals.get((hub, start)) else 0) == walkers_between(legs[..at], start, hub)
      }
    }

    if leg.walkers == 0 { continue }
    total = totals.get((leg.hub, leg.start)) else 0
    totals[(leg.hub, leg.start)] = total.checked_add(leg.walkers) else traffic_overflows()
  }

  prove every a: Cell, b: Cell { walkers_between(legs, a, b) == walkers_between(legs, b, a) }
  totals.map((ends, walkers) => Leg { hub: ends.0, start: ends.1, walkers })
}

// Turns each leg so that its hub is the end that more of these legs have. They're then sorted,
// which puts those that share a hub together, and leaves no trace of their order.
fn toward_hubs(legs: [Leg]) -> List<Leg> {
  claim never panics
  claim result == turned_to_hubs(legs)

  var counts = Map<Cell, Int>()
  for at, leg in legs {
    invariant every cell: Cell { (counts.get(cell) else 0) == end_count(legs[..at], cell) }

    counts.increment(leg.start)
    counts.increment(leg.hub)
  }

  turned = legs.map(leg => if counts[leg.start] > counts[leg.hub] { leg.reversed() } else { leg })
  prove every i, leg in legs { turned[i] == leg.turned(legs) }
  prove turned == legs.map(leg => leg.turned(legs))
  turned.sorted()
}

fn Leg.reversed(self) -> Leg { Leg { hub: @start, start: @hub, walkers: @walkers } }

// They're the legs of the park's plain form, each with its busier end as the hub.
pub spec fn are_walked_legs(legs: [Leg], park: Park) -> Bool {
  opaque

  any plain: List<Leg> {
    is_plain_form(plain, trip_legs(park)) and legs == turned_to_hubs(plain)
  }
}

// Each pair of cells that has walkers is listed once, with all of them, and nothing else is.
spec fn is_plain_form(plain: [Leg], legs: [Leg]) -> Bool {
  plain.all_distinct(leg => leg)
    and (every a: Cell, b: Cell { walkers_between(legs, a, b) <= Int.max_value() })
    and every leg: Leg {
      plain.has(leg)
        == (leg.start <= leg.hub
          and leg.walkers > 0
          and leg.walkers == walkers_between(legs, leg.start, leg.hub))
    }
}

pub spec fn walkers_between(legs: [Leg], a: Cell, b: Cell) -> Int {
  legs.sum(leg => if leg.joins(a, b) { leg.walkers } else { 0 })
}

pub spec fn has_leg(legs: [Leg], a: Cell, b: Cell) -> Bool {
  any leg in legs { leg.joins(a, b) }
}

pub spec fn Leg.joins(self, a: Cell, b: Cell) -> Bool {
  (@start == a and @hub == b) or (@start == b and @hub == a)
}

pub spec fn trip_legs(park: Park) -> [Leg] {
  park.trips.map(trip => leg_of(park.destinations, trip))
}

spec fn leg_of(destinations: [Cell], trip: Trip) -> Leg {
  from = place(destinations, trip.from)
  to = place(destinations, trip.to)
  if from > to {
    Leg { hub: from, start: to, walkers: trip.walkers }
  } else {
    Leg { hub: to, start: from, walkers: trip.walkers }
  }
}

// A spec needs a value for every trip, even one that a valid park can't have.
spec fn place(destinations: [Cell], at: Int) -> Cell {
  destinations.get(at) else Cell { x: 0, y: 0 }
}

pub spec fn turned_to_hubs(legs: [Leg]) -> [Leg] { legs.map(leg => leg.turned(legs)).sorted() }

spec fn Leg.turned(self, legs: [Leg]) -> Leg {
  if end_count(legs, @start) > end_count(legs, @hub) {
    Leg { hub: @start, start: @hub, walkers: @walkers }
  } else {
    self
  }
}

spec fn end_count(legs: [Leg], cell: Cell) -> Int {
  legs.sum(leg => Int(leg.start == cell) + Int(leg.hub == cell))
}
