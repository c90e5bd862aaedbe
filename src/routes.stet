// Routes all of a round's trips over one piece of ground.
import ./grid { Cell, Grid }
import ./ground { Ground, Route }
import ./park { Park, Trip, Walkers, are_same_trips }
import ./search { Search }

part proofs/routes

// A trip, turned so that it ends at the busier of its two destinations. Legs that share a hub share
// one search, and a trip there and a trip back can't wear two paths by breaking a tie differently.
pub data Leg { hub: Cell, start: Cell, walkers: Walkers }

Leg is Ordered

// There's one leg for each trip. They're sorted, which puts those that share a hub together, and
// leaves no trace of the trips' order.
pub fn legs_of(destinations: [Cell], trips: [Trip]) -> List<Leg> {
  proved require every trip in trips {
    0 <= trip.from < destinations.size and 0 <= trip.to < destinations.size
  }

  claim never panics
  claim result == trips.map(trip => leg_of(destinations, trips, trip)).sorted()

  var trip_counts = Map<Cell, Int>()
  for at, trip in trips {
    invariant every cell: Cell {
      (trip_counts.get(cell) else 0) == trip_count(destinations, trips[..at], cell)
    }

    trip_counts.increment(destinations[trip.from])
    trip_counts.increment(destinations[trip.to])
  }

  legs = trips.map(trip => {
    from = destinations[trip.from]
    to = destinations[trip.to]
    if (trip_counts[from], from) > (trip_counts[to], to) {
      Leg { hub: from, start: to, walkers: trip.walkers }
    } else {
      Leg { hub: to, start: from, walkers: trip.walkers }
    }
  })

  prove every i, trip in trips { legs[i] == leg_of(destinations, trips, trip) }
  prove legs == trips.map(trip => leg_of(destinations, trips, trip))
  legs.sorted()
}

pub spec fn leg_of(destinations: [Cell], trips: [Trip], trip: Trip) -> Leg {
  from = place(destinations, trip.from)
  to = place(destinations, trip.to)
  if (trip_count(destinations, trips, from), from) > (trip_count(destinations, trips, to), to) {
    Leg { hub: from, start: to, walkers: trip.walkers }
  } else {
    Leg { hub: to, start: from, walkers: trip.walkers }
  }
}

spec fn trip_count(destinations: [Cell], trips: [Trip], cell: Cell) -> Int {
  trips.sum(
    trip => Int(place(destinations, trip.from) == cell) + Int(place(destinations, trip.to) == cell)
  )
}

// A sum needs a value for every trip, even one that a valid park can't have.
pub spec fn place(destinations: [Cell], at: Int) -> Cell {
  destinations.get(at) else Cell { x: 0, y: 0 }
}

// No two legs go opposite ways between the same cells.
pub spec fn are_one_way(legs: [Leg]) -> Bool {
  every a in legs {
    every b in legs {
      if a.joins(b.start, b.hub) { a.hub == b.hub }
    }
  }
}

pub spec fn Leg.joins(self, a: Cell, b: Cell) -> Bool {
  (@start == a and @hub == b) or (@start == b and @hub == a)
}

// Each leg's route, under its start and its hub.
pub type Routes { by_ends: Map<(Cell, Cell), Route> }

pub fn Routes.find(ground: Ground, legs: [Leg]) -> Routes {
  claim result.are_best(ground)
  claim result.are_for(legs)

  var by_ends = Map<(Cell, Cell), Route>()
  first = legs.first() else return Routes { by_ends }
  var search = Search.new(ground, first.hub)
  for leg in legs {
    if by_ends.has((leg.start, leg.hub)) { continue }
    if search.hub != leg.hub { search.restart(ground, leg.hub) }
    by_ends[(leg.start, leg.hub)] = search.route_from(ground, leg.start)
  }

  Routes { by_ends }
}

// The route of a leg that joins these cells, starting at `from`.
pub fn Routes.between(self, from: Cell, to: Cell) -> Route {
  proved require @joins(from, to)
  claim @gives(result, from, to)
  claim every ground: Ground {
    if @are_best(ground) { ground.is_best(result, from, to) }
  }

  if @by_ends.get((from, to)) is some(route) { return route }
  @by_ends[(to, from)].reversed()
}

// How many walkers cross each cell.
pub fn Routes.traffic(self, ground: Ground, legs: [Leg]) -> Grid<Int> {
  proved require @are_best(ground) and @are_for(legs)
  claim never panics except [traffic_overflows]
  claim result.has_shape_of(ground.efforts)
  claim every walkers in result.values { walkers >= 0 }
  claim every cell: Cell {
    if result.has(cell) { result.at(cell) == @walkers_at(legs, cell) }
  }

  var traffic = Grid.filled(ground.efforts.width, ground.efforts.height, 0)
  for leg in legs {
    if @by_ends[(leg.start, leg.hub)] is :completed(cells) {
      add_walkers(edit traffic, cells, leg.walkers)
    }
  }

  traffic
}

fn add_walkers(edit traffic: Grid<Int>, cells: [Cell], walkers: Walkers) {
  proved require every cell in cells { traffic.has(cell) }
  proved require every count in traffic.values { count >= 0 }
  claim every count in traffic.values { count >= 0 }
  claim traffic.has_shape_of(old traffic)
  claim every cell: Cell {
    if traffic.has(cell) {
      traffic.at(cell) == (old traffic).at(cell) + walkers * cells.count_of(cell)
    }
  }

  for cell in cells {
    traffic.set(cell, traffic.at(cell).checked_add(walkers) else traffic_overflows())
  }
}

// It takes more than 2^31 trips to get here.
pub fn traffic_overflows() -> never { panic("a cell's walkers don't fit in an Int") }

pub spec fn Routes.has(self, leg: Leg) -> Bool { @by_ends.has((leg.start, leg.hub)) }

pub spec fn Routes.are_for(self, legs: [Leg]) -> Bool {
  (every leg in legs { @has(leg) }) and every ends, _ in @by_ends {
    any leg in legs { ends == (leg.start, leg.hub) }
  }
}

pub spec fn Routes.joins(self, a: Cell, b: Cell) -> Bool {
  @by_ends.has((a, b)) or @by_ends.has((b, a))
}

pub spec fn Routes.gives(self, route: Route, from: Cell, to: Cell) -> Bool {
  if @by_ends.get((from, to)) is some(there) { return route == there }
  @by_ends.get((to, from)) is some(back) and route.is_reverse_of(back)
}

pub spec fn Routes.are_best(self, ground: Ground) -> Bool {
  every ends, route in @by_ends { ground.is_best(route, ends.0, ends.1) }
}

pub spec fn Routes.walkers_at(self, legs: [Leg], cell: Cell) -> Int {
  legs.sum(leg => @walkers_of(leg, cell))
}

spec fn Routes.walkers_of(self, leg: Leg, cell: Cell) -> Int {
  if @by_ends.get((leg.start, leg.hub)) is some(route) {
    route.crossings(leg.walkers, cell)
  } else {
    0
  }
}

// Whether these are the routes of the park's trips, in their order.
pub spec fn Routes.gives_all(self, routes: [Route], park: Park) -> Bool {
  routes.size == park.trips.size and every i, trip in park.trips {
    park.lists(trip) and @gives(routes[i], park.destinations[trip.from], park.destinations[trip.to])
  }
}

// How many walkers cross a cell, if each trip takes the route that's at its position.
pub spec fn crossings(trips: [Trip], routes: [Route], cell: Cell) -> Int {
  require routes.size == trips.size

  range_list(0, trips.size).sum(i => routes[i].crossings(trips[i].walkers, cell))
}
