// Routes all of a round's trips over one piece of ground.
import ./grid { Cell, Grid }
import ./ground { Ground, Route }
import ./park { Trip, Walkers }
import ./search { Search }

// A trip, turned so that it ends at the busier of its two destinations. Legs that share a hub share
// one search, and a trip there and a trip back can't wear two paths by breaking a tie differently.
pub data Leg { hub: Cell, start: Cell, walkers: Walkers }

pub fn legs_of(destinations: [Cell], trips: [Trip]) -> List<Leg> {
  claim every trip in trips {
    any leg in result { leg.joins(destinations[trip.from], destinations[trip.to]) }
  }

  var trip_counts = Map<Cell, Int>()
  for trip in trips {
    trip_counts.increment(destinations[trip.from])
    trip_counts.increment(destinations[trip.to])
  }

  legs = trips.map(trip => {
    from = destinations[trip.from]
    to = destinations[trip.to]
    if (trip_counts[from], from) > (trip_counts[to], to) {
      Leg { hub: from, start: to, walkers: trip.walkers }
    } else {
      Leg { hub: to, start: from, walkers: trip.walkers }
    }
  })

  legs.sorted_by(leg => leg.hub)
}

pub spec fn Leg.joins(self, a: Cell, b: Cell) -> Bool {
  (@start == a and @hub == b) or (@start == b and @hub == a)
}

// Each leg's route, under its start and its hub.
pub type Routes { by_ends: Map<(Cell, Cell), Route> }

pub fn Routes.find(ground: Ground, legs: [Leg]) -> Routes {
  claim result.are_best(ground)
  claim every leg in legs { result.has(leg) }

  var by_ends = Map<(Cell, Cell), Route>()
  first = legs.first() else return Routes { by_ends }
  var search = Search.new(ground, first.hub)
  for leg in legs {
    if by_ends.has((leg.start, leg.hub)) { continue }
    if search.hub != leg.hub { search = Search.new(ground, leg.hub) }
    by_ends[(leg.start, leg.hub)] = search.route_from(ground, leg.start)
  }

  Routes { by_ends }
}

// The route of a leg that joins these cells, starting at `from`.
pub fn Routes.between(self, from: Cell, to: Cell) -> Route {
  proved require @joins(from, to)
  claim @gives(result, from, to)
  claim every ground: Ground {
    if @are_best(ground) { ground.is_best(result, from, to) }
  }

  if @by_ends.get((from, to)) is some(route) { return route }
  @by_ends[(to, from)].reversed()
}

// How many walkers cross each cell.
pub fn Routes.traffic(self, ground: Ground, legs: [Leg]) -> Grid<Int> {
  claim result.has_shape_of(ground.efforts)
  claim every cell: Cell {
    if result.has(cell) { result.at(cell) == @walkers_at(legs, cell) }
  }

  var traffic = Grid.filled(ground.efforts.width, ground.efforts.height, 0)
  for at, leg in legs {
    invariant every cell: Cell {
      if traffic.has(cell) { traffic.at(cell) == @walkers_at(legs[..at], cell) }
    }

    if @by_ends[(leg.start, leg.hub)] is :completed(cells) {
      add_walkers(edit traffic, cells, leg.walkers)
    }
  }

  traffic
}

fn add_walkers(edit traffic: Grid<Int>, cells: [Cell], walkers: Walkers) {
  claim traffic.has_shape_of(old traffic)
  claim every cell: Cell {
    if traffic.has(cell) {
      traffic.at(cell) == (old traffic).at(cell) + walkers * cells.count_of(cell)
    }
  }

  for cell in cells { traffic.set(cell, traffic.at(cell) + walkers) }
}

pub spec fn Routes.has(self, leg: Leg) -> Bool { @by_ends.has((leg.start, leg.hub)) }

pub spec fn Routes.joins(self, a: Cell, b: Cell) -> Bool {
  @by_ends.has((a, b)) or @by_ends.has((b, a))
}

pub spec fn Routes.gives(self, route: Route, from: Cell, to: Cell) -> Bool {
  if @by_ends.get((from, to)) is some(there) { return route == there }
  @by_ends.get((to, from)) is some(back) and route.is_reverse_of(back)
}

pub spec fn Routes.are_best(self, ground: Ground) -> Bool {
  every ends, route in @by_ends { ground.is_best(route, ends.0, ends.1) }
}

pub spec fn Routes.walkers_at(self, legs: [Leg], cell: Cell) -> Int {
  legs.sum(leg => {
    if @by_ends.get((leg.start, leg.hub)) is some(:completed(cells)) {
      leg.walkers * cells.count_of(cell)
    } else {
      0
    }
  })
}
