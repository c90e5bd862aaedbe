// Routes all of a round's trips over one piece of ground.
import ./cut_corners { cuts_corner, cutters }
import ./flows { Flow, is_flow }
import ./grid { Cell, Grid }
import ./ground { Ground, Route, max_safe_cells }
import ./legs as leg_lists { Leg, trip_legs, walkers_between }
import ./park { Park, Trip }
import ./search { Search, cost_overflows }
import ./site { Site }
import ./traffic { add_walkers, traffic_overflows }

part proofs/routes

// Each leg's route, under its start and its hub.
pub type Routes { by_ends: Map<(Cell, Cell), Route> }
  // A trip there and a trip back can't break a tie differently.
  claim every ends, _ in @by_ends { ends.0 == ends.1 or not @by_ends.has((ends.1, ends.0)) }

pub fn Routes.find(ground: Ground, legs: [Leg]) -> Routes {
  claim result.are_best(ground)
  claim result.are_for(legs)

  Routes { by_ends: Map() }.extended(ground, legs)
}

// Adds a route for each leg whose cells don't have one yet.
pub fn Routes.extended(take self, ground: Ground, legs: [Leg]) -> Routes {
  proved require @are_best(ground)
  claim result.are_best(ground)
  claim result.are_for(legs) and result.include(old self)
  claim before cost_overflows() { ground.efforts.values.size > max_safe_cells }

  first = legs.first() else return self
  var search = Search.new(ground, first.hub)
  for leg in legs {
    invariant every ends, _ in @by_ends { ends.0 == ends.1 or not @by_ends.has((ends.1, ends.0)) }

    if @joins(leg.start, leg.hub) { continue }
    if search.hub != leg.hub { search.restart(ground, leg.hub) }
    @by_ends[(leg.start, leg.hub)] = search.route_from(ground, leg.start)
  }

  self
}

pub fn Routes.joins(self, a: Cell, b: Cell) -> Bool { @by_ends.has((a, b)) or @by_ends.has((b, a)) }

// The route of a leg that joins these cells, starting at `from`.
pub fn Routes.between(self, from: Cell, to: Cell) -> Route {
  proved require @joins(from, to)
  claim @gives(result, from, to)
  claim every ground: Ground {
    if @are_best(ground) { ground.is_best(result, from, to) }
  }

  if @by_ends.get((from, to)) is some(route) { return route }
  @by_ends[(to, from)].reversed()
}

// How many walkers cross each cell.
pub fn Routes.traffic(self, ground: Ground, legs: [Leg]) -> Grid<Int> {
  proved require @are_best(ground) and @are_for(legs)
  claim never panics except [traffic_overflows]
  claim result.has_shape_of(ground.efforts)
  claim every walkers in result.values { walkers >= 0 }
  claim every cell: Cell {
    if result.has(cell) { result.at(cell) == @walkers_at(legs, cell) }
  }

  var traffic = Grid.filled(ground.efforts.width, ground.efforts.height, 0)
  for leg in legs {
    if @between(leg.start, leg.hub) is :completed(cells) {
      add_walkers(edit traffic, cells, leg.walkers)
    }
  }

  traffic
}

// Each leg's route, with its walkers.
pub fn Routes.flows(self, legs: [Leg]) -> List<Flow> {
  proved require @are_for(legs)
  claim @are_flows(result, legs)
  claim every ground: Ground {
    if @are_best(ground) {
      every flow in result { ground.has_steps(flow.cells) }
    }
  }

  claim never panics

  legs.map(leg => {
    cells = if @between(leg.start, leg.hub) is :completed(route) { route } else { [] }
    Flow { cells, walkers: leg.walkers }
  })
}

pub spec fn Routes.are_for(self, legs: [Leg]) -> Bool {
  opaque

  every leg in legs { @joins(leg.start, leg.hub) }
}

// They're the best for the site's legs, and its traffic and flows come from them.
pub spec fn Routes.have_left(self, site: Site) -> Bool {
  @are_best(site.ground)
    and @are_for(site.legs)
    and @are_flows(site.flows, site.legs)
    and every cell: Cell {
      if site.traffic.has(cell) { site.traffic.at(cell) == @walkers_at(site.legs, cell) }
    }
}

pub spec fn Routes.include(self, earlier: Routes) -> Bool {
  opaque

  every ends, route in earlier.by_ends { @by_ends.get(ends) == route }
}

pub spec fn Routes.gives(self, route: Route, from: Cell, to: Cell) -> Bool {
  if @by_ends.get((from, to)) is some(there) { return route == there }
  @by_ends.get((to, from)) is some(back) and route.is_reverse_of(back)
}

pub spec fn Routes.are_best(self, ground: Ground) -> Bool {
  every ends, route in @by_ends { ground.is_best(route, ends.0, ends.1) }
}

pub spec fn Routes.walkers_at(self, legs: [Leg], cell: Cell) -> Int {
  legs.sum(leg => leg.walkers * @visits(leg.start, leg.hub, cell))
}

// How often the route between a and b crosses a cell.
spec fn Routes.visits(self, a: Cell, b: Cell, cell: Cell) -> Int {
  if (@by_ends.get((a, b)) else @by_ends.get((b, a))) is some(route) {
    route.crossings(1, cell)
  } else {
    0
  }
}

// Whether these are the routes of the park's trips, in their order.
pub spec fn Routes.gives_all(self, routes: [Route], park: Park) -> Bool {
  routes.size == park.trips.size and every i, trip in park.trips {
    park.lists(trip) and @gives(routes[i], park.destinations[trip.from], park.destinations[trip.to])
  }
}

// How many walkers cross a cell, if each trip takes the route that's at its position.
pub spec fn crossings(trips: [Trip], routes: [Route], cell: Cell) -> Int {
  require routes.size == trips.size

  range_list(0, trips.size).sum(i => routes[i].crossings(trips[i].walkers, cell))
}

// How many walkers cut a corner of the graph on a cell, without treading it.
pub spec fn corner_cutters(trips: [Trip], routes: [Route], graph: [List<Cell>], cell: Cell) -> Int {
  require routes.size == trips.size

  range_list(0, trips.size).sum(i => trips[i].walkers * cuts(routes[i], graph, cell))
}

spec fn cuts(route: Route, graph: [List<Cell>], cell: Cell) -> Int {
  Int(cuts_corner(cells_on(route), graph, cell))
}

spec fn cells_on(route: Route) -> [Cell] {
  if route is :completed(cells) { cells } else { [] }
}

pub spec fn Routes.are_flows(self, flows: [Flow], legs: [Leg]) -> Bool {
  opaque

  flows.size == legs.size and every i, leg in legs {
    flows[i].walkers == leg.walkers
      and if @by_ends.get((leg.start, leg.hub)) is some(there) {
        flows[i].cells == cells_on(there)
      } else {
        @by_ends.get((leg.hub, leg.start)) is some(back)
          and flows[i].cells == cells_on(back).reversed()
      }
  }
}
