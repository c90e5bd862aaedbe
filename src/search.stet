// Finds cheapest routes to one cell, the hub, by Dijkstra's algorithm. A search goes only as far as
// the route that was asked for, and the next route carries on from there.
import ./grid { Cell, Grid }
import ./ground { Ground, Route, diagonal_length, max_effort, max_safe_cells, price_from_the_front }
import ./islands { Islands }

part proofs/search

const unreached = -1

data Visit { cost: Int, cell: Cell }

fn is_cheaper(a: Visit, b: Visit) -> Bool { a.cost < b.cost }

// `costs` has the least cost from the hub that's been found so far, and `reached` lists the cells
// that have one. `islands` is kept from one hub to the next.
pub type Search {
  pub readonly hub: Cell,
  costs: Grid<Int>,
  reached: List<Cell>,
  queue: Heap<Visit>,
  islands: Islands,
}

pub fn Search.new(ground: Ground, hub: Cell) -> Search {
  claim result.hub == hub and result.is_of(ground)

  costs = Grid.filled(ground.efforts.width, ground.efforts.height, unreached)
  var search = Search { hub, costs, reached: [], queue: Heap(), islands: Islands.new(ground) }
  search.restart(ground, hub)
  search
}

// Starts again from another hub. That only takes as long as the last search did, whereas a new one
// has to fill a whole grid.
pub fn Search.restart(edit self, ground: Ground, hub: Cell) {
  proved require @costs.has_shape_of(ground.efforts) and @lists_what_it_reached()
  proved require @islands.are_on(ground)
  claim @hub == hub and @is_of(ground)

  for at, cell in @reached {
    invariant @costs.has_shape_of(ground.efforts)
    invariant every other: Cell { @cost(other) == unreached or @reached[at..].has(other) }

    @costs.set(cell, unreached)
  }

  @reached.clear()
  @queue.clear()
  @hub = hub
  if ground.is_open(hub) {
    @reached.push(hub)
    @costs.set(hub, 0)
    @queue.push(Visit { cost: 0, cell: hub }, is_cheaper)
  }
}

// Returns a cheapest route from `start` to the hub.
pub fn Search.route_from(edit self, ground: Ground, start: Cell) -> Route {
  proved require @is_of(ground)
  claim @hub == old @hub and @is_of(ground)
  claim ground.is_best(result, start, @hub)
  claim terminates
  claim never panics except [cost_overflows]
  claim before cost_overflows() { ground.efforts.values.size > max_safe_cells }

  if not ground.is_open(start) or not ground.is_open(@hub) { return :unreachable }
  if @islands.divide(ground, start, @hub) { return :unreachable }
  @extend_to(ground, start)
  proof no_walk_is_cheaper(self, ground, start)
  if @costs.at(start) != unreached { return :completed(@trace(ground, start)) }

  // The search has run out of cells, so it has reached all that the hub is joined to.
  @islands.add(ground, @reached)
  :unreachable
}

// Searches until the cost of `goal` can't get any lower. Any other way there still has its last
// step to pay for, so a goal in deep mud needn't wait for all the ground that costs less to reach.
fn Search.extend_to(edit self, ground: Ground, goal: Cell) {
  proved require @is_of(ground) and @costs.has(goal)
  claim @hub == old @hub and @is_of(ground) and @is_final(ground, goal)

  last_step = cheapest_step(ground, goal)
  while @queue.peek() is some(next) {
    decreases (@unreached_count(), @total_cost(), @queue.size)

    if @costs.at(goal) != unreached and @costs.at(goal) - last_step <= next.cost { break }
    @visit_next(ground)
  }
}

// The least that a step to or from this cell costs, or 0 if there's none.
fn cheapest_step(ground: Ground, cell: Cell) -> Int {
  proved require ground.efforts.has(cell)
  claim result >= 0 and every next: Cell {
    if ground.is_step(cell, next) { result <= ground.price(cell, next) }
  }

  steps = cell.neighbors().filter(next => ground.can_step(cell, next))
  steps.map(next => ground.step_cost(cell, next)).min() else 0
}

fn Search.visit_next(edit self, ground: Ground) {
  proved require @is_of(ground) and @queue.size > 0
  claim @hub == old @hub and @is_of(ground)
  claim @has_gained_on(old self, old @queue.size - 1)

  visit = @queue.pop(is_cheaper) else never
  if visit.cost > @costs.at(visit.cell) { return }  // A cheaper way here was found since.

  neighbors = visit.cell.neighbors()
  for at, neighbor in neighbors {
    invariant @hub == old @hub and @is_sound(ground) and @cost(visit.cell) == visit.cost
    invariant every cell: Cell { cell == visit.cell or @is_handled(ground, cell) }
    invariant @has_gained_on(old self, old @queue.size - 1)
    invariant every i in 0..at { @is_tried(ground, visit.cell, neighbors[i]) }

    @try_step(ground, visit.cell, neighbor)
  }
}

inline fn Search.try_step(edit self, ground: Ground, from: Cell, to: Cell) {
  proved require @is_sound(ground) and @cost(from) >= 0
  claim @hub == old @hub and @is_sound(ground) and @cost(from) == (old self).cost(from)
  claim @is_tried(ground, from, to)
  claim before cost_overflows() { ground.efforts.values.size > max_safe_cells }
  claim @has_gained_on(old self, old @queue.size)
  claim every cell: Cell {
    if (old self).is_tried(ground, from, cell) { @is_tried(ground, from, cell) }
  }

  claim every cell: Cell {
    if (old self).is_handled(ground, cell) { @is_handled(ground, cell) }
  }

  if not ground.can_step(from, to) { return }
  cost = @costs.at(from).checked_add(ground.step_cost(from, to)) else cost_overflows()
  if @costs.at(to) == unreached or cost < @costs.at(to) {
    if @costs.at(to) == unreached { @reached.push(to) }
    @costs.set(to, cost)
    @queue.push(Visit { cost, cell: to }, is_cheaper)
  }
}

pub fn cost_overflows() -> never { panic("a route's cost doesn't fit in an Int") }

// Follows the costs down from `start` to the hub.
fn Search.trace(self, ground: Ground, start: Cell) -> List<Cell> {
  proved require @is_sound(ground) and @cost(start) >= 0
  claim ground.is_walk(result, start, @hub) and ground.walk_price(result) <= @cost(start)

  var route: List<Cell> = [start], here = start
  while here != @hub {
    invariant ground.is_walk(route, start, here) and @cost(here) >= 0
    invariant ground.walk_price(route) + @cost(here) <= @cost(start)
    decreases @cost(here)

    here = @step_toward_hub(ground, start, here)
    route.push(here)
  }

  route
}

// On even ground, many routes tie. Taking the step that's nearest to the straight line gives the
// one that a person would walk, where any fixed order of directions would give a dogleg.
fn Search.step_toward_hub(self, ground: Ground, start: Cell, here: Cell) -> Cell {
  proved require @is_sound(ground) and @cost(start) >= 0 and @cost(here) >= 0 and here != @hub
  claim @leads_back(ground, here, result)

  steps = here.neighbors().filter(next => {
    ground.can_step(here, next)
      and @costs.at(next) != unreached
      and @costs.at(next) <= @costs.at(here) - ground.step_cost(here, next)
  })

  prove steps.size > 0  // A neighbor gave this cell its cost.
  steps.min_by(next => next.offset_from_line(start, @hub)) else never
}

// Whether this is a search of that ground, at a point between two visits.
pub spec fn Search.is_of(self, ground: Ground) -> Bool {
  @is_sound(ground) and every cell: Cell { @is_handled(ground, cell) }
}
