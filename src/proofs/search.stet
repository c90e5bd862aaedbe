// Why a search finds cheapest routes.
part of search

spec fn Search.cost(self, cell: Cell) -> Int {
  if @costs.has(cell) { @costs.at(cell) } else { unreached }
}

spec fn Search.leads_back(self, ground: Ground, here: Cell, next: Cell) -> Bool {
  ground.is_step(here, next)
    and @cost(next) >= 0
    and @cost(next) + ground.price(here, next) <= @cost(here)
}

// Each cost is backed by a way to the hub, and the queue is in order.
spec fn Search.is_sound(self, ground: Ground) -> Bool {
  @costs.has_shape_of(ground.efforts)
    and (if ground.effort(@hub) > 0 {
      @cost(@hub) == 0
    } else {
      every cell: Cell { @cost(cell) == unreached }
    })
    and @lists_what_it_reached()
    and @islands.are_on(ground)
    and @has_bounded_costs()
    and (every cell: Cell {
      @cost(cell) == unreached or (@cost(cell) >= 0 and ground.effort(cell) > 0)
    })
    and (every cell: Cell {
      if @cost(cell) >= 0 and cell != @hub {
        any next: Cell { @leads_back(ground, cell, next) }
      }
    })
    and is_heap(@queue.items(), is_cheaper)
    and every visit in @queue.items() { 0 <= @cost(visit.cell) <= visit.cost }
}

spec fn Search.lists_what_it_reached(self) -> Bool {
  every cell: Cell { @reached.has(cell) == (@cost(cell) != unreached) }
}

// Each cell that's reached adds at most one step to the dearest route.
spec fn Search.has_bounded_costs(self) -> Bool {
  reached = @costs.values.size - @unreached_count()
  every cell: Cell { @cost(cell) <= reached * (diagonal_length * 2 * max_effort) }
}

// This step can't lower the cost of `to`.
spec fn Search.is_tried(self, ground: Ground, from: Cell, to: Cell) -> Bool {
  not ground.is_step(from, to) or 0 <= @cost(to) <= @cost(from) + ground.price(from, to)
}

// A cell that's been reached is waiting in the queue, or all its steps have been tried.
spec fn Search.is_handled(self, ground: Ground, cell: Cell) -> Bool {
  @cost(cell) == unreached
    or (any visit in @queue.items() { visit.cell == cell and visit.cost == @cost(cell) })
    or every to: Cell { @is_tried(ground, cell, to) }
}

// Nothing that's still waiting could lead to the goal more cheaply, even in one step.
spec fn Search.is_final(self, ground: Ground, goal: Cell) -> Bool {
  every visit in @queue.items() {
    @cost(goal) >= 0 and every next: Cell {
      if ground.is_step(goal, next) { @cost(goal) <= visit.cost + ground.price(goal, next) }
    }
  }
}

spec fn Search.unreached_count(self) -> Int { @costs.values.count(cost => cost == unreached) }

spec fn Search.total_cost(self) -> Int {
  claim result >= 0

  @costs.values.sum(cost => max(cost, 0))
}

// A search ends because each visit reaches a new cell, or lowers a cost, or shortens the queue.
spec fn Search.has_gained_on(self, earlier: Search, queue_size: Int) -> Bool {
  if @unreached_count() != earlier.unreached_count() {
    return @unreached_count() < earlier.unreached_count()
  }

  if @total_cost() != earlier.total_cost() { return @total_cost() < earlier.total_cost() }
  @queue.size <= queue_size
}

proof fn no_walk_is_cheaper(search: Search, ground: Ground, goal: Cell) {
  require search.is_of(ground) and search.is_final(ground, goal)
  claim every walk: List<Cell> {
    if ground.is_walk(walk, goal, search.hub) { 0 <= search.cost(goal) <= ground.walk_price(walk) }
  } by {
    walk_is_no_cheaper(search, ground, goal, walk, walk.size - 1)
  }
}

// Going back along a walk from the hub, each cell's cost is at most the price of the walk from
// there on, until that price passes the goal's own cost.
proof fn walk_is_no_cheaper(search: Search, ground: Ground, goal: Cell, walk: [Cell], at: Int) {
  require search.is_of(ground) and search.is_final(ground, goal)
  require ground.is_walk(walk, goal, search.hub) and 0 <= at < walk.size

  spec rest = ground.walk_price(walk) - ground.walk_price(walk[..at + 1])

  require 0 <= search.cost(walk[at]) <= rest

  claim 0 <= search.cost(goal) <= ground.walk_price(walk)

  decreases at

  if at > 0 and search.is_tried(ground, walk[at], walk[at - 1]) {
    walk_is_no_cheaper(search, ground, goal, walk, at - 1)
  } else {
    // This is the goal, or else it's still in the queue, and the walk's first step is yet to pay.
    prove search.is_handled(ground, walk[at])
    if at > 0 { price_from_the_front(ground, walk[..at + 1]) }
  }
}
