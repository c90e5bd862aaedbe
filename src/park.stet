// What a caller supplies, and the checks on it.
import ./grid { Cell, Grid, Side }
import ./rules { Rules, Walkers, Wear }
import ./surface { Surface, grass_of }

// `from` and `to` are positions in the park's destinations. The walkers go in every round.
pub data Trip { from: Int, to: Int, walkers: Walkers = 1 }

Trip is Ordered

pub data Area { cells: List<Cell>, surface: Surface }

pub data Park {
  width: Side,
  height: Side,
  obstacles: List<Cell> = [],
  destinations: List<Cell>,
  trips: List<Trip>,

  // The wear to start from, such as an earlier run's. Without it, all the ground is fresh. Any
  // that's under paving counts as 0.
  wear: Grid<Wear>? = none,

  // A cell that's in none of these is grass. Where they overlap, the last one wins.
  areas: List<Area> = [],
}

pub type Problem =
  | obstacle_outside(Cell)
  | destination_outside(Cell)
  | unknown_destination(Trip)
  | wear_of_wrong_size
  | wear_over_limit
  | area_outside(Cell)

Problem is Shown {
  fn text(self) -> Text {
    match self {
      :obstacle_outside(cell) => "the obstacle at ({cell.x}, {cell.y}) is outside the park"
      :destination_outside(cell) => "the destination at ({cell.x}, {cell.y}) is outside the park"
      :unknown_destination(trip) =>
        "the trip from {trip.from} to {trip.to} names a destination that isn't listed"
      :wear_of_wrong_size => "the starting wear isn't the same size as the park"
      :wear_over_limit => "the starting wear has a cell that's over max_wear"
      :area_outside(cell) => "an area's cell at ({cell.x}, {cell.y}) is outside the park"
    }
  }
}

pub fn Park.has(self, cell: Cell) -> Bool { 0 <= cell.x < @width and 0 <= cell.y < @height }

// Whether both of the trip's ends are among the park's destinations.
pub fn Park.lists(self, trip: Trip) -> Bool {
  0 <= trip.from < @destinations.size and 0 <= trip.to < @destinations.size
}

pub fn Park.check(self, rules: Rules) fails Problem {
  claim succeeds == @is_valid(rules)

  for cell in @obstacles {
    if not @has(cell) { fail :obstacle_outside(cell) }
  }

  for cell in @destinations {
    if not @has(cell) { fail :destination_outside(cell) }
  }

  for trip in @trips {
    if not @lists(trip) { fail :unknown_destination(trip) }
  }

  if @wear is some(wear) {
    if wear.width != @width or wear.height != @height { fail :wear_of_wrong_size }
    if wear.values.any(level => level > rules.max_wear) { fail :wear_over_limit }
  }

  for area in @areas {
    if area.cells.first_where(cell => not @has(cell)) is some(outside) {
      fail :area_outside(outside)
    }
  }
}

// This needs a park that's been checked, so it isn't a method, which importers could call.
pub fn blocked_cells(park: Park) -> Grid<Bool> {
  proved require every cell in park.obstacles { park.has(cell) }
  claim result.width == park.width and result.height == park.height
  claim every cell: Cell {
    if park.has(cell) { result.at(cell) == park.obstacles.has(cell) }
  }

  var is_blocked = Grid.filled(park.width, park.height, false)
  for cell in park.obstacles { is_blocked.set(cell, true) }
  is_blocked
}

pub fn Park.starting_wear(self) -> Grid<Wear> {
  claim if @wear is some(wear) {
    result == wear
  } else {
    every level in result.values { level == 0 }
  }

  @wear else Grid<Wear>.filled(@width, @height, 0)
}

pub spec fn Park.is_valid(self, rules: Rules) -> Bool {
  (every cell in @obstacles { @has(cell) })
    and (every cell in @destinations { @has(cell) })
    and (every trip in @trips { @lists(trip) })
    and (every area in @areas {
      every cell in area.cells { @has(cell) }
    })
    and if @wear is some(wear) {
      wear.width == @width and wear.height == @height and rules.allows(wear)
    } else {
      true
    }
}

pub spec fn Park.surface_at(self, cell: Cell, rules: Rules) -> Surface {
  opaque

  last_surface(@areas, cell) else grass_of(rules)
}

// The surface of the last area that has this cell.
pub spec fn last_surface(areas: [Area], cell: Cell) -> Surface? {
  area = try areas.last()
  if area.cells.has(cell) { area.surface } else { last_surface(areas[..areas.size - 1], cell) }
}

pub spec fn Park.lists_its_trips(self) -> Bool {
  every trip in @trips { @lists(trip) }
}

pub spec fn Park.ends(self, trip: Trip) -> (Cell, Cell) {
  require @lists(trip)

  (@destinations[trip.from], @destinations[trip.to])
}

// How many walk between two cells, in either direction, whichever destinations name them.
pub spec fn Park.walkers_between(self, a: Cell, b: Cell) -> Int {
  @trips.sum(trip => {
    if @lists(trip) and (@ends(trip) == (a, b) or @ends(trip) == (b, a)) { trip.walkers } else { 0 }
  })
}

// The same trips, in any order, and each in either direction.
pub spec fn are_same_trips(a: [Trip], b: [Trip]) -> Bool {
  is_permutation(a.map(trip => trip.undirected()), b.map(trip => trip.undirected()))
}

pub spec fn Trip.undirected(self) -> Trip {
  if @from <= @to { self } else { Trip { from: @to, to: @from, walkers: @walkers } }
}
