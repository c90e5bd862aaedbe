import random
import ./drawings { ground_of }
import ./ground { Effort }

fn route_on(drawing: Str, start: Cell, hub: Cell) -> List<(Int, Int)>? {
  ground = ground_of(drawing)
  var search = Search.new(ground, hub)
  :completed(cells) = search.route_from(ground, start) else return none
  cells.map(cell => (cell.x, cell.y))
}

test "of the routes that tie, a walker takes the straightest" {
  route = route_on(".......\n.......\n.......", Cell(0, 0), Cell(6, 2))
  expect route == [(0, 0), (1, 0), (2, 1), (3, 1), (4, 1), (5, 2), (6, 2)]
}

test "a walker goes around an obstacle's corners" {
  expect route_on(".#.\n...", Cell(0, 0), Cell(2, 0)) == [(0, 0), (0, 1), (1, 1), (2, 1), (2, 0)]
}

test "a walker makes a detour for easier ground only if it pays" {
  expect route_on(".....\n.111.", Cell(0, 0), Cell(4, 0))
    == [(0, 0), (1, 1), (2, 1), (3, 1), (4, 0)]
  expect route_on(".....\n.888.", Cell(0, 0), Cell(4, 0))
    == [(0, 0), (1, 0), (2, 0), (3, 0), (4, 0)]
}

test "there's no route through a diagonal fence, or to or from an obstacle" {
  fence = "..#\n.#.\n#.."
  expect route_on(fence, Cell(0, 0), Cell(2, 2)) is none
  expect route_on(fence, Cell(0, 0), Cell(1, 1)) is none
  expect route_on(fence, Cell(1, 1), Cell(0, 0)) is none
  expect route_on(fence, Cell(1, 1), Cell(1, 1)) is none
}

test "a route from the hub itself has one cell" {
  expect route_on("..", Cell(1, 0), Cell(1, 0)) == [(1, 0)]
}

// A fifth of the efforts make an obstacle.
fn small_ground(efforts: [u8; 20]) -> Ground {
  var ground = Ground { efforts: Grid<Effort>.filled(5, 4, 0) }
  for at, cell in ground.efforts.cells_where(_ => true) {
    ground.efforts.set(cell, u32((Int(efforts[at]) + 1) % 5))
  }

  ground
}

fn small_cell(pick: u8) -> Cell { Cell(Int(pick) % 5, Int(pick) / 5 % 4) }

test "a route doesn't depend on which others were asked for first" (
  efforts: [u8; 20],
  picks: List<u8>,
) {
  ground = small_ground(efforts)
  var resumed = Search.new(ground, Cell(1, 1))
  for start in picks.map(small_cell) {
    var fresh = Search.new(ground, Cell(1, 1))
    expect resumed.route_from(ground, start) == fresh.route_from(ground, start)
  }
}

test "a search that's restarted gives the same routes as a new one" (
  efforts: [u8; 20],
  picks: List<(u8, u8)>,
) {
  ground = small_ground(efforts)
  var reused = Search.new(ground, Cell(1, 1))
  for (hub, start) in picks.map(((a, b)) => (small_cell(a), small_cell(b))) {
    var fresh = Search.new(ground, hub)
    reused.restart(ground, hub)
    expect reused.route_from(ground, start) == fresh.route_from(ground, start)
  }
}

// The two ends may be any ground at all, since a route pays for them whichever way it goes.
test "the search for a short trip stays near it, however dear its ends are" (seed: u32) {
  var rng = random.new(u64(seed)), ground = Ground { efforts: Grid<Effort>.filled(61, 61, 0) }
  for cell in ground.efforts.cells_where(_ => true) {
    ground.efforts.set(cell, u32(2 + rng.below(2)))
  }

  hub = Cell(30, 30)
  start = Cell(27 + rng.below(7), 27 + rng.below(7))
  for end in [hub, start] { ground.efforts.set(end, u32(max_effort >> rng.below(30))) }
  var search = Search.new(ground, hub)
  expect search.route_from(ground, start) is :completed(_)
  expect search.reached.all(cell => max((cell.x - hub.x).abs(), (cell.y - hub.y).abs()) <= 12)
}
