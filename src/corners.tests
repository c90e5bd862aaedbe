import ./drawings { ground_of }

fn corners_on(drawing: Str, walk: [(Int, Int)]) -> List<(Int, Int)> {
  corners_of(ground_of(drawing), walk.map(((x, y)) => Cell(x, y))).map(cell => (cell.x, cell.y))
}

test "a staircase becomes one line" {
  expect corners_on(".....\n.....\n.....", [(0, 0), (1, 0), (2, 1), (3, 1), (4, 2)])
    == [(0, 0), (4, 2)]
}

test "a real turn is kept" {
  expect corners_on("...\n...\n...", [(0, 0), (1, 0), (2, 0), (2, 1), (2, 2)])
    == [(0, 0), (2, 0), (2, 2)]
}

test "a small turn is kept only if it goes around an obstacle" {
  walk = [(0, 0), (1, 0), (1, 1)]
  expect corners_on("..\n..", walk) == [(0, 0), (1, 1)]
  expect corners_on("..\n#.", walk) == walk
}

test "a loop keeps its shape" {
  walk = [(0, 0), (1, 0), (2, 0), (2, 1), (2, 2), (1, 2), (0, 2), (0, 1), (0, 0)]
  expect corners_on("...\n.#.\n...", walk) == [(0, 0), (2, 0), (2, 2), (0, 2), (0, 0)]
}

test "a long zigzag keeps each of its turns, in order, and has no other corners" {
  leg = each(3, 4, 10)
  walk = List.filled_by(500 * leg + 1, x => (x, (x % (2 * leg) - leg).abs()))
  lawn = (".".repeat(walk.size) + "\n").repeat(leg + 1)
  expect corners_on(lawn, walk) == walk.filter(((x, _)) => x % leg == 0)
}
