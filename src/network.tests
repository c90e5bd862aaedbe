import ./drawings { sketch_of }

// Rows are separated by spaces.
fn network_on(rows: Str) -> Network {
  sketch = sketch_of(rows.replace(" ", "\n"))
  wear = sketch.traffic.combine(sketch.traffic, (walkers, _) => Wear(walkers * 10))
  network_of(sketch.ground, wear, 20, sketch.traffic, sketch.destinations)
}

fn Network.ends(self) -> List<(Int, Int)> { @trails.map(trail => (trail.from, trail.to)) }

test "three trails meet at a junction" {
  network = network_on("DOOOOOD ...o... ...o... ...D...")
  expect network.nodes[3..] == [Node { cell: Cell(3, 0), kind: :junction }]
  expect network.ends() == [(0, 3), (1, 3), (2, 3)]
  expect network.trails[2].cells == [Cell(3, 3), Cell(3, 2), Cell(3, 1), Cell(3, 0)]
  expect network.trails[2].corners == [Cell(3, 3), Cell(3, 0)]
  expect network.trails.map(trail => (trail.wear, trail.walkers)) == [(20, 2), (20, 2), (10, 1)]
}

test "diagonals that cross between cells make one junction" {
  network = network_on("D....D .o..o. ..oo.. ..oo.. .o..o. D....D")
  expect network.ends() == [(0, 4), (1, 4), (2, 4), (3, 4)]
}

test "a fork beside a destination is part of it" {
  expect network_on("...D... DoooooD").ends() == [(1, 0), (2, 0)]
}

test "a trail on each side of an obstacle joins the same two nodes" {
  expect network_on("ooooo D.#.D ooooo").ends() == [(0, 1), (0, 1)]
}

test "paths on the two sides of a diagonal fence don't meet" {
  expect network_on("Do#. .#oD").ends().is_empty()
}

test "a path that nobody walks survives while it's half worn" {
  sketch = sketch_of("D..D")
  level = each(9, 10)
  wear = Grid<Wear>.filled(4, 1, level)
  network = network_of(sketch.ground, wear, 20, Grid.filled(4, 1, 0), sketch.destinations)
  expect network.trails.size == if level == 10 { 1 } else { 0 }
}
