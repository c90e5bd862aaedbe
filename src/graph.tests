import ./drawings { Drawing, drawing_of }

fn network_on(rows: Str, min_walkers: Walkers = 0) -> Network {
  Drawing { site, destinations } = drawing_of(rows)
  network_for(site, destinations, min_walkers)
}

fn Network.ends(self) -> List<(Int, Int)> { @trails.map(trail => (trail.from, trail.to)) }

test "three trails meet at a junction" {
  network = network_on("DOOOOOD ...o... ...o... ...D...")
  expect network.nodes[3..] == [Node { cell: Cell(3, 0), kind: :junction }]
  expect network.ends() == [(0, 3), (1, 3), (2, 3)]
  expect network.trails[2].cells == [Cell(3, 3), Cell(3, 2), Cell(3, 1), Cell(3, 0)]
  expect network.trails[2].corners == [Cell(3, 3), Cell(3, 0)]
  expect network.trails.map(trail => (trail.wear, trail.walkers)) == [(20, 2), (20, 2), (10, 1)]
}

test "diagonals that cross between cells make one junction" {
  network = network_on("D....D .o..o. ..oo.. ..oo.. .o..o. D....D")
  expect network.ends() == [(0, 4), (1, 4), (2, 4), (3, 4)]
}

test "a fork beside a destination is part of it" {
  expect network_on("...D... DoooooD").ends() == [(1, 0), (2, 0)]
}

test "a trail on each side of an obstacle joins the same two nodes" {
  expect network_on("ooooo D.#.D ooooo").ends() == [(0, 1), (0, 1)]
}

test "paths on the two sides of a diagonal fence don't meet" {
  expect network_on("Do#. .#oD").ends().is_empty()
}

test "a path that nobody walks survives while it's half worn" {
  Drawing { site, destinations } = drawing_of("D..D")
  level = each(9, 10)
  wear = Grid<Wear>.filled(4, 1, level)
  traffic = Grid.filled(4, 1, 0)
  full = full_graph(Site { ..site, wear, traffic }, destinations)
  expect full.network.trails.size == if level == 10 { 1 } else { 0 }
}

fn Network.kerbs(self) -> List<Cell> {
  @nodes.filter(node => node.kind is :kerb).map(node => node.cell)
}

fn Network.paved(self) -> List<Bool> { @trails.map(trail => trail.is_paved) }

test "a wide walk is one trail, and its dead ends are dropped" {
  network = network_on("========= P=======P ========= ....=.... ....=..==")
  expect network.nodes.size == 2 and network.ends() == [(0, 1)]
  expect network.trails[0].is_paved and network.trails[0].walkers == 0
}

test "a path that joins a walk at a junction needs no kerb" {
  network = network_on("PpppppP ...o... ...o... ...D...")
  expect network.nodes[3..] == [Node { cell: Cell(3, 0), kind: :junction }]
  expect network.paved() == [true, true, false]
}

test "each piece of a trail has its own corners, wear and walkers" {
  network = network_on("DOO==== ......= ......= ......= ......o ......D")
  expect network.ends() == [(0, 2), (2, 3), (3, 1)]
  expect network.trails[1].corners == [Cell(3, 0), Cell(6, 0), Cell(6, 3)]
  expect network.trails.map(trail => (trail.wear, trail.walkers)) == [(20, 2), (0, 0), (10, 1)]
}

test "a kerb on a fork cuts both of its trails, and their shared step is listed once" {
  network = network_on("...P... DoopppP")
  expect network.kerbs() == [Cell(3, 1)]
  expect network.ends() == [(1, 3), (3, 0), (2, 3)] and network.paved() == [false, true, true]
}

test "a loop that leaves and comes back by a kerb lists that step once" {
  network = network_on("..D.. oopoo o...o ooooo")
  expect network.kerbs() == [Cell(2, 1)] and network.ends() == [(0, 1), (1, 1)]
}

fn Network.junctions(self) -> List<Cell> {
  @nodes.filter(node => node.kind is :junction).map(node => node.cell)
}

test "trails that left a junction by the same fork are joined at that fork" {
  drawing = "P==O==P ...o... ..o.o.. .o...o. D.....D"
  expect network_on(drawing).junctions() == [Cell(3, 0)]
  network = network_on(drawing, min_walkers: 1)
  expect network.nodes.size == 4 and network.ends() == [(2, 3)]
  expect network.trails[0].corners == [Cell(0, 4), Cell(3, 1), Cell(6, 4)]
  expect network.trails[0].cells.size == 7
}

test "a junction whose trails all leave by the same step moves to where they fork" {
  drawing = "P.....P .=...=. ..=.=.. ...O... DoooooD ...o... ...D..."
  expect network_on(drawing).junctions() == [Cell(3, 3)]
  network = network_on(drawing, min_walkers: 1)
  expect network.junctions() == [Cell(3, 4)] and network.ends() == [(2, 5), (3, 5), (4, 5)]
  expect network.trails.map(trail => trail.cells.size) == [4, 4, 3]
}

test "a kerb that no trail steps off any more is merged into the node beside it" {
  drawing = "...Q... QqqqqqQ ...o... ...o... ...D..."
  expect network_on(drawing).kerbs() == [Cell(3, 1)]
  network = network_on(drawing, min_walkers: 2)
  expect network.nodes.size == 4 and network.ends() == [(1, 0), (2, 0)]
  expect network.trails.all(trail => trail.cells.has(Cell(3, 1)))
}

test "a kerb stays while any of its trails steps off the paving" {
  network = network_on("...Q... QqqqOOD ...o... ...o... ...D...", min_walkers: 2)
  expect network.kerbs() == [Cell(3, 1)] and network.paved() == [true, true, false]
}

test "a kerb becomes a junction if paved trails fork there, and the one beside it has gone" {
  drawing = "Q.....D .q...o. ..q.o.. ...q... QqqqqqQ ...o... ...o... ...D..."
  expect network_on(drawing).junctions() == [Cell(3, 3)]
  expect network_on(drawing).kerbs() == [Cell(3, 4)]
  network = network_on(drawing, min_walkers: 2)
  expect network.junctions() == [Cell(3, 4)] and network.kerbs().is_empty()
  expect network.paved() == [true, true, true]
}

test "a junction that's left between two forks gives way to both" {
  drawing = "D..P..D .o.=.o. ..oOo.. .o...o. D.....D"
  expect network_on(drawing).junctions() == [Cell(3, 2)]
  network = network_on(drawing, min_walkers: 1)
  expect network.junctions().sorted() == [Cell(2, 2), Cell(4, 2)] and network.trails.size == 5
  expect network.trails.count(trail => trail.cells.has(Cell(3, 2))) == 1
}
