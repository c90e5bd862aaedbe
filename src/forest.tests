import ./drawings { cells_named, walks_of }

// Capital letters are destinations.
fn forest_of(words: Str, walkers: [Int]) -> Forest {
  require walks_of(words).size == walkers.size, walks_of(words).all(cells => cells.size >= 2)

  Forest(Web(walks_of(words)), walkers, cells_named("ABCD"))
}

fn Forest.ways(self, trips: Str) -> List<Int> {
  require walks_of(trips).all(ends => ends.size == 2)

  legs = walks_of(trips).map(ends => Leg { start: ends[0], hub: ends[1], walkers: 1 })
  @walks_between(legs).keys().sorted()
}

test "a forest has the destinations and what they lead to" {
  forest = forest_of("Aj kj xy", [1, 1, 9])
  expect cells_named("ABjkxy").filter(cell => forest.has(cell)) == cells_named("ABjk")
}

test "a leg takes the way whose quietest walk is the busiest" {
  expect forest_of("AB Aj jB", [2, 3, 3]).ways("AB") == [1, 2]
  expect forest_of("AB Aj jB", [2, 9, 1]).ways("AB") == [0]
}

test "of walks that are as busy, the last is the one that's left out" {
  expect forest_of("BC CA AB", [1, 1, 1]).ways("AB") == [0, 1]
}

test "legs take no walk beyond where their ends meet" {
  forest = forest_of("Aj jk kB kC jD", [1, 1, 1, 1, 1])
  expect forest.ways("BC") == [2, 3]
  expect forest.ways("BD CB") == [1, 2, 3, 4]
  expect forest.ways("AD BC") == [0, 2, 3, 4]
}

test "a leg takes no walk if its ends are the same, or aren't joined" {
  expect forest_of("AB CD", [1, 1]).ways("BB BD").is_empty()
}

// Taken one at a time, these legs would pass ten billion walks.
test "legs don't pay again for the way that they share" {
  size = 100_000
  web = Web(List.filled_by(size, x => List.filled_by(2, step => Cell(x + step, 0))))
  legs = List.filled_by(2 * size, i => Leg {
    start: Cell(i % 2, 0),
    hub: Cell(size - i / 2, 0),
    walkers: 1,
  })

  expect Forest(web, List.filled(size, 1), [Cell(0, 0)]).walks_between(legs).size == size
}
