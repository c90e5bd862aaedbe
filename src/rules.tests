fn next_wear(wear: Wear, walkers: Size) -> Wear { Rules {}.next_wear(wear, walkers) }

test next_wear {
  0, 1       => 4
  100, 3     => 112
  253, 1     => 255
  0, 1 << 56 => 255
  100, 0     => 84
  5, 0       => 0
}

test "worn ground takes less effort, and an obstacle has none" {
  var is_blocked = Grid.filled(4, 1, false), wear = Grid<Wear>.filled(4, 1, 0)
  wear.set(Cell(1, 0), 1)
  wear.set(Cell(2, 0), 2)
  is_blocked.set(Cell(3, 0), true)
  expect ground_for(Rules { max_wear: 2 }, is_blocked, wear).efforts.values == [200, 125, 50, 0]
}

test "only a cell at the limit is mud" {
  rules = Rules { max_wear: 2, mud_cost: 300 }
  expect rules.effort(1) == 125 and rules.effort(2) == 600
}

test "the largest rules fit" {
  rules = Rules { max_wear: 65_535, wear_per_walker: 65_535, grass_cost: 10_000 }
  expect rules.effort(0) == 655_350_000
  expect rules.next_wear(65_535, 65_534) == 65_535
}
