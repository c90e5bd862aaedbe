fn next_wear(wear: Wear, walkers: Size) -> Wear { grass_of(Rules {}).next_wear(wear, walkers, 255) }

test next_wear {
  0, 1       => 4
  100, 3     => 112
  253, 1     => 255
  0, 1 << 56 => 255
  100, 0     => 84
  5, 0       => 0
}

test "only a cell at the limit is mud" {
  grass = grass_of(Rules { mud_cost: 300 })
  expect grass.effort(1, 2) == 125 and grass.effort(2, 2) == 600
}

test "the largest rules fit" {
  grass = grass_of(Rules { wear_per_walker: 65_535, grass_cost: 10_000 })
  expect grass.effort(0, 65_535) == 655_350_000
  expect grass.next_wear(65_535, 65_534, 65_535) == 65_535
  expect grass.packed().unpacked() == grass
}

test "soft ground has the same defaults as the rules" {
  expect grass_of(Rules {}) == :soft(SoftGround {})
}
