// The limit on wear and the trails to show, which hold for the whole park, and the figures for its
// grass.
import ./grid { Grid }

// 0 is fresh ground.
pub type Wear = Int where 0 <= it <= 65_535

pub type PositiveWear = Int where 1 <= it <= 65_535

// Only the ratios between costs matter.
pub type Cost = Int where 1 <= it <= 10_000

pub type Walkers = Int where 0 <= it < 1 << 32

pub data Rules {
  max_wear: PositiveWear = 255,

  // What each walker adds to each cell of their route.
  wear_per_walker: PositiveWear = 4,

  // What a cell loses in a round in which nobody walks on it.
  regrowth: Wear = 16,

  // A cell's cost goes in a straight line from `grass_cost`, with no wear, to `path_cost`, at
  // `max_wear`. So by default a walker would go four times as far to stay on a bare path.
  grass_cost: Cost = 100,
  path_cost: Cost = 25,

  // If this is set, it's the cost of a cell that's at `max_wear`. A high one drives walkers off a
  // path until it has recovered a little, so their routes may keep alternating.
  mud_cost: Cost? = none,

  // A trail with fewer walkers is left out of the network, unless it's needed to join the ends of a
  // trip that was walked. This changes nothing but the network.
  min_walkers: Walkers = 0,
}

pub spec fn Rules.allows(self, wear: Grid<Wear>) -> Bool {
  every level in wear.values { 0 <= level <= @max_wear }
}
