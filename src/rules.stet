// How the ground wears and recovers, and what its wear costs a walker.
import ./grid { Cell, Grid }
import ./ground { Effort, Ground }

// 0 is fresh grass.
pub type Wear = Int where 0 <= it <= 65_535

pub type PositiveWear = Int where 1 <= it <= 65_535

// Only the ratios between costs matter.
pub type Cost = Int where 1 <= it <= 10_000

pub data Rules {
  max_wear: PositiveWear = 255,

  // What each walker adds to each cell of their route.
  wear_per_walker: PositiveWear = 4,

  // What a cell loses in a round in which nobody walks on it.
  regrowth: Wear = 16,

  // A cell's cost goes in a straight line from `grass_cost`, with no wear, to `path_cost`, at
  // `max_wear`. So by default a walker would go four times as far to stay on a bare path.
  grass_cost: Cost = 100,
  path_cost: Cost = 25,

  // If this is set, it's the cost of a cell that's at `max_wear`. A high one drives walkers off a
  // path until it has recovered a little, so their routes may keep alternating.
  mud_cost: Cost? = none,
}

internal fn Rules.next_wear(self, wear: Wear, walkers: Int) -> Wear {
  require walkers >= 0
  claim result == @wear_after(wear, walkers)

  // Wear stays within its limits, walking never mends a cell, and rest never harms one.
  claim if wear <= @max_wear { result <= @max_wear }
  claim if walkers > 0 { result > wear or result == @max_wear } else { result <= wear }

  if walkers == 0 { return max(wear - @regrowth, 0) }

  // This many would wear any cell bare, and the product below could overflow.
  if walkers >= @max_wear { return @max_wear }
  min(wear + walkers * @wear_per_walker, @max_wear)
}

// A cell's cost, times `max_wear` so that nothing is rounded.
internal fn Rules.effort(self, wear: Wear) -> Effort {
  require wear <= @max_wear
  claim result
    == if wear == @max_wear and @mud_cost is some(mud) {
      mud * @max_wear
    } else {
      @grass_cost * @max_wear - (@grass_cost - @path_cost) * wear
    }

  // No amount of wear turns a cell into an obstacle.
  claim result > 0

  if wear == @max_wear and @mud_cost is some(mud) { return Effort(mud * @max_wear) }
  Effort(@grass_cost * (@max_wear - wear) + @path_cost * wear)
}

pub fn ground_for(rules: Rules, is_blocked: Grid<Bool>, wear: Grid<Wear>) -> Ground {
  require is_blocked.has_shape_of(wear)
  proved require rules.allows(wear)
  claim result.efforts.has_shape_of(wear)
  claim every cell: Cell {
    if wear.has(cell) {
      result.effort(cell) == if is_blocked.at(cell) { 0 } else { rules.effort(wear.at(cell)) }
    }
  }

  efforts = List.filled_by(wear.values.size, i => {
    if is_blocked.values[i] { Effort(0) } else { rules.effort(wear.values[i]) }
  })

  Ground { efforts: wear.with_values(efforts) }
}

pub spec fn Rules.wear_after(self, wear: Int, walkers: Int) -> Int {
  if walkers > 0 {
    min(wear + walkers * @wear_per_walker, @max_wear)
  } else {
    max(wear - @regrowth, 0)
  }
}

pub spec fn Rules.allows(self, wear: Grid<Wear>) -> Bool {
  every level in wear.values { 0 <= level <= @max_wear }
}

pub proof fn trodden_ground_is_preferred(rules: Rules, less: Wear, more: Wear) {
  require rules.path_cost < rules.grass_cost, less < more <= rules.max_wear
  require rules.mud_cost is none or more < rules.max_wear
  claim rules.effort(more) < rules.effort(less)
}
