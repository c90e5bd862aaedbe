// How each kind of ground wears and recovers, and what its wear costs a walker.
import ./ground { Effort }
import ./rules { Cost, PositiveWear, Rules, Wear }

// Paving has one cost, and never wears.
pub type Surface = paving(Cost) | soft(SoftGround)

// Ground that behaves as grass does. Each figure means what it does in `Rules`, where `fresh_cost`
// is called `grass_cost`.
pub data SoftGround {
  wear_per_walker: PositiveWear = 4,
  regrowth: Wear = 16,
  fresh_cost: Cost = 100,
  path_cost: Cost = 25,
  mud_cost: Cost? = none,
}

pub fn grass_of(rules: Rules) -> Surface {
  claim result is :soft(grass)
    and (grass.wear_per_walker, grass.regrowth) == (rules.wear_per_walker, rules.regrowth)
    and (grass.fresh_cost, grass.path_cost) == (rules.grass_cost, rules.path_cost)
    and grass.mud_cost == rules.mud_cost

  :soft(SoftGround {
    wear_per_walker: rules.wear_per_walker,
    regrowth: rules.regrowth,
    fresh_cost: rules.grass_cost,
    path_cost: rules.path_cost,
    mud_cost: rules.mud_cost,
  })
}

internal fn Surface.next_wear(self, wear: Wear, walkers: Int, max_wear: PositiveWear) -> Wear {
  require walkers >= 0
  claim result == @wear_after(wear, walkers, max_wear)

  // Wear stays within its limits, walking never mends a cell, and rest never harms one.
  claim if wear <= max_wear { result <= max_wear }
  claim if self is :soft(_) and walkers > 0 {
    result > wear or result == max_wear
  } else {
    result <= wear
  }

  :soft(soft) = self else return 0
  if walkers == 0 { return max(wear - soft.regrowth, 0) }

  // This many would wear any cell bare, and the product below could overflow.
  if walkers >= max_wear { return max_wear }
  min(wear + walkers * soft.wear_per_walker, max_wear)
}

// A cell's cost, times `max_wear` so that nothing is rounded.
internal fn Surface.effort(self, wear: Wear, max_wear: PositiveWear) -> Effort {
  require wear <= max_wear
  claim result == @effort_at(wear, max_wear)

  // No amount of wear turns a cell into an obstacle.
  claim result > 0

  match self {
    :paving(cost) => Effort(cost * max_wear)
    :soft(soft) => {
      if wear == max_wear and soft.mud_cost is some(mud) { return Effort(mud * max_wear) }
      Effort(soft.fresh_cost * (max_wear - wear) + soft.path_cost * wear)
    }
  }
}

// A surface in a quarter of the space. Each cell has its own, so a round reads the same memory in
// the same order, however many areas there are.
pub type PackedSurface = paving(PackedCost) | soft(PackedSoftGround)

pub data PackedSoftGround {
  wear_per_walker: u16 where it >= 1,
  regrowth: u16,
  fresh_cost: PackedCost,
  path_cost: PackedCost,
  mud_cost: PackedCost?,
}

pub type PackedCost = u16 where 1 <= it <= 10_000

internal fn Surface.packed(self) -> PackedSurface {
  claim result.unpacked() == self

  match self {
    :paving(cost) => :paving(PackedCost(cost))
    :soft(soft) => :soft(PackedSoftGround {
      wear_per_walker: u16(soft.wear_per_walker),
      regrowth: u16(soft.regrowth),
      fresh_cost: PackedCost(soft.fresh_cost),
      path_cost: PackedCost(soft.path_cost),
      mud_cost: soft.mud_cost.map(cost => PackedCost(cost)),
    })
  }
}

pub fn PackedSurface.unpacked(self) -> Surface {
  match self {
    :paving(cost) => :paving(cost)
    :soft(soft) => :soft(SoftGround {
      wear_per_walker: soft.wear_per_walker,
      regrowth: soft.regrowth,
      fresh_cost: soft.fresh_cost,
      path_cost: soft.path_cost,
      mud_cost: soft.mud_cost.map(cost => Cost(cost)),
    })
  }
}

pub spec fn Surface.wear_after(self, wear: Int, walkers: Int, max_wear: Int) -> Int {
  opaque

  match self {
    :paving(_) => 0
    :soft(soft) if walkers > 0 => min(wear + walkers * soft.wear_per_walker, max_wear)
    :soft(soft) => max(wear - soft.regrowth, 0)
  }
}

pub spec fn Surface.effort_at(self, wear: Int, max_wear: Int) -> Int {
  opaque

  match self {
    :paving(cost) => cost * max_wear
    :soft(SoftGround { mud_cost: some(mud), .. }) if wear == max_wear => mud * max_wear
    :soft(soft) => soft.fresh_cost * max_wear - (soft.fresh_cost - soft.path_cost) * wear
  }
}

pub proof fn trodden_ground_is_preferred(
  soft: SoftGround,
  less: Wear,
  more: Wear,
  max_wear: PositiveWear,
) {
  require soft.path_cost < soft.fresh_cost, less < more <= max_wear
  require soft.mud_cost is none or more < max_wear
  claim Surface.soft(soft).effort(more, max_wear) < Surface.soft(soft).effort(less, max_wear)
}
