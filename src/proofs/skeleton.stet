// Why thinning ends, leaves no dead end and cuts no trail.
part of skeleton

spec fn Skeleton.size(self) -> Int { @is_trail.values.count(is_trail => is_trail) }

spec fn Skeleton.is_part_of(self, whole: Skeleton) -> Bool {
  @ground == whole.ground
    and @gaps == whole.gaps
    and @is_trail.has_shape_of(whole.is_trail)
    and every cell: Cell {
      if @has(cell) { whole.has(cell) }
    }
}

// A cell was taken away for each layer, so a layer can't overflow.
spec fn Skeleton.bounds_layers(self, queue: [Candidate]) -> Bool {
  every candidate in queue { candidate.layer + @size() <= @is_trail.values.size }
}

spec fn is_queued(queue: [Candidate], cell: Cell) -> Bool {
  any candidate in queue { candidate.cell == cell }
}

// Each surviving cell that's one step away has been added, or is waiting to be.
spec fn Skeleton.is_flooded(self, survives: Grid<Bool>, pending: [Cell]) -> Bool {
  every a: Cell, b: Cell {
    if @has(a)
        and @ground.is_step(a, b)
        and not @gaps.hold(a, b)
        and survives.has(b)
        and survives.at(b) {
      @has(b) or pending.has(b)
    }
  }
}

proof fn flood_follows_a_walk(
  skeleton: Skeleton,
  survives: Grid<Bool>,
  walk: [Cell],
  from: Cell,
  to: Cell,
  at: Int,
) {
  require skeleton.is_flooded(survives, []) and skeleton.has(from)
  require is_surviving_walk(skeleton.ground, survives, skeleton.gaps, walk, from, to)
    and 0 <= at < walk.size
  claim skeleton.joins(from, walk[at])
  decreases at

  if at > 0 {
    flood_follows_a_walk(skeleton, survives, walk, from, to, at - 1)
    prove skeleton.is_step(walk[at - 1], walk[at])
  }
}

spec fn Skeleton.keeps_joins_of(self, whole: Skeleton) -> Bool {
  every a: Cell, b: Cell {
    if whole.joins(a, b) and @has(a) and @has(b) { @joins(a, b) }
  }
}

spec fn Skeleton.only_leaves_by(self, gone: Cell, region: Region) -> Bool {
  opaque

  every a: Cell, b: Cell {
    if @is_step(a, b) and a != gone and b != gone { not region.splits(a, b) }
  }
}

spec fn Skeleton.joins_without(self, gone: Cell, a: Cell, b: Cell) -> Bool {
  every region: Region {
    if @only_leaves_by(gone, region) { not region.splits(a, b) }
  }
}

// The cells around this one would still be joined without it.
spec fn Skeleton.has_way_past(self, cell: Cell) -> Bool {
  opaque

  every a: Cell, b: Cell {
    if @is_step(cell, a) and @is_step(cell, b) { @joins_without(cell, a, b) }
  }
}

// The link by which a trail starts toward a cell that's one step away.
pub spec fn Skeleton.link_toward(self, from: Cell, to: Cell) -> Cell {
  opaque

  claim if @is_step(from, to) {
    @is_link(from, result) and (result == to or @is_link(result, to))
  }

  corner = Cell { x: from.x, y: to.y }
  if @is_link(from, to) { to } else if @has(corner) { corner } else { Cell { x: to.x, y: from.y } }
}

proof fn dead_end_has_way_past(skeleton: Skeleton, cell: Cell) {
  require skeleton.is_dead_end(cell)
  claim skeleton.has_way_past(cell)

  prove every a: Cell, b: Cell {
    if skeleton.is_step(cell, a) and skeleton.is_step(cell, b) {
      skeleton.joins_without(cell, a, b)
    }
  } by {
    // Both steps go by way of the one link.
    prove skeleton.link_toward(cell, a) == skeleton.link_toward(cell, b)
  }
}

proof fn removal_keeps_joins(whole: Skeleton, rest: Skeleton, gone: Cell) {
  require whole.has_way_past(gone) and rest.ground == whole.ground and rest.gaps == whole.gaps
  require every cell: Cell { rest.has(cell) == (whole.has(cell) and cell != gone) }
  claim rest.keeps_joins_of(whole)

  prove every a: Cell, b: Cell, region: Region {
    if whole.joins(a, b) and a != gone and b != gone and rest.never_leaves(region) {
      not region.splits(a, b)
    }
  } by {
    way_past_keeps_a_join(whole, gone, region, a, b)
  }
}

// Putting the cell that goes on the same side as the cells around it gives a region that no step
// leaves.
proof fn way_past_keeps_a_join(skeleton: Skeleton, gone: Cell, region: Region, a: Cell, b: Cell) {
  require skeleton.has_way_past(gone) and skeleton.only_leaves_by(gone, region)
  require skeleton.joins(a, b) and a != gone and b != gone
  claim not region.splits(a, b)

  if any near in region.cells { skeleton.is_step(gone, near) } {
    prove every near: Cell {
      if skeleton.is_step(gone, near) { region.cells.has(near) }
    }

    prove skeleton.never_leaves(Region { cells: region.cells + [gone] })
  } else {
    prove skeleton.never_leaves(Region { cells: region.cells.filter(cell => cell != gone) })
  }
}
