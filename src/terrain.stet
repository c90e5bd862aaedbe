// What each cell of a park is made of. The areas are laid out once, so no round has to look at
// them.
import ./grid { Cell, Grid }
import ./ground { Effort, Ground }
import ./park { Park, blocked_cells }
import ./rules { Rules, PositiveWear, Wear }
import ./surface { PackedSurface, Surface, grass_of }

pub data Terrain { max_wear: PositiveWear, is_blocked: Grid<Bool>, surfaces: Grid<PackedSurface> }
  where surfaces.has_shape_of(is_blocked)

pub fn terrain_of(park: Park, rules: Rules) -> Terrain {
  proved require park.is_valid(rules)
  claim result.max_wear == rules.max_wear
  claim result.is_blocked.width == park.width and result.is_blocked.height == park.height
  claim every cell: Cell {
    if park.has(cell) {
      result.is_blocked.at(cell) == park.obstacles.has(cell)
        and result.surface_at(cell) == park.surface_at(cell, rules)
    }
  }

  var surfaces = Grid.filled(park.width, park.height, grass_of(rules).packed())
  for area in park.areas {
    surface = area.surface.packed()
    for cell in area.cells { surfaces.set(cell, surface) }
  }

  Terrain { max_wear: rules.max_wear, is_blocked: blocked_cells(park), surfaces }
}

pub fn Terrain.paved_cells(self) -> Grid<Bool> {
  claim result.has_shape_of(@surfaces)
  claim every cell: Cell {
    if result.has(cell) { result.at(cell) == (@surface_at(cell) is :paving(_)) }
  }

  @surfaces.with_values(@surfaces.values.map(surface => surface is :paving(_)))
}

// The same wear, but with none under paving.
pub fn Terrain.paved_over(self, wear: Grid<Wear>) -> Grid<Wear> {
  proved require @fits(wear)
  claim @fits(result)
  claim every cell: Cell {
    if wear.has(cell) {
      result.at(cell) == if @surface_at(cell) is :paving(_) { 0 } else { wear.at(cell) }
    }
  }

  @surfaces.combine(wear, (surface, level) => if surface is :paving(_) { Wear(0) } else { level })
}

pub fn Terrain.ground(self, wear: Grid<Wear>) -> Ground {
  proved require @fits(wear)
  claim result.efforts.has_shape_of(wear)
  claim every cell: Cell {
    if wear.has(cell) {
      result.effort(cell)
        == if @is_blocked.at(cell) {
          0
        } else {
          @surface_at(cell).effort_at(wear.at(cell), @max_wear)
        }
    }
  }

  efforts = List.filled_by(wear.values.size, i => {
    if @is_blocked.values[i] { return Effort(0) }
    @surfaces.values[i].unpacked().effort(wear.values[i], @max_wear)
  })

  Ground { efforts: wear.with_values(efforts) }
}

pub fn Terrain.next_wear(self, wear: Grid<Wear>, traffic: Grid<Int>) -> Grid<Wear> {
  proved require @fits(wear) and traffic.has_shape_of(wear)
  proved require every walkers in traffic.values { walkers >= 0 }
  claim @fits(result) and @wears_to(wear, traffic, result)

  levels = List.filled_by(wear.values.size, i => {
    @surfaces.values[i].unpacked().next_wear(wear.values[i], traffic.values[i], @max_wear)
  })

  wear.with_values(levels)
}

pub spec fn Terrain.fits(self, wear: Grid<Wear>) -> Bool {
  @is_blocked.has_shape_of(wear) and every level in wear.values { 0 <= level <= @max_wear }
}

pub spec fn Terrain.surface_at(self, cell: Cell) -> Surface {
  require @surfaces.has(cell)

  @surfaces.at(cell).unpacked()
}

// Each cell's wear changed by its own surface's figures, and the walkers who crossed it.
pub spec fn Terrain.wears_to(
  self,
  before: Grid<Wear>,
  traffic: Grid<Int>,
  after: Grid<Wear>,
) -> Bool {
  before.has_shape_of(@surfaces)
    and traffic.has_shape_of(before)
    and after.has_shape_of(before)
    and every cell: Cell {
      if before.has(cell) {
        after.at(cell) == @surface_at(cell).wear_after(before.at(cell), traffic.at(cell), @max_wear)
      }
    }
}
