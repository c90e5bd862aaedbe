// What each cell of a park is made of. The areas are laid out once, so no round has to look at
// them.
import ./grid { Cell, Grid, Side }
import ./ground { Effort, Ground }
import ./park { Area, Park, blocked_cells, last_surface }
import ./rules { PositiveWear, Rules, Wear }
import ./surface { PackedSurface, Surface, grass_of }

// A park with no areas has no `surfaces`. Reading them would slow a large, quiet one by a third.
pub data Terrain {
  max_wear: PositiveWear,
  grass: Surface,
  is_blocked: Grid<Bool>,
  surfaces: Grid<PackedSurface>?,
}
  where grass is :soft(_)
    and if surfaces is some(grid) { grid.has_shape_of(is_blocked) } else { true }

pub fn terrain_of(park: Park, rules: Rules) -> Terrain {
  proved require park.is_valid(rules)
  claim result.max_wear == rules.max_wear
  claim result.is_blocked.width == park.width and result.is_blocked.height == park.height
  claim every cell: Cell {
    if park.has(cell) {
      result.is_blocked.at(cell) == park.obstacles.has(cell)
        and result.surface_at(cell) == park.surface_at(cell, rules)
    }
  }

  grass = grass_of(rules)
  surfaces = if park.areas.is_empty() {
    none
  } else {
    some(laid_out(park.areas, park.width, park.height, grass))
  }

  Terrain { max_wear: rules.max_wear, grass, is_blocked: blocked_cells(park), surfaces }
}

fn laid_out(areas: [Area], width: Side, height: Side, grass: Surface) -> Grid<PackedSurface> {
  proved require every area in areas {
    every cell in area.cells { 0 <= cell.x < width and 0 <= cell.y < height }
  }

  claim result.width == width and result.height == height
  claim every cell: Cell {
    if result.has(cell) {
      result.at(cell).unpacked() == (last_surface(areas, cell) else grass)
    }
  }

  var surfaces = Grid.filled(width, height, grass.packed())
  for area in areas {
    surface = area.surface.packed()
    for cell in area.cells { surfaces.set(cell, surface) }
  }

  surfaces
}

// `at` is a position in a grid's values.
inline fn Terrain.surface(self, at: Int) -> Surface {
  proved require 0 <= at < @is_blocked.values.size

  if @surfaces is some(surfaces) { surfaces.values[at].unpacked() } else { @grass }
}

pub fn Terrain.paved_cells(self) -> Grid<Bool> {
  claim result.has_shape_of(@is_blocked)
  claim every cell: Cell {
    if result.has(cell) { result.at(cell) == (@surface_at(cell) is :paving(_)) }
  }

  claim never panics

  @is_blocked.with_values(List.filled_by(@is_blocked.values.size, i => @surface(i) is :paving(_)))
}

// The same wear, but with none under paving.
pub fn Terrain.paved_over(self, take wear: Grid<Wear>) -> Grid<Wear> {
  proved require @fits(wear)
  claim @fits(result)
  claim every cell: Cell {
    if result.has(cell) {
      result.at(cell) == if @surface_at(cell) is :paving(_) { 0 } else { (old wear).at(cell) }
    }
  }

  claim if @has_unworn_paving(old wear) { result == old wear } by {
    same_cells_make_same_grid(result, old wear)
  }

  surfaces = @surfaces else return wear
  surfaces.combine(wear, (surface, level) => if surface is :paving(_) { Wear(0) } else { level })
}

pub fn Terrain.ground(self, wear: Grid<Wear>) -> Ground {
  proved require @fits(wear)
  claim result.efforts.has_shape_of(wear)
  claim every cell: Cell {
    if wear.has(cell) {
      result.effort(cell)
        == if @is_blocked.at(cell) {
          0
        } else {
          @surface_at(cell).effort_at(wear.at(cell), @max_wear)
        }
    }
  }

  efforts = List.filled_by(wear.values.size, i => {
    if @is_blocked.values[i] { return Effort(0) }
    @surface(i).effort(wear.values[i], @max_wear)
  })

  Ground { efforts: wear.with_values(efforts) }
}

pub fn Terrain.next_wear(self, wear: Grid<Wear>, traffic: Grid<Int>) -> Grid<Wear> {
  proved require @fits(wear) and traffic.has_shape_of(wear)
  proved require every walkers in traffic.values { walkers >= 0 }
  claim @fits(result) and @wears_to(wear, traffic, result)

  levels = List.filled_by(wear.values.size, i => {
    @surface(i).next_wear(wear.values[i], traffic.values[i], @max_wear)
  })

  wear.with_values(levels)
}

pub spec fn Terrain.fits(self, wear: Grid<Wear>) -> Bool {
  @is_blocked.has_shape_of(wear) and every level in wear.values { 0 <= level <= @max_wear }
}

pub spec fn Terrain.surface_at(self, cell: Cell) -> Surface {
  opaque

  require @is_blocked.has(cell)

  if @surfaces is some(surfaces) { surfaces.at(cell).unpacked() } else { @grass }
}

pub spec fn Terrain.has_unworn_paving(self, wear: Grid<Wear>) -> Bool {
  wear.has_shape_of(@is_blocked) and every cell: Cell {
    if wear.has(cell) and @surface_at(cell) is :paving(_) { wear.at(cell) == 0 }
  }
}

// Each cell's wear changed by its own surface's figures, and the walkers who crossed it.
pub spec fn Terrain.wears_to(
  self,
  before: Grid<Wear>,
  traffic: Grid<Int>,
  after: Grid<Wear>,
) -> Bool {
  before.has_shape_of(@is_blocked)
    and traffic.has_shape_of(before)
    and after.has_shape_of(before)
    and every cell: Cell {
      if before.has(cell) {
        after.at(cell) == @surface_at(cell).wear_after(before.at(cell), traffic.at(cell), @max_wear)
      }
    }
}

proof fn same_cells_make_same_grid(a: Grid<Wear>, b: Grid<Wear>) {
  require a.has_shape_of(b) and every cell: Cell {
    if a.has(cell) { a.at(cell) == b.at(cell) }
  }

  claim a == b

  prove every i in 0..a.values.size { a.values[i] == b.values[i] } by {
    spec cell = Cell { x: i % a.width, y: i / a.width }
    prove a.has(cell) and a.at(cell) == b.at(cell)
  }
}
