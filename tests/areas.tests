// Small parks with other ground than grass.
import footworn { Area, Cell, Grid, Growth, Park, Route, Rules, SoftGround, Walkers, Wear, grow }
import ./helpers/parks { column, figures, park_of, paving, row }

// A park whose walkers go from one end of its top row to the other.
fn strip(width: Int, height: Int, walkers: Walkers, areas: List<Area>) -> Park {
  Park { ..park_of(width, height, [(0, 0), (width - 1, 0)], [(0, 1, walkers)]), areas }
}

fn first_route(park: Park, rules: Rules = Rules {}) -> Route { grow(park, rules, 1).routes[0] }

fn marsh_park(fresh_cost: Int) -> Park {
  strip(5, 3, 1, [Area { cells: column(2, 0, 1), surface: :soft(SoftGround { fresh_cost }) }])
}

test "a walker goes around a marsh only if it's dear enough" {
  expect first_route(marsh_park(400))
    == :completed([Cell(0, 0), Cell(1, 1), Cell(2, 2), Cell(3, 1), Cell(4, 0)])
  expect first_route(marsh_park(150)) == :completed(row(0, 0, 4))
}

test "an area turns to mud by its own figures, and not by the rules" {
  var wear = Grid<Wear>.filled(5, 3, 0)
  for cell in row(0, 1, 3) { wear.set(cell, 255) }
  area = Area { cells: row(0, 1, 3), surface: :soft(SoftGround {}) }
  var park = Park { ..strip(5, 3, 1, [area]), obstacles: row(1, 1, 3), wear }
  expect first_route(park, Rules { mud_cost: 1_000 }) == :completed(row(0, 0, 4))

  park.areas[0].surface = :soft(SoftGround { mud_cost: 1_000 })
  expect first_route(park)
    == :completed(column(0, 0, 1) + row(2, 0, 4) + column(4, 0, 1).reversed())
  expect grow(park, max_rounds: 1).wear.at(Cell(2, 0)) == 239
}

test "an area may be empty, or repeat a cell" {
  soft = SoftGround { wear_per_walker: 10 }
  twice = Area { cells: [Cell(1, 0), Cell(1, 0)], surface: :soft(soft) }
  park = strip(3, 1, 1, [twice, Area { cells: [], surface: :soft(soft) }])
  expect grow(park, max_rounds: 1).wear.values == [4, 10, 4]
}

fn kerbs(growth: Growth) -> List<Cell> {
  growth.network.nodes.filter(node => node.kind is :kerb).map(node => node.cell)
}

fn the_u(cost: Int) -> Park {
  walk = paving(column(0, 0, 4) + row(0, 0, 6) + column(6, 0, 4), cost)
  Park { ..park_of(7, 5, [(0, 4), (6, 4)], [(0, 1, 5)]), areas: [walk] }
}

test "walkers keep to cheap paving" {
  growth = grow(the_u(25))
  expect growth.outcome == :settled and growth.rounds == 1
  expect growth.wear.values.all(level => level == 0)
  expect growth.routes[0] == :completed(column(0, 1, 4).reversed() + row(0, 1, 5) + column(6, 1, 4))
  expect growth.network.nodes.size == 2 and figures(growth) == [(true, 5, 0)]
}

test "walkers leave dearer paving, and wear a shortcut" {
  growth = grow(the_u(60))
  expect growth.outcome == :settled and growth.rounds == 14
  expect growth.routes[0] == :completed(row(4, 0, 6))
  expect growth.wear.cells_where(level => level == 255) == row(4, 1, 5)
  expect growth.wear.cells_where(level => level > 0) == row(4, 1, 5)
  expect growth.traffic.at(Cell(0, 4)) == 5
  expect growth.network.nodes.size == 2 and figures(growth) == [(false, 5, 255), (true, 0, 0)]
}

test "a right angle is cut only if paving costs over about 71% of what grass does" {
  cost = each(25, 70, 72)
  walk = paving(row(0, 0, 19) + column(19, 0, 11), cost)
  growth = grow(Park { ..park_of(20, 12, [(0, 0), (19, 11)], [(0, 1, 6)]), areas: [walk] })
  expect growth.network.trails.any(trail => not trail.is_paved) == (cost == 72)
}

test "wear that's paved over is checked against the limit, and then counts as 0" {
  var wear = grow(the_u(60)).wear, park = the_u(60)
  park.areas.push(paving(row(4, 1, 5), 60))
  growth = grow(Park { ..park, wear })
  expect growth.outcome == :settled and growth.rounds == 1
  expect growth.wear.values.all(level => level == 0)
  expect figures(growth) == [(true, 5, 0), (true, 0, 0)]

  wear.set(Cell(3, 4), 256)
  expect grow(Park { ..park, wear }) fails :wear_over_limit
}

fn paved_from(first: Int, last: Int) -> Growth {
  growth = grow(strip(9, 1, 2, [paving(row(0, first, last), 25)]))
  expect growth.outcome == :settled and growth.rounds == 33
  growth
}

test "a stretch of paving has a kerb at each end" {
  growth = paved_from(3, 5)
  expect kerbs(growth) == [Cell(3, 0), Cell(5, 0)]
  expect growth.network.trails[1].cells == row(0, 3, 5)
  expect figures(growth) == [(false, 2, 255), (true, 2, 0), (false, 2, 255)]
}

test "one paved cell is a kerb between two unpaved trails" {
  growth = paved_from(4, 4)
  expect kerbs(growth) == [Cell(4, 0)] and figures(growth) == [(false, 2, 255), (false, 2, 255)]
}

test "a step off the paving takes its wear from its unpaved end" {
  growth = paved_from(1, 8)
  expect kerbs(growth) == [Cell(1, 0)] and growth.network.trails[0].cells == row(0, 0, 1)
  expect figures(growth) == [(false, 2, 255), (true, 2, 0)]
  expect figures(paved_from(0, 7)) == [(true, 2, 0), (false, 2, 255)]
}

fn striped_park() -> Park {
  soft = Area {
    cells: column(1, 0, 1),
    surface: :soft(SoftGround { wear_per_walker: 10, regrowth: 1 }),
  }

  Park { ..strip(4, 2, 3, [soft, paving(column(2, 0, 1), 70)]), wear: Grid<Wear>.filled(4, 2, 100) }
}

test "each cell wears and recovers by its own ground" {
  expect grow(striped_park(), max_rounds: 1).wear.values == [112, 130, 0, 112, 84, 99, 0, 84]
}

test "the wear under an obstacle follows the ground that's there" {
  park = Park { ..striped_park(), obstacles: row(1, 0, 3) }
  expect grow(park, max_rounds: 1).wear.values[4..] == [84, 99, 0, 84]
}

test "an area takes nothing from the rules but the limit on wear" {
  rules = Rules { max_wear: 120, wear_per_walker: 1, regrowth: 50 }
  expect grow(striped_park(), rules, 1).wear.values == [103, 120, 0, 103, 50, 99, 0, 50]
}

fn overlapping() -> List<Area> {
  soft = Area { cells: row(0, 0, 2), surface: :soft(SoftGround { wear_per_walker: 10 }) }
  [soft, paving([Cell(1, 0)], 25)]
}

test "where areas overlap, the last one wins" {
  expect grow(strip(3, 1, 1, overlapping()), max_rounds: 1).wear.values == [10, 0, 10]
  growth = grow(strip(3, 1, 1, overlapping().reversed()), max_rounds: 1)
  expect growth.wear.values == [10, 10, 10] and kerbs(growth).is_empty()
}

test "an obstacle blocks any ground" {
  park = strip(3, 1, 1, each(overlapping(), overlapping().reversed()))
  expect first_route(Park { ..park, obstacles: [Cell(1, 0)] }) == :unreachable
}

test "a park is refused if any area has a cell outside it" {
  var park = strip(3, 1, 1, overlapping())
  park.areas[each(0, 1)].cells.push(Cell(3, 0))
  expect grow(park) fails :area_outside(Cell { x: 3, y: 0 })
}
