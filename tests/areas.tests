// Small parks with other ground than grass.
import footworn { Area, Cell, Grid, Park, Route, Rules, SoftGround, Trip, Walkers, Wear, grow }

// A park whose walkers go from one end of its top row to the other.
fn strip(width: Int, height: Int, walkers: Walkers, areas: List<Area>) -> Park {
  destinations: List<Cell> = [Cell(0, 0), Cell(width - 1, 0)]
  Park { width, height, areas, destinations, trips: [Trip { from: 0, to: 1, walkers }] }
}

fn row(y: Int, first: Int, last: Int) -> List<Cell> {
  List.filled_by(last - first + 1, i => Cell(first + i, y))
}

fn column(x: Int, first: Int, last: Int) -> List<Cell> {
  List.filled_by(last - first + 1, i => Cell(x, first + i))
}

fn first_route(park: Park, rules: Rules = Rules {}) -> Route { grow(park, rules, 1).routes[0] }

fn marsh_park(fresh_cost: Int) -> Park {
  strip(5, 3, 1, [Area { cells: column(2, 0, 1), surface: :soft(SoftGround { fresh_cost }) }])
}

test "a walker goes around a marsh only if it's dear enough" {
  expect first_route(marsh_park(400))
    == :completed([Cell(0, 0), Cell(1, 1), Cell(2, 2), Cell(3, 1), Cell(4, 0)])
  expect first_route(marsh_park(150)) == :completed(row(0, 0, 4))
}

test "an area turns to mud by its own figures, and not by the rules" {
  var wear = Grid<Wear>.filled(5, 3, 0)
  for cell in row(0, 1, 3) { wear.set(cell, 255) }
  area = Area { cells: row(0, 1, 3), surface: :soft(SoftGround {}) }
  var park = Park { ..strip(5, 3, 1, [area]), obstacles: row(1, 1, 3), wear }
  expect first_route(park, Rules { mud_cost: 1_000 }) == :completed(row(0, 0, 4))

  park.areas[0].surface = :soft(SoftGround { mud_cost: 1_000 })
  expect first_route(park)
    == :completed(column(0, 0, 1) + row(2, 0, 4) + column(4, 0, 1).reversed())
  expect grow(park, max_rounds: 1).wear.at(Cell(2, 0)) == 239
}

test "an area may be empty, or repeat a cell" {
  soft = SoftGround { wear_per_walker: 10 }
  twice = Area { cells: [Cell(1, 0), Cell(1, 0)], surface: :soft(soft) }
  park = strip(3, 1, 1, [twice, Area { cells: [], surface: :soft(soft) }])
  expect grow(park, max_rounds: 1).wear.values == [4, 10, 4]
}
