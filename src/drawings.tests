// Helpers that let a test draw its ground as text.
import ./grid { Cell, Grid }
import ./ground { Effort, Ground }

// # is an obstacle, a digit is an effort, and anything else has an effort of 9.
pub fn ground_of(drawing: Str) -> Ground {
  rows = drawing.lines()
  var efforts = Grid<Effort>.filled(rows[0].size, rows.size, 0)
  for y, row in rows {
    for x, mark in row.bytes {
      if mark != '#' { efforts.set(Cell(x, y), u32(mark.to_digit(10) else 9)) }
    }
  }

  Ground { efforts }
}

// A drawing of trails, in which D is a destination, and o and O have one and two walkers.
pub data Sketch {
  ground: Ground,
  survives: Grid<Bool>,
  traffic: Grid<Int>,
  destinations: List<Cell>,
}

pub fn sketch_of(drawing: Str) -> Sketch {
  ground = ground_of(drawing)
  var traffic = Grid.filled(ground.efforts.width, ground.efforts.height, 0)
  var destinations = List<Cell>()
  for y, row in drawing.lines() {
    for x, mark in row.bytes {
      if mark is 'o' | 'O' | 'D' {
        traffic.set(Cell(x, y), if mark == 'O' { 2 } else { 1 })
      }

      if mark == 'D' { destinations.push(Cell(x, y)) }
    }
  }

  survives = traffic.combine(traffic, (walkers, _) => walkers > 0)
  Sketch { ground, survives, traffic, destinations }
}
