// Helpers that let a test draw its ground as text.
import ./flows { Flow }
import ./grid { Cell, Grid }
import ./ground { Effort, Ground }
import ./rules { Wear }
import ./site { Site }

// # is an obstacle, a digit is an effort, and anything else has an effort of 9.
pub fn ground_of(drawing: Str) -> Ground {
  rows = drawing.lines()
  var efforts = Grid<Effort>.filled(rows[0].size, rows.size, 0)
  for y, row in rows {
    for x, mark in row.bytes {
      if mark != '#' { efforts.set(Cell(x, y), u32(mark.to_digit(10) else 9)) }
    }
  }

  Ground { efforts }
}

// A drawing of trails, in which D is a destination, and o and O have one and two walkers. P is a
// paved destination, p is paving with one walker, and = is paving with none. Q and q are P and p
// with two walkers.
pub data Drawing { site: Site, destinations: List<Cell> }

// Rows are separated by spaces. Each walker leaves a wear of 10, out of 20.
pub fn drawing_of(rows: Str) -> Drawing {
  drawing = rows.replace(" ", "\n")
  ground = ground_of(drawing)
  var traffic = Grid.filled(ground.efforts.width, ground.efforts.height, 0)
  var is_paved = Grid.filled(ground.efforts.width, ground.efforts.height, false)
  var destinations = List<Cell>()
  for y, row in drawing.lines() {
    for x, mark in row.bytes {
      if mark is 'o' | 'O' | 'D' | 'p' | 'P' | 'q' | 'Q' {
        traffic.set(Cell(x, y), if mark is 'O' | 'q' | 'Q' { 2 } else { 1 })
      }

      if mark is 'p' | 'P' | 'q' | 'Q' | '=' { is_paved.set(Cell(x, y), true) }
      if mark is 'D' | 'P' | 'Q' { destinations.push(Cell(x, y)) }
    }
  }

  wear = traffic.combine(is_paved, (walkers, paved) => Wear(if paved { 0 } else { walkers * 10 }))
  flows = diagonals(ground, traffic)
  site = Site { ground, is_paved, wear, max_wear: 20, traffic, legs: [], flows }
  Drawing { site, destinations }
}

// A drawing shows no routes, so every diagonal step between walked cells counts as taken.
fn diagonals(ground: Ground, traffic: Grid<Int>) -> List<Flow> {
  walked = traffic.cells_where(walkers => walkers > 0)
  walked.flat_map(cell => {
    walked
      .filter(next => next.x == cell.x + 1 and next.y != cell.y and ground.can_step(cell, next))
      .map(next => Flow { cells: [cell, next], walkers: 0 })
  })
}

// Each letter stands for a cell, so that "abc cd" is two walks that meet at c.
pub fn walks_of(words: Str) -> List<List<Cell>> { words.words().map(word => cells_named(word)) }

pub fn cells_named(letters: Str) -> List<Cell> { letters.bytes.map(letter => Cell(letter, 0)) }
