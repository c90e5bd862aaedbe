// Helpers that let a test draw its ground as text.
import ./grid { Cell, Grid }
import ./ground { Ground }

// # is an obstacle, a digit is an effort, and anything else has an effort of 9.
pub fn ground_of(drawing: Str) -> Ground {
  rows = drawing.lines()
  var efforts = Grid<u32>.filled(rows[0].size, rows.size, 0)
  for y, row in rows {
    for x, mark in row.bytes {
      if mark != '#' { efforts.set(Cell(x, y), u32(mark.to_digit(10) else 9)) }
    }
  }

  Ground { efforts }
}
