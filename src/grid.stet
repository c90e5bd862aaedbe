// Cells, and a rectangle that holds a value for each of them.

// x counts columns from the left, and y counts rows from the top. Both start at 0.
pub data Cell { x: Int, y: Int }

Cell is Ordered

pub fn Cell.new(x: Int, y: Int) -> Cell { Cell { x, y } }

// The eight cells around this one, clockwise from the one on its right.
internal inline fn Cell.neighbors(self) -> [Cell; 8] {
  proved require @fits_a_grid()

  [
    Cell(@x + 1, @y),
    Cell(@x + 1, @y + 1),
    Cell(@x, @y + 1),
    Cell(@x - 1, @y + 1),
    Cell(@x - 1, @y),
    Cell(@x - 1, @y - 1),
    Cell(@x, @y - 1),
    Cell(@x + 1, @y - 1),
  ]
}

internal spec fn Cell.is_beside(self, other: Cell) -> Bool {
  self != other and -1 <= @x - other.x <= 1 and -1 <= @y - other.y <= 1
}

// The four cells that share a side with this one.
internal fn Cell.sides(self) -> [Cell; 4] {
  proved require @fits_a_grid()

  [Cell(@x + 1, @y), Cell(@x, @y + 1), Cell(@x - 1, @y), Cell(@x, @y - 1)]
}

// How far this cell is from the line through a and b, times the distance between those two.
internal fn Cell.offset_from_line(self, a: Cell, b: Cell) -> Int {
  proved require @fits_a_grid() and a.fits_a_grid() and b.fits_a_grid()

  @minus(a).cross(b.minus(a)).abs()
}

// The way from one cell of a grid to another.
internal data Offset { x: Span, y: Span }
internal type Span = Int where -(1 << 24) < it < 1 << 24

internal fn Cell.minus(self, other: Cell) -> Offset {
  proved require @fits_a_grid() and other.fits_a_grid()

  Offset { x: @x - other.x, y: @y - other.y }
}

internal fn Offset.cross(self, other: Offset) -> Int {
  claim -(1 << 49) < result < 1 << 49

  @x * other.y - @y * other.x
}

internal fn Offset.dot(self, other: Offset) -> Int { @x * other.x + @y * other.y }

// A grid's width or height. The limit keeps the geometry of any two cells well inside an Int.
pub type Side = Int where 0 <= it < 1 << 24

internal spec fn Cell.fits_a_grid(self) -> Bool { 0 <= @x < 1 << 24 and 0 <= @y < 1 << 24 }

// `values` has the top row first.
pub type Grid<T: Plain> {
  pub readonly width: Side,
  pub readonly height: Side,
  pub readonly values: List<T>,
} where values.size == width * height

pub fn Grid.filled(width: Side, height: Side, value: T) -> Grid<T> {
  claim result.width == width and result.height == height
  claim every cell: Cell {
    if result.has(cell) { identical(result.at(cell), value) }
  }

  Grid { width, height, values: List.filled(width * height, value) }
}

pub fn Grid.has(self, cell: Cell) -> Bool { 0 <= cell.x < @width and 0 <= cell.y < @height }

pub fn Grid.at(self, cell: Cell) -> T {
  require @has(cell)

  @values[cell.y * @width + cell.x]
}

pub fn Grid.set(edit self, cell: Cell, value: T) {
  require @has(cell)
  claim @width == old @width and @height == old @height
  claim identical(@at(cell), value)
  claim every other: Cell {
    if @has(other) and other != cell { identical(@at(other), (old self).at(other)) }
  }

  @values[cell.y * @width + cell.x] = value
}

pub fn Grid.has_shape_of<T: Plain, U: Plain>(self, other: Grid<U>) -> Bool {
  @width == other.width and @height == other.height
}

internal fn Grid.combine<T: Plain, U: Plain, V: Plain>(
  self,
  other: Grid<U>,
  f: pure fn(T, U) -> V,
) -> Grid<V> {
  require @has_shape_of(other)
  claim result.has_shape_of(self)
  claim every cell: Cell {
    if @has(cell) { identical(result.at(cell), f(@at(cell), other.at(cell))) }
  }

  @with_values(List.filled_by(@values.size, i => f(@values[i], other.values[i])))
}

// A grid of the same shape that holds other values.
internal fn Grid.with_values<T: Plain, U: Plain>(self, take values: List<U>) -> Grid<U> {
  require values.size == @values.size

  Grid { width: @width, height: @height, values }
}

// The cells whose values pass the test, row by row.
pub fn Grid.cells_where(self, test: fn(T) -> Bool) -> List<Cell> {
  claim every cell: Cell { result.has(cell) == (@has(cell) and test(@at(cell))) }

  var cells = List<Cell>()
  for y in 0..@height {
    for x in 0..@width {
      invariant every cell: Cell {
        cells.has(cell) == (@has(cell) and (cell.y, cell.x) < (y, x) and test(@at(cell)))
      }

      if test(@at(Cell(x, y))) { cells.push(Cell(x, y)) }
    }
  }

  cells
}

// Some of the cells. Claims say that two cells are joined by saying that no region can have just
// one of them, unless some step crosses its edge. That's the same as there being a way between
// them.
pub spec data Region { cells: List<Cell> }

pub spec fn Region.splits(self, a: Cell, b: Cell) -> Bool { @cells.has(a) != @cells.has(b) }
