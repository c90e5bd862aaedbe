// Grows trail networks from walkers who prefer trodden ground, while unused ground recovers.

pub module

import ./src/grid

pub type Side = grid.Side

pub type Cell = grid.Cell
pub type Grid<T: Plain> = grid.Grid<T>
