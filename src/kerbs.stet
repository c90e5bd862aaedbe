// Cuts trails where they step on or off paving. Here a trail is just its cells.
import ./grid { Cell, Grid }

// The cells that need a kerb, in the order in which the walks come to them.
pub fn find_kerbs(walks: [List<Cell>], is_paved: Grid<Bool>) -> Set<Cell> {
  proved require every cells in walks {
    every cell in cells { is_paved.has(cell) }
  }

  var kerbs = Set<Cell>()
  for cells in walks {
    for at in 1..cells.size - 1 {
      if is_paved.at(cells[at])
          and not (is_paved.at(cells[at - 1]) and is_paved.at(cells[at + 1])) {
        kerbs.add(cells[at])
      }
    }
  }

  kerbs
}

// Trails that leave a node by the same fork share that step. If the fork is a kerb, the step is a
// piece of each of them, and is only listed once.
pub fn cut_at_kerbs(walks: [List<Cell>], kerbs: Set<Cell>) -> List<List<Cell>> {
  var pieces = Set<List<Cell>>()
  for cells in walks { add_pieces(edit pieces, cells, kerbs) }
  pieces.keys()
}

fn add_pieces(edit pieces: Set<List<Cell>>, cells: [Cell], kerbs: Set<Cell>) {
  var from = 0
  for to in 1..cells.size {
    if to < cells.size - 1 and not kerbs.has(cells[to]) { continue }
    piece = cells[from..to + 1]
    if not pieces.has(piece.reversed()) { pieces.add(piece) }
    from = to
  }
}
