// Why the pieces of trails are trails too, and each is all paving or has none between its ends.
part of graph

spec fn Nodes.are_indexed(self) -> Bool {
  every at, node in @list { @by_cell.get(node.cell) == at }
}

// A piece runs between these two positions of a walk.
spec fn is_cut(cells: [Cell], kerbs: Set<Cell>, from: Int, to: Int) -> Bool {
  0 <= from < to < cells.size
    and (from == 0 or kerbs.has(cells[from]))
    and (to == cells.size - 1 or kerbs.has(cells[to]))
    and every at in from + 1..to { not kerbs.has(cells[at]) }
}

spec fn is_piece_of(piece: [Cell], cells: [Cell], kerbs: Set<Cell>) -> Bool {
  opaque

  any from: Int, to: Int {
    is_cut(cells, kerbs, from, to) and piece == cells[from..to + 1]
  }
}

spec fn is_piece(piece: [Cell], walks: [List<Cell>], kerbs: Set<Cell>) -> Bool {
  opaque

  any cells in walks { is_piece_of(piece, cells, kerbs) }
}

spec fn has_no_reversal(pieces: Set<List<Cell>>) -> Bool {
  every piece in pieces {
    every other in pieces { piece == other or piece != other.reversed() }
  }
}

spec fn pieces_join(pieces: Set<List<Cell>>, a: Cell, b: Cell) -> Bool {
  every region: Region {
    if every cells in pieces {
      cells.is_empty() or not region.splits(cells[0], cells[cells.size - 1])
    } {
      not region.splits(a, b)
    }
  }
}

spec fn is_unmixed(cells: [Cell], is_paved: Grid<Bool>) -> Bool {
  opaque

  (every cell in cells { is_paving(is_paved, cell) })
    or every at in 1..cells.size - 1 { not is_paving(is_paved, cells[at]) }
}

proof fn piece_is_between_nodes(
  skeleton: Skeleton,
  before: Nodes,
  nodes: Nodes,
  walks: [List<Cell>],
  kerbs: Set<Cell>,
  piece: [Cell],
) {
  require every cells in walks { is_between_nodes(skeleton, before, cells) }
  require every cell: Cell {
    nodes.is_center(cell) == (before.is_center(cell) or kerbs.has(cell))
  }

  require is_piece(piece, walks, kerbs)
  claim is_between_nodes(skeleton, nodes, piece)
}

proof fn piece_is_unmixed(
  walks: [List<Cell>],
  is_paved: Grid<Bool>,
  kerbs: Set<Cell>,
  piece: [Cell],
) {
  require are_kerbs_of(kerbs, walks, is_paved) and is_piece(piece, walks, kerbs)
  claim is_unmixed(piece, is_paved)

  // An edge would have had a kerb. So paving anywhere between the ends spreads to both of them.
  prove every at in 1..piece.size - 1 { not is_edge(piece, at, is_paved) }
}
