// Cuts trails where they step on or off paving. Here a trail is just its cells.
part of graph

// Adds a node for each kerb, and returns the pieces that those cut the walks into.
fn with_kerbs(
  skeleton: Skeleton,
  edit nodes: Nodes,
  walks: [List<Cell>],
  is_paved: Grid<Bool>,
) -> List<List<Cell>> {
  proved require every cells in walks { is_between_nodes(skeleton, nodes, cells) }
  proved require every cell: Cell {
    if skeleton.has(cell) { is_paved.has(cell) }
  }

  proved require nodes.are_indexed()
  claim nodes.are_indexed()
  claim every cell: Cell {
    if (old nodes).is_center(cell) { nodes.is_center(cell) }
  }

  claim every piece in result { is_between_nodes(skeleton, nodes, piece) }
  claim every piece in result { is_unmixed(piece, is_paved) }
  claim every a: Cell, b: Cell {
    if walks_join(walks, a, b) { walks_join(result, a, b) }
  }

  claim are_listed_once(result)
  claim never panics

  kerbs = find_kerbs(walks, is_paved)
  nodes.add_kerbs(kerbs)
  pieces = cut_at_kerbs(walks, kerbs)
  prove every piece in pieces {
    is_between_nodes(skeleton, nodes, piece) and is_unmixed(piece, is_paved)
  } by {
    piece_is_between_nodes(skeleton, old nodes, nodes, walks, kerbs, piece)
    piece_is_unmixed(walks, is_paved, kerbs, piece)
  }

  pieces
}

// The cells that need a kerb, in the order in which the walks come to them.
fn find_kerbs(walks: [List<Cell>], is_paved: Grid<Bool>) -> Set<Cell> {
  proved require every cells in walks {
    every cell in cells { is_paved.has(cell) }
  }

  claim are_kerbs_of(result, walks, is_paved)
  claim never panics

  var kerbs = Set<Cell>()
  for cells in walks {
    for at in 1..cells.size - 1 {
      if is_paved.at(cells[at])
          and not (is_paved.at(cells[at - 1]) and is_paved.at(cells[at + 1])) {
        kerbs.add(cells[at])
      }
    }
  }

  kerbs
}

// Trails that leave a node by the same fork share that step. If the fork is a kerb, the step is a
// piece of each of them, and is only listed once.
fn cut_at_kerbs(walks: [List<Cell>], kerbs: Set<Cell>) -> List<List<Cell>> {
  claim every piece in result { is_piece(piece, walks, kerbs) }
  claim every region: Region {
    if walks_never_leave(result, region) { walks_never_leave(walks, region) }
  }

  claim are_listed_once(result)

  var pieces = Set<List<Cell>>()
  for cells in walks { add_pieces(edit pieces, cells, kerbs) }
  pieces.keys()
}

fn add_pieces(edit pieces: Set<List<Cell>>, cells: [Cell], kerbs: Set<Cell>) {
  proved require has_no_reversal(pieces)
  claim has_no_reversal(pieces)
  claim every piece in old pieces { pieces.has(piece) }
  claim every piece in pieces { (old pieces).has(piece) or is_piece_of(piece, cells, kerbs) }
  claim cells.is_empty() or pieces_join(pieces, cells[0], cells[cells.size - 1])

  var from = 0
  for to in 1..cells.size {
    invariant 0 <= from < to and (from == 0 or from == cells.size - 1 or kerbs.has(cells[from]))
    invariant every at in from + 1..to { at < cells.size - 1 and not kerbs.has(cells[at]) }
    invariant cells.is_empty() or pieces_join(pieces, cells[0], cells[from])
    invariant has_no_reversal(pieces)
    invariant every piece in old pieces { pieces.has(piece) }
    invariant every piece in pieces { (old pieces).has(piece) or is_piece_of(piece, cells, kerbs) }

    if to < cells.size - 1 and not kerbs.has(cells[to]) { continue }
    piece = cells[from..to + 1]
    prove is_cut(cells, kerbs, from, to)
    if not pieces.has(piece.reversed()) { pieces.add(piece) }
    from = to
  }
}

// A kerb may be on a fork that was merged into another node, and then takes that cell over.
fn Nodes.add_kerbs(edit self, kerbs: Set<Cell>) {
  proved require @are_indexed() and every cell in kerbs { not @is_center(cell) }
  claim @are_indexed()
  claim every cell: Cell {
    @is_center(cell) == ((old self).is_center(cell) or kerbs.has(cell))
  }

  for cell in kerbs {
    invariant every other: Cell {
      @is_center(other)
        == ((old self).is_center(other) or (kerbs.has(other) and not _rest.has(other)))
    }

    @by_cell[cell] = @list.size
    @list.push(Node { cell, kind: :kerb })
  }
}

// There's one on each paved cell between a walk's ends whose next or previous cell is unpaved, and
// nowhere else.
spec fn are_kerbs_of(kerbs: Set<Cell>, walks: [List<Cell>], is_paved: Grid<Bool>) -> Bool {
  (every cells in walks {
    every at in 1..cells.size - 1 {
      if is_edge(cells, at, is_paved) { kerbs.has(cells[at]) }
    }
  })
    and every kerb in kerbs {
      any cells in walks {
        any at in 1..cells.size - 1 { cells[at] == kerb and is_edge(cells, at, is_paved) }
      }
    }
}

spec fn is_edge(cells: [Cell], at: Int, is_paved: Grid<Bool>) -> Bool {
  0 < at < cells.size - 1
    and is_paving(is_paved, cells[at])
    and (not is_paving(is_paved, cells[at - 1]) or not is_paving(is_paved, cells[at + 1]))
}
