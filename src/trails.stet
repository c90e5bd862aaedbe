// Makes a trail of a walk, by giving it its corners, wear and walkers.
part of graph

// `counts` has each cell's walkers.
fn trail_along(cells: [Cell], nodes: Nodes, site: Site, counts: Grid<Int>) -> Trail {
  proved require site.can_count(counts)
  proved require cells.size >= 2 and site.ground.is_walk(cells, cells[0], cells[cells.size - 1])
  proved require nodes.by_cell.has(cells[0]) and nodes.by_cell.has(cells[cells.size - 1])
  proved require is_unmixed(cells, site.is_paved)
  claim result.cells == cells and are_corners(site.ground, result.corners, cells)
  claim result.has_medians_of(site.is_paved, site.wear, counts)
  claim result.keeps_paving_apart(site.is_paved)
  claim result.from == nodes.by_cell[cells[0]] and result.to == nodes.by_cell[cells[cells.size - 1]]
  claim never panics

  Site { ground, is_paved, wear, .. } = site
  prove every cell in cells { ground.effort(cell) > 0 }

  // A node's cell has the walkers of every trail that meets there.
  measured = if cells.size > 2 { cells[1..cells.size - 1] } else { cells }

  // A step off the paving is as worn as the cell that it leads to.
  leaves_paving = cells.size == 2 and is_paved.at(cells[0]) != is_paved.at(cells[1])
  worn = if not leaves_paving {
    measured
  } else if is_paved.at(cells[0]) {
    cells[1..]
  } else {
    cells[..1]
  }

  levels = worn.map(cell => Int(wear.at(cell)))
  passing = measured.map(cell => counts.at(cell))
  prove levels == worn.map(cell => wear_at(wear, cell))
  prove passing == measured.map(cell => count_at(counts, cell))
  Trail {
    from: nodes.by_cell[cells[0]],
    to: nodes.by_cell[cells[cells.size - 1]],
    corners: corners_of(ground, cells),
    wear: median(levels),
    walkers: median(passing),
    is_paved: cells.all(cell => is_paved.at(cell)),
    cells,
  }
}

// Of two values in the middle, this is the lower.
fn median(values: [Int]) -> Int {
  require values.size > 0
  claim is_median(result, values) and values.has(result)
  claim if values.size == 2 { result == min(values[0], values[1]) }

  sorted = values.sorted()
  sorted[(sorted.size - 1) / 2]
}
