// Why thinning ends, and leaves no dead end.
part of skeleton

spec fn Skeleton.size(self) -> Int { @is_trail.values.count(is_trail => is_trail) }

spec fn Skeleton.is_part_of(self, whole: Skeleton) -> Bool {
  @ground == whole.ground and @is_trail.has_shape_of(whole.is_trail) and every cell: Cell {
    if @has(cell) { whole.has(cell) }
  }
}

// A cell was taken away for each layer, so a layer can't overflow.
spec fn Skeleton.bounds_layers(self, queue: [Candidate]) -> Bool {
  every candidate in queue { candidate.layer + @size() <= @is_trail.values.size }
}

spec fn is_queued(queue: [Candidate], cell: Cell) -> Bool {
  any candidate in queue { candidate.cell == cell }
}
