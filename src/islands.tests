import ./drawings { ground_of }

test "an island is divided from other islands, and from ground that hasn't been searched" {
  ground = ground_of("..#.#.#.")
  var islands = Islands.new(ground)
  islands.add(ground, [Cell(0, 0), Cell(1, 0)])
  islands.add(ground, [Cell(3, 0)])
  expect islands.divide(ground, Cell(0, 0), each(Cell(3, 0), Cell(5, 0)))
  expect not islands.divide(ground, Cell(0, 0), Cell(1, 0))
  expect not islands.divide(ground, Cell(5, 0), Cell(7, 0))
}
