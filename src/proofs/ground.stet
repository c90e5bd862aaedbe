// Why a cheapest route is still one when it's walked backward.
part of ground

pub proof fn price_from_the_front(ground: Ground, cells: [Cell]) {
  require cells.size >= 2
  claim ground.walk_price(cells) == ground.price(cells[0], cells[1]) + ground.walk_price(cells[1..])

  if cells.size > 2 { price_from_the_front(ground, cells[..cells.size - 1]) }
}

proof fn reversed_price(ground: Ground, cells: [Cell]) {
  claim ground.walk_price(cells.reversed()) == ground.walk_price(cells)

  if cells.size >= 2 {
    price_from_the_front(ground, cells)
    reversed_price(ground, cells[1..])
  }
}

proof fn reversed_walk(ground: Ground, cells: [Cell], from: Cell, to: Cell) {
  require ground.is_walk(cells, from, to)
  claim ground.is_walk(cells.reversed(), to, from)
  claim ground.walk_price(cells.reversed()) == ground.walk_price(cells) by {
    reversed_price(ground, cells)
  }
}

proof fn reversed_best(ground: Ground, route: Route, back: Route, from: Cell, to: Cell) {
  require ground.is_best(route, from, to)
  require back.is_reverse_of(route)
  claim ground.is_best(back, to, from)

  prove every other: List<Cell> {
    if ground.is_walk(other, to, from) {
      route is :completed(cells) and ground.walk_price(cells) <= ground.walk_price(other)
    }
  } by {
    reversed_walk(ground, other, to, from)
  }
}
