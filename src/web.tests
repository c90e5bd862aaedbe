import ./drawings { cells_named, walks_of }

// Capital letters are destinations.
fn tidied(words: Str) -> List<List<Cell>> {
  destinations = Set.of(cells_named("ABCD"))
  var web = Web(walks_of(words))
  web.drop_dead_ends(destinations)
  web.join_pairs(destinations)
  web.walks.filter(cells => not cells.is_empty())
}

test "a dead end goes, and so does what's then left as one" {
  expect tidied("AB Bj jk kx yk") == walks_of("AB")
}

test "a loop is no dead end, and counts twice at its junction" {
  expect tidied("Aj jxyj") == walks_of("Aj jxyj")
}

test "walks are joined whichever way they run, in the first one's place and direction" {
  expect tidied("jxk CD Bk jA") == walks_of("AjxkB CD")
}

test "walks aren't joined at a destination, or where three meet" {
  expect tidied("AB Bj jC jD") == walks_of("AB Bj jC jD")
}

test "two walks between the same nodes may become a loop" {
  expect tidied("Axj Ayj") == walks_of("AxjyA")
}

test "a joined walk doesn't step out to the old junction and back" {
  expect tidied("Axfj Bfj jz") == walks_of("AxfB")
}

test "moving an end shortens the walks that lead that way, and lengthens the others" {
  var web = Web(walks_of("Afj jfB jC jf jxyj"))
  web.move_ends(Cell('j', 0), Cell('f', 0))
  expect web.walks.filter(cells => not cells.is_empty()) == walks_of("Af fB fjC fjxyjf")
}

test "branching ends the walks that share a step at their fork, and keeps that step once" {
  var web = Web(walks_of("Afj jfB jC jfxyfj"))
  web.branch_at(Cell('j', 0), Cell('f', 0))
  expect web.walks == walks_of("Af fB jC fxyf jf")
}
