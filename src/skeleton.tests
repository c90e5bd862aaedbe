import ./drawings { Drawing, drawing_of }

// Rows are separated by spaces, and what's left is drawn with o.
fn thinned(rows: Str) -> Text {
  Drawing { site, destinations } = drawing_of(rows)
  gaps = Steps(site.traffic)
  skeleton = Skeleton.new(site.ground, site.surviving_cells(), site.traffic, gaps, destinations)
  List
    .filled_by(site.traffic.height, y => {
      var row = ""
      for x in 0..site.traffic.width {
        row.push(if skeleton.has(Cell(x, y)) { 'o' } else { '.' })
      }

      row
    })
    .join(" ")
}

test "a thin trail is left as it is, even at a bend or a junction" {
  expect thinned("DooooD ..o... ..ooD.") == "oooooo ..o... ..ooo."
}

test "a wide trail keeps its middle" {
  expect thinned(".ooooo. DoooooD .ooooo.") == "....... ooooooo ......."
}

test "of two lanes, the busier one is kept" { expect thinned("DooooD .OOOO.") == "o...oo .oooo." }

test "a dead end goes, and so does ground that no destination leads to" {
  expect thinned("DooD.ooo .o...o.o .oo..ooo") == "oooo.... ........ ........"
}

test "both ways around an obstacle stay" {
  expect thinned(".ooo. Do#oD .ooo.") == ".ooo. oo.oo .ooo."
}

test "a cell stays if the only way past it would clip an obstacle" {
  expect thinned("#DD Doo .oo") == ".oo oo. ..."
}
