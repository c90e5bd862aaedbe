// Grows the paths across a village green, and prints them as an SVG picture.
import footworn { Cell, Growth, Park, Trip, grow }
import markup

fn village_green() -> Park {
  var obstacles = List<Cell>()
  for y in 0..44 {
    for x in 0..64 {
      is_pond = (x - 40).pow(2) + 2 * (y - 17).pow(2) < 49
      is_barn = 13 <= x < 20 and 27 <= y < 32
      if is_pond or is_barn { obstacles.push(Cell(x, y)) }
    }
  }

  // Each place, and how much it draws people.
  places = [
    (Cell(1, 6), 4),
    (Cell(62, 38), 4),
    (Cell(28, 1), 2),
    (Cell(62, 8), 2),
    (Cell(4, 42), 1),
    (Cell(34, 42), 2),
    (Cell(22, 13), 1),
    (Cell(1, 24), 1),
    (Cell(50, 27), 1),
  ]

  var trips = List<Trip>()
  for to in 0..places.size {
    for from in 0..to {
      trips.push(Trip { from, to, walkers: places[from].1 * places[to].1 })
    }
  }

  Park { width: 64, height: 44, obstacles, destinations: places.map(place => place.0), trips }
}

fn picture(park: Park, growth: Growth) -> Html {
  var shapes = List<Html>()
  for cell in park.obstacles {
    shapes.push(
      "<rect x='{cell.x}' y='{cell.y}' width='1' height='1' fill='#4a6478' shape-rendering='crispEdges'/>\n"
    )
  }

  for trail in growth.network.trails {
    points = trail.corners.map(cell => "{cell.x}.5,{cell.y}.5").join(" ")
    width = (0.2 + F64(trail.walkers).sqrt() / 8.0).to_fixed(2)
    shapes.push(
      "<polyline points='{points}' stroke-width='{width}' stroke='#ead9a6' fill='none'/>\n"
    )
  }

  for node in growth.network.nodes {
    (radius, color) = match node.kind {
      :destination => (0.9, "#b5442e")
      :junction => (0.3, "#8a7443")
      :kerb => (0.3, "#77797c")
    }

    shapes.push("<circle cx='{node.cell.x}.5' cy='{node.cell.y}.5' r='{radius}' fill='{color}'/>\n")
  }

  """
    <svg xmlns='http://www.w3.org/2000/svg' viewBox='0 0 {park.width} {park.height}' stroke-linecap='round' stroke-linejoin='round'>
    <rect width='{park.width}' height='{park.height}' fill='#6f9f55'/>
    {shapes}</svg>
    """
}

fn main() {
  park = village_green()
  growth = grow(park)
  for i, route in growth.routes {
    if route is :unreachable { Log.line("trip {i} has no way through") }
  }

  match growth.outcome {
    :settled => Log.line("settled after {growth.rounds} rounds")
    :alternating(period) => Log.line("the routes repeat every {period} rounds")
    :unsettled => Log.line("still changing after {growth.rounds} rounds")
  }

  Console.print(picture(park, growth).xml())
}
