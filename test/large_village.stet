// Grows a large park with 1,500 trips, and checks its graph.
import footworn { Park, Trip }
import ./helpers/scenes { large_side, scattered, timed }

// Each house sends a walker to each of the first three places.
fn village(side: Int, houses: Int) -> Park {
  trips = List.filled_by(houses * 3, i => Trip { from: 3 + i / 3, to: i % 3 })
  Park { width: side, height: side, destinations: scattered(side, 3 + houses), trips }
}

fn main() { _ = timed("village", village(large_side(), 500)) }
