// Checks that a call's time keeps in step with what it's asked to do. Each check compares calls
// with each other, so that the machine's own speed doesn't matter.
import footworn { Cell, Park, Trip, grow }

// The least of three tries, since a busy machine only ever adds time.
fn time_of(park: Park) -> Duration {
  times = List.filled_by(3, _ => {
    start = Clock.monotonic()
    _ = grow(park, max_rounds: 1)
    Clock.monotonic() - start
  })

  times.min() else never
}

// Prints the comparison, and returns whether it passed. The margin is for noise.
fn keeps_up(name: Str, took: Duration, fair: Duration) -> Bool {
  is_ok = took <= fair * 4
  Console.print("{if is_ok { "ok" } else { "TOO SLOW" }}: {name} took {took}, and {fair} is fair")
  is_ok
}

// Houses in rows, each of which sends a walker three cells along.
fn next_door(houses: Int) -> Park {
  Park {
    width: 1_000,
    height: 1_000,
    destinations: List.filled_by(2 * houses, i => Cell(i % 300 * 3, i / 300 * 3)),
    trips: List.filled_by(houses, i => Trip { from: 2 * i, to: 2 * i + 1 }),
  }
}

fn main() -> u8 {
  passes = keeps_up("2,000 trips next door", time_of(next_door(2_000)), time_of(next_door(1)))
  if passes { 0 } else { 1 }
}
