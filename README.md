# footworn

Grows trail networks from walkers who prefer trodden ground, while unused ground recovers. You give it a grid, obstacles, destinations and the trips between them. It gives back each cell's wear, each trip's route, a graph of trails and junctions, and whether the routes have settled.

Add it to a Stet program with `stet add DIR parks/footworn`, where DIR is this folder.

```stet
import parks/footworn { Cell, Park, Trip, grow }

fn main() {
  park = Park {
    width: 30,
    height: 12,
    obstacles: [Cell(14, 9), Cell(15, 9)],
    destinations: [Cell(0, 1), Cell(29, 1), Cell(20, 10)],
    trips: [Trip { from: 0, to: 1, walkers: 12 }, Trip { from: 0, to: 2, walkers: 1 }],
  }

  growth = grow(park)
  Console.print("{growth.outcome} after {growth.rounds} rounds")
  for i, route in growth.routes {
    if route is :unreachable { Console.print("trip {i} has no way through") }
  }

  for trail in growth.network.trails {
    Console.print("{trail.walkers} along {trail.corners.map(cell => (cell.x, cell.y))}")
  }
}
```

The lone walker gives up a straight line, and follows the crowd for part of the way:

```
settled after 70 rounds
13 along [(0, 1), (20, 1)]
12 along [(29, 1), (20, 1)]
1 along [(20, 10), (20, 1)]
```

demo/main.stet draws a village green. Build it with `stet build demo/main.stet -o tmp/demo`, and run `tmp/demo > tmp/green.svg`.

## A round

1. Every trip takes a cheapest route over the ground as it stood when the round began. A step goes to one of the eight cells around, and never clips an obstacle's corner. It costs its length (1, or 99/70 for a diagonal) times the mean cost of its two cells.
2. Each cell that was walked on wears down, and every other cell grows back.

`grow(park, rules, max_rounds)` repeats that until the wear comes back to what it was before, or for `max_rounds`, which is 1,000 if you leave it out.

| `Rules` | Default | Meaning |
|-|-|-|
| `max_wear` | 255 | The most wear that a cell can have, up to 65,535. Fresh grass has 0. |
| `wear_per_walker` | 4 | What each walker adds to each cell of their route. |
| `regrowth` | 16 | What a cell loses in a round in which nobody walks on it. |
| `grass_cost`, `path_cost` | 100, 25 | A cell's cost with no wear and with `max_wear`. In between, it goes in a straight line. A cheaper path makes a sparser network. |
| `mud_cost` | none | If set, the cost of a cell that's at `max_wear`. A high one drives walkers off their paths, so routes may keep alternating. |

Paths merge most while the busy ones are more worn than the quiet ones. If your trips have dozens of walkers each, they all wear their paths bare at once, so raise `max_wear` and `regrowth` to match.

## The result

| `Growth` | Meaning |
|-|-|
| `outcome` | `:settled` if a round changed no wear, `:alternating(n)` if the wear and routes repeat every n rounds, or `:unsettled` if the rounds ran out. |
| `rounds` | How many rounds were walked. |
| `wear`, `traffic` | Each cell's wear after the last round, and its walkers in that round. Read one with `growth.wear.at(cell)`, or all of them, row by row, from `.values`. |
| `routes` | For each trip, `:completed(cells)` or `:unreachable`, in the last round. |
| `network.nodes` | The destinations and junctions. `network.destination_nodes[i]` is where destination i is in that list. |
| `network.trails` | Each has the nodes `from` and `to`, all its `cells`, the `corners` that are enough to draw it, and its median `wear` and `walkers`. |

The network is made of the cells that were walked in the last round or are still at least half worn. Wide paths are thinned to one cell, forks that are side by side become one junction, and dead ends are dropped.

To carry on from a result, perhaps with a new obstacle, pass `Park { ..park, wear: growth.wear }`. With `max_rounds: 1`, that gives the frames of an animation.

`grow` fails with a `Problem` if an obstacle or a destination is outside the grid, a trip names a destination that isn't listed, or the starting wear doesn't fit the grid or `max_wear`. The ranges of sizes, walkers and rules are types, so check a number from outside first, as in `Walkers.of(n)`.

A round takes one search for each busy destination, however many walkers there are. With 10 destinations and trips between all of them, a 200 × 200 park settled in 0.3 s, and a 1,000 × 1,000 park in 10 s. Allow about 130 bytes for each cell.

## What's proved

For every call that returns:

- In every round, each route is a cheapest one over the wear that the round began with. The search for one always ends.
- Each trip is completed from its start to its end without touching an obstacle, or is reported as unreachable, and then there's no way through.
- Listing the trips in another order gives the same outcome, rounds, wear, traffic and network, and each trip keeps its route.
- Wear stays from 0 to `max_wear`. A cell with traffic wears by just what the rules say, and one with none grows back.
- `:settled` is reported exactly when the last round changed no wear, and then the routes are the cheapest over the wear that's returned.
- A park is refused for the reasons above, and no others.

An alternation is checked on every call, by walking one more period of it. Those rounds aren't counted in `rounds` or limited by `max_rounds`.

These are only tested, on examples and generated parks:

- Against a slow model: that traffic adds up the walkers of your trips, that each round starts from the last one's wear, and that an alternation is noticed as soon as the wear repeats.
- That routes always settle if there's no mud and paths cost no more than grass.
- All about the network: it joins just the destinations that surviving ground joins, three or more trails meet at each junction, and a trail's lines stay within one cell of it and touch no obstacle.
- That nothing panics. Indexes and sums are checked at run time.
