# footworn

Grows trail networks from walkers who prefer trodden ground, while unused ground recovers. You give it a grid, obstacles, any paving or other ground, destinations and the trips between them. It gives back each cell's wear, each trip's route, a graph of trails and junctions, and whether the routes have settled.

Add it to a Stet program with `stet add DIR parks/footworn`, where DIR is this folder.

```stet
import parks/footworn { Cell, Park, Trip, grow }

fn main() {
  park = Park {
    width: 30,
    height: 12,
    obstacles: [Cell(14, 9), Cell(15, 9)],
    destinations: [Cell(0, 1), Cell(29, 1), Cell(20, 10)],
    trips: [Trip { from: 0, to: 1, walkers: 12 }, Trip { from: 0, to: 2, walkers: 1 }],
  }

  growth = grow(park)
  Console.print("{growth.outcome} after {growth.rounds} rounds")
  for i, route in growth.routes {
    if route is :unreachable { Console.print("trip {i} has no way through") }
  }

  for trail in growth.network.trails {
    Console.print("{trail.walkers} along {trail.corners.map(cell => (cell.x, cell.y))}")
  }
}
```

The lone walker gives up a straight line, and follows the crowd for part of the way:

```
settled after 70 rounds
13 along [(0, 1), (20, 1)]
12 along [(29, 1), (20, 1)]
1 along [(20, 10), (20, 1)]
```

demo/main.stet draws a village green. Build it with `stet build demo/main.stet -o tmp/demo`, and run `tmp/demo > tmp/green.svg`.

## A round

1. Every trip takes a cheapest route over the ground as it stood when the round began. A step goes to one of the eight cells around, and never clips an obstacle's corner. It costs its length (1, or 99/70 for a diagonal) times the mean cost of its two cells.
2. Each cell that was walked on wears down, and every other cell grows back. Paving does neither.

Only the total of walkers between each pair of cells counts, in either direction, whichever destinations name those cells. So you can pass a whole table of trips, zeros and repeats included. Every trip gets a route or is unreachable, even if it has no walkers, and trips between the same two cells take the same route.

`grow(park, rules, max_rounds)` repeats the round until the wear comes back to what it was before, or for `max_rounds`, which is 1,000 if you leave it out.

| `Rules` | Default | Meaning |
|-|-|-|
| `max_wear` | 255 | The most wear that a cell can have, up to 65,535. Fresh grass has 0. |
| `wear_per_walker` | 4 | What each walker adds to each cell of their route. |
| `regrowth` | 16 | What a cell loses in a round in which nobody walks on it. |
| `grass_cost`, `path_cost` | 100, 25 | A cell's cost with no wear and with `max_wear`. In between, it goes in a straight line. A cheaper path makes a sparser network. |
| `mud_cost` | none | If set, the cost of a cell that's at `max_wear`. A high one drives walkers off their paths, so routes may keep alternating. |
| `min_walkers` | 0 | The fewest walkers that a trail needs, in the same range as a trip's. It changes only the graph: see "Just the main paths". |

Paths merge most while the busy ones are more worn than the quiet ones. If your trips have dozens of walkers each, they all wear their paths bare at once, so raise `max_wear` and `regrowth` to match. A path with one walker needs `max_wear / wear_per_walker` rounds to settle, so you may have to raise `max_rounds` too.

## Paving and other ground

A park may list `areas`, each with some `cells` and a `surface`. This quad has a walk around three sides, and a gate at each end of it:

```stet
import parks/footworn { Area, Cell, Park, Trip, grow }

fn main() {
  var walk = List.filled_by(16, x => Cell(x, 0))
  for y in 1..8 { walk.extend([Cell(0, y), Cell(15, y)]) }
  park = Park {
    width: 16,
    height: 8,
    areas: [Area { cells: walk, surface: :paving(60) }],
    destinations: [Cell(0, 7), Cell(15, 7), Cell(0, 0)],
    trips: [Trip { from: 0, to: 1, walkers: 5 }, Trip { from: 0, to: 2, walkers: 2 }],
  }

  for trail in grow(park).network.trails {
    kind = if trail.is_paved { "walk" } else { "shortcut" }
    Console.print("{kind}: {trail.walkers} along {trail.corners.map(cell => (cell.x, cell.y))}")
  }
}
```

People wear a shortcut from gate to gate, and most of the walk goes unused:

```
shortcut: 5 along [(0, 7), (15, 7)]
walk: 2 along [(0, 7), (0, 0)]
walk: 0 along [(15, 7), (15, 0), (0, 0)]
```

| `Surface` | Meaning |
|-|-|
| `:paving(cost)` | It has one cost, on the same scale as the others. It never wears or turns to mud, though its traffic is counted. |
| `:soft(SoftGround { … })` | It behaves as grass does, with its own `fresh_cost`, `path_cost`, `wear_per_walker`, `regrowth` and `mud_cost`. A marsh might be `SoftGround { fresh_cost: 400 }`. |

Soft ground's figures have the same ranges and defaults as those of `Rules`, where `fresh_cost` is `grass_cost`. They take nothing from the rules that you pass, but `max_wear` holds for the whole park.

**Choosing paving's cost.** Compare it with the grass's. At a quarter of that, nobody cuts a corner, since people will go four times as far to stay on the paving. At 60%, they leave a walk that's over about 1.7 times as long as the way across. They cut a plain right angle only above about 71%.

A cell in no area is grass. Where areas overlap, the one listed last wins. An area may be empty, or repeat a cell. An obstacle blocks any ground, and the wear under it follows that ground's figures.

To pave a shortcut and carry on, add an area with its trail's `cells`, and pass the last result's wear. Starting wear under paving is checked against `max_wear`, and then counts as 0.

## Just the main paths

Set `min_walkers` to leave quiet trails out of the graph. Here one walker takes the path between two ponds:

```stet
import parks/footworn { Cell, Park, Rules, Trip, grow }

fn main() {
  var obstacles = List<Cell>()
  for x in [1, 2, 3, 5, 6, 7] { obstacles.extend([Cell(x, 1), Cell(x, 2), Cell(x, 3)]) }
  park = Park {
    width: 9,
    height: 5,
    obstacles,
    destinations: [Cell(2, 0), Cell(6, 4), Cell(8, 0)],
    trips: [
      Trip { from: 0, to: 1, walkers: 1 },
      Trip { from: 0, to: 2, walkers: 5 },
      Trip { from: 1, to: 2, walkers: 5 },
    ],
  }

  for min_walkers in [0, 2] {
    Console.print("at least {min_walkers}:")
    for trail in grow(park, Rules { min_walkers }, max_rounds: 1).network.trails {
      Console.print("  {trail.walkers} along {trail.corners.map(cell => (cell.x, cell.y))}")
    }
  }
}
```

That path goes, and so does its junction:

```
at least 0:
  6 along [(2, 0), (4, 0)]
  5 along [(6, 4), (8, 4), (8, 0)]
  1 along [(6, 4), (4, 4), (4, 0)]
  5 along [(8, 0), (4, 0)]
at least 2:
  5 along [(2, 0), (8, 0)]
  5 along [(6, 4), (8, 4), (8, 0)]
```

Each trail is judged once, paved or not, by its `walkers` in the full graph, which is the one that you get at 0. One with exactly `min_walkers` is busy enough. The outcome, rounds, wear, traffic and routes are the same whatever it is.

**This can drop a busy walk that's more than one cell wide.** Apart from cut corners, its trail counts only the lane that was kept. So a walk with 6 walkers in each of two lanes reports 6, and may go at a `min_walkers` of 7.

**A quiet trail stays if a walked trip needs it,** since the graph always joins the ends of every such trip. Quiet trails go from the quietest up, and one stays only if losing it would part a trip's ends. So a very high `min_walkers` leaves the busiest ways that do join them, with no loops, and not an empty graph. Those needn't be the ways that the trips' own walkers took.

What's left is tidied, and has no step that the full graph lacks:

- Every destination keeps its node, with the same number. Other nodes that have gone aren't listed.
- Dead ends are dropped, however busy, and so are trails that lead to no destination.
- A junction that's left with two trails goes, and they become one, with its own corners, wear and walkers. It isn't judged again.
- Trails leave each junction by at least three different steps. One that's left with fewer moves to where its trails fork, and becomes two if they fork on both sides of it.
- Kerbs follow the trails that remain, so a junction may become a kerb, and a kerb may go.

## The result

| `Growth` | Meaning |
|-|-|
| `outcome` | `:settled` if a round changed no wear, `:alternating(n)` if the wear and routes repeat every n rounds, or `:unsettled` if the rounds ran out. |
| `rounds` | How many rounds were walked. |
| `wear`, `traffic` | Each cell's wear after the last round, and the walkers who trod it in that round. Read one with `growth.wear.at(cell)`, or all of them, row by row, from `.values`. |
| `routes` | For each trip, `:completed(cells)` or `:unreachable`, in the last round. |
| `network.nodes` | The destinations, then the junctions, then the kerbs. `network.destination_nodes[i]` is where destination i is in that list. |
| `network.trails` | Each has the nodes `from` and `to`, all its `cells`, the `corners` that are enough to draw it, its `wear` and `walkers`, and `is_paved`. |

The full graph is made of the cells that are paved, were walked in the last round or are still at least half worn. Wide paths are thinned to one cell, forks that are side by side become one junction, and dead ends are dropped, as is ground that leads to no destination. That goes for paving too, so a wide walk is one trail, and a walk that nobody uses shows with 0 walkers.

**Two walked cells that touch only at a corner are joined only if somebody stepped across** in the last round. So two walked paths with grass all the way between them are two trails, at any slope. That's as far as the rule goes. Paths are still joined wherever their cells share a side, which happens again and again if they're two columns apart and a little flatter than 45°. And paving or old wear that nobody walked on is joined to all that it touches. A row of junctions can remain in those places.

A paved trail has only paved cells, its ends included. Any other has some unpaved cell, and no paved cell between its nodes. To keep them apart, a `:kerb` node goes on each paved cell between a trail's nodes whose next or previous cell on that trail is unpaved. It cuts every trail through its cell, and each piece is a trail of its own, listed once.

The order of the destinations numbers their nodes, and a fork that's beside two of them is merged into the one that's listed first. So that order can change the network, though not the outcome, rounds, wear or traffic.

Even in the full graph, there are two cases in which a walked route may have no trail near it. Worn ground with no grass in it counts as one wide path, which is thinned like any other. **So does a paved square, and a route across one may have no trail nearby.** And if routes alternate, the network is that of the last round, so it may lack a route from earlier in the period.

A trail's `wear` and `walkers` are the medians over the cells between its two nodes, taking the lower of two in the middle. A trail with no cell between its nodes reports the lower of its two ends, except that an unpaved one takes no wear from a paved end.

A cell's walkers, for those medians, are its `traffic` and those who cut a corner there. Where the full graph turns a right angle, in one trail or between two, walkers who take one diagonal step in place of those two steps count on the corner's cell, once each. So everyone who follows a trail from end to end is in its `walkers`. But that isn't always how many walk along it: a trail that stands for lanes side by side counts only the lane that was kept, and people who only cross a cell count there too.

To carry on from a result, perhaps with a new obstacle, pass `Park { ..park, wear: growth.wear }`. With `max_rounds: 1`, that gives the frames of an animation. To start from wear of your own, make a grid with `Grid<Wear>.filled(width, height, 0)`, and call `set(cell, wear)` on it. Like a list's index, a grid's `at` and `set` stop the program if the cell is outside, which `has(cell)` tests.

`grow` fails with a `Problem` if an obstacle, a destination or an area's cell is outside the grid, a trip names a destination that isn't listed, or the starting wear doesn't fit the grid or `max_wear`. The ranges of sizes, walkers and rules are types, so check a number from outside first, as in `Walkers.of(n)`.

A destination may be on an obstacle. All its trips are then unreachable, even one to itself.

A round takes one search for each busy destination, however many walkers there are, and a search goes only as far as its trips do. Empty trips are routed just once, after the last round. With 10 destinations and trips between all of them, a 200 × 200 park settled in 0.3 s, and a 1,000 × 1,000 park in 10 s. With 5,000 short trips between neighbors, the larger one took 3 s. Allow about 130 bytes for each cell. Areas are laid out once, before the first round, so their number doesn't slow the rounds.

Two things can still be slow:

- **Dear ground that a short trip has to cross.** Its own two cells may be as dear as you like. But if it can't avoid mud, marsh or dear paving between them, as when that lies all around one end, its search first covers all the cheaper ground that costs less to reach. With a ring of marsh at 10,000 around each end, 289 short trips in a 250 × 250 park took 0.2 s a round, against 3 ms on grass. A long way round an obstacle does the same.
- **Many long trips that share no end,** since each has a search of its own. In a 1,000 × 1,000 park, 100 trips around the end of a long wall took 6 to 11 s a round, depending on the machine.

## What's proved

Every call of `grow` ends, and doesn't panic, unless it runs out of memory or one of two sums overflows an Int:

- A route's cost. That's proved to fit in any park of up to 70 million cells.
- The walkers on one cell, or between two. That's checked at run time, and would take some two billion trips.

For every call that returns:

- Each round starts from the wear that the one before it left, and each of its routes is a cheapest one over that wear.
- Each trip is completed from its start to its end without touching an obstacle, or is reported as unreachable, and then there's no way through.
- Two parks that differ only in their trips and destinations, and have the same walkers between each pair of cells, give the same outcome, rounds, wear and traffic. If they list the same destinations, they give the same network too.
- Trips between the same two cells take the same route.
- Listing the trips in another order, or turning some of them around, gives the same outcome, rounds, wear, traffic and network. Each trip keeps its route, backward if it was turned.
- A cell's traffic adds up the walkers of those of your trips whose routes cross it.
- A cell's ground is that of the last area that lists it, or else the rules' grass, and its cost comes from that ground's figures alone.
- Wear stays from 0 to `max_wear`. Paving has none, from before the first round. Any other cell wears by just what its own ground's figures say if it has traffic, and grows back by them if it has none.
- `:settled` is reported as soon as a round changes no wear, and only then. Carrying on from it gives the same wear, traffic, routes and network.
- After `:alternating(n)`, the wear comes back every n rounds, and at no other time. Carrying on from it never settles or finds another period.
- Each destination has a node, and trails join the two ends of every trip that was walked in the last round. They needn't follow the way that its walkers took.
- Each trail is a walk from one of its nodes to the other. The lines between its corners touch no obstacle, even at a point.
- A trail's `wear` and `walkers` are the medians over the cells between its ends. A trail of one step takes the lower figure of its two ends, except that a step off the paving takes the wear of its unpaved end. At any `min_walkers`, a cell's walkers are those who tread it or cut a corner of the full graph on it, once each.
- A trail says that it's paved just when all its cells are, and otherwise has no paved cell between its nodes.
- No trail is listed twice, in either direction.
- `min_walkers` changes nothing but the network, and every step of a trail is a step of some trail in the full graph.
- A park is refused for the reasons under "The result", and no others.

All of that holds whatever `min_walkers` is. But it isn't proved that a busy trail stays.

These are only tested, on examples and generated parks:

- That an alternation is noticed as soon as the wear repeats, and that the routes which are returned come back with the wear.
- That routes always settle, given enough rounds, if there's no mud and paths cost no more than grass.
- That listing a destination a second time, after the others, changes no node or trail.
- That where routes tie, each step keeps nearest to the straight line, and that a refusal names the right `Problem`.
- That a trail's `walkers` include all who follow it from end to end, even if they cut its corners.
- Which trails `min_walkers` leaves out, that destinations keep their numbers, and that what's left is tidy. tests/helpers/quiet_survey.stet checks that against a slow model.
- The shape of the full graph. It lies on surviving ground, and doesn't join walked cells that only touch at a corner, unless somebody stepped across. Apart from that, it joins just the destinations that this ground joins, and every way around a pond or a patch of grass has a trail. A narrow path's trail stays on it. Trails leave each junction by three or more different steps, each kerb is a paved cell from which a trail steps off the paving, no trail goes through a kerb, a trail's corners are in order, and each of its cells is within one cell of its lines. tests/helpers/survey.stet checks all that on small parks, on tangled ones of up to 119 × 119, and on a few larger ones.
- That short trips, trips whose ends are in the dearest mud, empty trips, trips with no way through, winding trails, many areas, many kerbs and leaving trails out don't take time out of proportion to their size. test/speed.stet checks that.
- That a grid's `at` and `set` are the only calls you can make that have a `require`. test/importer.sh checks that.
- That this page's examples print what it shows, which test/readme.sh checks, and that a right angle is cut at 72% of the grass's cost but not at 70%.

The proofs take Stet's own library on trust, and say nothing about how long a call takes.

`stet add` reports 2 calls of `panic`, which are the two overflows, and 12 loops that may not end, since it doesn't use the proofs that they do. If your program needs that proved, write `claim terminates` on the function that calls `grow`. A `must terminate` line there refuses those loops.
