# footworn

footworn is a Stet package that works out where people will wear paths across open ground. It's for park sketches, village generators and diagram tools.

You give it a grid, its obstacles, some destinations and the trips between them. It sends the walkers out round after round. They prefer trodden ground, and unused ground grows back, so their shortcuts merge into a network. You get back each cell's wear, each trip's route, a graph of trails and junctions, and whether the routes have settled.

## Getting started

In your own Stet project, run `stet add DIR parks/footworn`, where DIR is this folder. Then save this program as src/main.stet, and run it with `stet run src/main.stet`. A `Cell` is a column and a row, and a trip names its ends by their positions in `destinations`.

```stet
import parks/footworn { Cell, Park, Trip, grow }

fn main() {
  park = Park {
    width: 30,
    height: 12,
    obstacles: [Cell(14, 9), Cell(15, 9)],
    destinations: [Cell(0, 1), Cell(29, 1), Cell(20, 10)],
    trips: [Trip { from: 0, to: 1, walkers: 12 }, Trip { from: 0, to: 2, walkers: 1 }],
  }

  growth = grow(park)
  Console.print("{growth.outcome} after {growth.rounds} rounds")
  for i, route in growth.routes {
    if route is :unreachable { Console.print("trip {i} has no way through") }
  }

  for trail in growth.network.trails {
    Console.print("{trail.walkers} along {trail.corners.map(cell => (cell.x, cell.y))}")
  }
}
```

The lone walker gives up a straight line, and follows the crowd for part of the way:

```
settled after 70 rounds
13 along [(0, 1), (20, 1)]
12 along [(29, 1), (20, 1)]
1 along [(20, 10), (20, 1)]
```

For a picture, demo/main.stet draws a village green. In this folder, build it with `stet build demo/main.stet -o tmp/demo`, and run `tmp/demo > tmp/green.svg`.

## What's proved, and what's only tested

The compiler proves these of `grow`, for every park and all rules:

- **It answers.** Every call ends, and a park is refused only for the faults under "Refusals". It doesn't panic unless memory runs out or a sum overflows, which "Limits and speed" covers.
- **Routes are cheapest.** Each round starts from the wear that the last one left, and takes cheapest routes over it. A trip is completed without touching an obstacle, or else it's reported as unreachable, and then there's no way through.
- **How you list the trips doesn't matter.** The same walkers between the same cells give the same outcome, rounds, wear and traffic, and with the same destinations, the same network. If you only reorder trips or turn them around, each keeps its route too. Trips between the same two cells share a route.
- **Wear follows the rules.** It stays from 0 to `max_wear`, and paving has none. Each cell costs, wears and grows back by its own ground's figures alone, and its traffic adds up the walkers whose routes cross it.
- **The outcome is true.** `:settled` is reported as soon as a round changes no wear, and only then, and carrying on gives the same wear, traffic, routes and network. After `:alternating(n)`, the wear comes back every n rounds and at no other time.
- **The graph joins every walked trip,** though not always by the way that its walkers took. Each destination has a node. Each trail is a walk between its nodes, is listed once, and has lines that touch no obstacle.
- **A trail's figures are right.** Its `wear` and `walkers` are the medians that "A trail's wear and walkers" describes. It says truly whether it's paved, and doesn't mix paving with other ground between its nodes.
- **`min_walkers` changes only the graph,** and never adds a step to it. It isn't proved that a busy trail stays.

The proofs take Stet's own library on trust, and say nothing about how long a call takes. These are only tested, on examples and generated parks:

- An alternation is noticed as soon as the wear repeats, and its routes come back with the wear.
- Routes always settle, given enough rounds, if there's no mud and paths cost no more than grass.
- Where routes tie, each step keeps nearest to the straight line.
- A refusal names the right `Problem`.
- The graph has the shape that "The full graph" describes, and listing a destination a second time, after the others, changes no node or trail.
- A trail's `walkers` include all who follow it from end to end.
- `min_walkers` leaves out the right trails, and what's left is tidy.
- Short trips, trips that end in the dearest mud, empty or unreachable trips, winding trails, many areas, many kerbs and leaving trails out take time in proportion to their size.
- A grid's `at` and `set` are the only calls you can make that have a `require`.
- This page's examples print what it shows, and a right angle is cut at 72% of the grass's cost but not at 70%.

## The finer rules

### Rounds and routes

`grow(park, rules, max_rounds)` repeats these two steps until the wear comes back to what it was before, or for `max_rounds`, which is 1,000 if you leave it out.

1. Every trip takes a cheapest route over the ground as it stood when the round began. A step goes to one of the eight cells around, and never clips an obstacle's corner. It costs its length (1, or 99/70 for a diagonal) times the mean cost of its two cells.
2. Each cell that was walked on wears down, and every other cell grows back.

Only the total of walkers between each pair of cells counts, in either direction, whichever destinations name those cells. So you can pass a whole table of trips, zeros and repeats included. Even a trip with no walkers gets a route, or is unreachable. A destination may be on an obstacle, and all its trips are then unreachable, even one to itself.

| `Rules` | Default | Meaning |
|-|-|-|
| `max_wear` | 255 | The most wear that a cell can have, up to 65,535. Fresh grass has 0. |
| `wear_per_walker` | 4 | What each walker adds to each cell of their route. |
| `regrowth` | 16 | What a cell loses in a round in which nobody walks on it. |
| `grass_cost`, `path_cost` | 100, 25 | A cell's cost with no wear and with `max_wear`. In between, it goes in a straight line. A cheaper path makes a sparser network. |
| `mud_cost` | none | If set, the cost of a cell that's at `max_wear`. A high one drives walkers off their paths, so routes may keep alternating. |
| `min_walkers` | 0 | The fewest walkers that a trail needs, in the same range as a trip's. See "Leaving quiet trails out". |

Paths merge most while the busy ones are more worn than the quiet ones. If your trips have dozens of walkers each, they all wear their paths bare at once, so raise `max_wear` and `regrowth` to match. A path with one walker needs `max_wear / wear_per_walker` rounds to settle, so you may have to raise `max_rounds` too.

### The result's fields

| `Growth` | Meaning |
|-|-|
| `outcome` | `:settled` if a round changed no wear, `:alternating(n)` if the wear and routes repeat every n rounds, or `:unsettled` if the rounds ran out. |
| `rounds` | How many rounds were walked. |
| `wear`, `traffic` | Each cell's wear after the last round, and the walkers who trod it in that round. Read one with `growth.wear.at(cell)`, or all of them, row by row, from `.values`. |
| `routes` | For each trip, `:completed(cells)` or `:unreachable`, in the last round. |
| `network.nodes` | The destinations, then the junctions, then the kerbs. `network.destination_nodes[i]` is where destination i is in that list. |
| `network.trails` | Each has the nodes `from` and `to`, all its `cells`, the `corners` that are enough to draw it, its `wear` and `walkers`, and `is_paved`. |

### Paving and other ground

A park may list `areas`, each with some `cells` and a `surface`. This quad has a walk around three sides, and a gate at each end of it:

```stet
import parks/footworn { Area, Cell, Park, Trip, grow }

fn main() {
  var walk = List.filled_by(16, x => Cell(x, 0))
  for y in 1..8 { walk.extend([Cell(0, y), Cell(15, y)]) }
  park = Park {
    width: 16,
    height: 8,
    areas: [Area { cells: walk, surface: :paving(60) }],
    destinations: [Cell(0, 7), Cell(15, 7), Cell(0, 0)],
    trips: [Trip { from: 0, to: 1, walkers: 5 }, Trip { from: 0, to: 2, walkers: 2 }],
  }

  for trail in grow(park).network.trails {
    kind = if trail.is_paved { "walk" } else { "shortcut" }
    Console.print("{kind}: {trail.walkers} along {trail.corners.map(cell => (cell.x, cell.y))}")
  }
}
```

People wear a shortcut from gate to gate, and most of the walk goes unused:

```
shortcut: 5 along [(0, 7), (15, 7)]
walk: 2 along [(0, 7), (0, 0)]
walk: 0 along [(15, 7), (15, 0), (0, 0)]
```

| `Surface` | Meaning |
|-|-|
| `:paving(cost)` | It has one cost, on the same scale as the others. It never wears or turns to mud, though its traffic is counted. |
| `:soft(SoftGround { … })` | It behaves as grass does, with its own `fresh_cost`, `path_cost`, `wear_per_walker`, `regrowth` and `mud_cost`. A marsh might be `SoftGround { fresh_cost: 400 }`. |

Soft ground's figures have the same ranges and defaults as those of `Rules`, where `fresh_cost` is `grass_cost`. They take nothing from the rules that you pass, but `max_wear` holds for the whole park.

A cell in no area is grass. Where areas overlap, the one listed last wins. An area may be empty, or repeat a cell. An obstacle blocks any ground, and the wear under it follows that ground's figures.

To choose paving's cost, compare it with the grass's. At a quarter of that, nobody cuts a corner. At 60%, people leave a walk that's over about 1.7 times as long as the way across. They cut a plain right angle only above about 71%.

### Carrying on from earlier wear

To carry on from a result, pass `Park { ..park, wear: growth.wear }`. With `max_rounds: 1`, that gives the frames of an animation. You may add an obstacle first, or pave a shortcut by adding an area with its trail's `cells`. Starting wear under paving is checked against `max_wear`, and then counts as 0.

To start from wear of your own, make a grid with `Grid<Wear>.filled(width, height, 0)`, and call `set(cell, wear)` on it. Like a list's index, a grid's `at` and `set` stop the program if the cell is outside, which `has(cell)` tests.

### The full graph

The full graph is the one that you get at a `min_walkers` of 0. It's made of the cells that are paved, were walked in the last round or are still at least half worn, and joins just the destinations that those cells join.

- Wide paths are thinned to one cell, and a narrow path's trail stays on it. Every way around a pond or a patch of grass has a trail, and a paved walk that nobody uses shows with 0 walkers.
- Dead ends are dropped, and so is ground that leads to no destination.
- Forks that are side by side become one junction, which trails leave by three or more different steps.
- A fork beside a destination is merged into it, or into the one that's listed first if there are two. So the order of the destinations, which also numbers their nodes, can change the network.
- Two walked cells that touch only at a corner are joined only if somebody stepped across in the last round. So two walked paths with grass all the way between them are two trails, at any slope.
- A paved trail has only paved cells, its ends included. Any other has some unpaved cell, and no paved cell between its nodes. To keep them apart, a `:kerb` node goes on each paved cell between a trail's nodes whose next or previous cell on that trail is unpaved. It cuts every trail through its cell into trails of their own.
- A trail's corners are in order, and each of its cells is within one cell of the lines between them.

**A walked route may have no trail near it.** A paved square, or worn ground with no grass in it, counts as one wide path, and is thinned like any other. And if routes alternate, the network is that of the last round, so it may lack a route from earlier in the period.

**Close paths can still make a row of junctions.** They're joined wherever their cells share a side, which happens again and again if they're two columns apart and a little flatter than 45°. Paving or old wear that nobody walked on is joined to all that it touches.

### A trail's wear and walkers

A trail's `wear` and `walkers` are the medians over the cells between its two nodes, taking the lower of two in the middle. A trail with no cell between its nodes reports the lower of its two ends, except that an unpaved one takes no wear from a paved end.

For those medians, a cell's walkers are its `traffic`, which includes people who only cross it, and those who cut a corner there. Where the full graph turns a right angle, in one trail or between two, walkers who take one diagonal step in place of those two steps count on the corner's cell, once each.

**A wide walk can report too few walkers, and `min_walkers` can then drop it.** Apart from cut corners, its trail counts only the lane that was kept. So a walk with 6 walkers in each of two lanes reports 6, and may go at a `min_walkers` of 7. In the same way, where forks are merged on a diagonal walk, a step between them may count only its own lane, though many pass beside it.

### Leaving quiet trails out

Set `min_walkers` to keep just the main paths in the graph. Here one walker takes the path between two ponds:

```stet
import parks/footworn { Cell, Park, Rules, Trip, grow }

fn main() {
  var obstacles = List<Cell>()
  for x in [1, 2, 3, 5, 6, 7] { obstacles.extend([Cell(x, 1), Cell(x, 2), Cell(x, 3)]) }
  park = Park {
    width: 9,
    height: 5,
    obstacles,
    destinations: [Cell(2, 0), Cell(6, 4), Cell(8, 0)],
    trips: [
      Trip { from: 0, to: 1, walkers: 1 },
      Trip { from: 0, to: 2, walkers: 5 },
      Trip { from: 1, to: 2, walkers: 5 },
    ],
  }

  for min_walkers in [0, 2] {
    Console.print("at least {min_walkers}:")
    for trail in grow(park, Rules { min_walkers }, max_rounds: 1).network.trails {
      Console.print("  {trail.walkers} along {trail.corners.map(cell => (cell.x, cell.y))}")
    }
  }
}
```

That path goes, and so does its junction:

```
at least 0:
  6 along [(2, 0), (4, 0)]
  5 along [(6, 4), (8, 4), (8, 0)]
  1 along [(6, 4), (4, 4), (4, 0)]
  5 along [(8, 0), (4, 0)]
at least 2:
  5 along [(2, 0), (8, 0)]
  5 along [(6, 4), (8, 4), (8, 0)]
```

Each trail is judged once, paved or not, by its `walkers` in the full graph. One with exactly `min_walkers` is busy enough.

**A quiet trail stays if a walked trip needs it.** Quiet trails go one at a time, from the quietest up, and one stays only if losing it would part a walked trip's ends. So a very high `min_walkers` leaves the busiest ways that join them, with no loops, and not an empty graph.

What's left is then tidied:

- Every destination keeps its node, with the same number. Other nodes that have gone aren't listed.
- Dead ends are dropped, however busy, and so are trails that lead to no destination.
- A junction that's left with two trails goes, and they become one, with its own corners, wear and walkers. It isn't judged again.
- A junction whose trails leave by fewer than three different steps moves to where they fork, and becomes two if they fork on both sides of it.
- Kerbs follow the trails that remain, so a junction may become a kerb, and a kerb may go.

### Refusals

`grow` fails with a `Problem` if an obstacle, a destination or an area's cell is outside the grid, a trip names a destination that isn't listed, or the starting wear doesn't fit the grid or `max_wear`. The ranges of sizes, walkers and rules are types, so check a number from outside first, as in `Walkers.of(n)`.

## Limits and speed

`grow` panics if either of two sums overflows an Int. One is a route's cost, which is proved to fit in any park of up to 70 million cells. The other is the walkers on one cell or between two, which would take some two billion trips.

`stet add` reports those 2 calls of `panic`. It also reports 12 loops that may not end, since it doesn't use the proofs that they do. If your program needs that proved, write `claim terminates` on the function that calls `grow`. A `must terminate` line there refuses those loops.

Allow about 130 bytes for each cell. A round takes one search for each busy destination, however many walkers there are, and a search goes only as far as its trips do. Empty trips are routed just once, and areas are laid out just once, so neither slows the rounds.

With 10 destinations and trips between all of them, a 200 × 200 park settled in 0.3 s, and a 1,000 × 1,000 park in 10 s. With 5,000 short trips between neighbors, the larger one took 3 s. Two things can be slow:

- **Dear ground that a short trip has to cross.** Its own two cells may be as dear as you like. But if it can't avoid mud, marsh or dear paving between them, its search first covers all the cheaper ground that costs less to reach. With a ring of marsh at 10,000 around each end, 289 short trips in a 250 × 250 park took 0.2 s a round, against 3 ms on grass. A long way round an obstacle does the same.
- **Many long trips that share no end.** Each has a search of its own. In a 1,000 × 1,000 park, 100 trips around the end of a long wall took 6 to 11 s a round, depending on the machine.

## Where the code, proofs and tests live

- footworn.stet has `grow` and all that importers can name. In src/, the rounds start at lawn.stet, and the graph at graph.stet.
- Claims stand at the top of their functions, and src/promises.stet spells out those of `grow`. src/proofs/ has the lemmas, and the laws that compare two calls. proofs/found/ has proofs that `stet prove` has saved.
- `stet test` runs the .tests files. Those beside a module test that module, and those in tests/ use the package as an importer would. tests/helpers/ has their parks, and a survey that checks a graph against slow models.
- test/ has the scripts, since that's where `stet test --scripts` looks for them. They check large and tangled parks, speed, what an importer can call and this page's examples.
