# Reviews

## 2027-01-08, at f45c2d9

There are two bugs, both in the graph that `min_walkers` leaves. Coordinates are (x, y), and the rules and `max_rounds` have their defaults, except as stated.

### Bugs

**1. `min_walkers` drops the main path, and keeps a walk that nobody uses.**

- **Input.** A 12 x 3 park is paved at 25 along its top row, along its bottom row and on (11,1). Its destinations are (0,1) and (11,0), in that order, and 100 walkers go between them. They all take the top row. In the full graph, the top walk has 100 walkers and the bottom one has 0. `min_walkers` is 1.
- **The right answer** has the top walk, and not the bottom one. The ticket asks for "just the main paths", and README.md says that even a very high figure leaves "the busiest ways". It's what the mirror image gets, with (11,2) in place of (11,0).
- **The program** leaves two trails, both with 0 walkers: (0,1) to (0,2), and from there by (11,2) to (11,0). The only walk that anyone uses is gone.

It doesn't take an unused walk, or a tie between two ways:

- **Input.** A 9 x 5 park has obstacles on (2,1) to (7,3), and is paved at 25 along its top row. Its destinations are (0,1), (8,0) and (4,4). 100 walkers go from (0,1) to (8,0), and 1 goes from each of those to (4,4). `min_walkers` is 1, or 50.
- **The right answer** has the top walk, which carries 100 of the 102 walkers for their whole trip, and reports 100 in the full graph.
- **The program** leaves just the two trails to (4,4), with 1 walker each. So at 50 it drops the only trail that's busy enough, and keeps two that aren't.

Both answers keep to the letter of NOTES.md, since the step from (0,1) to (0,0) reports 0 walkers, as README.md says that it can, and dead ends go "however busy". But nobody who asked for the main paths could want them. It's common, too. In 600 drawn parks of 64 x 44, each with five paved streets and about 12 destinations, a `min_walkers` of just 1 took a trail of 10 or more walkers and 6 or more cells out of 59.

**2. A junction is left where nothing forks, and the fork has no node.** This one is small.

- **Input.** A 9 x 9 park is all grass. Its destinations are (2,4), (1,7) and (7,8), and 1 walker goes from (7,8) to each of the others. `min_walkers` is 2.
- **The right answer** is three trails that meet on (4,7), which is the only cell where what's left forks. The ticket complains of "junctions where nothing forks", and says that what's left is as tidy as the full graph.
- **The program** keeps the junction on (4,6), from which there are only two ways to go. The trails from (1,7) and (7,8) both end with (4,7), (4,6), so the way between those two steps out to the junction and back.

No full graph had such a junction, in 40,900 drawn parks. At a `min_walkers` of 10, 33 of 900 parks of 64 x 44 had one.

### For the owner to decide

README.md or NOTES.md names each of these, so they aren't counted as bugs.

- **Should a quiet trail stay because a trip needs it?** This is the open question in NOTES.md. The ticket says that a trail with too few walkers "is left out", with no exception. Take its case 1, with only 5 walkers from (0,0) to (6,0) and 1 from (0,0) to (3,4). At 3, the trail with 1 walker stays. So no figure can take the path to a lone house out of a sketch.
- **Should a wide walk be judged by one of its lanes?** A 9 x 6 park has obstacles on (1,2) to (7,4), and its top two rows are paved at 25. 6 walkers go from (0,0) to (8,0), 6 from (0,1) to (8,1), and 7 from each of (0,1) and (8,1) to (4,5). The walk carries 12, but reports 6. At 7 it's left out, and the quieter way round by the grass stays. Counting one lane was settled before the count could remove a trail.

### What was tried

All of it went through a built program that imports the package.

- 40,000 drawn parks of up to 14 x 14, with grass, streets, scattered paving, marsh, mud and starting wear, each at six figures from 0 to a million. Then 900 parks of 64 x 44, at 0, 1 and 10. Nothing panicked, no trail went through a node or stepped out and back, and the kerbs and the order of the nodes were right. In the small parks, destinations kept their numbers, and the highest figure left no loop.
- Large parks, with and without the figure: 1,000 x 1,000 all paved, chequered (730,000 trails) and latticed, 160,000 destinations, 40,000 trips to one place, and a table of 90,000 mostly empty trips. Each took under 5 s. The table ran until it settled, and the others for one to five rounds.
- Edges: a park with no cells, one with a single cell and the most walkers, and one round of the longest park, 16,777,215 x 1, on the dearest ground (7 s and 1.6 GB).
- A paved square, and routes that alternate around a hedge. They behave as README.md warns, and the owner has already accepted both.
- Each thing that README.md calls proved was read against its claims, and none is false. But the claim that a walked trip's ends are joined is met by any trails at all, so bug 1 meets it. The slow model restates the rule for quiet trails, so it can't see that bug either.

## 2027-01-08, second review, at 2a88aa3

This one looked at the full graph, and at mud. There are three more bugs, and none needs `min_walkers`. Coordinates and defaults are as above.

### Bugs

**3. A busy paved walk reports 0 walkers if it runs diagonally.**

- **Input.** A 9 x 9 park is paved at 25 on each cell whose x and y differ by 1 or less. 100 walkers go from (0,0) to (8,8). They all take one route, down the middle of that walk.
- **The right answer** is one paved trail with 100 walkers, as it is for a level walk. In README.md, 0 marks "a walk that nobody uses". Its warnings are about lanes side by side and one-step trails, and this is neither.
- **The program** gives one trail of 17 cells, (0,0), (1,0), (1,1), (2,1) and so on, with 0 walkers. It also gives 0 at 12 x 12 and 21 x 21, and for walks at 45° that are 2, 3, 4 or 7 cells wide.

`min_walkers` then drops that walk. Unlike in bug 1, the long trail's own figure is wrong, and there's no dead end.

- **Input.** A 13 x 13 park is paved at 25 along its top row, down its right column and wherever y - x is 1, 2 or 3. Its destinations are (0,2), (10,12) and (12,0). 100 walkers go between the first two, and 1 from each of those to the third. `min_walkers` is 1, or 50.
- **The right answer** has the diagonal walk, which all 100 follow from end to end.
- **The program** leaves just the two trails with 1 walker.

In 21 of 600 drawn parks of 64 x 44, each with five streets three cells wide, a trail of 8 or more cells reported a fifth or less of those who walk its whole length. None did in 600 parks of grass.

**4. Two diagonal paths that run close together become a ladder of junctions.**

- **Input.** A 42 x 40 park is all grass. 100 walkers go from (0,0) to (39,39), and 100 from (2,0) to (41,39). Both routes are straight, and they share no cell.
- **The right answer** is two straight trails, or else one wide path with a fork at each end. SPEC.md asks for "a simplified graph".
- **The program** gives 77 trails and 36 junctions. Every trail reports 100 walkers, even the rungs from one path to the other, which nobody crosses. So a `min_walkers` of 50 still leaves all 77.

That keeps to the letter of README.md, if each cell between the paths is "a patch of grass" that needs a trail around it. It's rare, with such a row of junctions in 2 of 900 drawn parks, but walkers can make one by themselves. Take bug 3's first park at 41 x 41, with 100 walkers from (0,0) to (40,40), and 1 from each of those to (40,0). That's the shape of a T, and it gets 41 trails.

**5. Short trips take a quarter of an hour if mud is very dear.**

- **Input.** A 1,000 x 1,000 park is all grass, and `mud_cost` is 10,000, the most that's allowed. It has 5,000 trips of 5 walkers. Trip i, from 0, goes from (2 + 14 * (i % 71), 2 + 14 * (i / 71)) to the cell three to its right.
- **The right answer** comes in seconds. README.md says that "a search goes only as far as its trips do", gives 3 s for 5,000 short trips, and suggests a high `mud_cost` for driving walkers off their paths. No route that's returned has over 6 cells.
- **The program** took 910 s for its 134 rounds. With a `mud_cost` of 1,000, it gave exactly the same result in 18 s.

### For the owner to decide

- **Is it fast enough when many long trips share no end?** A 1,000 x 1,000 park has obstacles down column 500, except on (500,0). For each i below 100, 5 walkers go from (499, 999 - 3 * i) to the cell two to its right. It settles in 14 rounds, which take 160 s. README.md says that each busy destination has a search of its own, but the longest time that it gives is 10 s.

### What was tried

All of it went through a built program that imports the package, and nothing panicked.

- Known answers: one straight paved walk, at 41 slopes from level to 45° and in six widths. Each gave one trail, and all but six gave the right walkers (bug 3). Then crossing diagonals, a quad with a paved X, and parallel paths.
- 1,800 drawn parks of 64 x 44, with each long trail's walkers set against the routes that follow it. All settled. In the 600 of grass, no route lost a stretch of its trail, and nor did a route of 100 walkers at a `min_walkers` of 50.
- Paving every trail of 300 parks, and carrying on from their wear. No shortcut was left.
- 6,000 small parks with the rules at the ends of their ranges, with mud, and with starting wear on both sides of half. Stopping halfway and carrying on gave the same wear, traffic, routes and graph. Walling each into a larger park gave the same outcome, rounds and trails.
- Multiplying every cost by 100, which changed nothing in 2,000 parks.
- 30 greens at three costs of mud, in all of which the alternation was noticed.
- Bug 5's trips with no mud, and marsh on their ends. They took from 1 s at a fresh cost of 400 to 27 s at 10,000.
