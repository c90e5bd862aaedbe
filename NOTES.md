# Notes

## Open questions
None.

## Rules that must always hold
1. Every walker takes a cheapest route over the ground as it stood when the round began.
2. The order in which I list my trips changes nothing. However I write down the same walkers between the same cells, I get the same outcome, rounds, wear, traffic and network.
3. Wear is a whole number from 0 to the limit. Walking wears an unpaved cell down, and the rest grow back.
4. Every trip is completed without touching an obstacle, or else it's reported as unreachable, and then there really is no way through.
5. If I'm told that the routes have settled or keep alternating, more rounds would show just that.
6. At any `min_walkers`, the graph joins the ends of every trip that was walked, and none of its lines touches an obstacle.
7. A trail with cells between its nodes takes its wear and walkers from those cells alone.
8. Paving never has wear, and every other cell costs, wears and recovers by its own ground's figures alone.
9. No trail mixes paving with other ground between its nodes, and each says truly whether it's paved.
10. These rules hold on every kind of ground, and a park with no areas is all grass, under the rules that I pass.
11. `min_walkers` changes only the graph. The outcome, rounds, wear, traffic and routes are the same whatever it is.
12. At a `min_walkers` of 0, the graph is the full one.
13. Leaving trails out never makes a new path: every step of a trail is a step of some trail in the full graph.
14. Walkers who follow a trail from end to end count in its walkers, even if they cut its corners.
15. At any `min_walkers`, trails leave each junction by at least three different steps.

## Other rules
- Where routes tie, each step is the one nearest to the straight line between the trip's ends. That starts from the end that has fewer trips, once those between the same cells are added up and empty ones are left out. If both have as many, it starts from the one with the lower x, and then the lower y.
- Where only empty trips join two cells, any cheapest route will do, so it may depend on what other trips are listed.
- A route wears both of its end cells, unless they're paved. A trip from a place to itself wears that one cell.
- An unreachable trip wears nothing, but still counts as one of its ends' trips when a tie is broken.
- Every destination has a node, even if no trail reaches it. Destinations on the same cell share one.
- Two trails may join the same two nodes, and a trail may be a loop. A loop may leave and come back by the same step, and that cell then counts twice in its medians.
- Two cells touch only at a corner if neither of the two cells beside both is paved, walked or half worn. If both were walked and nobody stepped across, they aren't joined even if they're paved, and a trip with no walkers doesn't join them.
- A cut corner counts toward a trail's walkers, and never toward its wear. It still counts if `min_walkers` leaves out one of the corner's two steps.
- A trail with very many turns may have a few corners on its straight stretches.
- An alternation is only noticed within one call, so calls with `max_rounds: 1` never report one.
- If the routes alternate, the routes and traffic are those of the last round, and not of the whole period.
- Starting wear under an obstacle follows the ground that's there: it grows back at that ground's rate, or is 0 under paving. Neither wear nor paving under an obstacle is ever part of a trail.
- If several cells of areas are outside the park, the refusal names the first that's listed. Areas are checked last, so any other fault of the park is named instead.
- Kerbs come after the destinations and junctions in the list of nodes. A destination or a junction at the edge of paving keeps its kind.
- The pieces of a trail that's cut keep its direction and its place in the list. A piece that two trails share is listed with the first.
- Quiet trails are left out one at a time, the quietest first, and of equals the last in the full graph's list. One stays only if leaving it out would then part the ends of a walked trip.
- Once quiet trails are gone, a loop isn't a dead end, and nor is the trail that leads to it. A loop counts as two trails at its junction.
- A kerb at which three or more trails still meet stays a kerb while one of them steps off the paving there. Otherwise it's a fork like any other: it's merged into a destination or a junction that a one-step trail leads to, or else it becomes a junction.
- A junction whose three or more remaining trails leave by only one or two steps moves along the step that they share, to where they fork. If they fork on both sides of it, each fork gets a junction, and the trail between those two is listed last.
