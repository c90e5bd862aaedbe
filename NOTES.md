# Notes

## Open questions
None.

## Rules that must always hold
1. Every walker takes a cheapest route over the ground as it stood when the round began.
2. The order in which I list my trips changes nothing. However I write down the same walkers between the same cells, I get the same outcome, rounds, wear, traffic and network.
3. Wear is a whole number from 0 to the limit. Walking wears an unpaved cell down, and the rest grow back.
4. Every trip is completed without touching an obstacle, or else it's reported as unreachable, and then there really is no way through.
5. If I'm told that the routes have settled or keep alternating, more rounds would show just that.
6. The graph joins the ends of every trip that was walked, and none of its lines touches an obstacle.
7. A trail with cells between its nodes takes its wear and walkers from those cells alone.
8. Paving never has wear, and every other cell costs, wears and recovers by its own ground's figures alone.
9. No trail mixes paving with other ground between its nodes, and each says truly whether it's paved.
10. These rules hold on every kind of ground, and a park with no areas is all grass, under the rules that I pass.

## Other rules
- Where routes tie, each step is the one nearest to the straight line between the trip's ends. That starts from the end that has fewer trips, once those between the same cells are added up and empty ones are left out. If both have as many, it starts from the one with the lower x, and then the lower y.
- Where only empty trips join two cells, any cheapest route will do, so it may depend on what other trips are listed.
- A route wears both of its end cells, unless they're paved. A trip from a place to itself wears that one cell.
- An unreachable trip wears nothing, but still counts as one of its ends' trips when a tie is broken.
- Every destination has a node, even if no trail reaches it. Destinations on the same cell share one.
- Two trails may join the same two nodes, and a trail may be a loop. A loop may leave and come back by the same step, and that cell then counts twice in its medians.
- A trail with very many turns may have a few corners on its straight stretches.
- An alternation is only noticed within one call, so calls with `max_rounds: 1` never report one.
- If the routes alternate, the routes and traffic are those of the last round, and not of the whole period.
- Starting wear under an obstacle follows the ground that's there: it grows back at that ground's rate, or is 0 under paving. Neither wear nor paving under an obstacle is ever part of a trail.
- If several cells of areas are outside the park, the refusal names the first that's listed. Areas are checked last, so any other fault of the park is named instead.
- Kerbs come after the destinations and junctions in the list of nodes. A destination or a junction at the edge of paving keeps its kind.
- The pieces of a trail that's cut keep its direction and its place in the list. A piece that two trails share is listed with the first.
