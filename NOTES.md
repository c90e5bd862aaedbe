# Notes

## Open questions
- **Should the order of the destinations matter to the network?** Rule 2 is taken to be about trips, with the destinations as part of the park. Their order numbers the nodes, and a fork that's beside two destinations is merged into the one that's listed first. So reversing them changed some trail's cells in 5% of 30,000 small, crowded parks, though it can't change the outcome, rounds, wear or traffic. Having `find_nodes` merge forks in the order of the cells removed all of those differences, but it would change as many of today's networks.

## Rules that must always hold
1. Every walker takes a cheapest route over the ground as it stood when the round began.
2. The order in which I list my trips changes nothing. However I write down the same walkers between the same cells, I get the same outcome, rounds, wear, traffic and network.
3. Wear is a whole number from 0 to the limit. Walking wears a cell down, and the rest grow back.
4. Every trip is completed without touching an obstacle, or else it's reported as unreachable, and then there really is no way through.
5. If I'm told that the routes have settled or keep alternating, more rounds would show just that.
6. The graph joins the ends of every trip that was walked, and none of its lines touches an obstacle.
7. A trail with cells between its nodes takes its wear and walkers from those cells alone.

## Other rules
- Where routes tie, each step is the one nearest to the straight line between the trip's ends. That starts from the end that has fewer trips, once those between the same cells are added up and empty ones are left out. If both have as many, it starts from the one with the lower x, and then the lower y.
- Where only empty trips join two cells, any cheapest route will do, so it may depend on what other trips are listed.
- A route wears both of its end cells. A trip from a place to itself wears that one cell.
- An unreachable trip wears nothing, but still counts as one of its ends' trips when a tie is broken.
- Every destination has a node, even if no trail reaches it. Destinations on the same cell share one.
- Two trails may join the same two nodes, and a trail may be a loop. A loop may leave and come back by the same step, and that cell then counts twice in its medians.
- A trail with very many turns may have a few corners on its straight stretches.
- An alternation is only noticed within one call, so calls with `max_rounds: 1` never report one.
- If the routes alternate, the routes and traffic are those of the last round, and not of the whole period.
- Starting wear under an obstacle grows back like any other, and is never part of a trail.
