# Notes

## Open questions
- **When can routes keep alternating?** SPEC.md asks for that outcome, but its rules seem to rule it out. If worn ground is always cheaper and only unused cells grow back, a walker's own route never gets dearer, so nobody is driven off one, and the routes always settle. The package keeps those rules as its default, and adds one optional rule under which routes do alternate: with `mud_cost`, a cell that's worn to the limit has a cost of its own, which may be high. Is that the kind of alternation that was meant?

## Rules that must always hold
1. Every walker takes a cheapest route over the ground as it stood when the round began.
2. The order in which I list my trips changes nothing.
3. Wear is a whole number from 0 to the limit. Walking wears a cell down, and the rest grow back.
4. Every trip is completed without touching an obstacle, or else it's reported as unreachable, and then there really is no way through.
5. If I'm told that the routes have settled or keep alternating, more rounds would show just that.
6. The graph joins the ends of every trip that was walked, and none of its lines touches an obstacle.

## Other rules
- Where routes tie, each step is the one nearest to the straight line between the trip's ends. Which end that starts from depends on how many trips name each end, so adding a trip can change how another breaks a tie.
- A trip and its reverse take the same route.
- A route wears both of its end cells. A trip from a place to itself wears that one cell.
- A trip with no walkers gets a route, and wears nothing. An unreachable trip wears nothing either.
- A destination may be on an obstacle. All its trips are then unreachable, even one to itself.
- Every destination has a node, even if no trail reaches it. Destinations on the same cell share one.
- Two trails may join the same two nodes, and a trail may be a loop.
- If the routes alternate, the routes, traffic and network are those of the last round, and not of the whole period.
- Starting wear under an obstacle grows back like any other, and is never part of a trail.
