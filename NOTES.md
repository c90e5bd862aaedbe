# Notes

## Open questions
- **When can routes keep alternating?** SPEC.md asks for that outcome, but its rules seem to rule it out. If worn ground is always cheaper and only unused cells grow back, a walker's own route never gets dearer, so nobody is driven off one, and the routes always settle. The package keeps those rules as its default, and adds one optional rule under which routes do alternate: with `mud_cost`, a cell that's worn to the limit has a cost of its own, which may be high. A `path_cost` above `grass_cost` makes them alternate too. Is that the kind of alternation that was meant?
- **Should every walked route have a trail near it?** Worn ground with no grass in it counts as one wide path. On a park that's worn bare all over, with `regrowth: 0`, three trips around a triangle leave trails on just two of its sides. And if routes alternate around a pond, the network may have only the side that was walked last. It could keep every route of the last round, or of the whole period.
- **Should a destination on an obstacle be refused?** A generator that puts a destination on its house gets `:unreachable` for all its trips, and no `Problem`.

## Rules that must always hold
1. Every walker takes a cheapest route over the ground as it stood when the round began.
2. The order in which I list my trips changes nothing. However I write down the same walkers between the same cells, I get the same outcome, rounds, wear, traffic and network.
3. Wear is a whole number from 0 to the limit. Walking wears a cell down, and the rest grow back.
4. Every trip is completed without touching an obstacle, or else it's reported as unreachable, and then there really is no way through.
5. If I'm told that the routes have settled or keep alternating, more rounds would show just that.
6. The graph joins the ends of every trip that was walked, and none of its lines touches an obstacle.
7. A trail with cells between its nodes takes its wear and walkers from those cells alone.

## Other rules
- Where routes tie, each step is the one nearest to the straight line between the trip's ends. That starts from the end that has fewer trips, once those between the same cells are added up and empty ones are left out. If both have as many, it starts from the one with the lower x, and then the lower y.
- Where only empty trips join two cells, any cheapest route will do, so it may depend on what other trips are listed.
- A route wears both of its end cells. A trip from a place to itself wears that one cell.
- An unreachable trip wears nothing, but still counts as one of its ends' trips when a tie is broken.
- A destination may be on an obstacle. All its trips are then unreachable, even one to itself.
- Every destination has a node, even if no trail reaches it. Destinations on the same cell share one.
- Two trails may join the same two nodes, and a trail may be a loop. A loop may leave and come back by the same step, and that cell then counts twice in its medians.
- A trail with very many turns may have a few corners on its straight stretches.
- An alternation is only noticed within one call, so calls with `max_rounds: 1` never report one.
- If the routes alternate, the routes, traffic and network are those of the last round, and not of the whole period.
- Starting wear under an obstacle grows back like any other, and is never part of a trail.
