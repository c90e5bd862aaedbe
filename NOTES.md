# Notes

## Rules that must always hold
1. Every walker takes a cheapest route over the ground as it stood when the round began.
2. The order in which I list my trips changes nothing. However I write down the same walkers between the same cells, I get the same outcome, rounds, wear, traffic and network.
3. Wear is a whole number from 0 to the limit, and paving never has any. Every other cell costs, wears under walkers and grows back without them by its own ground's figures alone. For a cell in no area, those are the rules that I pass.
4. Every trip is completed without touching an obstacle, or else it's reported as unreachable, and then there really is no way through.
5. If I'm told that the routes have settled or keep alternating, more rounds would show just that.
6. At any `min_walkers`, the graph joins the ends of every trip that was walked, none of its lines touches an obstacle, and trails leave each junction by at least three different steps.
7. A trail with cells between its nodes takes its wear and walkers from those cells alone. Walkers who follow a trail from end to end count in it, even if they cut its corners.
8. No trail mixes paving with other ground between its nodes, and each says truly whether it's paved.
9. `min_walkers` only takes away from the full graph, which is the one that I get at 0. Every step of a trail is a step of some trail in that graph, and the outcome, rounds, wear, traffic and routes are the same whatever it is.

## Other rules

### Routes and rounds
- Where routes tie, each step is the one nearest to the straight line between the trip's ends. That starts from the end that has fewer trips, once those between the same cells are added up and empty ones are left out. An unreachable trip wears nothing, but still counts here. If both ends have as many, it starts from the one with the lower x, and then the lower y.
- Where only empty trips join two cells, any cheapest route will do, so it may depend on what other trips are listed.
- A route wears both of its end cells, unless they're paved. A trip from a place to itself wears that one cell.
- An alternation is only noticed within one call, so calls with `max_rounds: 1` never report one.
- A park with several faults is refused for the first in this order: an obstacle outside it, a destination outside it, a trip's unknown destination, the starting wear's size, its limit, and an area's cell outside it. If several cells of areas are outside, the refusal names the first that's listed.

### The full graph
- Destinations on the same cell share one node.
- Two trails may join the same two nodes, and a trail may be a loop. A loop may leave and come back by the same step, and that cell then counts twice in its medians.
- Two cells touch only at a corner if neither of the two cells beside both is paved, walked or half worn. If both were walked and nobody stepped across, they aren't joined even if they're paved, and a trip with no walkers doesn't join them.
- A cut corner never counts toward a trail's wear. It still counts toward its walkers if `min_walkers` leaves out one of the corner's two steps.
- A trail with very many turns may have a few corners on its straight stretches.
- A destination or a junction at the edge of paving isn't called a kerb.
- The pieces of a trail that's cut at kerbs have its direction and its place in the list. A piece that two trails share is listed with the first.

### Leaving quiet trails out
- Of quiet trails with as many walkers, the last in the full graph's list is the first to go.
- Once quiet trails are gone, a loop isn't a dead end, and nor is the trail that leads to it. A loop counts as two trails at its junction.
- A kerb at which three or more trails still meet stays a kerb while one of them steps off the paving there. Otherwise it's a fork like any other: it's merged into a destination or a junction that a one-step trail leads to, or else it becomes a junction.
- A junction that moves to a fork goes along the step that its trails share. If it becomes two, the trail between those is listed last.
