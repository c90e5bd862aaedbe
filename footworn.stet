// Grows trail networks from walkers who prefer trodden ground, while unused ground recovers.

pub module

must only panic explicitly
must terminate

import ./src/cut_corners { adds_cutters, cutters }
import ./src/flows { Flow, is_flow }
import ./src/graph as graphs { full_graph, network_for }
import ./src/grid
import ./src/ground as grounds { Ground }
import ./src/lawn as lawns { Ending, Lawn }
import ./src/legs as leg_lists { Leg, are_walked_legs, empty_legs, has_leg, walked_legs }
import ./src/network as networks { cells_of, is_trail_of }
import ./src/park as parks { are_same_trips }
import ./src/routes as routing { Routes, corner_cutters, crossings }
import ./src/rules as rule_book
import ./src/search { cost_overflows }
import ./src/site { Site }
import ./src/surface as surfaces
import ./src/terrain { terrain_of }
import ./src/traffic { traffic_overflows }

part src/proofs/min_walkers, src/proofs/order, src/proofs/outcome, src/proofs/trips

pub type Cell = grid.Cell
pub type Grid<T: Plain> = grid.Grid<T>
pub type Side = grid.Side

pub type Park = parks.Park
pub type Trip = parks.Trip
pub type Walkers = rule_book.Walkers
pub type Problem = parks.Problem

pub type Area = parks.Area
pub type Surface = surfaces.Surface
pub type SoftGround = surfaces.SoftGround

pub type Rules = rule_book.Rules
pub type Wear = rule_book.Wear
pub type PositiveWear = rule_book.PositiveWear
pub type Cost = rule_book.Cost

pub type Route = grounds.Route
pub type Outcome = lawns.Outcome
pub type RoundCount = lawns.RoundCount

pub type Network = networks.Network
pub type Node = networks.Node
pub type NodeKind = networks.NodeKind
pub type Trail = networks.Trail

pub data Growth {
  outcome: Outcome,
  rounds: RoundCount,

  // The wear that the last round left.
  wear: Grid<Wear>,

  // How many walkers crossed each cell in the last round.
  traffic: Grid<Int>,

  // The route that each of the park's trips took in the last round, in the order of the trips.
  routes: List<Route>,

  // The paths that are paved, were walked in the last round, or are still at least half worn,
  // less those that are too quiet for the rules' `min_walkers`.
  network: Network,
}

// Sends out the park's walkers, round after round, until their routes have settled, or keep
// alternating, or `max_rounds` have been walked. An alternation is confirmed by walking one more
// period of it on a copy of the ground, and those rounds aren't counted.
pub fn grow(park: Park, rules: Rules = Rules {}, max_rounds: RoundCount = 1_000) -> Growth
    fails Problem {
  claim succeeds == park.is_valid(rules)
  claim terminates
  claim never panics except [cost_overflows, traffic_overflows]
  claim before cost_overflows() { park.width * park.height > grounds.max_safe_cells }

  claim if succeeds {
    result.wear.width == park.width and result.wear.height == park.height
  }

  claim if succeeds {
    every level in result.wear.values { 0 <= level <= rules.max_wear }
  }

  // Paving never has wear.
  claim if succeeds { has_unworn_paving(park, rules, result.wear) }

  // Each trip gets around the park's obstacles if it can, and is unreachable if it can't. Each
  // trail goes around them too, and so do the lines between its corners.
  claim if succeeds {
    any ground: Ground {
      is_layout_of(park, ground)
        and are_best(result.routes, park, ground)
        and every trail in result.network.trails { is_trail_of(result.network, ground, trail) }
    }
  }

  claim if succeeds { result.network.has_nodes_at(park.destinations) }

  // A trail takes its wear and walkers from the cells between its nodes. Walkers count on the cells
  // that they tread, and on those at which they cut a corner of the full graph.
  claim if succeeds
      and ending_of(park, rules, max_rounds) returns ending
      and full_graph(ending.site, park.destinations) returns full {
    are_counts_on(cells_of(full.network.trails), full.counts, park, result.routes, result.traffic)
      and every trail in result.network.trails {
        trail.has_medians_of(terrain_of(park, rules).paved_cells(), result.wear, full.counts)
      }
  }

  // No trail mixes paving with other ground between its nodes, and each says which it is.
  claim if succeeds {
    every trail in result.network.trails {
      trail.keeps_paving_apart(terrain_of(park, rules).paved_cells())
    }
  }

  claim if succeeds { result.network.lists_trails_once() }

  // Trails join the ends of every trip that was walked.
  claim if succeeds { joins_walked_trips(result.network, park, result.routes) }

  // Traffic is the walkers of the park's own trips, on the routes that are returned.
  claim if succeeds {
    result.traffic.has_shape_of(result.wear) and every cell: Cell {
      if park.has(cell) {
        result.traffic.at(cell) == crossings(park.trips, result.routes, cell)
      }
    }
  }

  // The wear that the last round began with is known to the caller in these two cases.
  claim if succeeds and result.rounds == 1 {
    are_best(result.routes, park, terrain_of(park, rules).ground(start_of(park, rules)))
  }

  claim if succeeds and result.outcome is :settled {
    are_best(result.routes, park, terrain_of(park, rules).ground(result.wear))
  }

  // The wear is what that many rounds leave, each of which starts from the last one's wear.
  claim if succeeds {
    lawn_of(park, rules).wear_after(start_of(park, rules), result.rounds) == result.wear
  }

  claim if succeeds {
    lawn_of(park, rules).wear_after(start_of(park, rules), result.rounds - 1) is some(before)
      and before.has_shape_of(result.wear)
      and rules.allows(before)
      and are_best(result.routes, park, terrain_of(park, rules).ground(before))
      and every cell: Cell {
        if park.has(cell) {
          result.wear.at(cell) == park.surface_at(cell, rules)
            .wear_after(before.at(cell), result.traffic.at(cell), rules.max_wear)
        }
      }
  }

  // More rounds would bear out the outcome.
  claim if succeeds {
    result.rounds <= max_rounds and match result.outcome {
      :settled => lawn_of(park, rules).has_period(result.wear, 1)
      :alternating(period) => period >= 2 and lawn_of(park, rules).has_period(result.wear, period)
      :unsettled => result.rounds == max_rounds
    }
  }

  // The trips reach the run only through `lawn_of`, which is why only their totals matter.
  claim if succeeds {
    ending_of(park, rules, max_rounds) returns _
      and is_made_from(result, ending_of(park, rules, max_rounds), park, rules.min_walkers)
  }

  park.check(rules)
  Ending { outcome, rounds, routes: walked, site } = ending_of(park, rules, max_rounds)
  network = network_for(site, park.destinations, rules.min_walkers)
  routes = routes_of_trips(park, walked, site)
  proof walked_trips_are_joined(network, park, routes, site)

  Site { wear, traffic, .. } = take site
  Growth { outcome, rounds, wear, traffic, routes, network }
}

// The trips reach the rounds only through the lawn's legs, which is why only their totals matter.
fn ending_of(park: Park, rules: Rules, max_rounds: RoundCount) -> Ending {
  proved require park.is_valid(rules)

  lawn = lawn_of(park, rules)
  start = lawn.terrain.paved_over(park.starting_wear())
  lawn.finish(start, max_rounds)
}

fn lawn_of(park: Park, rules: Rules) -> Lawn {
  proved require park.is_valid(rules)
  claim are_walked_legs(result.legs, park)

  Lawn { terrain: terrain_of(park, rules), legs: walked_legs(park) }
}

// The wear that the first round begins with. Only claims and laws call this.
fn start_of(park: Park, rules: Rules) -> Grid<Wear> {
  proved require park.is_valid(rules)
  claim if park.wear is some(wear) and has_unworn_paving(park, rules, wear) { result == wear }
  claim never panics

  terrain_of(park, rules).paved_over(park.starting_wear())
}

// Empty trips wear nothing, so only the last round needs their routes, and they're found here.
fn routes_of_trips(park: Park, take walked: Routes, site: Site) -> List<Route> {
  proved require park.lists_its_trips() and are_walked_legs(site.legs, park)
  proved require walked.have_left(site)
  claim are_best(result, park, site.ground) and have_left(result, park, site)
  claim are_taken_from(result, old walked, park, site)

  spec before = walked
  empty = empty_legs(park)
  found = walked.extended(site.ground, empty)
  proof routing.every_trip_has_a_route(park, site.legs, empty, before, found)
  routes = park.trips.map(trip => {
    found.between(park.destinations[trip.from], park.destinations[trip.to])
  })

  proof trips_have_left_the_site(park, site, before, found, routes)
  routes
}

spec fn is_layout_of(park: Park, ground: Ground) -> Bool {
  every cell: Cell {
    (ground.effort(cell) > 0) == (park.has(cell) and not park.obstacles.has(cell))
  }
}

spec fn has_unworn_paving(park: Park, rules: Rules, wear: Grid<Wear>) -> Bool {
  opaque

  every cell: Cell {
    if wear.has(cell) and park.surface_at(cell, rules) is :paving(_) { wear.at(cell) == 0 }
  }
}

spec fn are_best(routes: [Route], park: Park, ground: Ground) -> Bool {
  routes.size == park.trips.size and every i, trip in park.trips {
    park.lists(trip)
      and ground.is_best(routes[i], park.destinations[trip.from], park.destinations[trip.to])
  }
}

spec fn are_counts_on(
  graph: [List<Cell>],
  counts: Grid<Int>,
  park: Park,
  routes: [Route],
  traffic: Grid<Int>,
) -> Bool {
  opaque

  routes.size == park.trips.size and counts.has_shape_of(traffic) and every cell: Cell {
    if counts.has(cell) {
      counts.at(cell) == traffic.at(cell) + corner_cutters(park.trips, routes, graph, cell)
    }
  }
}

spec fn joins_walked_trips(network: Network, park: Park, routes: [Route]) -> Bool {
  routes.size == park.trips.size and every i, trip in park.trips {
    if trip.walkers > 0 and routes[i] is :completed(_) {
      park.lists(trip) and network.joins(park.destinations[trip.from], park.destinations[trip.to])
    }
  }
}

// Nothing else goes into a result. The laws in src/proofs compare two calls by this.
spec fn is_made_from(growth: Growth, ending: Ending, park: Park, min_walkers: Walkers) -> Bool {
  growth.outcome == ending.outcome
    and growth.rounds == ending.rounds
    and growth.wear == ending.site.wear
    and growth.traffic == ending.site.traffic
    and ending.site.is_sound()
    and network_for(ending.site, park.destinations, min_walkers) returns _
    and growth.network == network_for(ending.site, park.destinations, min_walkers)
    and are_taken_from(growth.routes, ending.routes, park, ending.site)
}

spec fn are_taken_from(routes: [Route], walked: Routes, park: Park, site: Site) -> Bool {
  walked.are_best(site.ground)
    and park.lists_its_trips()
    and walked.extended(site.ground, empty_legs(park)) returns _
    and walked.extended(site.ground, empty_legs(park)).gives_all(routes, park)
}
