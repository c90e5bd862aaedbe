// Grows trail networks from walkers who prefer trodden ground, while unused ground recovers.

pub module

must only panic explicitly
must terminate

import ./src/cut_corners { adds_cutters, cutters }
import ./src/flows { Flow, is_flow }
import ./src/graph as graphs { FullGraph, full_graph, network_for }
import ./src/grid
import ./src/ground as grounds { Ground }
import ./src/lawn as lawns { Ending, Lawn }
import ./src/legs as leg_lists { Leg, are_walked_legs, empty_legs, has_leg, walked_legs }
import ./src/network as networks { cells_of, is_trail_of }
import ./src/park as parks { are_same_trips }
import ./src/routes as routing { Routes, corner_cutters, crossings }
import ./src/rules as rule_book
import ./src/search { cost_overflows }
import ./src/site { Site }
import ./src/surface as surfaces
import ./src/terrain { Terrain, terrain_of }
import ./src/traffic { traffic_overflows }

part src/promises
part src/proofs/min_walkers, src/proofs/order, src/proofs/outcome, src/proofs/trips

pub type Cell = grid.Cell
pub type Grid<T: Plain> = grid.Grid<T>
pub type Side = grid.Side

pub type Park = parks.Park
pub type Trip = parks.Trip
pub type Walkers = rule_book.Walkers
pub type Problem = parks.Problem

pub type Area = parks.Area
pub type Surface = surfaces.Surface
pub type SoftGround = surfaces.SoftGround

pub type Rules = rule_book.Rules
pub type Wear = rule_book.Wear
pub type PositiveWear = rule_book.PositiveWear
pub type Cost = rule_book.Cost

pub type Route = grounds.Route
pub type Outcome = lawns.Outcome
pub type RoundCount = lawns.RoundCount

pub type Network = networks.Network
pub type Node = networks.Node
pub type NodeKind = networks.NodeKind
pub type Trail = networks.Trail

pub data Growth {
  outcome: Outcome,
  rounds: RoundCount,

  // The wear that the last round left.
  wear: Grid<Wear>,

  // How many walkers crossed each cell in the last round.
  traffic: Grid<Int>,

  // The route that each of the park's trips took in the last round, in the order of the trips.
  routes: List<Route>,

  // The paths that are paved, were walked in the last round, or are still at least half worn,
  // less those that are too quiet for the rules' `min_walkers`.
  network: Network,
}

// Sends out the park's walkers, round after round, until their routes have settled, or keep
// alternating, or `max_rounds` have been walked. An alternation is confirmed by walking one more
// period of it on a copy of the ground, and those rounds aren't counted.
pub fn grow(park: Park, rules: Rules = Rules {}, max_rounds: RoundCount = 1_000) -> Growth
    fails Problem {
  // It refuses just the parks that aren't valid, and otherwise only an overflow can stop it.
  claim succeeds == park.is_valid(rules)
  claim terminates
  claim never panics except [cost_overflows, traffic_overflows]
  claim before cost_overflows() { park.width * park.height > grounds.max_safe_cells }

  // The rounds, and the wear that they leave. src/promises.stet spells out each of these terms.
  claim if succeeds and lawn_of(park, rules) returns lawn and start_of(park, rules) returns start {
    follows_rounds(result, lawn, start, max_rounds)
      and follows_last_round(result, park, rules, lawn, start)
  }

  claim if succeeds { is_wear_of(park, rules, result.wear) }

  // The routes and the graph.
  claim if succeeds {
    keeps_off_obstacles(result, park) and has_traffic_of_trips(result, park)
  }

  claim if succeeds { is_graph_for(result, park, terrain_of(park, rules)) }
  claim if succeeds
      and ending_of(park, rules, max_rounds) returns ending
      and full_graph(ending.site, park.destinations) returns full {
    has_trail_figures(result, park, terrain_of(park, rules), full)
  }

  // The laws in src/proofs compare two calls by this.
  claim if succeeds {
    ending_of(park, rules, max_rounds) returns _
      and is_made_from(result, ending_of(park, rules, max_rounds), park, rules.min_walkers)
  }

  park.check(rules)
  Ending { outcome, rounds, routes: walked, site } = ending_of(park, rules, max_rounds)
  network = network_for(site, park.destinations, rules.min_walkers)
  routes = routes_of_trips(park, walked, site)
  proof walked_trips_are_joined(network, park, routes, site)

  Site { wear, traffic, .. } = take site
  Growth { outcome, rounds, wear, traffic, routes, network }
}

// The trips reach the rounds only through the lawn's legs, which is why only their totals matter.
fn ending_of(park: Park, rules: Rules, max_rounds: RoundCount) -> Ending {
  proved require park.is_valid(rules)
  claim is_wear_of(park, rules, result.site.wear) and is_layout_of(park, result.site.ground)
  claim if lawn_of(park, rules) returns lawn and start_of(park, rules) returns start {
    lawn.wear_after(start, result.rounds - 1) is some(before)
      and is_worn_from(before, result.site.traffic, result.site.wear, park, rules)
  }

  lawn = lawn_of(park, rules)
  start = lawn.terrain.paved_over(park.starting_wear())
  lawn.finish(start, max_rounds)
}

fn lawn_of(park: Park, rules: Rules) -> Lawn {
  proved require park.is_valid(rules)
  claim are_walked_legs(result.legs, park)

  Lawn { terrain: terrain_of(park, rules), legs: walked_legs(park) }
}

// The wear that the first round begins with. Only claims and laws call this.
fn start_of(park: Park, rules: Rules) -> Grid<Wear> {
  proved require park.is_valid(rules)
  claim if park.wear is some(wear) and has_unworn_paving(park, rules, wear) { result == wear }
  claim never panics

  terrain_of(park, rules).paved_over(park.starting_wear())
}

// Empty trips wear nothing, so only the last round needs their routes, and they're found here.
fn routes_of_trips(park: Park, take walked: Routes, site: Site) -> List<Route> {
  proved require park.lists_its_trips() and are_walked_legs(site.legs, park)
  proved require walked.have_left(site)
  claim are_best(result, park, site.ground) and have_left(result, park, site)
  claim are_taken_from(result, old walked, park, site)

  spec before = walked
  empty = empty_legs(park)
  found = walked.extended(site.ground, empty)
  proof routing.every_trip_has_a_route(park, site.legs, empty, before, found)
  routes = park.trips.map(trip => {
    found.between(park.destinations[trip.from], park.destinations[trip.to])
  })

  proof trips_have_left_the_site(park, site, before, found, routes)
  routes
}
