// Turns the surviving paths into a graph of trails between destinations, junctions and kerbs.
import ./corners { are_corners, corners_of }
import ./cut_corners { adds_cutters, with_cut_corners }
import ./forest as forests { Forest }
import ./gaps { find_gaps }
import ./grid { Cell, Grid, Region }
import ./ground { Ground }
import ./legs { Leg, has_leg }
import ./network as networks {
  Network, Node, Trail, are_listed_once, cells_of, count_at, is_median, is_paving, is_trail_of,
  wear_at,
}
import ./rules { Walkers, Wear }
import ./site { Site }
import ./skeleton { Skeleton, is_surviving_walk }
import ./traffic { traffic_overflows }
import ./web as webs {
  Web, has_step, keeps_joins, keeps_other_joins, keeps_to, walks_join, walks_never_leave,
}

part nodes, walks, kerbs, trails, quiet, tidy
part proofs/walks, proofs/joins, proofs/kerbs, proofs/quiet

// The network with no trail left out. `counts` has the walkers who trod each cell or cut its
// corner.
pub data FullGraph { network: Network, counts: Grid<Int> }

// The full graph, less its quiet trails.
pub fn network_for(site: Site, destinations: [Cell], min_walkers: Walkers) -> Network {
  proved require site.is_sound()
  claim is_laid_on(result, site, destinations)
  claim if full_graph(site, destinations) returns full {
    result.keeps_to_trails_of(full.network)
      and (min_walkers > 0 or result == full.network)
      and is_measured_by(result, site, full.counts)
  }

  // However quiet its trails are, a leg that was trodden from end to end is joined.
  claim every walk: List<Cell>, from: Cell, to: Cell {
    if destinations.has(from)
        and destinations.has(to)
        and has_leg(site.legs, from, to)
        and site.is_trodden(walk, from, to) {
      result.joins(from, to)
    }
  }

  claim never panics except [traffic_overflows]
  claim terminates

  without_quiet_trails(full_graph(site, destinations), site, destinations, min_walkers)
}

// Thins the surviving ground, puts nodes on what's left, follows it from node to node, cuts those
// walks at kerbs, and measures each piece.
pub fn full_graph(site: Site, destinations: [Cell]) -> FullGraph {
  proved require site.is_sound()
  claim result.is_on(site, destinations)
  claim adds_cutters(result.counts, site.traffic, site.flows, cells_of(result.network.trails))
  claim every trail in result.network.trails {
    every cell in trail.cells { site.has_survived(cell) }
  }

  // If walkers took a route from one destination to another, trails join the two.
  claim every walk: List<Cell>, from: Cell, to: Cell {
    if destinations.has(from) and destinations.has(to) and site.is_trodden(walk, from, to) {
      result.network.joins(from, to)
    }
  }

  claim never panics except [traffic_overflows]
  claim terminates

  skeleton = skeleton_of(site, destinations)
  var nodes = find_nodes(skeleton, site.traffic, destinations)
  uncut = find_walks(skeleton, nodes)
  walks = with_kerbs(skeleton, edit nodes, uncut, site.is_paved)
  counts = with_cut_corners(site.traffic, site.ground, site.flows, walks)
  trails = walks.map(cells => trail_along(cells, nodes, site, counts))
  prove cells_of(trails) == walks
  prove are_listed_once(cells_of(trails))
  prove every a: Cell, b: Cell {
    if walks_join(uncut, a, b) { walks_join(cells_of(trails), a, b) }
  }

  destination_nodes = destinations.map(cell => nodes.by_cell[cell])
  FullGraph { network: Network { nodes: nodes.list, trails, destination_nodes }, counts }
}

fn skeleton_of(site: Site, destinations: [Cell]) -> Skeleton {
  proved require site.is_sound()
  claim result.ground == site.ground
  claim every cell: Cell {
    if result.has(cell) { site.has_survived(cell) }
  }

  claim every cell: Cell {
    if result.is_dead_end(cell) { destinations.has(cell) }
  }

  claim every walk: List<Cell>, from: Cell, to: Cell {
    if destinations.has(from) and destinations.has(to) and site.is_trodden(walk, from, to) {
      result.joins(from, to)
    }
  }

  claim never panics
  claim terminates

  survives = site.surviving_cells()
  gaps = find_gaps(site.ground, survives, site.traffic, site.flows)
  prove every walk: List<Cell>, from: Cell, to: Cell {
    if site.is_trodden(walk, from, to) {
      is_surviving_walk(site.ground, survives, gaps, walk, from, to)
    }
  }

  Skeleton.new(site.ground, survives, site.traffic, gaps, destinations)
}

spec fn FullGraph.is_on(self, site: Site, destinations: [Cell]) -> Bool {
  site.can_count(@counts)
    and is_laid_on(@network, site, destinations)
    and is_measured_by(@network, site, @counts)
}

// It has a node for each destination, and its trails keep off obstacles and keep paving apart.
pub spec fn is_laid_on(network: Network, site: Site, destinations: [Cell]) -> Bool {
  network.has_nodes_at(destinations)
    and network.lists_trails_once()
    and (every trail in network.trails { is_trail_of(network, site.ground, trail) })
    and every trail in network.trails { trail.keeps_paving_apart(site.is_paved) }
}

pub spec fn is_measured_by(network: Network, site: Site, counts: Grid<Int>) -> Bool {
  every trail in network.trails { trail.has_medians_of(site.is_paved, site.wear, counts) }
}
