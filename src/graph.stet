// Turns the surviving paths into a graph of trails between destinations, junctions and kerbs.
import ./corners { are_corners, corners_of }
import ./cut_corners { adds_cutters, with_cut_corners }
import ./flows { Flow, is_flow }
import ./forest as forests { Forest }
import ./gaps { find_gaps }
import ./grid { Cell, Grid, Region }
import ./ground { Ground }
import ./legs { Leg, has_leg }
import ./network as networks {
  Network, Node, Trail, are_listed_once, cells_of, count_at, is_median, is_paving, is_trail_of,
  wear_at,
}
import ./rules { Walkers, Wear }
import ./skeleton { Skeleton, is_surviving_walk }
import ./traffic { traffic_overflows }
import ./web as webs { Web, has_step, keeps_joins, keeps_to, walks_join, walks_never_leave }

part nodes, walks, kerbs, trails, quiet
part proofs/walks, proofs/joins, proofs/kerbs, proofs/quiet

// The network with no trail left out. `counts` has the walkers who trod each cell or cut its
// corner.
pub data FullGraph { network: Network, counts: Grid<Int> }

// The full graph, less its quiet trails.
pub fn network_for(
  ground: Ground,
  is_paved: Grid<Bool>,
  wear: Grid<Wear>,
  max_wear: Wear,
  traffic: Grid<Int>,
  flows: [Flow],
  destinations: [Cell],
  legs: [Leg],
  min_walkers: Walkers,
) -> Network {
  proved require wear.has_shape_of(ground.efforts) and traffic.has_shape_of(ground.efforts)
  proved require is_paved.has_shape_of(ground.efforts)
  proved require every walkers in traffic.values { walkers >= 0 }
  proved require every flow in flows { ground.has_steps(flow.cells) }
  claim result.has_nodes_at(destinations) and result.lists_trails_once()
  claim every trail in result.trails { is_trail_of(result, ground, trail) }
  claim every trail in result.trails { trail.keeps_paving_apart(is_paved) }
  claim if full_graph(
    ground, is_paved, wear, max_wear, traffic, flows, destinations,
  ) returns whole {
    result.keeps_to_trails_of(whole.network)
      and (min_walkers > 0 or result == whole.network)
      and every trail in result.trails { trail.has_medians_of(is_paved, wear, whole.counts) }
  }

  // However quiet its trails are, a leg that was trodden from end to end is joined.
  claim every walk: List<Cell>, from: Cell, to: Cell {
    if destinations.has(from)
        and destinations.has(to)
        and has_leg(legs, from, to)
        and is_trodden_walk(ground, traffic, flows, walk, from, to) {
      result.joins(from, to)
    }
  }

  claim never panics except [traffic_overflows]
  claim terminates

  FullGraph { network, counts } =
    full_graph(ground, is_paved, wear, max_wear, traffic, flows, destinations)
  without_quiet_trails(network, min_walkers, legs, ground, is_paved, wear, counts, destinations)
}

pub fn full_graph(
  ground: Ground,
  is_paved: Grid<Bool>,
  wear: Grid<Wear>,
  max_wear: Wear,
  traffic: Grid<Int>,
  flows: [Flow],
  destinations: [Cell],
) -> FullGraph {
  proved require wear.has_shape_of(ground.efforts) and traffic.has_shape_of(ground.efforts)
  proved require is_paved.has_shape_of(ground.efforts)
  proved require every walkers in traffic.values { walkers >= 0 }
  proved require every flow in flows { ground.has_steps(flow.cells) }
  claim adds_cutters(result.counts, traffic, flows, cells_of(result.network.trails))
  claim result.counts.has_shape_of(traffic) and every count in result.counts.values { count >= 0 }
  claim result.network.has_nodes_at(destinations)
  claim every trail in result.network.trails { is_trail_of(result.network, ground, trail) }
  claim every trail in result.network.trails { trail.has_medians_of(is_paved, wear, result.counts) }
  claim every trail in result.network.trails { trail.keeps_paving_apart(is_paved) }
  claim result.network.lists_trails_once()
  claim every trail in result.network.trails {
    every cell in trail.cells {
      wear.has(cell)
        and (is_paved.at(cell) or traffic.at(cell) > 0 or 2 * wear.at(cell) >= max_wear)
    }
  }

  // If walkers took a route from one destination to another, trails join the two.
  claim every walk: List<Cell>, from: Cell, to: Cell {
    if destinations.has(from)
        and destinations.has(to)
        and is_trodden_walk(ground, traffic, flows, walk, from, to) {
      result.network.joins(from, to)
    }
  }

  claim never panics except [traffic_overflows]
  claim terminates

  is_worn = wear.combine(traffic, (level, walkers) => walkers > 0 or 2 * level >= max_wear)
  survives = is_worn.combine(is_paved, (worn, paved) => worn or paved)
  gaps = find_gaps(ground, survives, traffic, flows)
  prove every walk: List<Cell>, from: Cell, to: Cell {
    if is_trodden_walk(ground, traffic, flows, walk, from, to) {
      is_surviving_walk(ground, survives, gaps, walk, from, to)
    }
  }

  skeleton = Skeleton.new(ground, survives, traffic, gaps, destinations)
  prove every cell: Cell {
    if skeleton.has(cell) {
      wear.has(cell)
        and (is_paved.at(cell) or traffic.at(cell) > 0 or 2 * wear.at(cell) >= max_wear)
    }
  }

  var nodes = find_nodes(skeleton, traffic, destinations)
  uncut = find_walks(skeleton, nodes)
  walks = with_kerbs(skeleton, edit nodes, uncut, is_paved)
  counts = with_cut_corners(traffic, ground, flows, walks)
  trails = walks.map(cells => trail_along(cells, nodes, ground, is_paved, wear, counts))
  prove cells_of(trails) == walks
  prove are_listed_once(cells_of(trails))
  prove every a: Cell, b: Cell {
    if walks_join(uncut, a, b) { walks_join(cells_of(trails), a, b) }
  }

  destination_nodes = destinations.map(cell => nodes.by_cell[cell])
  FullGraph { network: Network { nodes: nodes.list, trails, destination_nodes }, counts }
}

pub spec fn is_trodden_walk(
  ground: Ground,
  traffic: Grid<Int>,
  flows: [Flow],
  walk: [Cell],
  from: Cell,
  to: Cell,
) -> Bool {
  ground.is_walk(walk, from, to)
    and is_flow(walk, flows)
    and every cell in walk { traffic.has(cell) and traffic.at(cell) > 0 }
}
