// A law about two calls of `grow`, one of which leaves quiet trails out.
part of footworn

// Only the network differs, and its trails take no step that those of the full graph don't.
fn min_walkers_changes_only_the_graph(
  park: Park,
  rules: Rules,
  max_rounds: RoundCount,
) -> ProofOnly<Bool> {
  proved require park.is_valid(rules)
  claim succeeds and result

  full_rules = Rules { ..rules, min_walkers: 0 }

  // Both calls take their results from this one run.
  terrain = terrain_of(park, rules)
  full_terrain = terrain_of(park, full_rules)
  prove identical(terrain, full_terrain)
  lawn = lawn_of(park, rules)
  full_lawn = lawn_of(park, full_rules)
  prove identical(lawn, full_lawn)
  run = lawn.run(start_of(park, rules), max_rounds)
  full_run = full_lawn.run(start_of(park, full_rules), max_rounds)
  prove identical(run, full_run)
  ground = terrain.ground(run.before)
  full_ground = full_terrain.ground(full_run.before)
  prove identical(ground, full_ground)
  found = (copy run.last.routes).extended(ground, empty_legs(park))
  full_found = (copy full_run.last.routes).extended(full_ground, empty_legs(park))
  prove identical(found, full_found)
  is_paved = terrain.paved_cells()
  full_is_paved = full_terrain.paved_cells()
  prove identical(is_paved, full_is_paved)
  Round { wear, traffic, .. } = run.last
  places = park.destinations
  flows = run.last.routes.flows(lawn.legs)
  full_flows = full_run.last.routes.flows(full_lawn.legs)
  prove identical(flows, full_flows)
  network = network_for(
    ground, is_paved, wear, rules.max_wear, traffic, flows, places, lawn.legs, rules.min_walkers,
  )
  whole = network_for(ground, is_paved, wear, rules.max_wear, traffic, flows, places, lawn.legs, 0)
  same = full_graph(ground, is_paved, wear, rules.max_wear, traffic, flows, places).network
  prove whole == same and network.keeps_to_trails_of(same)

  a = grow(park, rules, max_rounds)
  prove reports(a, run)
  prove found.gives_all(a.routes, park)
  prove a.network == network
  full = grow(park, full_rules, max_rounds)
  prove reports(full, run)
  prove found.gives_all(full.routes, park)
  prove full.network == whole
  prove every i in 0..a.routes.size { a.routes[i] == full.routes[i] }
  proof_only(
    Growth { ..a, network: full.network } == full and a.network.keeps_to_trails_of(full.network)
  )
}
