// A law about two calls of `grow`, one of which leaves quiet trails out.
part of footworn

// Only the network differs, and its trails take no step that those of the full graph don't.
fn min_walkers_changes_only_the_graph(
  park: Park,
  rules: Rules,
  max_rounds: RoundCount,
) -> ProofOnly<Bool> {
  proved require park.is_valid(rules)
  claim succeeds and result

  full_rules = Rules { ..rules, min_walkers: 0 }
  a = grow(park, rules, max_rounds)
  full = grow(park, full_rules, max_rounds)
  prove every i in 0..a.routes.size { a.routes[i] == full.routes[i] }
  proof_only(
    Growth { ..a, network: full.network } == full and a.network.keeps_to_trails_of(full.network)
  )
}
