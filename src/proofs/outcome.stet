// Laws about carrying on from a result, by calling `grow` again with its wear.
part of footworn

// It settles again in its first round, with the same wear, traffic, routes and network.
fn settled_routes_stay_settled(
  park: Park,
  rules: Rules,
  max_rounds: RoundCount,
  more_rounds: RoundCount,
) -> ProofOnly<Bool> {
  proved require park.is_valid(rules)
  claim succeeds and result

  a = grow(park, rules, max_rounds)
  if a.outcome is not :settled { return proof_only(true) }
  worn = Park { ..park, wear: copy a.wear }
  b = grow(worn, rules, more_rounds)

  // The second call walks the first one's last round again.
  lawn = lawn_of(park, rules)
  worn_lawn = lawn_of(worn, rules)
  proof leg_lists.same_walkers_give_same_legs(lawn.legs, park, worn_lawn.legs, worn)
  prove identical(lawn, worn_lawn)
  next_start = start_of(worn, rules)
  prove next_start == a.wear
  prove lawn.fits(start_of(park, rules))  // Without this, it takes a long search.
  run = lawn.run(start_of(park, rules), max_rounds)
  next_run = worn_lawn.run(next_start, more_rounds)
  ground = terrain_of(park, rules).ground(run.before)
  next_ground = terrain_of(worn, rules).ground(next_run.before)
  prove reports(a, run)
  prove reports(b, next_run)
  prove lawn.wear_after(a.wear, 0) == a.wear and lawn.wear_after(a.wear, 1) == a.wear
  prove next_run.rounds == 1
  prove identical(next_run.last, run.last)
  flows = run.last.routes.flows(lawn.legs)
  next_flows = next_run.last.routes.flows(worn_lawn.legs)
  prove identical(flows, next_flows)
  prove identical(ground, next_ground)
  found = run.last.routes.extended(ground, empty_legs(park))
  next_found = next_run.last.routes.extended(next_ground, empty_legs(worn))
  prove identical(found, next_found)
  prove b.network == a.network
  prove every i in 0..a.routes.size { b.routes[i] == a.routes[i] }
  proof_only(b == Growth { ..a, rounds: 1 })
}

// It never settles or finds another period, and the wear is back just when a period is complete.
fn alternating_routes_keep_alternating(
  park: Park,
  rules: Rules,
  max_rounds: RoundCount,
  more_rounds: RoundCount,
) -> ProofOnly<Bool> {
  proved require park.is_valid(rules)
  claim succeeds and result

  a = grow(park, rules, max_rounds)
  :alternating(period) = a.outcome else return proof_only(true)
  worn = Park { ..park, wear: copy a.wear }
  b = grow(worn, rules, more_rounds)

  lawn = lawn_of(park, rules)
  worn_lawn = lawn_of(worn, rules)
  proof leg_lists.same_walkers_give_same_legs(lawn.legs, park, worn_lawn.legs, worn)
  next_start = start_of(worn, rules)
  prove next_start == a.wear
  proof lawns.period_lasts(lawn, a.wear, period, b.rounds)
  proof lawns.wear_comes_back_each_period(lawn, a.wear, period, b.rounds)
  proof_only(
    (b.outcome == a.outcome or b.outcome is :unsettled)
      and (b.wear == a.wear) == (b.rounds % period == 0)
  )
}
