// Laws about carrying on from a result, by calling `grow` again with its wear.
part of footworn

// It settles again in its first round, with the same wear, traffic, routes and network.
fn settled_routes_stay_settled(
  park: Park,
  rules: Rules,
  max_rounds: RoundCount,
  more_rounds: RoundCount,
) -> ProofOnly<Bool> {
  proved require park.is_valid(rules)
  claim succeeds and result

  a = grow(park, rules, max_rounds)
  if a.outcome is not :settled { return proof_only(true) }
  worn = Park { ..park, wear: copy a.wear }
  b = grow(worn, rules, more_rounds)

  // The second call walks the first one's last round again.
  lawn = shared_lawn(park, worn, rules)
  prove has_unworn_paving(worn, rules, a.wear)
  prove start_of(worn, rules) == a.wear
  prove lawn.wear_after(a.wear, 1) == a.wear
  ending = ending_of(park, rules, max_rounds)
  next = ending_of(worn, rules, more_rounds)
  prove next.rounds == 1
  prove next.outcome is :settled and next.site.wear == ending.site.wear
  prove identical(next.routes, ending.routes)
  prove next.site.ground == ending.site.ground
  prove next.site.flows == ending.site.flows
  prove next.site.traffic == ending.site.traffic
  prove next.site.is_paved == ending.site.is_paved
  prove identical(next.site, ending.site)
  prove b.network == a.network
  prove every i in 0..a.routes.size { b.routes[i] == a.routes[i] }
  proof_only(b == Growth { ..a, rounds: 1 })
}

// It never settles or finds another period, and the wear is back just when a period is complete.
fn alternating_routes_keep_alternating(
  park: Park,
  rules: Rules,
  max_rounds: RoundCount,
  more_rounds: RoundCount,
) -> ProofOnly<Bool> {
  proved require park.is_valid(rules)
  claim succeeds and result

  a = grow(park, rules, max_rounds)
  :alternating(period) = a.outcome else return proof_only(true)
  worn = Park { ..park, wear: copy a.wear }
  b = grow(worn, rules, more_rounds)

  lawn = shared_lawn(park, worn, rules)
  next_start = start_of(worn, rules)
  prove next_start == a.wear
  proof lawns.period_lasts(lawn, a.wear, period, b.rounds)
  proof lawns.wear_comes_back_each_period(lawn, a.wear, period, b.rounds)
  proof_only(
    (b.outcome == a.outcome or b.outcome is :unsettled)
      and (b.wear == a.wear) == (b.rounds % period == 0)
  )
}
