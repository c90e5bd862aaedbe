// Walks round after round, until the wear repeats.
import splitmix
import ./grid { Cell, Grid }
import ./ground { max_safe_cells }
import ./legs { Leg }
import ./routes { Routes }
import ./rules { Wear }
import ./search { cost_overflows }
import ./site { Site }
import ./terrain { Terrain }
import ./traffic { traffic_overflows }

part proofs/lawn

// Everything that stays the same from one round to the next. It has only the legs that are walked.
pub data Lawn { terrain: Terrain, legs: List<Leg> }

// `wear` is what the round left behind.
pub data Round { routes: Routes, traffic: Grid<Int>, wear: Grid<Wear> }

pub type RoundCount = Int where it >= 1

pub type Outcome =
  | settled           // The last round changed no wear, so every later one would be the same.
  | alternating(Int)  // The same wear, and so the same routes, come back after this many rounds.
  | unsettled         // The rounds ran out first.

// `before` is the wear that the last round began with.
pub data Run { before: Grid<Wear>, last: Round, rounds: RoundCount, outcome: Outcome }

// All that `grow` makes its result from. `routes` are those of the site's legs, in the last round.
pub data Ending { outcome: Outcome, rounds: RoundCount, routes: Routes, site: Site }

// Runs, and gathers what the last round left.
pub fn Lawn.finish(take self, take start: Grid<Wear>, max_rounds: RoundCount) -> Ending {
  proved require @fits(start)
  claim result.site.is_sound() and result.routes.have_left(result.site)
  claim result.site.legs == old @legs and result.site.is_paved == (old @terrain).paved_cells()
  claim result.site.max_wear == old @terrain.max_wear and (old self).fits(result.site.wear)
  claim (old self).wear_after(old start, result.rounds) == result.site.wear
  claim if (old self).wear_after(old start, 1) == old start { result.rounds == 1 }

  // The last round began with the wear that the others left.
  claim (old self).wear_after(old start, result.rounds - 1) is some(before)
    and (old self).fits(before)
    and result.site.ground == (old @terrain).ground(before)
    and (old @terrain).wears_to(before, result.site.traffic, result.site.wear)
    and (result.outcome is :settled) == (result.site.wear == before)
    and (old self).round_from(before) is some(round)
    and identical(result.routes, round.routes)
    and result.site.traffic == round.traffic

  Run { before, last, rounds, outcome } = @run(start, max_rounds)
  Round { routes, traffic, wear } = take last
  site = Site {
    ground: @terrain.ground(before),
    is_paved: @terrain.paved_cells(),
    wear,
    max_wear: @terrain.max_wear,
    traffic,
    flows: routes.flows(@legs),
    legs: @legs,
  }

  Ending { outcome, rounds, routes, site }
}

pub fn Lawn.walk(self, wear: Grid<Wear>) -> Round {
  proved require @fits(wear)
  claim @fits(result.wear) and @is_round(wear, result)
  claim never panics except [cost_overflows, traffic_overflows]

  ground = @terrain.ground(wear)
  routes = Routes.find(ground, @legs)
  traffic = routes.traffic(ground, @legs)
  next = @terrain.next_wear(wear, traffic)
  Round { routes, traffic, wear: next }
}

// Routes can stay the same for many rounds and then change, once some other path is worn enough. So
// they only count as settled when the wear has stopped changing too.
pub fn Lawn.run(self, take start: Grid<Wear>, max_rounds: RoundCount) -> Run {
  proved require @fits(start)
  claim @fits(result.before) and @fits(result.last.wear) and @is_round(result.before, result.last)
  claim terminates
  claim never panics except [cost_overflows, traffic_overflows]
  claim before cost_overflows() { @terrain.is_blocked.values.size > max_safe_cells }
  claim result.rounds <= max_rounds
  claim if result.rounds == 1 { result.before == old start }
  claim (result.outcome is :settled) == (result.last.wear == result.before)
  claim if result.outcome is :unsettled { result.rounds == max_rounds }

  // Each round starts from the wear that the one before it left.
  claim @wear_after(old start, result.rounds - 1) == result.before
  claim @wear_after(old start, result.rounds) == result.last.wear
  claim @round_from(result.before) is some(round) and identical(round, result.last)

  // It doesn't carry on once a round has changed nothing.
  claim every n in 1..result.rounds { @wear_after(old start, n) != @wear_after(old start, n - 1) }

  claim if result.outcome is :alternating(period) {
    period >= 2 and @has_period(result.last.wear, period)
  }

  // Keeping each round's whole grid would take too much memory, so a fingerprint suggests a period,
  // and walking it confirms it.
  var last_seen = Map.of_pairs([(fingerprint(start), 0)])
  var wear = start, rounds = 1
  loop {
    invariant @fits(wear) and @wear_after(old start, rounds - 1) == wear
    invariant every n in 1..rounds { @wear_after(old start, n) != @wear_after(old start, n - 1) }
    invariant every _, earlier in last_seen { earlier >= 0 }
    decreases max_rounds - rounds

    last = @walk(wear)
    if last.wear == wear { return Run { before: wear, last, rounds, outcome: :settled } }
    print = fingerprint(last.wear)
    if last_seen.get(print) is some(earlier)
        and @period_of(last.wear, rounds - earlier) is some(period) {
      return Run { before: wear, last, rounds, outcome: :alternating(period) }
    }

    last_seen[print] = rounds
    if rounds == max_rounds {
      return Run { before: wear, last, rounds, outcome: :unsettled }
    }

    wear = take last.wear
    rounds += 1
  }
}

// After how many rounds this wear first comes back, if that's at least 2 and at most `limit`.
fn Lawn.period_of(self, start: Grid<Wear>, limit: Int) -> Int? {
  proved require @fits(start)
  claim if result is some(period) { 2 <= period <= limit and @has_period(start, period) }
  claim if result is none {
    every period in 2..=limit { not @has_period(start, period) }
  }

  var wear = copy start
  for done in 0..limit {
    invariant @fits(wear) and @wear_after(start, done) == wear
    invariant every n in 1..=done { @wear_after(start, n) != start }

    wear = @walk(wear).wear
    if wear == start {
      prove @wear_after(start, done + 1) == start
      return if done > 0 { done + 1 } else { none }
    }
  }

  none
}

fn fingerprint(wear: Grid<Wear>) -> u64 {
  var hash = u64(0)
  for level in wear.values { hash = splitmix.mix(hash ^ u64(level)) +% 1 }
  hash
}

pub spec fn Lawn.fits(self, wear: Grid<Wear>) -> Bool { @terrain.fits(wear) }

// The wear that's left after this many rounds. It's none only if one of them doesn't return.
pub spec fn Lawn.wear_after(self, start: Grid<Wear>, rounds: Int) -> Grid<Wear>? {
  if rounds <= 0 { return start }
  wear = try @wear_after(start, rounds - 1)
  if not @fits(wear) { return none }
  (try @round_from(wear)).wear
}

// This lets a claim call `walk` any number of times. To a proof, it's none if that doesn't return.
pub fn Lawn.round_from(self, wear: Grid<Wear>) -> Round? {
  proved require @fits(wear)

  @walk(wear)
}

// The wear comes back after just this many rounds, and no sooner.
pub spec fn Lawn.has_period(self, wear: Grid<Wear>, period: Int) -> Bool {
  period >= 1
    and @wear_after(wear, period) == wear
    and every n in 1..period { @wear_after(wear, n) != wear }
}

// Every leg took a cheapest route over the ground as it was before, and each cell's wear then
// changed by the number of walkers who crossed it.
pub spec fn Lawn.is_round(self, before: Grid<Wear>, round: Round) -> Bool {
  require @fits(before)

  round.routes.are_best(@terrain.ground(before))
    and round.routes.are_for(@legs)
    and @terrain.wears_to(before, round.traffic, round.wear)
    and (every walkers in round.traffic.values { walkers >= 0 })
    and every cell: Cell {
      if before.has(cell) {
        round.traffic.at(cell) == round.routes.walkers_at(@legs, cell)
      }
    }
}
