// Why wear that has come back once keeps coming back.
part of lawn

proof fn rounds_add_up(lawn: Lawn, start: Grid<Wear>, first: Int, more: Int) {
  require first >= 0, more >= 0
  claim lawn.wear_after(start, first + more)
    == if lawn.wear_after(start, first) is some(wear) { lawn.wear_after(wear, more) } else { none }
  decreases more

  if more > 0 { rounds_add_up(lawn, start, first, more - 1) }
}

proof fn next_wear_has_the_period(lawn: Lawn, wear: Grid<Wear>, period: Int) {
  require lawn.has_period(wear, period)
  claim lawn.wear_after(wear, 1) is some(next) and lawn.has_period(next, period)

  rounds_add_up(lawn, wear, 1, period - 1)
  if lawn.wear_after(wear, 1) is some(next) {
    // If `next` came back sooner, then so would `wear`, which follows it.
    prove every n in 1..period { lawn.wear_after(next, n) != next } by {
      rounds_add_up(lawn, next, n, period - 1)
      rounds_add_up(lawn, next, period - 1, n)
    }
  }
}

pub proof fn period_lasts(lawn: Lawn, wear: Grid<Wear>, period: Int, rounds: Int) {
  require lawn.has_period(wear, period), rounds >= 0
  claim lawn.wear_after(wear, rounds) is some(later) and lawn.has_period(later, period)
  decreases rounds

  if rounds > 0 {
    period_lasts(lawn, wear, period, rounds - 1)
    if lawn.wear_after(wear, rounds - 1) is some(earlier) {
      next_wear_has_the_period(lawn, earlier, period)
    }
  }
}

pub proof fn wear_comes_back_each_period(lawn: Lawn, wear: Grid<Wear>, period: Int, rounds: Int) {
  require lawn.has_period(wear, period), rounds >= 0
  claim (lawn.wear_after(wear, rounds) == wear) == (rounds % period == 0)
  decreases rounds

  if rounds >= period {
    wear_comes_back_each_period(lawn, wear, period, rounds - period)
    rounds_add_up(lawn, wear, period, rounds - period)
  }
}
