// Absences that come again every day or week, without end. Their times are worked out and never
// listed, so they hold however far a plan runs.
part proofs/repeats

import ./minutes { Minutes }

pub table Period | minutes: Minutes {
  day            | 1440
  week           | 10_080
}

// `from` and `to` give its first time.
pub data Repeat { from: Minutes, to: Minutes, period: Period }

// Whether some work misses this absence, every time that it comes.
pub spec fn Repeat.misses(self, start: Minutes, length: Minutes) -> Bool {
  every count: Int { count < 0 or @misses_once(count, start, length) }
}

// Whether it misses the time that comes `count` days or weeks after the first.
spec fn Repeat.misses_once(self, count: Int, start: Minutes, length: Minutes) -> Bool {
  (from, to) = (@from + @period.minutes * count, @to + @period.minutes * count)
  start >= to or (start < from and start + length <= from)
}

pub spec fn misses_all(repeats: [Repeat], start: Minutes, length: Minutes) -> Bool {
  every repeat in repeats { repeat.misses(start, length) }
}

// Whether the work would meet an absence, if it started from `now` until just before `later`.
spec fn are_in_the_way(repeats: [Repeat], now: Minutes, later: Minutes, length: Minutes) -> Bool {
  every start: Minutes {
    if now <= start < later { not misses_all(repeats, start, length) }
  }
}

// Whether this absence has the operator away at that moment.
pub spec fn Repeat.covers(self, moment: Minutes) -> Bool {
  thousandths = match @period {
    :day => 24 * 60 * 1000
    :week => 7 * 24 * 60 * 1000
  }

  moment >= @from and (moment.units - @from.units) % thousandths < @to.units - @from.units
}

// When the operator is back, if this absence is in the way of the work.
pub fn Repeat.blocks_until(self, start: Minutes, length: Minutes) -> Minutes? {
  claim if result is some(back) {
    back > start and every sooner: Minutes {
      if start <= sooner < back { not @misses(sooner, length) }
    }
  } else {
    @misses(start, length)
  }

  times_ended = if start < @to { 0 } else { (start - @to).units / @period.minutes.units + 1 }
  shift = @period.minutes * times_ended
  if start < @from + shift and start + length <= @from + shift { return none }
  prove every sooner: Minutes {
    if start <= sooner < @to + shift { not @misses_once(times_ended, sooner, length) }
  }

  @to + shift
}

// In this order, `next_gap` gets through about a day's absences in each pass.
pub fn by_time_of_day(repeats: [Repeat]) -> List<Repeat> {
  repeats.sorted_by(repeat => repeat.from % Period.day.minutes)
}

// The first moment, from `now` on, when this much work misses all the repeats, if one ever comes.
pub fn next_gap(repeats: [Repeat], now: Minutes, length: Minutes) -> Minutes? {
  claim terminates
  claim result is not none or not repeats.is_empty()
  claim if result is some(gap) { gap >= now and misses_all(repeats, gap, length) }
  claim every sooner: Minutes {
    if now <= sooner and (result is not some(gap) or sooner < gap) {
      not misses_all(repeats, sooner, length)
    }
  }

  var start = now

  // What's in the way at one moment is in the way a week later, so one week settles it for good.
  while start - now < Period.week.minutes {
    // No gap has been passed over.
    invariant start >= now and are_in_the_way(repeats, now, start, length)
    invariant start == now or not repeats.is_empty()
    decreases now.units + Period.week.minutes.units - start.units

    tried = start
    for at, repeat in repeats {
      invariant start >= tried and are_in_the_way(repeats, now, start, length)

      // A pass that doesn't move the start has found a gap.
      invariant if start == tried { misses_all(repeats[..at], start, length) } else { at > 0 }

      if repeat.blocks_until(start, length) is some(back) { start = back }
    }

    if start == tried { return start }
  }

  prove every later: Minutes {
    if later >= now { not misses_all(repeats, later, length) }
  } by {
    one_week_settles_it(repeats, now, start, later, length)
  }

  none
}
