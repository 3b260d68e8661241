// Absences that come again every day or week, without end. Their times are worked out and never
// listed, so they hold however far a plan runs.
import ./minutes { Minutes }

pub table Period | minutes: Minutes {
  day            | 1440
  week           | 10_080
}

// `from` and `to` give its first time.
pub data Repeat { from: Minutes, to: Minutes, period: Period }

// Whether some work misses this absence, every time that it comes.
pub spec fn Repeat.spares(self, start: Minutes, length: Minutes) -> Bool {
  every count: Int {
    (from, to) = (@from + @period.minutes * count, @to + @period.minutes * count)
    count < 0 or start >= to or (start < from and start + length <= from)
  }
}

// When the operator is back, if this absence is in the way of the work.
fn Repeat.blocks_until(self, start: Minutes, length: Minutes) -> Minutes? {
  times_ended = if start < @to { 0 } else { (start - @to).units / @period.minutes.units + 1 }
  shift = @period.minutes * times_ended
  if start < @from + shift and start + length <= @from + shift { return none }
  @to + shift
}

// In this order, `next_gap` gets through about a day's absences in each pass.
pub fn by_time_of_day(repeats: [Repeat]) -> List<Repeat> {
  repeats.sorted_by(repeat => repeat.from % Period.day.minutes)
}

// The first moment, from `now` on, when this much work misses all the repeats, if there ever is
// one.
pub fn next_gap(repeats: [Repeat], now: Minutes, length: Minutes) -> Minutes? {
  var start = now

  // What's in the way at one moment is in the way a week later, so one week settles it for good.
  while start - now < Period.week.minutes {
    tried = start
    for repeat in repeats {
      if repeat.blocks_until(start, length) is some(back) { start = back }
    }

    if start == tried { return start }
  }

  none
}
