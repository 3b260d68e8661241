// The lemmas that the proofs about repeating absences use.
part of repeats

proof fn is_in_the_way_again(repeat: Repeat, start: Minutes, later: Minutes, length: Minutes) {
  require later >= start, (later.units - start.units) % Period.week.minutes.units == 0
  require repeat.misses(later, length)
  claim repeat.misses(start, length)

  ended = times_ended(repeat, start)
  prove repeat.misses_once(
    ended + (later.units - start.units) / repeat.period.minutes.units,
    later,
    length,
  )
}

spec fn times_ended(repeat: Repeat, now: Minutes) -> Int {
  if now < repeat.to {
    0
  } else {
    (now.units - repeat.to.units) / repeat.period.minutes.units + 1
  }
}

// If some work has no chance for a whole week, it has none later either.
proof fn one_week_settles_it(
  repeats: [Repeat],
  now: Minutes,
  end: Minutes,
  later: Minutes,
  length: Minutes,
) {
  require end - now >= Period.week.minutes, are_in_the_way(repeats, now, end, length), later >= now
  claim not misses_all(repeats, later, length)

  start = Minutes.units(now.units + (later.units - now.units) % Period.week.minutes.units)
  prove not misses_all(repeats, start, length)
  prove every repeat in repeats {
    if repeat.misses(later, length) { repeat.misses(start, length) }
  } by {
    is_in_the_way_again(repeat, start, later, length)
  }
}

proof fn covers_no_moment(repeat: Repeat, start: Minutes, length: Minutes) {
  require repeat.misses(start, length)
  claim every moment: Minutes {
    if moment == start or start < moment < start + length { not repeat.covers(moment) }
  } by {
    prove moment < repeat.from
      or repeat.misses_once(
        (moment.units - repeat.from.units) / repeat.period.minutes.units,
        start,
        length,
      )
  }
}

pub proof fn none_covers_a_moment(repeats: [Repeat], start: Minutes, length: Minutes) {
  require misses_all(repeats, start, length)
  claim every repeat in repeats {
    every moment: Minutes {
      if moment == start or start < moment < start + length { not repeat.covers(moment) }
    }
  } by {
    covers_no_moment(repeat, start, length)
  }
}
