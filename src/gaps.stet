// An index of the gaps between the absences that come just once. A search weighs millions of stops,
// and years of breaks may lie between a long one and the first gap that holds it.
import ./minutes { Minutes }
import ./operator { Absence }
import ./repeats { Repeat, misses_all, next_gap }

// The time after an absence, until the next one in the list begins. There may be none.
pub data Gap {
  opens: Minutes,     // When that absence and all the earlier ones have ended.
  too_long: Minutes,  // This much work fits neither here, nor in any gap before `next_longer`.
  next_longer: Size,  // The last gap never closes, and names itself.
}

// Whether work of `too_long` or more meets an absence, if it starts from `from` until before `to`.
spec fn is_shut(
  one_offs: [Absence],
  repeats: [Repeat],
  from: Minutes,
  to: Minutes,
  too_long: Minutes,
) -> Bool {
  every start: Minutes {
    every length: Minutes {
      if from <= start < to and length >= too_long {
        not misses_all(repeats, start, length)
          or any absence in one_offs { not absence.misses(start, length) }
      }
    }
  }
}

spec fn opens_in_time(gaps: [Gap], one_offs: [Absence], at: Int) -> Bool {
  0 <= at < min(gaps.size, one_offs.size)
    and (every earlier in 0..at + 1 { one_offs[earlier].to <= gaps[at].opens })
    and (gaps[at].opens == one_offs[at].to or (at > 0 and gaps[at].opens == gaps[at - 1].opens))
    and (at == 0 or gaps[at - 1].opens <= gaps[at].opens)
}

spec fn skips_no_chance(gaps: [Gap], one_offs: [Absence], repeats: [Repeat], at: Int) -> Bool {
  gap = gaps.get(at) else return false
  longer = gaps.get(gap.next_longer) else return false
  at < gap.next_longer
    and gap.opens <= longer.opens
    and is_shut(one_offs, repeats, gap.opens, longer.opens, gap.too_long)
}

pub spec fn is_index(gaps: [Gap], one_offs: [Absence], repeats: [Repeat]) -> Bool {
  gaps.size == one_offs.size
    and (every at in 0..gaps.size { opens_in_time(gaps, one_offs, at) })
    and every at in 0..gaps.size - 1 { skips_no_chance(gaps, one_offs, repeats, at) }
}

// The gap after each absence. They're in order of `from`.
pub fn index(one_offs: [Absence], repeats: [Repeat]) -> List<Gap> {
  claim is_index(result, one_offs, repeats)

  var gaps = List<Gap>()
  for at, absence in one_offs {
    invariant gaps.size == at and every done in 0..at { opens_in_time(gaps, one_offs, done) }

    opens = max(absence.to, gaps.last()?.opens else absence.to)
    gaps.push(Gap { opens, too_long: 0, next_longer: at })
  }

  for at in reverse 0..gaps.size - 1 {
    invariant every done in at..gaps.size - 1 { skips_no_chance(gaps, one_offs, repeats, done) }

    opens = gaps[at].opens
    too_long = least_too_long(repeats, opens, one_offs[at + 1].from)
    var next: Size = at + 1
    while next < gaps.size - 1 and gaps[next].too_long <= too_long {
      invariant at < next < gaps.size and opens <= gaps[next].opens
      invariant is_shut(one_offs, repeats, opens, gaps[next].opens, too_long)

      next = gaps[next].next_longer
    }

    gaps[at] = Gap { opens, too_long, next_longer: next }
  }

  gaps
}

// The least work that can't be done from `opens` to `closes` without meeting a repeat.
fn least_too_long(repeats: [Repeat], opens: Minutes, closes: Minutes) -> Minutes {
  claim never_fits(repeats, opens, closes, result)

  near = repeats.filter(repeat => repeat.blocks_until(opens, closes - opens) is not none)
  var low: Minutes = 0, high = closes - opens + 0.001
  while low < high {
    invariant never_fits(repeats, opens, closes, high)

    length = Minutes.units((low + high).units / 2)
    if next_gap(near, opens, length) is some(start) and start + length <= closes {
      low = length + 0.001
    } else {
      high = length
    }
  }

  high
}

spec fn never_fits(repeats: [Repeat], opens: Minutes, closes: Minutes, too_long: Minutes) -> Bool {
  every start: Minutes {
    every length: Minutes {
      if opens <= start and length >= too_long and start + length <= closes {
        not misses_all(repeats, start, length)
      }
    }
  }
}
