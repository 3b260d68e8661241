// When the operator is there to swap cutters.
import ./gaps { Gap }
import ./minutes { Minutes }
import ./repeats { Repeat, misses_all, by_time_of_day, next_gap }

// An absence that comes just once. The operator has left at `from`, and is back at `to`.
pub data Absence { from: Minutes, to: Minutes }

// Even work that takes no time can't be done at the moment of leaving.
pub spec fn Absence.misses(self, start: Minutes, length: Minutes) -> Bool {
  start >= @to or (start < @from and start + length <= @from)
}

pub type Operator {
  pub readonly one_offs: List<Absence>,
  pub readonly repeats: List<Repeat>,
  gaps: List<Gap>,
}
  claim gaps.is_index(@gaps, @one_offs, @repeats)
  claim every later in 0..@one_offs.size {
    every earlier in 0..later { @one_offs[earlier].from <= @one_offs[later].from }
  }

// The absences may overlap, and come in any order.
pub fn Operator.new(one_offs: [Absence], repeating: [Repeat] = []) -> Operator {
  claim is_permutation(result.one_offs, one_offs) and is_permutation(result.repeats, repeating)

  (in_order, repeats) = (one_offs.sorted_by(absence => absence.from), by_time_of_day(repeating))
  Operator { gaps: gaps.index(in_order, repeats), one_offs: in_order, repeats }
}

// Whether the operator is there from the start of some work to its end.
pub spec fn Operator.is_present(self, start: Minutes, length: Minutes) -> Bool {
  misses_all(@repeats, start, length)
    and every absence in @one_offs { absence.misses(start, length) }
}

// Whether this much work couldn't start at any moment from `now` until just before `later`.
pub spec fn Operator.has_no_chance(self, now: Minutes, later: Minutes, length: Minutes) -> Bool {
  every sooner: Minutes {
    if now <= sooner < later { not @is_present(sooner, length) }
  }
}

// Whether this much work could never start, from `now` on.
pub spec fn Operator.never_has_time(self, now: Minutes, length: Minutes) -> Bool {
  every later: Minutes {
    if later >= now { not @is_present(later, length) }
  }
}

// The first moment, from `now` on, when the operator can do this much work without a break.
// Repeating absences may leave none.
pub fn Operator.next_chance(self, now: Minutes, length: Minutes) -> Minutes? {
  claim if result is some(chance) {
    chance >= now and @is_present(chance, length) and @has_no_chance(now, chance, length)
  } else {
    not @repeats.is_empty() and @never_has_time(now, length)
  }

  var start = try next_gap(@repeats, now, length)
  var at = @gaps.partition_point(gap => gap.opens <= start)
  while at < @one_offs.size {
    invariant 0 <= at <= @one_offs.size and (at == 0 or @gaps[at - 1].opens <= start)
    invariant start >= now
      and misses_all(@repeats, start, length)
      and @has_no_chance(now, start, length)

    absence = @one_offs[at]
    if start < absence.from and start + length <= absence.from { break }
    if start < absence.to {
      while at < @gaps.size - 1 and length >= @gaps[at].too_long {
        invariant 0 <= at < @gaps.size and start < @gaps[at].opens
        invariant @has_no_chance(now, @gaps[at].opens, length)

        at = @gaps[at].next_longer
      }

      start = try next_gap(@repeats, @gaps[at].opens, length)
    }

    at += 1
  }

  start
}
