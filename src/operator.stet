// When the operator is there to swap cutters.
import ./minutes { Minutes }

// The operator has left at `from`, and is back at `to`.
pub data Absence { from: Minutes, to: Minutes }

pub type Operator { pub readonly away: List<Absence> }
  claim every later in 0..@away.size {
    every earlier in 0..later { @away[earlier].from <= @away[later].from }
  }

// The absences may overlap, and come in any order.
pub fn Operator.new(away: [Absence]) -> Operator {
  claim is_permutation(result.away, away)

  Operator { away: away.sorted_by(absence => absence.from) }
}

// Whether the operator is there from the start of some work to its end. Even work that takes no
// time can't be done at the moment of leaving.
pub spec fn Operator.is_present(self, start: Minutes, length: Minutes) -> Bool {
  every absence in @away {
    start >= absence.to or (start < absence.from and start + length <= absence.from)
  }
}

// Whether this much work couldn't start at any moment from `now` until just before `later`.
pub spec fn Operator.has_no_chance(self, now: Minutes, later: Minutes, length: Minutes) -> Bool {
  every sooner: Minutes {
    if now <= sooner < later { not @is_present(sooner, length) }
  }
}

// The first moment, from `now` on, when the operator can do this much work without a break.
pub fn Operator.next_chance(self, now: Minutes, length: Minutes) -> Minutes {
  claim result >= now and @is_present(result, length)
  claim @has_no_chance(now, result, length)

  var start = now
  for absence in @away {
    if start < absence.from and start + length <= absence.from { break }
    start = max(start, absence.to)
  }

  start
}
