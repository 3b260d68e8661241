import random
import ./samples { whole }

fn operator(away: [(Minutes, Minutes)]) -> Operator {
  Operator(away.map(((from, to)) => Absence { from, to }))
}

test "work may end as the operator leaves, and start as they return" {
  lunch = operator([(240, 270)])
  expect lunch.next_chance(230, 10) == 230
  expect lunch.next_chance(230.001, 10) == 270
  expect lunch.next_chance(270, 10) == 270
}

test "even an instant swap waits once the operator has left" {
  expect operator([(240, 270)]).next_chance(240, 0) == 270
}

test "absences may overlap and be out of order, and a gap that's too short is skipped" {
  busy = operator([(105, 200), (20, 30), (10, 100)])
  expect busy.next_chance(25, 5) == 100
  expect busy.next_chance(25, 6) == 200
}

fn daily(from: Minutes, to: Minutes) -> Repeat { Repeat { from, to, period: :day } }

fn weekly(from: Minutes, to: Minutes) -> Repeat { Repeat { from, to, period: :week } }

test "each repeat has the edges of the first time, however far off it is" {
  lunch = Operator([], [daily(240, 270)])
  day = whole(1440 * each(0, 1, 7, 1_000_000_000))
  expect lunch.next_chance(day + 230, 10) == day + 230
  expect lunch.next_chance(day + 230.001, 10) == day + 270
  expect lunch.next_chance(day + 240, 0) == day + 270
  expect lunch.next_chance(day + 269.999, 0) == day + 270
  expect lunch.next_chance(day + 270, 1410) == day + 270
}

test "a repeat doesn't reach back before its first time" {
  later = Operator([], [daily(3000, 3100)])
  expect later.next_chance(130, 2870) == 130
  expect later.next_chance(130, 2870.001) is none
}

test "the only gap that's long enough may be almost a week away, or further after a holiday" {
  shifts = [weekly(10, 10_080)]
  expect Operator([], shifts).next_chance(0.001, 10) == 10_080
  expect Operator([Absence { from: 5, to: 30_241 }], shifts).next_chance(0, 10) == 40_320
}

test "repeats that together fill the day leave no time even for an instant swap" {
  never_there = Operator([], [daily(100, 800), daily(800, 1540)])
  expect never_there.next_chance(99.999, 0) == 99.999
  expect never_there.next_chance(100, 0) is none
}

// Whole hours, so that many times are equal, or a thousandth more.
fn about_hours(edit rng: random.Rng, low: Int, high: Int) -> Minutes {
  whole(60 * rng.between(low, high)) + if rng.chance(0.2) { 0.001 } else { 0 }
}

test "repeats give the same chances as listing each of their times" {
  var rng = random.new(u32(each(0..2000))), once = List<Absence>(), repeating = List<Repeat>()
  for _ in 0..rng.below(9) {
    from = about_hours(edit rng, 0, 400)
    match rng.below(3) {
      0 => once.push(Absence { from, to: from + about_hours(edit rng, 1, 200) })
      1 => repeating.push(daily(from, from + about_hours(edit rng, 1, 23)))
      else => repeating.push(weekly(from, from + about_hours(edit rng, 1, 167)))
    }
  }

  var listed = copy once
  for repeat in repeating {
    for day in 0..70 by if repeat.period is :day { 1 } else { 7 } {
      shift = whole(1440 * day)
      listed.push(Absence { from: repeat.from + shift, to: repeat.to + shift })
    }
  }

  // All weeks from the fifth on are alike, so a chance after the eighth is only the list's end.
  (now, length) = (about_hours(edit rng, 0, 600), about_hours(edit rng, 0, 5))
  expected = Operator(listed).next_chance(now, length) else panic("the list ends")
  expect Operator(once, repeating).next_chance(now, length)
    == if expected < whole(8 * 10_080) { expected } else { none }
}

test "a long stop finds the one gap that holds it, among years of breaks" {
  var breaks = List.filled_by(2000, day => {
    Absence { from: whole(1440 * day + 240), to: whole(1440 * day + 270) }
  })

  breaks[1500].from += 0.001
  busy = Operator(breaks, [daily(480, 1440)])
  expect busy.next_chance(1, 240) == 1440
  expect busy.next_chance(1, 240.001) == whole(1440 * 1500)
  expect busy.next_chance(1, 240.002) == whole(1440 * 2000)
  expect busy.next_chance(1, 480.001) is none
}
