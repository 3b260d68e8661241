fn operator(away: [(Minutes, Minutes)]) -> Operator {
  Operator(away.map(((from, to)) => Absence { from, to }))
}

test "work may end as the operator leaves, and start as they return" {
  lunch = operator([(240, 270)])
  expect lunch.next_chance(230, 10) == 230
  expect lunch.next_chance(230.001, 10) == 270
  expect lunch.next_chance(270, 10) == 270
}

test "even an instant swap waits once the operator has left" {
  expect operator([(240, 270)]).next_chance(240, 0) == 270
}

test "absences may overlap and be out of order, and a gap that's too short is skipped" {
  busy = operator([(105, 200), (20, 30), (10, 100)])
  expect busy.next_chance(25, 5) == 100
  expect busy.next_chance(25, 6) == 200
}
