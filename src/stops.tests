import ./machine
import ./plan { Plan }
import ./samples { lettered, whole }

fn loaded(shop: Shop) -> Loading {
  loading.load(shop, shop.ring.capacity(), shop.listed_order())
}

fn gathered(shop: Shop) -> Plan {
  plan.carry_out(shop, schedule(shop, loaded(shop)).gather(loaded(shop)))
}

fn job_counts(shop: Shop) -> List<Int> {
  gathered(shop).stretches.map(stretch => stretch.runs.size)
}

test "one stop loads for as many jobs as the ring can hold" {
  expect job_counts(lettered(3, ["a", "b", "c"])) == [3]
  expect job_counts(lettered(3, ["a", "b", "c", "d", "e", "f"])) == [3, 3]
  expect job_counts(lettered(4, ["W", "a", "X", "b"])) == [2, 2]
}

test "the operator loads for the night before leaving" {
  jobs = ["a", "b", "c", "d", "e"]
  shop = lettered(3, jobs, away: [(28, 1000)])
  expect job_counts(shop) == [2, 3]
  expect gathered(shop).finish() == 55
}

type Letter = a | b | c | d | e
type Jobs = List<(Letter, Letter)> where it.size <= 7

test "no other choice of stops finishes sooner" (pairs: Jobs, away: List<(u8, u8)>) {
  words = pairs.map(((first, second)) => "{first.name}{second.name}")
  absences = away.map(((from, length)) => {
    (whole(Int(from) / 2), whole(Int(from) / 2 + 1 + Int(length) / 8))
  })

  shop = lettered(3, words.map(word => word[..]), absences)
  best = gathered(shop)
  expect best.swap_count() == loaded(shop).swap_count()
  expect schedule(shop, loaded(shop)).timing() == Timing {
    finish: best.finish(),
    stops: best.stop_count(),
    longest_stretch: best.longest_stretch()?.minutes() else 0,
  }

  for skipped in 0..(1 << pairs.size) {
    var other = loaded(shop)
    for at in reverse 1..pairs.size {
      if (skipped >> at) % 2 == 0 { continue }
      swaps = replace(edit other.steps[at].swaps, [])
      other.steps[at - 1].swaps.append(swaps)
    }

    rival = plan.carry_out(shop, other) catch machine.Fault(_) { continue }
    expect rival.finish() >= best.finish()
    if away.is_empty() { expect rival.stop_count() >= best.stop_count() }
  }
}
