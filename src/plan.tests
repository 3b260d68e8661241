import ./operator { Operator }
import ./repeats { Repeat }
import ./samples { lettered, loaded }

test "a stretch lasts until the next swap, which waits for the operator" {
  shop = lettered(2, ["a", "bc", "c", "b", "a"], away: [(5, 50)])
  plan = carry_out(shop, loaded(shop))
  expect plan.stretches.map(stretch => (stretch.stop?.start else -1, stretch.minutes()))
    == [(0, 10), (50, 40), (92, 10)]
  expect plan.longest_stretch()?.runs.map(run => run.job) == [1, 2, 3]
  expect plan.swap_count() == 4 and plan.stop_count() == 3 and plan.finish() == 103
}

test "of two equal stretches, the first is the longest" {
  shop = lettered(1, ["a", "b", "b", "c", "c", "d"])
  expect carry_out(shop, loaded(shop)).longest_stretch()?.runs.map(run => run.job) == [1, 2]
}

test "a loading that skips or repeats a job, or leaves out a swap, is refused" {
  shop = lettered(2, ["a", "b"])
  [first, second] = loaded(shop).steps else panic("there are two jobs")
  inventory = loaded(shop).inventory
  expect carry_out(shop, Loading { steps: [first], inventory }) fails NotEachJobOnce {}
  expect carry_out(shop, Loading { steps: [first, first], inventory }) fails NotEachJobOnce {}
  expect carry_out(shop, Loading {
    steps: [first, Step { ..second, swaps: [] }],
    inventory,
  }) fails machine.Fault.not_loaded
}

test "a loading that runs a job before its earlier operation is refused" {
  var shop = lettered(2, ["a", "b"])
  shop.jobs[0].after = [1]
  expect carry_out(shop, loaded(shop)) fails OutOfOrder {}
}

test "a wait for material ends a stretch, but material that comes just in time doesn't" {
  var shop = lettered(1, ["a", "a", "a"], away: [(5, 900)])
  shop.jobs[1].ready = 11
  shop.jobs[2].ready = 21.001
  plan = carry_out(shop, loaded(shop))
  expect plan.stretches.map(stretch => stretch.runs.map(run => run.start)) == [[1, 11], [21.001]]
  expect plan.stop_count() == 1
}

test "swaps that no gap will ever hold take several stops, and the job runs after the last" {
  var shop = lettered(5, ["abcde"])
  shop.operator = Operator([], [Repeat { from: 2, to: 1440, period: :day }])
  plan = carry_out(shop, loaded(shop))
  expect plan.stretches.map(stretch => (stretch.stop?.start else -1, stretch.runs.size))
    == [(0, 0), (1440, 0), (2880, 1)]
  expect plan.swap_count() == 5 and plan.stop_count() == 3 and plan.finish() == 2931
}
