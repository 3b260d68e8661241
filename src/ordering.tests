import ./operator { Operator }
import ./repeats { Repeat }
import ./samples { lettered }
import ./shop { Shop }

fn chosen_order(shop: Shop, tries: Size) -> List<Size> {
  best_order(Drafter(shop, shop.ring.capacity()), tries)
}

fn best_score(shop: Shop, tries: Size) -> Score {
  Drafter(shop, shop.ring.capacity()).best_draft(chosen_order(shop, tries)).score()
}

test "a shuffled chain of jobs is put back together, so each tool is loaded once" {
  shop = lettered(2, ["fg", "bc", "jk", "de", "hi", "ab", "kl", "ef", "ij", "cd", "gh"])
  expect best_score(shop, 0).swaps == 22  // No two neighbors share a tool.
  expect best_score(shop, 30_000).swaps == 12
}

test "a small batch is tried in every order" {
  expect can_try_all(5, 120) and not can_try_all(5, 119) and not can_try_all(1000, 1 << 50)
  expect best_score(lettered(2, ["bc", "de", "ab", "ef", "cd"]), 120).swaps == 6
}

test "of orders with equal swaps, the one that runs its long job during an absence wins" {
  shop = lettered(4, ["a", "bcde"], away: [(5, 44)])
  expect chosen_order(shop, 2) == [1, 0]
}

test "the listed order is kept if no other is better" {
  shop = lettered(2, ["a", "b", "ab", "a"])
  expect chosen_order(shop, each(5, 100)) == [0, 1, 2, 3]
}

test "a shake changes the order, and loses no job" (seed: u32, extra: u8) {
  var rng = random.new(seed)
  jobs: List<Size> = List.filled_by(2 + Int(extra), job => job)
  order = shaken(jobs, edit rng)
  expect order != jobs and order.sorted() == jobs
}

test "a few tries put a rush job and its earlier operation first, and still group the others" {
  var shop = lettered(1, ["a", "b", "a", "b", "a", "c", "d"])
  shop.jobs[5].after = [6]
  shop.jobs[5].due = 22
  expect (best_score(shop, 3).late, best_score(shop, 3).swaps) == (0, 4)
}

test "a few tries put off an urgent job until its material has come" {
  var shop = lettered(1, ["a", "a", "a", "a"])
  for edit job in shop.jobs { job.due = 41 }
  shop.jobs[0].ready = 20
  shop.jobs[0].due = 31
  shop.jobs[3].due = none
  expect best_score(shop, 3).late == 0
}

test "the search saves swaps when every job is in a chain" {
  // Each part's operations need four of the tools a to e, in that order.
  tools = "bcdeacdeabdeabceabcd"
  var shop = lettered(1, List.filled_by(tools.size, at => tools[at..at + 1]))
  for at, edit job in shop.jobs {
    if at % 4 > 0 { job.after = [at - 1] }
  }

  expect best_score(shop, 0).swaps == 20 and best_score(shop, 1).swaps > 5
  expect best_score(shop, 30_000).swaps == 5
}

// The operator has time for two swaps a day.
fn with_short_visits(shop: Shop) -> Shop {
  Shop { ..shop, operator: Operator([], [Repeat { from: 2, to: 1440, period: :day }]) }
}

test "an order that has to spread swaps wins if it saves a night" {
  shop = with_short_visits(lettered(4, ["a", "abc", "abcd"]))
  expect (best_score(shop, 0).finish, best_score(shop, 6).finish) == (2_921_000, 1_522_000)
}

test "an order that has to spread swaps wins if it's less late, however the jobs are listed" {
  var shop = with_short_visits(lettered(4, ["a", "abc", "abcd"]))
  shop.jobs[2].due = 1500
  expect best_score(shop, 0).late > 0 and best_score(shop, 6).late == 0
  expect chosen_order(shop, 6) == [2, 0, 1]
  shop.jobs.reverse()
  expect chosen_order(shop, 6) == [0, 1, 2]
}

test "a large batch is still improved when its only plans leave a worn cutter unused" {
  // The operator has time for two swaps, and then leaves for good.
  var file = samples.worn(2, [[1]], List.filled(12, [5]))
  file.tools[0].cutters[0].pocket = 1
  var shop = file.shop()
  shop.operator = Operator(
    [],
    [Repeat { from: 2, to: 1000, period: :day }, Repeat { from: 1000, to: 1442, period: :day }],
  )

  // The shortest job should run first, and the longest last.
  shop.jobs[0].needs[0].minutes = 9
  shop.jobs[11].needs[0].minutes = 1
  for edit job in shop.jobs { job.due = 0 }
  order = chosen_order(shop, 2000)
  expect (order[0], order[11], best_score(shop, 2000).jobs_left) == (11, 0, 0)
}
