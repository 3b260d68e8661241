import random
import ./audit { Rank, audit }
import ./minutes { Minutes, show }
import ./report
import ./samples { AwayFile, Grain, ShopFile, worn }

fn printed_plan(file: ShopFile, tries: Size) -> Text {
  shop = file.shop()
  report.describe(shop, make_plan(shop, tries))
}

// Only the jobs that can't fit are refused, and the printed plan for the rest keeps every rule.
fn check_shop(take file: ShopFile) {
  misfits = file.jobs.filter(job => not file.can_fit(job)).map(job => job.name)
  var refused = List<Text>()
  _ = make_plan(file.shop(), 0) catch JobsDontFit(e) {
    refused = e.misfits.map(misfit => file.jobs[misfit.job].name)
  }

  expect refused == misfits

  file.jobs.retain(job => not misfits.has(job.name))
  check_plans(file)
}

// The plan only departs from the starting order to do better, and only takes more swaps to be less
// late. Even after one try, it's no more late than with the jobs listed by due time.
fn check_plans(file: ShopFile) {
  if file.jobs.is_empty() { return }
  (chosen, starting) = (printed_plan(file, 30), printed_plan(file, 0))
  (chosen_rank, starting_rank) = (audit(file, chosen), audit(file, starting))
  expect (chosen_rank.late, chosen_rank.swaps) <= (starting_rank.late, starting_rank.swaps)
  expect chosen_rank < starting_rank or chosen == starting

  names = file.in_starting_order().jobs.map(job => job.name)
  expect starting.lines()[1] == "Order: {names.join(", ")}"

  by_due = ShopFile { ..file, jobs: file.jobs.sorted_by(job => (job.due is none, job.due else 0)) }
  most_late = audit(by_due, printed_plan(by_due, 0)).late
  expect chosen_rank.late <= most_late and audit(file, printed_plan(file, 1)).late <= most_late
}

test "an operator who follows the printed plan breaks no rule" (seed: u32, grain: Grain) {
  check_shop(samples.random_shop(seed, grain, most_jobs: 12))
  check_shop(samples.scrappy_shop(seed, grain))
}

test "the printed plan breaks no rule, for a fixed set of shops" {
  check_shop(samples.random_shop(u32(each(0..500)), each(Grain.all), most_jobs: 12))
}

test "the printed plan breaks no rule when worn cutters crowd the ring" {
  check_shop(samples.scrappy_shop(u32(each(0..500)), each(Grain.all)))
}

test "the printed plan breaks no rule when jobs can't run at just any time" (
  seed: u32,
  grain: Grain,
) {
  check_plans(samples.fitting_shop(seed, grain, most_jobs: 12).constrained(seed, grain))
}

// The ring grows from too small for all the cutters, through just enough, to plenty.
test "the printed plan breaks no rule as the ring gains pockets" {
  seed = u32(each(0..300))
  var file =
    each(samples.fitting_shop(seed, :whole, most_jobs: 6), samples.scrappy_shop(seed, :whole))
  for _ in 0..12 {
    file.ring.pockets += 1
    file.jobs = file.jobs.filter(job => file.can_fit(job))
    if not file.jobs.is_empty() { _ = audit(file, printed_plan(file, seed % 2)) }
  }
}

fn shop_on_shifts(seed: u32, grain: Grain, most_jobs: Int) -> ShopFile {
  file = samples.fitting_shop(seed, grain, most_jobs)
  (if seed % 2 == 0 { file } else { file.constrained(seed, grain) }).on_shifts(seed, grain)
}

// Whether a stop is followed by another, with no job in between.
fn spreads_swaps(printed: Str) -> Bool {
  events = printed.lines().filter(line => line.starts_with("Stop ") or line.starts_with("Job "))
  events.map(line => line[..1]).join("").contains("SS")
}

test "the printed plan breaks no rule when absences repeat" (seed: u32) {
  check_plans(shop_on_shifts(seed, :nudged, most_jobs: 12))
}

test "the printed plan breaks no rule when absences repeat, for a fixed set of shops" {
  check_plans(shop_on_shifts(u32(each(0..500)), each(Grain.whole, :nudged), most_jobs: 12))
}

test "repeats give the plan that listing them would, unless that one outlasts the list" {
  file = shop_on_shifts(u32(each(0..500)), each(Grain.whole, :nudged), most_jobs: 12)
  if file.jobs.is_empty() { return }
  listed = ShopFile { ..file, operator_away: file.absences_until(500_000) }
  if make_plan(listed.shop(), 0).finish() < 500_000 {
    (repeating, once) = (printed_plan(file, 0), printed_plan(listed, 0))
    if repeating == once { return }

    // Worn cutters may be used or not, and the way that has to spread swaps may be the better one.
    expect stock.starting_stocks(file.shop()).size > 1 and spreads_swaps(repeating)
    expect audit(file, repeating) <= audit(file, once)
  } else {
    expect spreads_swaps(printed_plan(file, 0))
  }
}

fn ShopFile.leave_for_good(edit self, from: Minutes) {
  for start in [from, from + 720] {
    @operator_away.push(AwayFile { from: start, to: start + 720, period: "day" })
  }
}

test "an operator who leaves for good is refused just if the plan would wait for their return" {
  seed = each(0..500)
  var file = samples.fitting_shop(u32(seed), :whole, most_jobs: 12).constrained(u32(seed), :whole)
  if file.jobs.is_empty() { return }
  from = samples.whole(seed % 100)
  var listed = copy file
  listed.operator_away.push(AwayFile { from, to: 500_000 })
  file.leave_for_good(from)

  // Due times can make a plan wait that needn't.
  var undated = copy listed
  for edit job in undated.jobs { job.due = none }
  if make_plan(undated.shop(), 0).finish() < 500_000 {
    expect audit(file, printed_plan(file, 30)) <= audit(file, printed_plan(file, 0))
  } else {
    expect make_plan(file.shop(), 0) fails NoTimeToSwap { .. }
  }
}

test "without wide tools, the summary is the same whichever pockets the cutters start in" {
  seed = u32(each(0..300))
  var file = each(shop_on_shifts(seed, :whole, most_jobs: 12), samples.scrappy_shop(seed, :whole))
  for edit tool in file.tools { tool.wide = false }

  var moved = copy file, pockets = file.ring.in_service(), rng = random.new(seed)
  rng.shuffle(edit pockets)
  for edit tool in moved.tools {
    for edit cutter in tool.cutters {
      if cutter.pocket is not none { cutter.pocket = pockets.pop() }
    }
  }

  for tries in [0, 2, 30] {
    expect printed_plan(moved, tries).cut_text("\n\n").0
      == printed_plan(file, tries).cut_text("\n\n").0
  }
}

test "life that saves no duplicate never makes the plan worse, or gets the shop refused" {
  (seed, grain) = (u32(each(0..400)), each(Grain.whole, :nudged))
  var file = each(shop_on_shifts(seed, grain, most_jobs: 6), samples.scrappy_shop(seed, grain))
  if file.jobs.is_empty() { return }
  if seed % 3 == 0 { file.leave_for_good(samples.whole(seed)) }

  var spent = copy file
  for edit tool in spent.tools {
    if not file.duplicates_suffice(tool) { continue }
    for edit cutter in tool.cutters { cutter.remaining = 0 }
  }

  without = printed_plan(spent, 0) catch NoTimeToSwap(_) { return }
  expect audit(file, printed_plan(file, 0)) <= audit(spent, without)
}

// The best rank that listing the jobs in any order gives, if the first `settled` stay in place.
fn best_rank(file: ShopFile, settled: Size) -> Rank {
  if settled == file.jobs.size { return audit(file, printed_plan(file, 0)) }
  ranks = List.filled_by(file.jobs.size - settled, offset => {
    var other = copy file
    other.jobs.swap(settled, settled + offset)
    best_rank(other, settled + 1)
  })

  ranks.min() else panic("a job is left")
}

test "no order of a small batch ranks above the chosen one" {
  file = samples.fitting_shop(u32(each(0..150)), each(Grain.whole, :nudged), most_jobs: 4)
  if file.jobs.is_empty() { return }
  expect audit(file, printed_plan(file, 24)) == best_rank(file, 0)
}

test "no allowed order ranks above the chosen one when jobs can't run at just any time" {
  (seed, grain) = (u32(each(0..150)), each(Grain.whole, :nudged))
  file = samples.fitting_shop(seed, grain, most_jobs: 4).constrained(seed, grain)
  if file.jobs.is_empty() { return }
  expect audit(file, printed_plan(file, 24)) == best_rank(file, 0)
}

test "no order ranks above the chosen one when absences repeat, even if either spreads swaps" {
  file = shop_on_shifts(u32(each(0..300)), :whole, most_jobs: 4)
  if file.jobs.is_empty() { return }
  expect audit(file, printed_plan(file, 24)) == best_rank(file, 0)
}

// Swaps, finish, duplicates, stops and longest stretch, for the listed order and the chosen one.
fn listed_and_chosen(file: ShopFile) -> List<Text> {
  [0, 24].map(tries => {
    rank = audit(file, printed_plan(file, tries))
    longest = -rank.minus_longest_stretch
    "{rank.swaps} {show(rank.finish)} {rank.duplicates} {rank.stops} {show(longest)}"
  })
}

test "one swap fewer outranks an earlier finish" {
  file = worn(1, [[5, 20]], [[15], [20], [15]], away: [(20, 55)])
  expect listed_and_chosen(file) == ["3 71 1 3 20", "2 76 1 2 30"]
}

test "an earlier finish outranks one duplicate fewer" {
  file = worn(1, [[15]], [[20], [15]], away: [(20, 55)])
  expect listed_and_chosen(file) == ["2 71 1 2 20", "2 37 2 2 20"]
}

test "one duplicate fewer outranks one stop fewer" {
  file = worn(2, [[5], [15]], [[0, 20], [20, 0], [15, 25]])
  expect listed_and_chosen(file) == ["4 84 4 2 40", "4 84 3 3 40"]
}

test "one stop fewer outranks a longer stretch" {
  file = worn(2, [[30], [30], [30], [30]], [[1, 1], [0, 0, 10], [10], [0, 0, 1, 1]])
  expect listed_and_chosen(file) == ["4 28 0 3 20", "4 28 0 2 12"]
}

test "a longer stretch wins between plans that tie on all else" {
  file = worn(1, [[5]], [[5], [15], [20]])
  expect listed_and_chosen(file) == ["2 42 2 2 20", "2 42 2 2 25"]
}

// The duplicates of the audited plan for the listed order.
fn duplicates(file: ShopFile) -> Text {
  printed = printed_plan(file, 0)
  _ = audit(file, printed)
  printed.lines()[2].trim_prefix("Duplicates to prepare: ")
}

test "a duplicate is added for the thousandth that a tool lacks, whichever job that falls in" {
  shelf: List<List<Minutes>> = [[8, 7], [20, 5]]
  expect duplicates(worn(4, shelf, [[5, 10], [5, 5], [5, 10]])) == "none"
  expect duplicates(worn(4, shelf, [[5, 10], [5, 5], [5, 10.001]])) == "t1 #3"
  expect duplicates(worn(4, shelf, [[30, 10], [15, 5], [0, 10]])) == "t0 #3"
  expect duplicates(worn(4, shelf, [[30, 10], [15, 5], [0.001, 10]])) == "t0 #3, t0 #4"
}

test "no duplicate is added while another tool's fresher cutter would make the room" {
  var file = worn(3, [[8, 7], [6, 6, 20]], [[15, 12]])
  file.tools[1].cutters[0].pocket = 1
  file.tools[1].cutters[1].pocket = 2
  expect duplicates(file) == "none"
}

test "a duplicate that's needed anyway makes the room, before a worn cutter from the shelf" {
  var file = worn(2, [[6, 6, 20], [30]], [[12, 1], [30]])
  file.tools[0].cutters[0].pocket = 1
  file.tools[0].cutters[1].pocket = 2
  expect duplicates(file) == "t0 #4"
  expect printed_plan(file, 0)
    .split_text("\n\n")
    .any(block => { block.starts_with("Job job0") and block.contains("t0 #4") })
}

test "to make room, a wide tool gets a duplicate before a narrow one" {
  var file = worn(5, [[8, 7], [8, 7]], [[15, 15]])
  file.tools[1].wide = true
  expect duplicates(file) == "t1 #3"
}

test "no duplicate is added if another tool's duplicate makes the room by itself" {
  expect duplicates(worn(3, [[8, 7], [5, 5, 5]], [[15, 15]])) == "t1 #4"
  expect duplicates(worn(3, [[5, 5, 5], [8, 7]], [[15, 15]])) == "t0 #4"
}
