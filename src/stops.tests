import random
import ./inventory { Inventory }
import ./machine
import ./plan { Plan }
import ./samples { Grain, lettered, loaded, whole, worn }

fn gathered(shop: Shop) -> Plan {
  plan.carry_out(shop, schedule(shop, loaded(shop)).gather(loaded(shop)))
}

fn job_counts(shop: Shop) -> List<Int> {
  gathered(shop).stretches.map(stretch => stretch.runs.size)
}

test "one stop loads for as many jobs as the ring can hold" {
  expect job_counts(lettered(3, ["a", "b", "c"])) == [3]
  expect job_counts(lettered(3, ["a", "b", "c", "d", "e", "f"])) == [3, 3]
  expect job_counts(lettered(4, ["W", "a", "X", "b"])) == [2, 2]
}

test "the operator loads for the night before leaving" {
  jobs = ["a", "b", "c", "d", "e"]
  shop = lettered(3, jobs, away: [(28, 1000)])
  expect job_counts(shop) == [2, 3]
  expect gathered(shop).finish() == 55
}

test "two wide cutters go in before the night, even if a later job needs the whole ring" {
  expect job_counts(lettered(6, ["W", "X", "abcdef"], away: [(5, 900)])) == [2, 1]
}

test "a worn cutter is loaded ahead for a later job, and waits for that job" {
  plan = gathered(worn(2, [[30, 8]], [[10], [25]], away: [(5, 900)]).shop())
  expect plan.finish() == 37
  expect plan.stretches[0].runs.map(run => run.wear.map(wear => wear.cutter)) == [[0], [1, 0]]
}

test "a dead cutter is replaced before the night, and not the one that's about to cut" {
  var file = worn(2, [[0], [30]], [[0, 20], [10]], away: [(10, 1000)])
  file.tools[0].cutters[0].pocket = 1
  file.tools[1].cutters[0].pocket = 2
  expect gathered(file.shop()).finish() == 31
}

// When the first job starts, and the last one ends. The first one's cutter is in the ring already.
fn start_and_finish(away: [(Minutes, Minutes)]) -> (Minutes, Minutes) {
  var file = worn(2, [[30], [30]], [[10], [0, 25]], away)
  file.tools[0].cutters[0].pocket = 1
  plan = gathered(file.shop())
  (plan.stretches[0].runs[0].start, plan.finish())
}

test "a first job that lacks nothing starts without the operator, unless waiting is better" {
  expect start_and_finish([(0, 50)]) == (0, 76)
  expect start_and_finish([(0, 5), (8, 900)]) == (6, 41)
}

test "of stops that finish together, the fewest win, and then those with the longest stretch" {
  // Each job has a tool of its own, and the ring holds two.
  new: List<List<Minutes>> = [[30], [30], [30], [30]]
  expect job_counts(worn(2, new, [[10], [0, 5], [0, 0, 1]]).shop()) == [2, 1]
  expect job_counts(worn(2, new, [[1], [0, 5], [0, 0, 10]]).shop()) == [1, 2]
  expect job_counts(worn(2, new, [[1], [0, 10], [0, 0, 10], [0, 0, 0, 1]]).shop()) == [2, 2]
}

test "a stop is placed for the stretch that ends up longest, not the one that's longest so far" {
  expect job_counts(lettered(2, ["ab", "a", "c", "ac"])) == [1, 3]
}

test "no extra stop is made to gain time that's then lost in waiting" {
  plan = gathered(lettered(2, ["a", "b", "c", "cd", "b"], away: [(15, 25), (45, 95)]))
  expect (plan.finish(), plan.stop_count()) == (106, 3)
}

test "a job's swaps stay together, even if some of them could be done before the night" {
  plan = gathered(lettered(3, ["a", "bcd"], away: [(5, 20), (21, 1000)]))
  expect plan.stretches.map(stretch => stretch.stop?.swaps.size else 0) == [1, 3]
  expect plan.finish() == 1033
}

// The plan for each way of bringing swaps forward that the machine accepts.
fn rival_plans(shop: Shop) -> List<Plan> {
  var plans = List<Plan>()
  for skipped in 0..(1 << shop.jobs.size) by 2 {
    var other = loaded(shop)
    for at in reverse 1..shop.jobs.size {
      if (skipped >> at) % 2 == 0 { continue }
      swaps = replace(edit other.steps[at].swaps, [])
      other.steps[at - 1].swaps.append(swaps)
    }

    rival = plan.carry_out(shop, other) catch machine.Fault(_) { continue }
    plans.push(rival)
  }

  plans
}

fn is_spread(plan: Plan) -> Bool { plan.stretches.any(stretch => stretch.runs.is_empty()) }

fn lateness(shop: Shop, plan: Plan) -> Int { plan.late_jobs(shop).sum(late => late.minutes.units) }

fn plan_rank(shop: Shop, plan: Plan) -> (Int, Int, Int, Int) {
  longest = plan.longest_stretch()?.minutes().units else 0
  (lateness(shop, plan), plan.finish().units, plan.stop_count(), -longest)
}

// The search ranks orders by the schedule's figures, so they have to be the printed plan's.
fn check_stops(shop: Shop, rivals: [Plan]) {
  best = gathered(shop)
  expect best.swap_count() == loaded(shop).swap_count() + schedule(shop, loaded(shop)).added_swaps()
  expect is_spread(best) or best.swap_count() == loaded(shop).swap_count()
  expect schedule(shop, loaded(shop)).timing() == Timing {
    late: lateness(shop, best),
    finish: best.finish(),
    stops: best.stop_count(),
    longest_stretch: best.longest_stretch()?.minutes() else 0,
  }

  for rival in rivals { expect plan_rank(shop, rival) >= plan_rank(shop, best) }
}

type Letter = a | b | c | d | e
type Jobs = List<(Letter, Letter)> where it.size <= 7

test "no other choice of stops ranks higher" (pairs: Jobs, away: List<(u8, u8)>) {
  words = pairs.map(((first, second)) => "{first.name}{second.name}")
  absences = away.map(((from, length)) => {
    (whole(Int(from) / 2), whole(Int(from) / 2 + 1 + Int(length) / 8))
  })

  shop = lettered(3, words.map(word => word[..]), absences)
  check_stops(shop, rival_plans(shop))
}

test "no other stops rank higher with wide cutters, wear and fractions of a minute" {
  shop = samples.fitting_shop(u32(each(0..300)), each(Grain.all), most_jobs: 7).shop()

  // Two swaps in one pocket can merge into one, but that's no longer a choice of stops.
  swaps = loaded(shop).swap_count()
  check_stops(shop, rival_plans(shop).filter(rival => rival.swap_count() == swaps))
}

test "no other stops rank higher when a cutter leaves for one job, and returns to another pocket" {
  var file = worn(5, [[30], [30], [30]], [[10], [0, 10, 10], [10]])
  file.tools[0].cutters[0].pocket = 1
  file.tools[1].cutters[0].pocket = 3
  file.tools[2].wide = true
  expect job_counts(file.shop()) == [3]
  check_stops(file.shop(), rival_plans(file.shop()))
}

test "no other stops rank higher when jobs are tied to the clock" {
  (seed, grain) = (u32(each(0..300)), each(Grain.all))
  file = samples.fitting_shop(seed, grain, most_jobs: 7).constrained(seed, grain)
  shop = file.in_starting_order().shop()
  swaps = loaded(shop).swap_count()
  check_stops(shop, rival_plans(shop).filter(rival => rival.swap_count() == swaps))
}

test "no other stops rank higher when absences repeat, and swaps are only spread if they must be" {
  (seed, grain) = (u32(each(0..300)), each(Grain.whole, :nudged))
  file = samples.fitting_shop(seed, grain, most_jobs: 7).constrained(seed, grain)
  shop = file.on_shifts(seed, grain).in_starting_order().shop()
  swaps = loaded(shop).swap_count()
  rivals = rival_plans(shop).filter(rival => rival.swap_count() == swaps and not is_spread(rival))
  expect is_spread(gathered(shop)) == rivals.is_empty()
  check_stops(shop, rivals)
}

test "a swap that spreading adds is counted" {
  // To make room for the third cutter, the wide one has to trade pockets with the narrow one.
  var file = worn(6, [[30], [30], [30]], [[10, 10, 10]])
  file.ring.out_of_service = [2, 5, 6]
  file.tools[0].cutters[0].pocket = 1
  file.tools[1].cutters[0].pocket = 3
  file.tools[1].wide = true
  file.operator_away = [samples.AwayFile { from: 1, to: 1440, period: "day" }]
  expect (loaded(file.shop()).swap_count(), gathered(file.shop()).swap_count()) == (3, 4)
  check_stops(file.shop(), [])
}

// Each job has a tool of its own and the ring holds them all, so a stop could come anywhere. Its
// times are close to when it would run, so that every stop matters.
fn roomy_shop(seed: u32, job_count: Size) -> Shop {
  var rng = random.new(seed), away = List<(Minutes, Minutes)>()
  for _ in 0..rng.below(4) {
    from = rng.below(11 * job_count)
    away.push((whole(from), whole(from + rng.between(1, 15))))
  }

  var shop = lettered(job_count, List.filled_by(job_count, at => "abcdefghijkl"[at..at + 1]), away)
  for at, edit job in shop.jobs {
    if rng.chance(0.4) { job.ready = whole(11 * at + rng.below(20)) }
    if rng.chance(0.4) { job.due = whole(11 * at + rng.below(40)) }
  }

  shop
}

test "no other stops rank higher when a stop could come before any job" {
  shop = roomy_shop(u32(each(0..500)), 8)
  check_stops(shop, rival_plans(shop))
}

test "swaps are done while the machine would wait for material anyway" {
  var shop = lettered(3, ["a", "b", "c"])
  shop.jobs[0].ready = 50
  plan = gathered(shop)
  expect (plan.stretches[0].stop?.end, plan.stop_count(), plan.finish()) == (3, 1, 80)
}

test "a job is made a little late, to save a later one from waiting all night" {
  var shop = lettered(2, ["a", "b"], away: [(5, 900)])
  shop.jobs[0].due = 11
  expect job_counts(shop) == [1, 1]
  shop.jobs[1].due = 100
  expect job_counts(shop) == [2]
}

test "the way that's most late so far is kept among many, since it alone beats the night" {
  // Each swap that's added to the first stop makes the first job a minute more late. It takes all
  // ten for the last job, which needs the whole ring, to be loaded in the operator's short visit.
  jobs = List.filled_by(10, at => "abcdefghij"[at..at + 1]) + ["klmnopqrst"]
  var shop = lettered(10, jobs, away: [(10, 110), (120, 9000)])
  shop.jobs[0].due = 11
  shop.jobs[10].due = 220
  expect job_counts(shop) == [10, 1]
  expect lateness(shop, gathered(shop)) == 9000
}

test "the minutes late may add up to more than 64 bits hold" {
  var shop = lettered(1, ["a"])
  shop.jobs[0].needs[0].minutes = 10_000_000
  shop.jobs[0].due = 0
  steps = List.filled(50_000, loading.Step { job: 0, swaps: [], cuts: [] })
  expect schedule(shop, Loading { steps, inventory: Inventory(shop) }).timing().late
    == i128(10_000_000_000) * (50_000 * 50_001 / 2)
}

test "if the last job's material comes after all else is done, no stop is made just to gain time" {
  var rng = random.new(u32(each(0..100)))
  starts = List.filled_by(100, _ => rng.below(25))
  jobs = starts.map(at => "abcdefghijklmnopqrstuvwxyz"[at..at + 2])
  away = List.filled_by(20, at => (whole(120 * at + rng.below(60)), whole(120 * at + 65)))
  var shop = lettered(12, jobs, away)
  shop.jobs[99].ready = 9000
  expect gathered(shop).stop_count() == gathered(lettered(12, jobs)).stop_count()
}
