// The rules that a whole plan keeps. They're stated on the shop and the plan alone, and say nothing
// of how the plan was made.
part proofs/rules

import ./machine { are_the_changes }
import ./minutes { Minutes }
import ./plan { Plan, Run, Stretch }
import ./ring { Cutter }
import ./shop { Shop }

pub spec fn keeps_every_rule(shop: Shop, plan: Plan) -> Bool {
  runs_each_job_once(shop, all_runs(plan.stretches))
    and starts_no_job_early(shop, all_runs(plan.stretches))
    and has_the_shops_cutters(shop, plan.cutters)
    and (every stretch in plan.stretches { is_sound(shop, plan.cutters, stretch) })
    and is_unbroken(shop, plan.stretches)
    and ends_with_a_job(plan.stretches)
    and lives_follow(shop, plan.cutters, all_runs(plan.stretches))
    and overworks_no_cutter(shop, plan.cutters, all_runs(plan.stretches))
}

pub spec fn all_runs(stretches: [Stretch]) -> [Run] { stretches.flat_map(stretch => stretch.runs) }

pub spec fn runs_each_job_once(shop: Shop, runs: [Run]) -> Bool {
  runs.size == shop.jobs.size
    and every job in 0..shop.jobs.size { runs.count(run => run.job == job) == 1 }
}

pub spec fn starts_no_job_early(shop: Shop, runs: [Run]) -> Bool {
  every at, run in runs { may_start(shop, runs[..at], run) }
}

// Whether, as the run starts, its job is ready and all its `after` jobs have ended.
pub spec fn may_start(shop: Shop, earlier: [Run], run: Run) -> Bool {
  job = shop.jobs.get(run.job) else return false
  run.start >= job.ready and every awaited in job.after {
    any other in earlier { other.job == awaited and other.end <= run.start }
  }
}

// The cutters on hand come first, and each duplicate is as wide as its tool.
pub spec fn has_the_shops_cutters(shop: Shop, cutters: [Cutter]) -> Bool {
  shop.cutters.is_prefix_of(cutters) and every id in shop.cutters.size..cutters.size {
    shop.tools.get(cutters[id].tool) is some(tool) and cutters[id].is_wide == tool.is_wide
  }
}

// Whether the operator is there for the whole stop, and leaves the ring safe and with all that the
// stretch's jobs need.
pub spec fn is_sound(shop: Shop, cutters: [Cutter], stretch: Stretch) -> Bool {
  shop.ring.is_safe(stretch.contents, cutters)
    and (every run in stretch.runs { does_the_job(shop, cutters, stretch.contents, run) })
    and if stretch.stop is some(stop) {
      shop.operator.is_present(stop.start, stop.end - stop.start)
    } else {
      true
    }
}

// Whether cutters in the ring do exactly the job's minutes for each tool, and nothing else.
pub spec fn does_the_job(shop: Shop, cutters: [Cutter], contents: [Size?], run: Run) -> Bool {
  job = shop.jobs.get(run.job) else return false
  (every wear in run.wear {
    wear.minutes > 0
      and wear.pocket < contents.size
      and contents[wear.pocket] == wear.cutter
      and wear.cutter < cutters.size
      and any need in job.needs { need.tool == cutters[wear.cutter].tool }
  })
    and every need in job.needs {
      need.minutes == run.wear.sum(wear => if cutters[wear.cutter].tool == need.tool {
        wear.minutes
      } else {
        0
      })
    }
}

// Whether each stretch takes up the ring and the clock where the one before it left them. Only a
// stop or a wait for material comes between two.
pub spec fn is_unbroken(shop: Shop, stretches: [Stretch]) -> Bool {
  (every stretch in stretches { runs_back_to_back(shop, stretch) })
    and (if stretches.first() is some(first) {
      follows(shop, shop.contents, 0, first)
    } else {
      true
    })
    and every at in 1..stretches.size {
      earlier = stretches[at - 1]
      end_of(earlier) is some(end)
        and follows(shop, earlier.contents, end, stretches[at])
        and (stretches[at].stop is not none or stretches[at].runs[0].start > end)
    }
}

// Whether the ring changes from `before` by the stop's swaps and no others. The stop starts at
// the operator's first chance from `clock` on, and has the time for them all. The first job then
// starts as soon as it's ready. Only repeating absences can put another stop in between.
pub spec fn follows(shop: Shop, before: [Size?], clock: Minutes, stretch: Stretch) -> Bool {
  stop =
    stretch.stop else return stretch.contents == before and starts_promptly(shop, clock, stretch)
  not stop.swaps.is_empty()
    and are_the_changes(stop.swaps, before, stretch.contents)
    and stop.start >= clock
    and shop.operator.has_no_chance(clock, stop.start, stop.end - stop.start)
    and stop.end - stop.start == shop.swap_minutes * stop.swaps.size
    and if stretch.runs.is_empty() {
      not shop.operator.repeats.is_empty()
    } else {
      starts_promptly(shop, stop.end, stretch)
    }
}

pub spec fn starts_promptly(shop: Shop, clock: Minutes, stretch: Stretch) -> Bool {
  stretch.runs.first() is some(first)
    and shop.jobs.get(first.job) is some(job)
    and first.start == max(clock, job.ready)
}

pub spec fn end_of(stretch: Stretch) -> Minutes? { stretch.runs.last()?.end else stretch.stop?.end }

pub spec fn ends_with_a_job(stretches: [Stretch]) -> Bool {
  stretches.last() is not some(last) or not last.runs.is_empty()
}

pub spec fn runs_back_to_back(shop: Shop, stretch: Stretch) -> Bool {
  (every run in stretch.runs { takes_its_time(shop, run) })
    and every at in 1..stretch.runs.size { stretch.runs[at].start == stretch.runs[at - 1].end }
}

pub spec fn takes_its_time(shop: Shop, run: Run) -> Bool {
  shop.jobs.get(run.job) is some(job) and run.end - run.start == job.needs.sum(need => need.minutes)
}

// A cutter's life in thousandths, at minute 0. A duplicate is new.
pub spec fn first_life(shop: Shop, cutters: [Cutter], id: Int) -> Int {
  if shop.life.get(id) is some(life) { return life.units }
  cutter = cutters.get(id) else return 0
  shop.tools.get(cutter.tool)?.life.units else 0
}

// How long a cutter cuts in one job, in thousandths.
pub spec fn cut_in(run: Run, id: Int) -> Int {
  run.wear.sum(wear => if wear.cutter == id { wear.minutes.units } else { 0 })
}

// What a cutter should have left after these jobs, in thousandths.
pub spec fn life_after(shop: Shop, cutters: [Cutter], runs: [Run], id: Int) -> Int {
  first_life(shop, cutters, id) - runs.sum(run => cut_in(run, id))
}

// Whether each life that's recorded is the cutter's first, less all that it has cut so far.
pub spec fn lives_follow(shop: Shop, cutters: [Cutter], runs: [Run]) -> Bool {
  every at, run in runs {
    every wear in run.wear {
      wear.life_left >= 0
        and wear.life_left.units == life_after(shop, cutters, runs[..at + 1], wear.cutter)
    }
  }
}

// Whatever lives are recorded, no cutter is given more work than it had life.
pub spec fn overworks_no_cutter(shop: Shop, cutters: [Cutter], runs: [Run]) -> Bool {
  every id in 0..cutters.size {
    runs.sum(run => cut_in(run, id)) <= first_life(shop, cutters, id)
  }
}

// No stop overlaps any job, so each stretch really needs nobody from its start to its end.
pub proof fn no_stop_interrupts_a_job(shop: Shop, plan: Plan, stopped: Size, running: Size) {
  require keeps_every_rule(shop, plan)
  require stopped < plan.stretches.size, running < plan.stretches.size
  claim if plan.stretches[stopped].stop is some(stop) {
    every run in plan.stretches[running].runs {
      if stopped <= running { stop.end <= run.start } else { run.end <= stop.start }
    }
  }

  stretches = plan.stretches
  prove every stretch in stretches { goes_forward(stretch) } by {
    stretch_goes_forward(shop, plan.cutters, stretch)
  }

  // Whichever stretch comes first has ended before the other one's stop begins.
  if stopped != running {
    stretches_go_forward(shop, stretches, min(stopped, running), max(stopped, running))
  }
}
