// Carries a proposed loading out on the model of the machine, and records what happens.
import ./loading { Loading, Step }
import ./machine { Machine, Stop, Swap }
import ./minutes { Minutes }
import ./precedence
import ./ring { Contents, Cutter }
import ./rules
import ./shop { Shop }
import ./spreading { NoTimeToSwap }

pub data Wear { cutter: Size, pocket: Size, minutes: Minutes, life_left: Minutes }

pub data Run { job: Size, start: Minutes, end: Minutes, wear: List<Wear> }

// Jobs that run back to back with no swap. Each stretch but the first comes after a stop, a wait
// for material, or both. If a job's swaps are spread over several stops, only the last has runs.
pub data Stretch { stop: Stop?, contents: Contents, runs: List<Run> }

// `cutters` has the ones on hand, and then the duplicates.
pub data Plan { cutters: List<Cutter>, stretches: List<Stretch> }

pub data Late { job: Size, minutes: Minutes }

pub data NotEachJobOnce {}
pub data OutOfOrder {}

// Fails if the time for swaps runs out, or if the loading breaks a rule, which is a bug in the
// planner.
pub fn carry_out(shop: Shop, loading: Loading) -> Plan {
  claim if succeeds { rules.keeps_every_rule(shop, result) }
  claim if fails NoTimeToSwap(stuck) {
    shop.operator.never_has_time(stuck.since, shop.swap_minutes)
  }

  order = loading.steps.map(step => step.job)
  if order.sorted() != shop.listed_order() { fail NotEachJobOnce {} }
  if not precedence.allows(shop.jobs, order) { fail OutOfOrder {} }

  // The machine is only told the duplicates' tools, and works out the cutters for itself.
  duplicates = loading.inventory.duplicates().map(cutter => cutter.tool)
  var machine = Machine(shop, duplicates), stretches = List<Stretch>()
  for at, step in loading.steps {
    invariant machine.ring == shop.ring and rules.has_the_shops_cutters(shop, machine.cutters)
    invariant every stretch in stretches { rules.is_sound(shop, machine.cutters, stretch) }
    invariant rules.is_unbroken(shop, stretches)
    invariant rules.starts_no_job_early(shop, rules.all_runs(stretches))
    invariant every done in rules.all_runs(stretches) { done.end <= machine.clock }
    invariant rules.lives_follow(shop, machine.cutters, rules.all_runs(stretches))
    invariant every id in 0..machine.cutters.size {
      machine.life[id].units
        == rules.life_after(shop, machine.cutters, rules.all_runs(stretches), id)
    }

    invariant leads_to(shop, stretches, machine) and rules.ends_with_a_job(stretches)
    invariant rules.all_runs(stretches).map(run => run.job)
      == loading.steps[..at].map(each => each.job)

    spread_swaps(edit machine, edit stretches, shop, step)
    contents = swapped(machine.contents, step.swaps)
    stop = machine.reload(contents, shop.operator, shop.swap_minutes)
    has_waited = machine.wait_for_material(shop.jobs[step.job])
    if stop is not none or has_waited or stretches.is_empty() {
      stretches.push(Stretch { stop, contents, runs: [] })
    }

    run = run_job(edit machine, shop, step)

    // These lemmas save the prover a long search.
    spec earlier = rules.all_runs(stretches)
    spec so_far = earlier + [run]
    proof rules.one_more_run(shop, machine.cutters, earlier, run)
    proof rules.one_more_start(shop, order[..at], earlier, run)
    proof rules.run_goes_forward(shop, machine.cutters, machine.contents, run)
    stretches[stretches.size - 1].runs.push(run)
    prove rules.all_runs(stretches) == so_far  // The new run comes last of all.
  }

  // The runs are in the order of the steps, which was checked above.
  prove rules.all_runs(stretches).map(run => run.job) == loading.steps.map(step => step.job)
  proof rules.each_job_once(shop, rules.all_runs(stretches), shop.listed_order())
  Plan { cutters: machine.cutters, stretches }
}

// Whether the machine's ring and clock are where these stretches leave them.
spec fn leads_to(shop: Shop, stretches: [Stretch], machine: Machine) -> Bool {
  last = stretches.last() else return machine.contents == shop.contents and machine.clock == 0
  last.contents == machine.contents and rules.end_of(last) == machine.clock
}

fn swapped(take contents: Contents, swaps: [Swap]) -> Contents {
  for swap in swaps { contents[swap.pocket] = swap.put_in }
  contents
}

// If no gap will ever hold the step's swaps, makes all but the last of the stops that they take.
fn spread_swaps(edit machine: Machine, edit stretches: List<Stretch>, shop: Shop, step: Step) {
  proved require machine.ring == shop.ring and leads_to(shop, stretches, machine)
  proved require rules.is_unbroken(shop, stretches)
  proved require every stretch in stretches { rules.is_sound(shop, machine.cutters, stretch) }
  claim machine.ring == shop.ring
    and machine.cutters == old machine.cutters
    and machine.life == old machine.life
  claim if succeeds {
    leads_to(shop, stretches, machine) and rules.is_unbroken(shop, stretches)
  }

  claim if succeeds {
    every stretch in stretches { rules.is_sound(shop, machine.cutters, stretch) }
  }

  claim if succeeds {
    machine.clock >= old machine.clock
      and rules.all_runs(stretches) == rules.all_runs(old stretches)
  }

  claim if fails NoTimeToSwap(stuck) {
    shop.operator.never_has_time(stuck.since, shop.swap_minutes)
  }

  proposed = spreading.stops_for(shop, step.job, step.swaps, machine.clock)
  for at in 0..proposed.size - 1 {
    contents = swapped(machine.contents, proposed[at].swaps)
    stop = machine.reload(contents, shop.operator, shop.swap_minutes) else continue
    stretches.push(Stretch { stop, contents, runs: [] })
  }
}

fn run_job(edit machine: Machine, shop: Shop, step: Step) -> Run {
  claim machine.ring == old machine.ring
    and machine.cutters == old machine.cutters
    and machine.contents == old machine.contents
  claim if succeeds {
    result.job == step.job and rules.does_the_job(shop, machine.cutters, machine.contents, result)
  }

  claim if succeeds {
    result.start == old machine.clock
      and result.end == machine.clock
      and rules.takes_its_time(shop, result)
  }

  claim if succeeds {
    (every wear in result.wear { wear.life_left == machine.life[wear.cutter] })
      and every id in 0..machine.life.size {
        machine.life[id].units == (old machine.life)[id].units - rules.cut_in(result, id)
      }
  }

  start = machine.clock
  machine.run(shop.jobs[step.job], step.cuts)
  wear = step.cuts.map(cut => {
    pocket = machine.contents.find(cut.cutter) else panic("only a loaded cutter can cut")
    Wear { cutter: cut.cutter, pocket, minutes: cut.minutes, life_left: machine.life[cut.cutter] }
  })

  Run { job: step.job, start, end: machine.clock, wear }
}

pub fn Stretch.minutes(self) -> Minutes {
  // It's the time from the first job's start to the last one's end.
  claim if not @runs.is_empty()
      and every at in 1..@runs.size { @runs[at].start == @runs[at - 1].end } {
    result == @runs[@runs.size - 1].end - @runs[0].start
  }

  @runs.sum(run => run.end - run.start)
}

pub fn Plan.swap_count(self) -> Int { @stretches.sum(stretch => stretch.stop?.swaps.size else 0) }

pub fn Plan.stop_count(self) -> Int { @stretches.count(stretch => stretch.stop is not none) }

pub fn Plan.finish(self) -> Minutes { @stretches.last()?.runs.last()?.end else 0 }

// In running order.
pub fn Plan.late_jobs(self, shop: Shop) -> List<Late> {
  // They're exactly the jobs that end after their due time, each with the difference.
  spec overdue = rules.all_runs(@stretches).filter(run => {
    shop.jobs.get(run.job) is some(job) and job.due is some(due) and run.end > due
  })

  claim result.size == overdue.size and every at, run in overdue {
    result[at].job == run.job
      and shop.jobs[run.job].due is some(due)
      and result[at].minutes == run.end - due
  }

  @stretches
    .flat_map(stretch => stretch.runs)
    .filter(run => shop.jobs[run.job].minutes_late(run.end) > 0)
    .map(run => Late { job: run.job, minutes: shop.jobs[run.job].minutes_late(run.end) })
}

pub fn Plan.longest_stretch(self) -> read Stretch? {
  claim (result is none) == @stretches.is_empty()
  claim if result is some(longest) {
    @stretches.has(longest) and every other in @stretches { other.minutes() <= longest.minutes() }
  }

  // Of any that tie, it's the first.
  claim if result is some(longest) {
    any at, stretch in @stretches {
      stretch == longest
        and every earlier in @stretches[..at] { earlier.minutes() < longest.minutes() }
    }
  }

  @stretches.max_by(stretch => stretch.minutes().units)
}
