// Carries a proposed loading out on the model of the machine, and records what happens.
import ./loading { Loading, Step }
import ./machine { Machine, Stop }
import ./minutes { Minutes }
import ./ring { Contents, Cutter }
import ./shop { Shop }

pub data Wear { cutter: Size, pocket: Size, minutes: Minutes, life_left: Minutes }

pub data Run { job: Size, start: Minutes, end: Minutes, wear: List<Wear> }

// Jobs that run back to back with no swap. Only the first stretch can be without a stop.
pub data Stretch { stop: Stop?, contents: Contents, runs: List<Run> }

// `cutters` has the ones on hand, and then the duplicates.
pub data Plan { cutters: List<Cutter>, stretches: List<Stretch> }

pub data NotEachJobOnce {}

// Fails if the loading breaks a rule, which is a bug in the planner.
pub fn carry_out(shop: Shop, loading: Loading) -> Plan {
  claim if succeeds {
    every stretch in result.stretches {
      is_sound(shop, result.cutters, stretch.stop, stretch.contents)
    }
  }

  if loading.steps.map(step => step.job).sorted() != shop.listed_order() { fail NotEachJobOnce {} }

  var machine = Machine(shop, loading.duplicates), stretches = List<Stretch>()
  for step in loading.steps {
    var contents = copy machine.contents
    for swap in step.swaps { contents[swap.pocket] = swap.put_in }
    stop = machine.reload(contents, shop.operator, shop.swap_minutes)
    if stop is not none or stretches.is_empty() {
      stretches.push(Stretch { stop, contents, runs: [] })
    }

    stretches[stretches.size - 1].runs.push(run_job(edit machine, shop, step))
  }

  Plan { cutters: machine.cutters, stretches }
}

// Whether the operator is there for the whole stop, and leaves the ring safe.
spec fn is_sound(shop: Shop, cutters: [Cutter], stop: Stop?, contents: [Size?]) -> Bool {
  shop.ring.is_safe(contents, cutters)
    and if stop is some(visit) {
      shop.operator.is_present(visit.start, visit.end - visit.start)
    } else {
      true
    }
}

fn run_job(edit machine: Machine, shop: Shop, step: Step) -> Run {
  start = machine.clock
  machine.run(shop.jobs[step.job], step.cuts)
  wear = step.cuts.map(cut => {
    pocket = machine.contents.find(cut.cutter) else panic("only a loaded cutter can cut")
    Wear { cutter: cut.cutter, pocket, minutes: cut.minutes, life_left: machine.life[cut.cutter] }
  })

  Run { job: step.job, start, end: machine.clock, wear }
}

pub fn Stretch.minutes(self) -> Minutes { @runs.sum(run => run.end - run.start) }

pub fn Plan.swap_count(self) -> Int { @stretches.sum(stretch => stretch.stop?.swaps.size else 0) }

pub fn Plan.stop_count(self) -> Int { @stretches.count(stretch => stretch.stop is not none) }

pub fn Plan.finish(self) -> Minutes { @stretches.last()?.runs.last()?.end else 0 }

pub fn Plan.longest_stretch(self) -> read Stretch? {
  claim (result is none) == @stretches.is_empty()
  claim if result is some(longest) {
    @stretches.has(longest) and every other in @stretches { other.minutes() <= longest.minutes() }
  }

  // Of any that tie, it's the first.
  claim if result is some(longest) {
    any at, stretch in @stretches {
      stretch == longest
        and every earlier in @stretches[..at] { earlier.minutes() < longest.minutes() }
    }
  }

  @stretches.max_by(stretch => stretch.minutes().units)
}
