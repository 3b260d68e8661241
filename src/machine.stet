// A model of the machine, which refuses to break a rule. The planner only proposes swaps and cuts.
// Every time and life in the report comes from carrying them out here.
import ./minutes { Minutes }
import ./operator { Operator }
import ./repeats
import ./ring { Clash, Contents, Cutter, Ring }
import ./shop { Job, Shop }

// One pocket's change: a cutter is put in, taken out or exchanged for another.
pub data Swap { pocket: Size, take_out: Size?, put_in: Size? }

// One visit by the operator, during which the machine doesn't cut.
pub data Stop { start: Minutes, end: Minutes, swaps: List<Swap> }

pub data Cut { cutter: Size, minutes: Minutes }

pub type Fault = clash(Clash) | not_loaded | worn_out | wrong_minutes | no_time

pub type Machine {
  pub readonly ring: Ring,
  pub readonly cutters: List<Cutter>,
  pub readonly life: List<Minutes>,
  pub readonly contents: Contents,
  pub readonly clock: Minutes,
}
  claim @ring.is_safe(@contents, @cutters)
  claim @life.size == @cutters.size and every left in @life { left >= 0 }

// The machine at minute 0, with a new cutter on the shelf for each tool in `duplicates`.
pub fn Machine.new(shop: Shop, duplicates: [Size]) -> Machine {
  claim if succeeds {
    result.contents == shop.contents
      and result.clock == 0
      and result.life == shop.life + duplicates.map(tool => shop.tools[tool].life)
  }

  cutters = shop.cutters + duplicates.map(tool => shop.new_cutter(tool))
  life = shop.life + duplicates.map(tool => shop.tools[tool].life)
  if life.any(left => left < 0) { fail Fault.worn_out }
  if shop.ring.find_clash(shop.contents, cutters) is some(clash) { fail Fault.clash(clash) }
  Machine { ring: shop.ring, cutters, life, contents: shop.contents, clock: 0 }
}

// Whether the swaps name each pocket that differs, once and in order, and no other.
pub spec fn are_the_changes(swaps: [Swap], before: [Size?], after: [Size?]) -> Bool {
  before.size == after.size
    and (every at in 1..swaps.size { swaps[at - 1].pocket < swaps[at].pocket })
    and (every swap in swaps {
      swap.pocket < before.size
        and swap.take_out != swap.put_in
        and swap.take_out == before[swap.pocket]
        and swap.put_in == after[swap.pocket]
    })
    and every pocket in 0..before.size {
      before[pocket] == after[pocket] or any swap in swaps { swap.pocket == pocket }
    }
}

pub fn swaps_between(before: [Size?], after: [Size?]) -> List<Swap> {
  require before.size == after.size
  claim are_the_changes(result, before, after)

  var swaps = List<Swap>()
  for pocket, take_out in before {
    if take_out != after[pocket] { swaps.push(Swap { pocket, take_out, put_in: after[pocket] }) }
  }

  swaps
}

// Changes what the ring holds, as soon as the operator can. Returns none if nothing changes.
pub fn Machine.reload(
  edit self,
  contents: [Size?],
  operator: Operator,
  swap_minutes: Minutes,
) -> Stop? {
  claim fails
    == (not @ring.is_safe(contents, @cutters)
      or (contents != old @contents
        and operator.never_has_time(
          old @clock,
          swap_minutes * swaps_between(old @contents, contents).size,
        )))
  claim @life == old @life and @cutters == old @cutters
  claim if succeeds {
    @contents == contents and (result is none) == (contents == old @contents)
  }

  claim if succeeds and result is none { @clock == old @clock }
  claim if succeeds and result is some(stop) {
    are_the_changes(stop.swaps, old @contents, @contents)
      and stop.start >= old @clock
      and @clock == stop.end
      and stop.end - stop.start == swap_minutes * stop.swaps.size
      and operator.is_present(stop.start, stop.end - stop.start)
      and operator.has_no_chance(old @clock, stop.start, stop.end - stop.start)
  }

  // No moment of a stop falls in an absence.
  claim if succeeds and result is some(stop) {
    every moment: Minutes {
      if moment == stop.start or stop.start < moment < stop.end {
        (every absence in operator.one_offs { not (absence.from <= moment < absence.to) })
          and every repeat in operator.repeats { not repeat.covers(moment) }
      }
    }
  }

  if @ring.find_clash(contents, @cutters) is some(clash) { fail Fault.clash(clash) }
  swaps = swaps_between(@contents, contents)
  if swaps.is_empty() { return none }

  length = swap_minutes * swaps.size
  start = operator.next_chance(@clock, length) else fail Fault.no_time
  proof repeats.none_covers_a_moment(operator.repeats, start, length)
  @contents = contents
  @clock = start + length
  Stop { start, end: @clock, swaps }
}

// Stands still until the job is ready. Returns false if it already is.
pub fn Machine.wait_for_material(edit self, job: Job) -> Bool {
  claim @clock == max(old @clock, job.ready) and result == (@clock > old @clock)

  if job.ready <= @clock { return false }
  @clock = job.ready
  true
}

// Runs a job, whose minutes for each tool may be shared among several of that tool's cutters.
pub fn Machine.run(edit self, job: Job, cuts: [Cut]) {
  claim @contents == old @contents and @cutters == old @cutters
  claim if succeeds { @clock == old @clock + job.needs.sum(need => need.minutes) }

  // Cutters that are in the ring do all of the job's work, and nothing else.
  claim if succeeds {
    every cut in cuts {
      cut.minutes > 0
        and @contents.has(cut.cutter)
        and any need in job.needs { need.tool == @cutters[cut.cutter].tool }
    }
  }

  claim if succeeds {
    every need in job.needs {
      need.minutes
        == cuts.sum(cut => if @cutters[cut.cutter].tool == need.tool { cut.minutes } else { 0 })
    }
  }

  // Each cutter's life falls by exactly what it cut. By the type's claim, it had that much.
  claim if succeeds {
    every id in 0..@life.size {
      @life[id] == old @life[id] - cuts.sum(cut => if cut.cutter == id { cut.minutes } else { 0 })
    }
  }

  for cut in cuts {
    if not @contents.has(cut.cutter) { fail Fault.not_loaded }
    tool = @cutters[cut.cutter].tool
    if cut.minutes <= 0 or not job.needs.any(need => need.tool == tool) { fail Fault.wrong_minutes }
  }

  for need in job.needs {
    done = cuts.sum(cut => if @cutters[cut.cutter].tool == need.tool { cut.minutes } else { 0 })
    if done != need.minutes { fail Fault.wrong_minutes }
  }

  @life = life_after(@life, cuts)
  @clock += job.minutes()
}

fn life_after(life: [Minutes], cuts: [Cut]) -> List<Minutes> {
  var left = copy life
  for cut in cuts {
    if left[cut.cutter] < cut.minutes { fail Fault.worn_out }
    left[cut.cutter] -= cut.minutes
  }

  left
}
