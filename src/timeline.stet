// Times the jobs that follow a stop. The choice of stops weighs a great many such legs, each a
// little later and longer than the one before, so a leg is updated and not worked out again.
//
// Times are kept as idle time, which is all the minutes so far in which the machine hasn't cut.
// Jobs that run back to back have the same idle time.
import ./loading { Loading }
import ./minutes { Lateness, Minutes }
import ./shop { Shop }

// A step that's tied to the clock.
data Timed {
  at: Size,
  least_idle: Minutes,  // With less, it would start before it's ready.
  most_idle: Minutes?,  // With more, it would be late.
}

pub type Timeline {
  pub readonly elapsed: List<Minutes>,  // The cutting time before each step, and after the last.
  timed: List<Timed>,
  clear_times: List<Minutes>,  // These end with the last step that may wait for material.
}

pub fn Timeline.new(shop: Shop, loading: Loading) -> Timeline {
  var elapsed: List<Minutes> = List.filled(loading.steps.size + 1, 0), timed = List<Timed>()
  var waiting_ends: Size = 0
  for at, step in loading.steps {
    job = shop.jobs[step.job]
    elapsed[at + 1] = elapsed[at] + job.minutes()
    least_idle = job.ready - elapsed[at]
    if least_idle > 0 { waiting_ends = at + 1 }
    most_idle = job.due.map(due => due - elapsed[at + 1])
    if least_idle > 0 or most_idle is not none { timed.push(Timed { at, least_idle, most_idle }) }
  }

  var clear_times: List<Minutes> = List.filled(waiting_ends, 0), idle: Minutes = 0
  for at in reverse 0..waiting_ends {
    idle = max(idle, shop.jobs[loading.steps[at].job].ready - elapsed[at])
    clear_times[at] = elapsed[at] + idle
  }

  Timeline { elapsed, timed, clear_times }
}

// The soonest that this step can be reached, if neither it nor a later one is to wait for material.
pub fn Timeline.clear_from(self, at: Size) -> Minutes { @clear_times.get(at) else 0 }

// The steps `from..end`, which run after one stop and need no other.
pub type Leg {
  elapsed: [Minutes],
  upcoming: [Timed],  // Those from `end` on.
  from: Size,
  end: Size,
  idle: Minutes = 0,              // When the stop ends.
  waits: Deque<Timed> = Deque(),  // The steps that wait for material.
  longest_between_waits: Minutes = 0,
  pub readonly late: Lateness = 0,
  pub readonly timed_steps: Int = 0,  // How many have been added.

  // How many jobs get more late as `idle` grows, and the `idle` from which each of the others will.
  slipping: Int = 0,
  margins: Heap<Minutes> = Heap(),
}

pub fn Timeline.leg(self, from: Size) -> Leg {
  upcoming = @timed[@timed.partition_point(step => step.at < from)..]
  Leg { elapsed: @elapsed, upcoming, from, end: from }
}

// Has the stop end at `clock`, which is no sooner than it did.
pub fn Leg.start_at(edit self, clock: Minutes) {
  idle = clock - @elapsed[@from]
  if @slipping > 0 { @late += i128((idle - @idle).units) * @slipping }
  while @margins.peek() is some(margin) and margin < idle {
    @late += (idle - margin).units
    @slipping += 1
    @margins.pop((a, b) => a < b)
  }

  @idle = idle
  while @waits.first() is some(wait) and wait.least_idle <= @idle { _ = @waits.pop_front() }
}

pub fn Leg.extend_to(edit self, end: Size) {
  while @upcoming.first() is some(step) and step.at < end {
    @add(step)
    @upcoming = @upcoming[1..]
  }

  @end = end
}

fn Leg.add(edit self, step: Timed) {
  @timed_steps += 1
  if step.least_idle > @last_idle() {
    @longest_between_waits = max(@longest_between_waits, @stretch_until(step.at))
    @waits.push_back(step)
  }

  most_idle = step.most_idle else return
  margin = max(@last_idle(), most_idle)
  @late += (margin - most_idle).units
  if margin == @idle { @slipping += 1 } else { @margins.push(margin, (a, b) => a < b) }
}

fn Leg.last_idle(self) -> Minutes { @waits.last()?.least_idle else @idle }

fn Leg.stretch_until(self, end: Size) -> Minutes {
  @elapsed[end] - @elapsed[@waits.last()?.at else @from]
}

pub fn Leg.finish(self) -> Minutes { @elapsed[@end] + @last_idle() }

pub fn Leg.last_stretch(self) -> Minutes { @stretch_until(@end) }

// A stretch whose wait has gone is now part of the first, so it does no harm to still count it.
pub fn Leg.longest_stretch(self) -> Minutes {
  first_wait = @waits.first() else return @last_stretch()
  first = @elapsed[first_wait.at] - @elapsed[@from]
  max(max(first, @longest_between_waits), @last_stretch())
}
