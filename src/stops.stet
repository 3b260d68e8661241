// Brings swaps forward into earlier stops, so that the machine runs longer by itself and waits less
// for the operator. The swaps themselves stay the same.
import ./leeway { Choice, PossibleStops }
import ./loading { Loading, Step }
import ./minutes { Lateness, Minutes }
import ./operator { Operator }
import ./shop { Job, Shop }
import ./spreading
import ./timeline { Leg, Timeline }

pub data Timing { late: Lateness, finish: Minutes, stops: Int, longest_stretch: Minutes }

// A way to reach the end of some step, with no swap of a later step done yet.
data Progress {
  timing: Timing,
  stretch: Minutes,      // The cutting time since the last stop or wait, or 0 if it can't go on.
  from: Size,            // The step before which this step's swaps are done.
  way: Size,             // Which of the ways to get there it follows.
  added_swaps: Int = 0,  // By spreading swaps over several stops.
}

// In a large ring hundreds of ways may turn out best. Only this many are kept, the best so far
// first, with the exceptions that `thin_out` makes.
const most_ways = 8

// For each number of steps that have run, the ways to get there that may turn out best. The soonest
// isn't enough, since a later one catches up with it if both then wait for the operator.
pub type Schedule { ways: List<List<Progress>>, pub readonly effort: Effort }

// What it took to choose the stops. The default search's length, and so its plan, depends on these
// counts.
pub data Effort {
  offers: Int = 0,         // The ways that were weighed.
  ways_sifted: Int = 0,    // Those that were gone through again, since there were too many.
  timed_steps: Int = 0,    // The times that a job's ready or due time was looked at.
  repeat_passes: Int = 0,  // About how often the repeating absences were gone through.
}

fn Timing.rank(self) -> (Lateness, Int, Int, Int) {
  (@late, @finish.units, @stops, -@longest_stretch.units)
}

// Whether this does at least as well as the other, whatever comes next. Before `clear_from`, being
// sooner may bring a wait for material, and so end a stretch that the other would go on with.
fn Progress.covers(self, other: Progress, clear_from: Minutes) -> Bool {
  if @timing.finish > other.timing.finish { return false }
  if @timing.late != other.timing.late { return @timing.late < other.timing.late }
  if @timing.stops != other.timing.stops { return @timing.stops < other.timing.stops }
  if @timing.finish < min(other.timing.finish, clear_from) { return false }
  @timing.longest_stretch >= other.timing.longest_stretch and @stretch >= other.stretch
}

// Chooses the stops with the fewest minutes late, and of those the ones that finish soonest. On a
// tie it prefers fewer stops, and then a longer stretch. It only spreads a job's swaps over several
// stops if the jobs can't all run otherwise, and if they still can't, it gets as far as it can.
pub fn schedule(shop: Shop, loading: Loading) -> Schedule {
  together = choose_stops(shop, loading, may_spread: false)
  if together.jobs_left() == 0 { together } else { choose_stops(shop, loading, may_spread: true) }
}

// Takes the steps in order. For each way of reaching one, it offers all the ways to go on.
fn choose_stops(shop: Shop, loading: Loading, may_spread: Bool) -> Schedule {
  timeline = Timeline(shop, loading)
  var scheduler = Scheduler(shop, loading.steps, timeline), possible = PossibleStops(shop, loading)
  for from, step in loading.steps {
    possible.advance_to(from)
    for way in 0..scheduler.ways[from].size {
      now = Progress { ..scheduler.ways[from][way], from, way }
      if step.swaps.is_empty() {
        scheduler.offer_no_stop(now)
      } else if may_spread {
        has_time = scheduler.offer_spreading(now)
        if not has_time { continue }
      }

      // A stop can pay even if the job lacks nothing, as it does just before the operator leaves.
      scheduler.offer_stops(now, possible.choices)
    }
  }

  Schedule { ways: scheduler.ways, effort: scheduler.effort }
}

// A schedule that's being worked out.
type Scheduler {
  shop: read Shop,
  steps: [Step],
  timeline: read Timeline,
  ways: List<List<Progress>>,
  effort: Effort = Effort {},
}

fn Scheduler.new(shop: Shop, steps: [Step], timeline: Timeline) -> Scheduler {
  var ways = List.filled(steps.size + 1, List<Progress>())
  at_first = Timing { late: 0, finish: 0, stops: 0, longest_stretch: 0 }
  ways[0].push(Progress { timing: at_first, stretch: 0, from: 0, way: 0 })
  Scheduler { shop, steps, timeline, ways }
}

fn Scheduler.offer_no_stop(edit self, now: Progress) {
  minutes = @timeline.elapsed[now.from + 1] - @timeline.elapsed[now.from]
  @offer(now.from + 1, now.running(@shop.jobs[@steps[now.from].job], minutes))
}

// A search for a gap that never comes gives up after a week, and takes a pass for each day.
const passes_in_vain = 7

// Returns false if the time runs out, even with the swaps done one by one.
fn Scheduler.offer_spreading(edit self, now: Progress) -> Bool {
  step = @steps[now.from]
  @effort.repeat_passes += passes_in_vain + step.swaps.size
  @offer(now.from + 1, now.spreading(@shop, step) else return false)
  true
}

// Offers each of these stops that the operator will ever have time for. In a large ring this loop
// is most of the search's time, which is why it and `offer` are inlined.
inline fn Scheduler.offer_stops(edit self, now: Progress, choices: [Choice]) {
  longest = choices.last() else return
  var chances = Chances(@shop.operator, now.timing.finish, longest), leg = @timeline.leg(now.from)
  for choice in choices {
    start = chances.first_for(choice) else break
    leg.start_at(start + choice.length)
    leg.extend_to(choice.end)
    @offer(choice.end, now.stopping_for(leg))
  }

  @effort.timed_steps += leg.timed_steps
  @effort.repeat_passes += chances.searches
}

// The operator's first chances for longer and longer stops. A longer one starts no sooner, so once
// a stop starts when the longest would, the rest need no search.
type Chances {
  operator: read Operator,
  start: Minutes,  // That of the last stop that was searched for.
  longest: Choice,
  longest_start: Minutes?,
  searches: Int,
}

fn Chances.new(operator: Operator, now: Minutes, longest: Choice) -> Chances {
  longest_start = operator.next_chance(now, longest.length)
  Chances { operator, start: now, longest, longest_start, searches: 1 }
}

fn Chances.first_for(edit self, choice: Choice) -> Minutes? {
  if choice.end == @longest.end { return @longest_start }
  if @start != @longest_start {
    @start = try @operator.next_chance(@start, choice.length)
    @searches += 1
  }

  @start
}

fn Progress.stopping_for(self, leg: Leg) -> Progress {
  timing = Timing {
    late: @timing.late + leg.late,
    finish: leg.finish(),
    stops: @timing.stops + 1,
    longest_stretch: max(@timing.longest_stretch, leg.longest_stretch()),
  }

  Progress { ..self, timing, stretch: leg.last_stretch() }
}

// Does a step's swaps in as many stops as it takes, and runs its job, unless the time runs out.
fn Progress.spreading(self, shop: Shop, step: Step) -> Progress? {
  made = spreading.stops_for(shop, step.job, step.swaps, @timing.finish) catch _ { return none }
  timing = Timing { ..@timing, finish: made[made.size - 1].end, stops: @timing.stops + made.size }
  added_swaps = @added_swaps + made.sum(stop => stop.swaps.size) - step.swaps.size
  job = shop.jobs[step.job]
  Progress { ..self, timing, stretch: 0, added_swaps }.running(job, job.minutes())
}

// Goes on without a stop to a job that takes so many minutes.
fn Progress.running(self, job: Job, minutes: Minutes) -> Progress {
  stretch = if job.ready > @timing.finish { minutes } else { @stretch + minutes }
  finish = max(@timing.finish, job.ready) + minutes
  late = @timing.late + job.minutes_late(finish).units
  longest_stretch = max(@timing.longest_stretch, stretch)
  Progress { ..self, timing: Timing { ..@timing, late, finish, longest_stretch }, stretch }
}

// Keeps this way to get through so many steps, unless a known one does at least as well.
inline fn Scheduler.offer(edit self, step_count: Size, take progress: Progress) {
  // Forgetting a stretch that has to end here lets more ways cover each other.
  if @steps.get(step_count) is not some(next) or not next.swaps.is_empty() { progress.stretch = 0 }

  @effort.offers += 1
  clear_from = @timeline.clear_from(step_count)
  edit ways = @ways[step_count]
  var rivals = ways[..]
  if ways.size > most_ways {
    // They've been sorted, so of those that are no more late, the soonest come last.
    no_more_late = ways.partition_point(known => known.timing.late <= progress.timing.late)
    rivals = ways[..no_more_late].last_items(most_ways)
    @effort.ways_sifted += most_ways
  }

  if rivals.any(known => known.covers(progress, clear_from)) { return }
  ways.retain(known => not progress.covers(known, clear_from))
  ways.push(progress)
  if ways.size > most_ways {
    thin_out(edit ways, clear_from)
    @effort.ways_sifted += ways.size - most_ways
  }
}

fn thin_out(edit ways: List<Progress>, clear_from: Minutes) {
  ways.sort_with((a, b) => a.timing.rank() < b.timing.rank())
  for at in reverse most_ways..ways.size {
    // A way that's more late than another is also sooner, so it may yet make up for those minutes.
    timing = ways[at].timing
    if timing.late > ways[at - 1].timing.late { continue }

    // One with fewer stops wins if the sooner ones have to wait for material.
    if timing.finish <= clear_from and ways[..at].all(other => other.timing.stops > timing.stops) {
      continue
    }

    _ = ways.remove(at)
  }
}

fn Schedule.jobs_run(self) -> Size {
  @ways.find_last_where(ways => not ways.is_empty()) else panic("there's a way to the start")
}

// How many jobs can't run, because the time for swaps has run out.
pub fn Schedule.jobs_left(self) -> Size { @ways.size - 1 - @jobs_run() }

fn Schedule.best(self) -> Progress {
  @ways[@jobs_run()].min_by(progress => progress.timing.rank()) else panic("a way gets that far")
}

pub fn Schedule.added_swaps(self) -> Int { @best().added_swaps }

pub fn Schedule.timing(self) -> Timing { @best().timing }

// Moves each swap to the stop where this schedule does it.
pub fn Schedule.gather(self, take loading: Loading) -> Loading {
  var end = @jobs_run(), progress = @best()
  while end > 0 {
    from = progress.from
    for later in from + 1..end {
      swaps = replace(edit loading.steps[later].swaps, [])
      loading.steps[from].swaps.append(swaps)
    }

    end = from
    progress = @ways[from][progress.way]
  }

  loading
}
