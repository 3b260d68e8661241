// Brings swaps forward into earlier stops, so that the machine runs longer by itself and waits less
// for the operator. The swaps themselves stay the same.
import ./loading { Loading }
import ./minutes { Minutes }
import ./shop { Shop }

pub data Timing { finish: Minutes, stops: Int, longest_stretch: Minutes }

// The best way found to reach the end of some step, with no swap of a later step done yet.
data Progress {
  timing: Timing,
  stretch: Minutes,  // The cutting time since the last stop.
  from: Size,        // The step before which this step's swaps are done.
}

// The index is the number of steps that have run.
pub type Schedule { best: List<Progress?> }

fn Timing.rank(self) -> (Int, Int, Int) { (@finish.units, @stops, -@longest_stretch.units) }

// For each step, the first step that its swaps could come before. A swap has to wait until its
// pocket's last change is done, and until the cutter that it takes out has finished cutting.
fn earliest_steps(shop: Shop, loading: Loading) -> List<Size> {
  var changed = List.filled(shop.ring.pockets(), Size(0))
  var used = List.filled(shop.cutters.size + loading.duplicates.size, Size(0))
  var earliest = List.filled(loading.steps.size, Size(0))
  for at, step in loading.steps {
    for swap in step.swaps {
      earliest[at] = max(earliest[at], changed[swap.pocket])
      if swap.take_out is some(id) { earliest[at] = max(earliest[at], used[id]) }
      changed[swap.pocket] = at + 1
    }

    for cut in step.cuts { used[cut.cutter] = at + 1 }
  }

  earliest
}

// Chooses the stops that finish soonest. On a tie it prefers fewer stops, and then a longer
// stretch.
pub fn schedule(shop: Shop, loading: Loading) -> Schedule {
  earliest = earliest_steps(shop, loading)
  var elapsed: List<Minutes> = [0], with_swaps = List<Size>()
  for at, step in loading.steps {
    elapsed.push(elapsed[at] + shop.jobs[step.job].minutes())
    if not step.swaps.is_empty() { with_swaps.push(at) }
  }

  var found = Schedule { best: List.filled(loading.steps.size + 1, none) }
  found.best[0] = Progress {
    timing: Timing { finish: 0, stops: 0, longest_stretch: 0 },
    stretch: 0,
    from: 0,
  }

  for from, step in loading.steps {
    now = found.after(from)
    if step.swaps.is_empty() {
      found.offer(from + 1, now.cutting(from, elapsed[from + 1] - elapsed[from]))
    }

    // A stop can pay even if the next job lacks nothing, as it does just before the operator
    // leaves.
    var swap_count = 0
    for last in with_swaps[with_swaps.partition_point(at => at < from)..] {
      if earliest[last] > from { break }
      swap_count += loading.steps[last].swaps.size
      found.offer(
        last + 1,
        now.stopping(shop, swap_count).cutting(from, elapsed[last + 1] - elapsed[from]),
      )
    }
  }

  found
}

fn Progress.stopping(self, shop: Shop, swap_count: Int) -> Progress {
  length = shop.swap_minutes * swap_count
  finish = shop.operator.next_chance(@timing.finish, length) + length
  Progress { ..self, timing: Timing { ..@timing, finish, stops: @timing.stops + 1 }, stretch: 0 }
}

fn Progress.cutting(self, from: Size, minutes: Minutes) -> Progress {
  stretch = @stretch + minutes
  longest_stretch = max(@timing.longest_stretch, stretch)
  Progress {
    timing: Timing { ..@timing, finish: @timing.finish + minutes, longest_stretch },
    stretch,
    from,
  }
}

fn Schedule.after(self, step_count: Size) -> Progress {
  @best[step_count] else panic("a step's own swaps can always come just before it")
}

fn Schedule.offer(edit self, step_count: Size, progress: Progress) {
  if @best[step_count] is not some(known) or progress.timing.rank() < known.timing.rank() {
    @best[step_count] = progress
  }
}

pub fn Schedule.timing(self) -> Timing { @after(@best.size - 1).timing }

// Moves each swap to the stop where this schedule does it.
pub fn Schedule.gather(self, take loading: Loading) -> Loading {
  var end = loading.steps.size
  while end > 0 {
    from = @after(end).from
    for later in from + 1..end {
      swaps = replace(edit loading.steps[later].swaps, [])
      loading.steps[from].swaps.append(swaps)
    }

    end = from
  }

  loading
}
