// Lists the stops that a loading allows, by how far each step's swaps can be brought forward.
import ./loading { Loading, Step }
import ./minutes { Minutes }
import ./shop { Shop }

// A stop that could be made, which does the swaps of all the steps before `end`.
pub data Choice { length: Minutes, end: Size }

pub type PossibleStops {
  steps: [Step],
  swap_minutes: Minutes,
  leeway: List<Leeway>,                     // For each step.
  upcoming: List<Size>,                     // The steps ahead that have swaps, soonest last.
  pub readonly choices: List<Choice> = [],  // Shortest first.
}

pub fn PossibleStops.new(shop: Shop, loading: Loading) -> PossibleStops {
  var upcoming = List<Size>()
  upcoming.reserve(loading.steps.size)
  for at, step in reverse loading.steps {
    if not step.swaps.is_empty() { upcoming.push(at) }
  }

  leeway = leeway_by_step(shop, loading)
  PossibleStops { steps: loading.steps, swap_minutes: shop.swap_minutes, leeway, upcoming }
}

// Sets `choices` to the stops that could come just before step `from`.
pub fn PossibleStops.advance_to(edit self, from: Size) {
  while @upcoming.last() is some(at) and at < from { _ = @upcoming.pop() }

  @choices.clear()
  var swap_count = 0, reach = 0
  for last in reverse @upcoming {
    reach = max(reach, @leeway[last].must_reach(from) else break)
    swap_count += @steps[last].swaps.size
    if last >= reach {
      @choices.push(Choice { length: @swap_minutes * swap_count, end: last + 1 })
    }
  }
}

// A cutter's time out of the ring: the step after its last cut, and the step that puts it back, if
// that's in time for its tool's next job.
data Outing { idle_since: Size, back: Size? }

// How far a step's swaps can be brought forward. They have to follow their pockets' last changes.
data Leeway { earliest: Size, outings: List<Outing> }

fn leeway_by_step(shop: Shop, loading: Loading) -> List<Leeway> {
  inventory = loading.inventory
  var changed = List.filled(shop.ring.pockets(), Size(0))
  var used = List.filled(inventory.cutters.size, Size(0))
  var tool_used = List.filled(shop.tools.size, Size(0))
  var latest_outing: List<(Size, Size)?> = List.filled(inventory.cutters.size, none)
  var leeway = List.filled(loading.steps.size, Leeway { earliest: 0, outings: [] })
  for at, step in loading.steps {
    for swap in step.swaps {
      leeway[at].earliest = max(leeway[at].earliest, changed[swap.pocket])
      changed[swap.pocket] = at + 1
      id = swap.take_out else continue
      latest_outing[id] = (at, leeway[at].outings.size)
      leeway[at].outings.push(Outing { idle_since: used[id], back: none })
    }

    for swap in step.swaps {
      id = swap.put_in else continue
      (left, outing) = latest_outing[id] else continue
      if tool_used[inventory.tool(id)] <= left { leeway[left].outings[outing].back = at }
    }

    for cut in step.cuts {
      used[cut.cutter] = at + 1
      tool_used[inventory.tool(cut.cutter)] = at + 1
    }
  }

  leeway
}

// A stop before step `from` may only take out a cutter that has yet to cut if it also puts it back.
// Returns the last step whose swaps it has to include for that, or none if it can't do these swaps.
fn Leeway.must_reach(self, from: Size) -> Size? {
  if @earliest > from { return none }
  var last: Size = 0
  for outing in @outings {
    if outing.idle_since > from { last = max(last, try outing.back) }
  }

  last
}
