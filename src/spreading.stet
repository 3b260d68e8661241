// Spreads a job's swaps over several stops, for when repeating absences leave no gap for them all.
import ./machine { Stop, Swap }
import ./minutes { Minutes }
import ./shop { Shop }

// The job needs a swap, but from this minute on the operator never has time for one.
pub data NoTimeToSwap { job: Size, since: Minutes }

// The stops that do a job's swaps from `now` on. That's one if any gap will hold them all, and
// otherwise each does as many as fit.
pub fn stops_for(shop: Shop, job: Size, swaps: [Swap], now: Minutes) -> List<Stop> {
  claim if fails NoTimeToSwap(stuck) {
    shop.operator.never_has_time(stuck.since, shop.swap_minutes)
  }

  if swaps.is_empty() { return [] }
  length = shop.swap_minutes * swaps.size
  if shop.operator.next_chance(now, length) is some(start) {
    return [Stop { start, end: start + length, swaps: copy swaps }]
  }

  var stops = List<Stop>(), clock = now
  for swap in one_by_one(swaps) {
    // Emptying a pocket and filling it at the same stop is one swap.
    if edit stops.last() is some(stop)
        and edit stop.swaps.first_where(each => each.pocket == swap.pocket) is some(emptying) {
      emptying.put_in = swap.put_in
      continue
    }

    start = shop.operator.next_chance(clock, shop.swap_minutes)
      else fail NoTimeToSwap { job, since: clock }
    if start > clock or stops.is_empty() { stops.push(Stop { start, end: start, swaps: [] }) }
    clock = start + shop.swap_minutes
    edit stop = stops[stops.size - 1]
    stop.swaps.push(swap)
    stop.end = clock
  }

  stops
}

// Orders the swaps so that the ring is safe after each. Pockets are emptied first and filled last,
// so an exchange in between has no wide cutter beside it, and has room for one of its own.
fn one_by_one(swaps: [Swap]) -> List<Swap> {
  var ordered = swaps.filter(swap => swap.put_in is none)
  var exchanges = swaps.filter(swap => swap.take_out is not none and swap.put_in is not none)
  var yet_to_leave = Set.of(exchanges.map(swap => swap.take_out))
  exchanges.reverse()  // It's quicker to take them from the end.
  while not exchanges.is_empty() {
    possible = exchanges.find_last_where(swap => not yet_to_leave.has(swap.put_in))
    var next = exchanges.remove(possible else (exchanges.size - 1))

    // If cutters trade pockets, one of them has to wait on the shelf.
    if possible is none {
      exchanges.insert(0, Swap { ..next, take_out: none })
      next.put_in = none
    }

    _ = yet_to_leave.swap_remove(next.take_out)
    ordered.push(next)
  }

  ordered + swaps.filter(swap => swap.take_out is none)
}
