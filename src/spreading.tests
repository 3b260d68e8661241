import random
import ./operator { Operator }
import ./repeats { Repeat }
import ./ring { Cutter, Ring }
import ./samples { lettered, safe_contents }

fn away_daily(from: Minutes, to: Minutes) -> Shop {
  Shop { ..lettered(5, ["abcde"]), operator: Operator([], [Repeat { from, to, period: :day }]) }
}

// When five one-minute swaps are done, if the operator is away at these times each day.
fn times(from: Minutes, to: Minutes, now: Minutes) -> List<(Minutes, Minutes)> {
  swaps = List.filled_by(5, at => Swap { pocket: at, take_out: none, put_in: at })
  stops_for(away_daily(from, to), 0, swaps, now).map(stop => (stop.start, stop.end))
}

test "swaps stay together if any gap will hold them" {
  expect times(5, 1440, now: 1) == [(1440, 1445)]
}

test "if no gap will hold all the swaps, each stop does as many as fit" {
  expect times(4.999, 1440, now: 0) == [(0, 4), (1440, 1441)]
  expect times(2, 1440, now: 1) == [(1, 2), (1440, 1442), (2880, 2882)]
}

test "the time for swaps may run out partway through a job's stops" {
  expect times(3, 1442.001, now: 0) fails NoTimeToSwap { job: 0, since: 3 }
}

test "only cutters that trade pockets take one more swap, if one stop can't move them all" {
  shop = away_daily(2, 1440)
  sizes = [[1, 2, 3], [1, 2, 0], [1, 0, 3]].map(after => {
    swaps = machine.swaps_between([0, 1, 2], after.map(id => some(Size(id))))
    stops_for(shop, 0, swaps, now: 1).map(stop => stop.swaps.size)
  })

  expect sizes == [[1, 2], [1, 2, 1], [1, 2]]
}

test "between any two safe rings, the ring is safe after each swap" {
  var rng = random.new(u32(each(0..2000)))
  ring = Ring(List.filled(rng.between(1, 7), true))
  cutters = List.filled_by(6, tool => Cutter { tool, is_wide: rng.chance(0.3) })
  var contents = safe_contents(edit rng, ring, cutters, tries: 20)
  wanted = safe_contents(edit rng, ring, cutters, tries: 20)
  for swap in one_by_one(machine.swaps_between(contents, wanted)) {
    expect contents[swap.pocket] == swap.take_out
    contents[swap.pocket] = swap.put_in
    expect ring.find_clash(contents, cutters) is none
  }

  expect contents == wanted
}
