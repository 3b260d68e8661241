// Chooses pockets for a number of wide cutters, at the least cost.
import ./ring { Ring }

// What it costs to put a wide cutter in a pocket, and to keep that pocket empty beside one.
pub data Price { seat: Int, clear: Int }

// The cheapest way to seat some cutters, the last of them in a given pocket.
data Partial { cost: Int, previous_seat: Size? }

data Seating { cost: Int, seats: List<Size> }

// Returns `count` pockets that are in service and not next to each other, or none if there aren't
// that many. An empty pocket that two cutters share is paid for once.
pub fn cheapest_seats(ring: Ring, prices: [Price], count: Size) -> List<Size>? {
  require prices.size == ring.pockets()

  if count == 0 { return [] }
  if ring.pockets() == 1 {
    return if count == 1 and ring.in_service[0] { [0] } else { none }
  }

  // Only a first seat in pocket 0 or 1 can meet the last one across the join.
  var best: Seating? = none
  for (low, high) in [(0, 0), (1, 1), (2, ring.pockets() - 1)] {
    found = cheapest_starting_in(ring, prices, count, low, high) else continue
    if best is not some(known) or found.cost < known.cost { best = found }
  }

  (try best).seats
}

// The cheapest seating whose first seat is from `low` to `high`.
fn cheapest_starting_in(ring: Ring, prices: [Price], count: Size, low: Int, high: Int) -> Seating? {
  pockets = ring.pockets()

  // rows[n][pocket] seats n + 1 cutters.
  var rows = List<List<Partial?>>()
  rows.push(List.filled_by(pockets, pocket => {
    if pocket < low or pocket > high or not ring.in_service[pocket] { return none }
    cost =
      prices[ring.previous(pocket)].clear + prices[pocket].seat + prices[ring.next(pocket)].clear
    Partial { cost, previous_seat: none }
  }))

  for n in 1..count { rows.push(seat_one_more(ring, prices, rows[n - 1])) }

  var best: (Int, Size)? = none
  for last, partial in rows[count - 1] {
    var cost = (partial else continue).cost
    gap_across_join = low + pockets - 1 - last
    if gap_across_join == 0 { continue }
    if gap_across_join == 1 { cost -= prices[ring.next(last)].clear }
    if best is not some((least, _)) or cost < least { best = (cost, last) }
  }

  (cost, last) = try best
  var seats: List<Size> = [last]
  while rows[count - seats.size][seats[seats.size - 1]]?.previous_seat is some(seat) {
    seats.push(seat)
  }

  seats.reverse()
  Seating { cost, seats }
}

fn seat_one_more(ring: Ring, prices: [Price], row: [Partial?]) -> List<Partial?> {
  var next_row: List<Partial?> = List.filled(row.size, none)
  var far: Partial? = none  // The cheapest whose last seat is at least three pockets back.
  for pocket in 2..row.size {
    near = row[pocket - 2].map(partial => Partial { cost: partial.cost, previous_seat: pocket - 2 })
    apart = far.map(partial => Partial { ..partial, cost: partial.cost + prices[pocket - 1].clear })
    if ring.in_service[pocket] and cheaper(near, apart) is some(before) {
      cost = before.cost + prices[pocket].seat + prices[ring.next(pocket)].clear
      next_row[pocket] = Partial { ..before, cost }
    }

    far = cheaper(far, near)
  }

  next_row
}

fn cheaper(a: Partial?, b: Partial?) -> Partial? {
  if a is some(first) and b is some(second) and second.cost < first.cost { b } else { a else b }
}
