data Pocket { is_broken: Bool, seat: i8, clear: u8 }
type Pockets = List<Pocket> where 1 <= it.size <= 9

// What these seats cost, or none if they aren't allowed.
fn plain_cost(pockets: [Pocket], seats: [Size]) -> Int? {
  var cost = 0
  for at, pocket in pockets {
    is_blocked = seats.any(seat => {
      seat != at and ((seat + 1) % pockets.size == at or (at + 1) % pockets.size == seat)
    })

    if seats.has(at) {
      if is_blocked or pocket.is_broken { return none }
      cost += pocket.seat
    } else if is_blocked {
      cost += pocket.clear
    }
  }

  cost
}

test "no choice of pockets is cheaper, and one is found whenever there is one" (pockets: Pockets) {
  var least: List<Int?> = List.filled(pockets.size + 1, none)
  for bits in 0..(1 << pockets.size) {
    var seats = List<Size>()
    for at in 0..pockets.size {
      if (bits >> at) % 2 == 1 { seats.push(at) }
    }

    cost = plain_cost(pockets, seats) else continue
    least[seats.size] = min(cost, least[seats.size] else cost)
  }

  ring = Ring(pockets.map(pocket => not pocket.is_broken))
  prices = pockets.map(pocket => Price { seat: pocket.seat, clear: pocket.clear })
  for count, expected in least {
    if cheapest_seats(ring, prices, count) is some(seats) {
      expect Set.of(seats).size == count and seats.size == count
      expect expected is not none and plain_cost(pockets, seats) == expected
    } else {
      expect expected is none
    }
  }
}

test "two cutters share an empty pocket across the join" {
  prices = [5, 0, 5, 5, 5, 5, 0].map(seat => Price { seat, clear: 10 })
  expect cheapest_seats(Ring(List.filled(7, true)), prices, 2) == [1, 6]
}
