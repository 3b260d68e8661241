// Makes room in the ring for the cutters that one job wants.
import ./ring { Contents, Cutter, Ring, pockets_covered }
import ./seating { Price }

// Costs are in fractions of a swap, since a cutter that's taken out may or may not have to return.
// They're fine enough for small amounts to break ties, and the largest ring's still add up.
pub const swap_cost = 1 << 40

// A wide cutter would rather share a pocket that's already blocked than block another.
const room_cost = swap_cost / 8

// What it costs to lose a pocket's cutter, or an empty pocket.
pub type Worth = Int where 0 <= it <= swap_cost

data Pocket { cutter: Size?, is_wide: Bool, is_wanted: Bool, worth: Worth }

const emptied = Pocket { cutter: none, is_wide: false, is_wanted: false, worth: 0 }

type Layout { ring: read Ring, pockets: List<Pocket> }

// Returns the contents with every wanted cutter in them. The ring has to have the capacity.
pub fn place(
  ring: Ring,
  cutters: [Cutter],
  contents: [Size?],
  wanted: [Size],
  worth: fn(Size?) -> Worth,
) -> Contents {
  pockets = contents.map(cutter => {
    is_wide = cutter is some(id) and cutters[id].is_wide
    is_wanted = cutter is some(id) and wanted.has(id)
    Pocket { cutter, is_wide, is_wanted, worth: if is_wanted { swap_cost } else { worth(cutter) } }
  })

  var layout = Layout { ring, pockets }
  wide = wanted.filter(id => cutters[id].is_wide)
  layout.place_wide(wide, wanted.size - wide.size)
  for id in wanted {
    if not layout.has(id) { layout.put(layout.cheapest_for_narrow(), id, is_wide: false) }
  }

  layout.pockets.map(pocket => pocket.cutter)
}

fn Layout.has(self, id: Size) -> Bool { @pockets.any(pocket => pocket.cutter == id) }

fn Layout.put(edit self, at: Size, id: Size, is_wide: Bool) {
  if is_wide {
    for covered in @ring.covered_from(at) { @pockets[covered] = emptied }
  }

  @pockets[at] = Pocket { cutter: id, is_wide, is_wanted: true, worth: swap_cost }
}

fn Layout.is_blocked(self, at: Size) -> Bool {
  @pockets[at].cutter is none
    and (@pockets[@ring.previous(at)].is_wide or @pockets[@ring.next(at)].is_wide)
}

// A blocked pocket is never needed: replacing the wide cutter beside it frees it for the next one.
// A tie goes by cutter and not by pocket, so that it doesn't matter where the cutters started.
fn Layout.cheapest_for_narrow(self) -> Size {
  var best: Size? = none, least = (Int.max_value(), 0)
  for at, pocket in @pockets {
    cost: (Int, Int) = (pocket.worth, pocket.cutter else 0)
    if cost < least and not pocket.is_wanted and @ring.in_service[at] and not @is_blocked(at) {
      best = at
      least = cost
    }
  }

  best else panic("the wide cutters left room for the narrow ones")
}

fn Layout.place_wide(edit self, wide: [Size], narrow_count: Size) {
  var current = List<Size>()
  for at, pocket in @pockets {
    if pocket.is_wide and pocket.is_wanted { current.push(at) }
  }

  if current.size == wide.size and @room_beside(current) >= narrow_count { return }

  seats = @choose_seats(wide.size, narrow_count)
  for at in current {
    if not seats.has(at) { @pockets[at] = emptied }
  }

  var waiting = wide.filter(id => not @has(id))
  for at in reverse seats {
    if current.has(at) { continue }
    @put(at, waiting.pop() else panic("there's a seat for each wide cutter"), is_wide: true)
  }
}

// How many narrow cutters fit if the only wide ones are in these pockets.
fn Layout.room_beside(self, seats: [Size]) -> Size {
  @ring.clear_of(seats).count(is_clear => is_clear)
}

// Whether a wide cutter could go somewhere without displacing any other.
fn Layout.has_open_seat(self) -> Bool {
  for seat, in_service in @ring.in_service {
    if in_service and @ring.covered_from(seat).all(at => @pockets[at].cutter is none) {
      return true
    }
  }

  false
}

// Charges more and more for each blocked pocket, until the narrow cutters fit. The last charge
// outweighs all other costs together, so it finds the tightest seating that there is.
fn Layout.choose_seats(self, count: Size, narrow_count: Size) -> List<Size> {
  // An open seat can be filled ahead of time, so it should beat any seat that displaces a cutter.
  // It may cost `room_cost` for each pocket that it covers, so displacing is charged as much.
  displacing = if @has_open_seat() { pockets_covered * room_cost } else { 0 }
  for crowding in [0, swap_cost, 4 * swap_cost * @pockets.size] {
    prices = List.filled_by(@pockets.size, at => @price(at, displacing, crowding))
    seats = seating.cheapest_seats(@ring, prices, count) else break
    if @room_beside(seats) >= narrow_count { return seats }
  }

  panic("the ring has the capacity for the wanted cutters")
}

fn Layout.price(self, at: Size, displacing: Int, crowding: Int) -> Price {
  if not @ring.in_service[at] { return Price { seat: 0, clear: 0 } }

  // Leaving a wanted wide cutter where it is saves taking it out.
  pocket = @pockets[at]
  if pocket.is_wide and pocket.is_wanted { return Price { seat: -swap_cost, clear: crowding } }

  room = if pocket.is_wide or @is_blocked(at) { 0 } else { room_cost }
  loss = if pocket.cutter is none { 0 } else { pocket.worth + displacing }
  removal = if pocket.cutter is none { 0 } else { swap_cost }
  Price { seat: swap_cost + loss + room, clear: removal + loss + room + crowding }
}
