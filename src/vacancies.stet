// Does without taking any cutter out, if the starting ring has the room. That can't be seen one job
// at a time, since the first cutters have to leave seats for the wide ones that come later.
import ./inventory { Inventory }
import ./loading { Loading, Step }
import ./machine { Swap }
import ./ring { Ring }
import ./seating { Price }
import ./shop { Shop }
import ./stock { Stock }

// The same jobs with no cutter taken out or moved, or none if there isn't the room. It puts in no
// cutter that `loading` doesn't.
pub fn fill(shop: Shop, loading: Loading) -> Loading? {
  var waiting = try arrivals(shop, loading)
  var pockets = try pockets_for(shop, loading.inventory, waiting)
  var stock = Stock.of(shop, loading.inventory), steps = List<Step>()
  for step in loading.steps {
    job = shop.jobs[step.job]
    var swaps = List<Swap>()
    for need in job.needs {
      while not stock.meets(need) {
        at = waiting.find_where(id => loading.inventory.tool(id) == need.tool)
          else panic("the arrivals last through all the jobs")
        swap = Swap { pocket: pockets.remove(at), take_out: none, put_in: waiting.remove(at) }
        stock.note_swaps([swap])
        swaps.push(swap)
      }
    }

    steps.push(Step { job: step.job, swaps, cuts: stock.cut(job) })
  }

  Loading { steps, inventory: loading.inventory }
}

// The cutters that `loading` brings in, in their turn, until each tool's would last through all the
// jobs. It's none if they outnumber the empty pockets, which soon settles it for a crowded ring.
fn arrivals(shop: Shop, loading: Loading) -> List<Size>? {
  inventory = loading.inventory
  var lacking = shop.demand()
  var is_loaded = List.filled(inventory.cutters.size, false)
  for content in shop.contents {
    id = content else continue
    is_loaded[id] = true
    lacking[inventory.tool(id)] -= inventory.life[id]
  }

  empty = shop.contents.count(content => content is none)
  var found = List<Size>()
  for step in loading.steps {
    // The freshest cutter is the first to go in, and the last to cut.
    for cut in reverse step.cuts {
      id = cut.cutter
      if is_loaded[id] or lacking[inventory.tool(id)] <= 0 { continue }
      if found.size == empty { return none }
      is_loaded[id] = true
      lacking[inventory.tool(id)] -= inventory.life[id]
      found.push(id)
    }
  }

  found
}

// A pocket for each of these cutters, if they all fit around those in the starting ring.
fn pockets_for(shop: Shop, inventory: Inventory, arriving: [Size]) -> List<Size>? {
  var in_use = List<Size>(), wide = List<Size>()
  for at, content in shop.contents {
    id = content else continue
    in_use.push(at)
    if inventory.cutters[id].is_wide { wide.push(at) }
  }

  var suits_narrow = shop.ring.clear_of(wide)
  for at in in_use { suits_narrow[at] = false }
  suits_wide = shop.ring.clear_of(in_use)

  // The seats that cover the fewest pockets for narrow cutters leave the most room.
  prices = suits_narrow.map(suits => Price { seat: 0, clear: Int(suits) })
  wide_count = arriving.count(id => inventory.cutters[id].is_wide)
  var seats = (try seating.cheapest_seats(Ring(suits_wide), prices, wide_count)).reversed()
  var is_free = Ring(suits_narrow).clear_of(seats)

  var pockets = List<Size>()
  for id in arriving {
    at = try if inventory.cutters[id].is_wide { seats.pop() } else { is_free.find(true) }
    is_free[at] = false
    pockets.push(at)
  }

  pockets
}
