// Decides which cutters do each job's work, and when a duplicate is added.
import ./inventory { Inventory }
import ./machine { Cut, Swap }
import ./minutes { Minutes }
import ./ring { Capacity }
import ./shop { Job, Need, Shop, Tool }

// What a job takes at the least, which is with new cutters.
pub data Footprint { wide: Int, narrow: Int }

pub fn Footprint.fits(self, capacity: Capacity) -> Bool { capacity.holds(@wide, @narrow) }

fn Footprint.plus(self, tool: Tool, count: Int) -> Footprint {
  if tool.is_wide { return Footprint { ..self, wide: @wide + count } }
  Footprint { ..self, narrow: @narrow + count }
}

fn fewest_cutters(shop: Shop, need: Need) -> Int {
  // That many new cutters last, and one fewer wouldn't.
  spec life = shop.tools[need.tool].life
  claim if life > 0 { life * (result - 1) < need.minutes <= life * result }

  need.minutes.units.ceil_div(shop.tools[need.tool].life.units)
}

pub fn footprint(shop: Shop, job: Job) -> Footprint {
  claim result.wide == job.needs.sum(need => if shop.tools[need.tool].is_wide {
    fewest_cutters(shop, need)
  } else {
    0
  })

  claim result.wide + result.narrow == job.needs.sum(need => fewest_cutters(shop, need))

  var wide = 0, narrow = 0
  for need in job.needs {
    count = fewest_cutters(shop, need)
    if shop.tools[need.tool].is_wide { wide += count } else { narrow += count }
  }

  Footprint { wide, narrow }
}

pub type Stock {
  pub readonly shop: read Shop,
  pub readonly inventory: Inventory,
  life: List<Minutes>,  // What each cutter has left.
  is_loaded: List<Bool>,
  usable: List<List<Size>>,  // Each tool's cutters that have life left, freshest first.
  demand: List<Minutes>,     // Each tool's minutes in the jobs that haven't run yet.

  // For each tool, the life left on all its cutters, and on those in the ring.
  total_life: List<Minutes>,
  loaded_life: List<Minutes>,
}

pub fn Stock.new(shop: Shop) -> Stock { Stock.of(shop, Inventory(shop)) }

// The stock at minute 0. Any duplicates in the inventory are on the shelf.
pub fn Stock.of(shop: Shop, inventory: Inventory) -> Stock {
  from shop

  var stock = Stock {
    shop,
    inventory,
    life: inventory.life,
    is_loaded: List.filled(inventory.cutters.size, false),
    usable: List.filled(shop.tools.size, []),
    demand: shop.demand(),
    total_life: List.filled(shop.tools.size, 0),
    loaded_life: List.filled(shop.tools.size, 0),
  }

  for content in shop.contents {
    if content is some(id) { stock.set_loaded(id, true) }
  }

  for id, cutter in inventory.cutters {
    stock.total_life[cutter.tool] += inventory.life[id]
    if inventory.life[id] > 0 { stock.usable[cutter.tool].push(id) }
  }

  for edit ids in stock.usable { ids.sort_by(id => -inventory.life[id].units) }
  stock
}

// The stocks that a loading may start from. The first is the shop's own. A worn cutter's last
// minutes can cost a swap or a night, so if any can be written off, a second stock does that.
pub fn starting_stocks(shop: Shop) -> List<Stock> {
  claim result.size > 0 and identical(result[0], Stock(shop))
  claim if Stock(shop).without_worn_cutters() is some(inventory) {
    result.size == 2 and identical(result[1], Stock.of(shop, inventory))
  }

  own = Stock(shop)
  inventory = own.without_worn_cutters() else return [own]
  [own, Stock.of(shop, inventory)]
}

// Writes off the cutters of each tool whose duplicates, which it needs anyway, could do all its
// work. It's none if that changes nothing.
fn Stock.without_worn_cutters(self) -> Inventory? {
  var inventory = copy @inventory
  for tool, ids in @usable {
    duplicates = @shortfall(tool)
    if duplicates == 0 or @shop.tools[tool].life * duplicates < @demand[tool] { continue }
    for id in ids { inventory.write_off(id) }
  }

  if inventory.life == @inventory.life { none } else { inventory }
}

fn Stock.add_duplicate(edit self, tool: Size) -> Size {
  id = @inventory.add_duplicate(@shop, tool)
  @life.push(@inventory.life[id])
  @is_loaded.push(false)
  @usable[tool].insert(@usable[tool].partition_point(other => @life[other] >= @life[id]), id)
  @total_life[tool] += @life[id]
  id
}

fn Stock.set_loaded(edit self, id: Size, is_loaded: Bool) {
  if @is_loaded[id] == is_loaded { return }
  @is_loaded[id] = is_loaded
  @loaded_life[@inventory.tool(id)] += if is_loaded { @life[id] } else { -@life[id] }
}

// Whether the tool's cutters in the ring have the life for this.
pub fn Stock.meets(self, need: Need) -> Bool { @loaded_life[need.tool] >= need.minutes }

// Whether the job could start with the ring as it is.
pub fn Stock.is_loaded_for(self, job: Job) -> Bool { job.needs.all(need => @meets(need)) }

// Whether the job could still start if this cutter, which is in the ring, weren't.
pub fn Stock.can_do_without(self, job: Job, id: Size) -> Bool {
  tool = @inventory.tool(id)
  job.needs.all(need => need.tool != tool or @loaded_life[tool] - @life[id] >= need.minutes)
}

// How many of these cutters it takes, from the first on, to cut for so long.
fn Stock.count_for(self, ids: [Size], minutes: Minutes) -> Int? {
  var left = minutes, count = 0
  while left > 0 {
    left -= @life[try ids.get(count)]
    count += 1
  }

  count
}

// How many more duplicates the tool takes to last through all the jobs.
fn Stock.shortfall(self, tool: Size) -> Int {
  lacking = @demand[tool] - @total_life[tool]
  if lacking > 0 { lacking.units.ceil_div(@shop.tools[tool].life.units) } else { 0 }
}

// The fewest cutters that meet the need, with no more duplicates than the tool's shortfall.
fn Stock.fewest_on_hand(self, need: Need) -> Int {
  new = min(@shortfall(need.tool), fewest_cutters(@shop, need))
  left = need.minutes - @shop.tools[need.tool].life * new
  new + (@count_for(@usable[need.tool], left) else panic("the shortfall covers every job"))
}

// Worn cutters take more pockets than new ones. This adds the duplicates that the job can't fit
// without, and returns the least that it then takes.
fn Stock.make_room(edit self, job: Job, capacity: Capacity) -> Footprint {
  var taken = Footprint { wide: 0, narrow: 0 }
  for need in job.needs {
    taken = taken.plus(@shop.tools[need.tool], @fewest_on_hand(need))
  }

  if taken.fits(capacity) { return taken }

  // Starting from all new cutters, each tool does without as many as the ring allows. Wide tools
  // and those that gain the most pockets go last, so they're the ones to keep theirs.
  taken = footprint(@shop, job)
  needs = job.needs.sorted_by(need => {
    (@shop.tools[need.tool].is_wide, @fewest_on_hand(need) - fewest_cutters(@shop, need))
  })

  for need in needs {
    tool = @shop.tools[need.tool]
    others = taken.plus(tool, -fewest_cutters(@shop, need))
    loop {
      taken = others.plus(tool, @fewest_on_hand(need))
      if taken.fits(capacity) { break }
      _ = @add_duplicate(need.tool)
    }
  }

  taken
}

// Returns cutters that can finish the job and fit in the ring together. Its footprint has to fit.
// From here on they count as loaded, so that `is_useful` sees which cutters they replace.
pub fn Stock.choose(edit self, job: Job, capacity: Capacity) -> List<Size> {
  var taken = @make_room(job, capacity), chosen = List<Size>()
  for need in job.needs {
    others = taken.plus(@shop.tools[need.tool], -@fewest_on_hand(need))
    ids = @choose_for(need, others, capacity)
    taken = others.plus(@shop.tools[need.tool], ids.size)
    chosen.append(ids)
  }

  chosen
}

// Starts from the tool's cutters in the ring, and brings in the freshest, one at a time, until
// enough of them fit beside the job's others.
fn Stock.choose_for(edit self, need: Need, others: Footprint, capacity: Capacity) -> List<Size> {
  loop {
    if @meets(need) {
      // The freshest may manage without the rest, whose pockets are then up for use.
      var chosen = @usable[need.tool].filter(id => @is_loaded[id])
      chosen.truncate(@count_for(chosen, need.minutes) else panic("they meet the need"))
      if others.plus(@shop.tools[need.tool], chosen.size).fits(capacity) { return chosen }
    }

    @set_loaded(@next_from_shelf(need.tool), true)
  }
}

// The tool's freshest cutter on the shelf. A duplicate that's needed sooner or later goes before a
// worn cutter, since it lasts longer between swaps.
fn Stock.next_from_shelf(edit self, tool: Size) -> Size {
  freshest = @usable[tool].first_where(id => not @is_loaded[id])
  if freshest is some(id) and @life[id] == @shop.tools[tool].life { return id }
  if @shortfall(tool) > 0 { return @add_duplicate(tool) }
  freshest else panic("room was made for the cutters on hand")
}

pub fn Stock.note_swaps(edit self, swaps: [Swap]) {
  // A cutter that moves is both taken out and put in.
  for swap in swaps {
    if swap.take_out is some(id) { @set_loaded(id, false) }
  }

  for swap in swaps {
    if swap.put_in is some(id) { @set_loaded(id, true) }
  }
}

// Whether the remaining jobs have a use for this cutter, beyond the fresher ones in the ring.
pub fn Stock.is_useful(self, id: Size) -> Bool {
  tool = @inventory.tool(id)
  var uncovered = @demand[tool]
  for other in @usable[tool] {
    if other == id { return uncovered > 0 }
    if @is_loaded[other] { uncovered -= @life[other] }
  }

  false
}

// Runs the job. The most worn cutter of each tool cuts first, so that its pocket comes free.
pub fn Stock.cut(edit self, job: Job) -> List<Cut> {
  var cuts = List<Cut>()
  cuts.reserve(job.needs.size)
  for need in job.needs {
    var left = need.minutes
    for at in reverse 0..@usable[need.tool].size {
      id = @usable[need.tool][at]
      if not @is_loaded[id] { continue }
      minutes = min(left, @life[id])
      cuts.push(Cut { cutter: id, minutes })
      @wear(need.tool, at, minutes)
      left -= minutes
      if left == 0 { break }
    }

    @demand[need.tool] -= need.minutes
  }

  cuts
}

// Takes life from the loaded cutter at this position in `usable`, and moves it back to keep the
// order. Sorting them all again would be slow, since worn duplicates pile up on the shelf.
fn Stock.wear(edit self, tool: Size, at: Size, minutes: Minutes) {
  edit usable = @usable[tool]
  id = usable[at]
  @life[id] -= minutes
  @total_life[tool] -= minutes
  @loaded_life[tool] -= minutes
  if @life[id] == 0 {
    _ = usable.remove(at)
  } else if usable.get(at + 1) is some(next) and @life[next] > @life[id] {
    _ = usable.remove(at)
    usable.insert(usable.partition_point(other => @life[other] > @life[id]), id)
  }
}
