// Plans the swaps for jobs in a given order. A cutter goes in just before it's needed, in place of
// what's needed latest. Without wide cutters or wear, no plan for that order has fewer swaps.
import ./inventory { Inventory }
import ./machine { Cut, Swap, swaps_between }
import ./placing { Worth, swap_cost }
import ./ring { Capacity, Contents, Ring }
import ./shop { Job, Shop }
import ./stock { Stock }
import ./vacancies

// A job, and the swaps just before it.
pub data Step { job: Size, swaps: List<Swap>, cuts: List<Cut> }

pub data Loading { steps: List<Step>, inventory: Inventory }

pub fn Loading.swap_count(self) -> Int { @steps.sum(step => step.swaps.size) }

// When each tool is needed next, and when each cutter last cut, by position in the order.
type Outlook {
  upcoming: List<List<Size>>,  // For each tool. The soonest is last.
  idle_since: List<Size>,      // For each cutter.
}

fn Outlook.new(shop: Shop, order: [Size]) -> Outlook {
  var upcoming = List.filled(shop.tools.size, List<Size>())
  for position, job in reverse order {
    for need in shop.jobs[job].needs { upcoming[need.tool].push(position) }
  }

  Outlook { upcoming, idle_since: List.filled(shop.cutters.size, 0) }
}

fn Outlook.note_use(edit self, tool: Size) {
  _ = @upcoming[tool].pop() else panic("each use was listed")
}

fn Outlook.note_cuts(edit self, stock: Stock, cuts: [Cut], position: Size) {
  @idle_since.grow_to(stock.inventory.cutters.size, 0)
  for cut in cuts { @idle_since[cut.cutter] = position + 1 }
}

// A cutter with no more work is worth less than this, and any other is worth more.
const least_useful = swap_cost / 64

// The odds that a cutter can stay until it's needed halve over about this many jobs.
const horizon = 8

// Of the cutters that the same job needs next, or that have no more work, the longest idle goes
// first, as that swap can be done earliest.
fn Outlook.worth(self, stock: Stock, id: Size, position: Size) -> Worth {
  tool = stock.inventory.tool(id)
  if @upcoming[tool].last() is some(next_use) and stock.is_useful(id) {
    least_useful
      + (swap_cost - least_useful) * horizon / (horizon + next_use - position)
      + @idle_since[id]
  } else {
    1 + @idle_since[id]
  }
}

// `order` has each job once, and each job's footprint fits in the ring.
pub fn load(start: Stock, capacity: Capacity, order: [Size]) -> Loading {
  loading = load_job_by_job(start, capacity, order)

  // Going job by job can take a cutter out though the ring has room for all that go in, since a
  // cutter may get the pocket that a later wide one needs. That would break rule 9 in NOTES.md, so
  // a loading that only fills empty pockets replaces it, if there is one.
  takes_out = loading.steps.any(step => step.swaps.any(swap => swap.take_out is not none))
  if takes_out { vacancies.fill(start.shop, loading) else loading } else { loading }
}

fn load_job_by_job(take stock: Stock, capacity: Capacity, order: [Size]) -> Loading {
  shop = stock.shop
  var outlook = Outlook(shop, order), steps = List<Step>()
  var contents = shop.contents
  steps.reserve(order.size)
  for position, index in order {
    job = shop.jobs[index]
    for need in job.needs { outlook.note_use(need.tool) }

    var swaps = List<Swap>()
    if not stock.is_loaded_for(job) {
      wanted = stock.choose(job, capacity)
      var next = placing.place(shop.ring, stock.inventory.cutters, contents, wanted, content => {
        if content is some(id) { outlook.worth(stock, id, position) } else { 0 }
      })

      swaps = needed_swaps(shop.ring, edit stock, job, contents, edit next)
      contents = next
    }

    cuts = stock.cut(job)
    outlook.note_cuts(stock, cuts, position)
    steps.push(Step { job: index, swaps, cuts })
  }

  Loading { steps, inventory: stock.inventory }
}

// Makes the swaps from `before` to `after`, but puts in no cutter that the job can do without. That
// happens when a wide cutter displaces one whose tool has others in the ring.
fn needed_swaps(
  ring: Ring,
  edit stock: Stock,
  job: Job,
  before: [Size?],
  edit after: Contents,
) -> List<Swap> {
  var swaps = swaps_between(before, after)
  stock.note_swaps(swaps)
  loop {
    swap = swaps.first_where(each => each.put_in is some(id) and stock.can_do_without(job, id))
      else return swaps

    // The pocket keeps what it had, if that can stay.
    after[swap.pocket] = swap.take_out
    if ring.find_clash(after, stock.inventory.cutters) is not none { after[swap.pocket] = none }
    stock.note_swaps([Swap { ..swap, take_out: swap.put_in, put_in: after[swap.pocket] }])
    swaps = swaps_between(before, after)
  }
}
