// Searches for a good order of the jobs. It counts tries and not time, and has a fixed seed, so the
// same input always gives the same plan.
import random
import ./budget { Budget }
import ./guesses
import ./loading { Loading }
import ./minutes { Lateness }
import ./precedence { allowed_order, due_order, starting_order }
import ./ring { Capacity }
import ./shop { Shop }
import ./stock
import ./stops { Schedule }

// Lower is better, and an earlier field outweighs all later ones. Times are in thousandths.
data Score {
  jobs_left: Size,
  late: Lateness,
  swaps: Int,
  finish: Int,
  duplicates: Int,
  stops: Int,
  minus_longest_stretch: Int,
}

Score is Ordered

data Candidate { order: List<Size>, spares_worn: Bool, score: Score }

type Search {
  shop: read Shop,
  spent: Shop?,  // The shop without its spare life, if it has any.
  capacity: read Capacity,
  best: Candidate,
  budget: Budget,
}
  claim @best.score.cost() == cost(@shop, @load(@best.order, @best.spares_worn))

// What rule 7 compares: the jobs that can't run, then the minutes late, and then the swaps.
type Cost = (Size, Lateness, Int)

fn Score.cost(self) -> Cost { (@jobs_left, @late, @swaps) }

spec fn cost(shop: Shop, proposal: Loading) -> (Int, Int, Int) {
  schedule = stops.schedule(shop, proposal)
  (schedule.jobs_left(), schedule.timing().late, proposal.swap_count() + schedule.added_swaps())
}

// That of an order's better loading.
spec fn least_cost(shop: Shop, spent: Shop?, capacity: Capacity, order: [Size]) -> (Int, Int, Int) {
  using = cost(shop, loading.load(shop, capacity, order))
  other = spent else return using
  sparing = cost(shop, loading.load(other, capacity, order))
  if sparing < using { sparing } else { using }
}

spec fn Search.is_no_worse_than(self, earlier: Search) -> Bool {
  identical(@shop, earlier.shop)
    and identical(@spent, earlier.spent)
    and identical(@capacity, earlier.capacity)
    and @best.score.cost() <= earlier.best.score.cost()
}

fn Score.of(proposal: Loading, schedule: Schedule) -> Score {
  timing = schedule.timing()
  Score {
    jobs_left: schedule.jobs_left(),
    late: timing.late,
    swaps: proposal.swap_count() + schedule.added_swaps(),
    finish: timing.finish.units,
    duplicates: proposal.inventory.duplicates().size,
    stops: timing.stops,
    minus_longest_stretch: -timing.longest_stretch.units,
  }
}

fn score(shop: Shop, proposal: Loading) -> Score {
  Score.of(proposal, stops.schedule(shop, proposal))
}

// An order's loading. Worn cutters that save no duplicate go unused if that gives a better plan.
pub fn best_loading(shop: Shop, capacity: Capacity, order: [Size]) -> Loading {
  claim cost(shop, result) == least_cost(shop, stock.without_worn_cutters(shop), capacity, order)
  claim score(shop, result) <= score(shop, loading.load(shop, capacity, order))
  claim if stock.without_worn_cutters(shop) is some(spent) {
    score(shop, result) <= score(shop, loading.load(spent, capacity, order))
  }

  using = loading.load(shop, capacity, order)
  sparing = loading.load(stock.without_worn_cutters(shop) else return using, capacity, order)
  if score(shop, sparing) < score(shop, using) { sparing } else { using }
}

fn Search.load(self, order: [Size], spares_worn: Bool) -> Loading {
  if spares_worn and @spent is some(spent) { return loading.load(spent, @capacity, order) }
  loading.load(@shop, @capacity, order)
}

// Scores one loading and keeps it if it's the best yet. Returns none if it's worse than `limit`.
fn Search.try_loading(edit self, order: [Size], spares_worn: Bool, limit: Score? = none) -> Score? {
  claim @is_no_worse_than(old self)
  claim if limit is none { @best.score.cost() <= cost(@shop, @load(order, spares_worn)) }

  proposal = @load(order, spares_worn)
  if limit is some(worst)
      and worst.jobs_left == 0
      and worst.late == 0
      and proposal.swap_count() > worst.swaps {
    return none
  }

  schedule = stops.schedule(@shop, proposal)
  @budget.note(@shop, schedule.effort)
  found = Score.of(proposal, schedule)
  if found < @best.score {
    @best = Candidate { order: copy order, spares_worn, score: found }
  }

  if limit is some(worst) and found > worst { none } else { found }
}

fn Search.try_order(edit self, order: [Size], limit: Score? = none) {
  claim @is_no_worse_than(old self)
  claim if limit is none {
    @best.score.cost() <= least_cost(@shop, @spent, @capacity, order)
  }

  _ = @try_loading(order, spares_worn: false, limit)
  if @spent is not none { _ = @try_loading(order, spares_worn: true, limit) }
}

fn Search.try_each(edit self, orders: [List<Size>]) {
  claim @is_no_worse_than(old self)

  for order in orders { @try_order(order, @best.score) }
}

// Tries the starting order and up to `most_tries` others, and returns the best.
pub fn best_order(shop: Shop, capacity: Capacity, most_tries: Size?) -> List<Size> {
  spec spent = stock.without_worn_cutters(shop)
  claim least_cost(shop, spent, capacity, result)
    <= least_cost(shop, spent, capacity, starting_order(shop))
  claim if most_tries != 0 {
    least_cost(shop, spent, capacity, result) <= least_cost(shop, spent, capacity, due_order(shop))
  }

  starting = starting_order(shop)
  if most_tries == 0 { return starting }

  grouped = guesses.similar_jobs_together(shop)
  budget = if most_tries is some(given) {
    Budget.of(given)
  } else {
    Budget.by_default(shop, loading.load(shop, capacity, grouped))
  }

  tries = budget.tries
  first_score = score(shop, loading.load(shop, capacity, starting))
  var search = Search {
    shop,
    spent: stock.without_worn_cutters(shop),
    capacity,
    best: Candidate { order: starting, spares_worn: false, score: first_score },
    budget,
  }

  if search.spent is not none { _ = search.try_loading(starting, spares_worn: true) }
  prove search.best.score.cost() <= least_cost(shop, search.spent, capacity, starting)

  var tries_left = tries
  by_due = due_order(shop)
  if by_due != starting {
    search.try_order(by_due)
    tries_left -= 1
  }

  if can_try_all(shop.jobs.size, tries) {
    var order = copy starting
    search.try_all(edit order, 0)
  } else {
    var first_tries: List<List<Size>> = [grouped]
    if shop.has_due_times() { first_tries.push(guesses.urgent_jobs_first(shop)) }
    first_tries.truncate(tries_left)
    search.try_each(first_tries)
    search.improve(tries_left - first_tries.size)
  }

  prove least_cost(shop, search.spent, capacity, search.best.order) <= search.best.score.cost()
  search.best.order
}

fn can_try_all(job_count: Size, tries: Size) -> Bool {
  var left = tries
  for factor in 2..=job_count { left /= factor }
  left >= 1
}

fn Search.try_all(edit self, edit order: List<Size>, settled: Size) {
  claim @is_no_worse_than(old self)

  if settled == order.size { @try_order(order, @best.score) }
  for at in settled..order.size {
    if not @shop.jobs[order[at]].after.all(earlier => order[..settled].has(earlier)) { continue }
    order.swap(settled, at)
    @try_all(edit order, settled + 1)
    order.swap(settled, at)
  }
}

// For each job, the tries that a slot of the search's memory needs. This was found by measuring.
const tries_per_slot = 12

// That's some 40 MB, and far more than a default search uses.
const most_slots = 1_000_000
type Slots = Int where 1 <= it <= most_slots

// Trying both loadings of every order would halve the tries, which costs a large batch more than it
// gains. So the search goes on with the current kind, and takes the other once in this many tries.
const tries_per_switch = 8

// Late acceptance hill climbing: a change is kept if it's no worse than the current order, or than
// the order of some tries ago. A longer memory wanders further, and so needs more tries to settle.
fn Search.improve(edit self, tries: Size) {
  claim @is_no_worse_than(old self)

  var rng = random.new(1), current = copy @best
  slots: Slots = min(1 + tries / (tries_per_slot * current.order.size), most_slots)
  var history = List.filled(slots, current.score)
  for attempt in 0..tries {
    if @budget.is_overrun() { break }
    edit past = history[attempt % history.size]
    order = allowed_order(@shop.jobs, shaken(current.order, edit rng))
    switches = @spent is not none and attempt % tries_per_switch == 0
    spares_worn = current.spares_worn != switches
    if @try_loading(order, spares_worn, max(current.score, past)) is some(found) {
      current = Candidate { order, spares_worn, score: found }
    }

    past = current.score
  }
}

// Exchanges two jobs, reverses the jobs between them, or moves a few to the other end of that span.
fn shaken(jobs: [Size], edit rng: random.Rng) -> List<Size> {
  var order = copy jobs
  first = rng.below(order.size)
  second = (first + rng.between(1, order.size - 1)) % order.size
  edit span = order[min(first, second)..max(first, second) + 1]
  match rng.below(4) {
    0 => span.swap(0, span.size - 1)
    1 => span.reverse()
    else => {
      moved = rng.between(1, min(3, span.size - 1))
      split = if first < second { moved } else { span.size - moved }
      span[..split].reverse()
      span[split..].reverse()
      span.reverse()
    }
  }

  order
}
