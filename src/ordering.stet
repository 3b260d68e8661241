// Searches for a good order of the jobs. It counts tries and not time, and has a fixed seed, so the
// same input always gives the same plan.
import random
import ./budget { Budget }
import ./drafts { Draft, Drafter, Score }
import ./guesses
import ./loading { Loading }
import ./precedence { allowed_order, due_order, starting_order }

data Candidate { order: List<Size>, stock: Size, score: Score }

type Search { drafter: read Drafter, budget: Budget, best: Candidate }
  claim @best.stock < @drafter.stocks.size
    and @best.score.cost() == @drafter.draft(@best.order, @best.stock).cost()

spec fn Search.is_no_worse_than(self, earlier: Search) -> Bool {
  identical(@drafter, earlier.drafter) and @best.score.cost() <= earlier.best.score.cost()
}

// Whether, for each draft of the other order, this one has a draft that costs no more.
spec fn does_as_well(drafter: Drafter, order: [Size], other: [Size]) -> Bool {
  every other_stock in 0..drafter.stocks.size {
    any stock in 0..drafter.stocks.size {
      drafter.draft(order, stock).cost() <= drafter.draft(other, other_stock).cost()
    }
  }
}

// Tries the starting order and up to `most_tries` others, and returns the best.
pub fn best_order(drafter: Drafter, most_tries: Size?) -> List<Size> {
  claim does_as_well(drafter, result, starting_order(drafter.shop))
  claim if most_tries != 0 { does_as_well(drafter, result, due_order(drafter.shop)) }

  shop = drafter.shop
  starting = starting_order(shop)
  if most_tries == 0 { return starting }

  grouped = guesses.similar_jobs_together(shop)
  budget = match most_tries {
    some(tries) => Budget.of(tries)
    none => Budget.by_default(shop, typical: drafter.load(grouped, stock: 0))
  }

  var search = Search(drafter, budget, starting), tries_left = budget.tries
  by_due = due_order(shop)
  if by_due != starting {
    search.try_order(by_due)
    tries_left -= 1
  }

  if can_try_all(shop.jobs.size, budget.tries) {
    var order = copy starting
    search.try_all(edit order, 0)
  } else {
    var first_tries: List<List<Size>> = [grouped]
    if shop.has_due_times() { first_tries.push(guesses.urgent_jobs_first(shop)) }
    first_tries.truncate(tries_left)
    search.try_each(first_tries)
    search.improve(tries_left - first_tries.size)
  }

  prove search.best.score.cost() == drafter.draft(search.best.order, search.best.stock).cost()
  search.best.order
}

// A search that has tried just this order. Its first draft isn't counted against the budget.
fn Search.new(drafter: Drafter, budget: Budget, order: [Size]) -> Search {
  claim identical(result.drafter, drafter)
  claim every stock in 0..drafter.stocks.size {
    result.best.score.cost() <= drafter.draft(order, stock).cost()
  }

  first = Candidate { order, stock: 0, score: drafter.draft(order, stock: 0).score() }
  var search = Search { drafter, budget, best: first }
  search.try_order(order, from_stock: 1)
  search
}

// Scores one draft, and keeps it if it's the best yet. Returns none if it's worse than `limit`.
fn Search.try_draft(edit self, order: [Size], stock: Size, limit: Score?) -> Score? {
  claim @is_no_worse_than(old self)
  claim if limit is none { @best.score.cost() <= @drafter.draft(order, stock).cost() }

  loading = @drafter.load(order, stock)
  if limit is some(worst) and loses_on_swaps(loading, worst) { return none }

  draft = Draft(@drafter.shop, loading)
  @budget.note(@drafter.shop, draft.schedule.effort)
  score = draft.score()
  if score < @best.score { @best = Candidate { order, stock, score } }
  if limit is some(worst) and score > worst { none } else { score }
}

// If the rival runs every job with none late, a loading with more swaps loses whatever its stops
// are, since they can only add swaps. That saves choosing them, which may be most of a try's work.
fn loses_on_swaps(loading: Loading, rival: Score) -> Bool {
  rival.jobs_left == 0 and rival.late == 0 and loading.swap_count() > rival.swaps
}

fn Search.try_order(edit self, order: [Size], limit: Score? = none, from_stock: Size = 0) {
  claim @is_no_worse_than(old self)
  claim if limit is none {
    every stock in from_stock..@drafter.stocks.size {
      @best.score.cost() <= @drafter.draft(order, stock).cost()
    }
  }

  for stock in from_stock..@drafter.stocks.size { _ = @try_draft(order, stock, limit) }
}

fn Search.try_each(edit self, orders: [List<Size>]) {
  claim @is_no_worse_than(old self)

  for order in orders { @try_order(order, @best.score) }
}

fn can_try_all(job_count: Size, tries: Size) -> Bool {
  var left = tries
  for factor in 2..=job_count { left /= factor }
  left >= 1
}

fn Search.try_all(edit self, edit order: List<Size>, settled: Size) {
  claim @is_no_worse_than(old self)

  if settled == order.size { @try_order(order, @best.score) }
  for at in settled..order.size {
    job = @drafter.shop.jobs[order[at]]
    if not job.after.all(earlier => order[..settled].has(earlier)) { continue }
    order.swap(settled, at)
    @try_all(edit order, settled + 1)
    order.swap(settled, at)
  }
}

// For each job, the tries that a slot of the search's memory needs. This was found by measuring.
const tries_per_slot = 12

// That's some 40 MB, and far more than a default search uses.
const most_slots = 1_000_000
type Slots = Int where 1 <= it <= most_slots

// Trying every order with two stocks would halve the tries, which costs a large batch more than it
// gains. So the search goes on with the current stock, and takes the next once in this many tries.
const tries_per_switch = 8

// Late acceptance hill climbing: a change is kept if it's no worse than the current order, or than
// the order of some tries ago. A longer memory wanders further, and so needs more tries to settle.
fn Search.improve(edit self, tries: Size) {
  claim @is_no_worse_than(old self)

  var rng = random.new(1), current = copy @best
  slots: Slots = min(1 + tries / (tries_per_slot * current.order.size), most_slots)
  var history = List.filled(slots, current.score)
  for attempt in 0..tries {
    if @budget.is_overrun() { break }
    edit past = history[attempt % history.size]
    order = allowed_order(@drafter.shop.jobs, shaken(current.order, edit rng))
    stock = (current.stock + Int(attempt % tries_per_switch == 0)) % @drafter.stocks.size
    if @try_draft(order, stock, max(current.score, past)) is some(found) {
      current = Candidate { order, stock, score: found }
    }

    past = current.score
  }
}

// Exchanges two jobs, reverses the jobs between them, or moves a few to the other end of that span.
fn shaken(jobs: [Size], edit rng: random.Rng) -> List<Size> {
  var order = copy jobs
  first = rng.below(order.size)
  second = (first + rng.between(1, order.size - 1)) % order.size
  edit span = order[min(first, second)..max(first, second) + 1]
  match rng.below(4) {
    0 => span.swap(0, span.size - 1)
    1 => span.reverse()
    else => {
      moved = rng.between(1, min(3, span.size - 1))
      split = if first < second { moved } else { span.size - moved }
      span[..split].reverse()
      span[split..].reverse()
      span.reverse()
    }
  }

  order
}
