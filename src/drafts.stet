// Turns an order of the jobs into a draft of a plan, and ranks drafts. An order has one draft for
// each of the starting stocks, which differ in whether worn cutters are used.
import ./loading { Loading }
import ./minutes { Lateness }
import ./ring { Capacity }
import ./shop { Shop }
import ./stock { Stock, starting_stocks }
import ./stops { Schedule }

// Lower is better, and an earlier field outweighs all later ones. Times are in thousandths.
pub data Score {
  jobs_left: Size,
  late: Lateness,
  swaps: Int,
  finish: Int,
  duplicates: Int,
  stops: Int,
  minus_longest_stretch: Int,
}

pub Score is Ordered

pub spec fn Score.cost(self) -> (Int, Int, Int) { (@jobs_left, @late, @swaps) }

// A loading, and the stops at which its swaps are done.
pub data Draft { loading: Loading, schedule: Schedule }

pub fn Draft.new(shop: Shop, take loading: Loading) -> Draft {
  schedule = stops.schedule(shop, loading)
  Draft { loading, schedule }
}

pub fn Draft.score(self) -> Score {
  claim result.cost() == @cost()

  timing = @schedule.timing()
  Score {
    jobs_left: @schedule.jobs_left(),
    late: timing.late,
    swaps: @loading.swap_count() + @schedule.added_swaps(),
    finish: timing.finish.units,
    duplicates: @loading.inventory.duplicates().size,
    stops: timing.stops,
    minus_longest_stretch: -timing.longest_stretch.units,
  }
}

// What rule 7 in NOTES.md compares: the jobs that can't run, the minutes late, and then the swaps.
pub spec fn Draft.cost(self) -> (Int, Int, Int) {
  (@schedule.jobs_left(), @schedule.timing().late, @loading.swap_count() + @schedule.added_swaps())
}

// Elsewhere, a stock is named by its position in `stocks`.
pub type Drafter {
  pub readonly shop: read Shop,
  capacity: read Capacity,
  pub readonly stocks: List<Stock>,
} where stocks.size > 0

// Each job's footprint has to fit in the ring.
pub fn Drafter.new(shop: Shop, capacity: Capacity) -> Drafter {
  claim identical(result.shop, shop) and identical(result.stocks, starting_stocks(shop))

  Drafter { shop, capacity, stocks: starting_stocks(shop) }
}

pub fn Drafter.load(self, order: [Size], stock: Size) -> Loading {
  loading.load(@stocks[stock], @capacity, order)
}

pub fn Drafter.draft(self, order: [Size], stock: Size) -> Draft {
  claim identical(result.loading, loading.load(@stocks[stock], @capacity, order))
  claim identical(result.schedule, stops.schedule(@shop, result.loading))

  Draft(@shop, @load(order, stock))
}

// The first stock wins a tie, so worn cutters only go unused if that gives a better plan.
pub fn Drafter.best_draft(self, order: [Size]) -> Draft {
  claim any stock in 0..@stocks.size { identical(result, @draft(order, stock)) }
  claim every stock in 0..@stocks.size {
    result.score() <= @draft(order, stock).score() and result.cost() <= @draft(order, stock).cost()
  }

  var best = @draft(order, 0)
  for stock in 1..@stocks.size {
    // Stating this saves the prover a long search.
    invariant every tried in 0..stock {
      best.score() <= @draft(order, tried).score() and best.cost() <= @draft(order, tried).cost()
    }

    other = @draft(order, stock)
    if other.score() < best.score() { best = other }
  }

  best
}
