// Decides how long the search goes on. It counts work and not time, so that the same input always
// gives the same plan. For that reason, changing any number here changes default plans.
import ./loading { Loading }
import ./shop { Shop }
import ./stock
import ./stops { Effort, Schedule }

// This much takes a few seconds. The weights below are rough, and slow/search_time.py checks that
// they give shops of many shapes about the same time.
const default_work = 2_000_000_000

// Setting a try up, which goes through the shop's tools and cutters.
const work_per_try = 100
const work_per_tool_or_cutter = 20

// Checking each of a job's `after` jobs, and looking at each cutter that could do some of its work.
const work_per_earlier_job = 10
const work_per_cutter_seen = 10

// Placing a narrow cutter takes this much, and one more for each pocket of the ring. Seating a wide
// one takes several times that.
const work_per_placing = 30
const placings_per_wide = 4

// Weighing a way to stop, and looking for its gap among the one-off absences. However many of those
// are listed, the index of gaps makes that about as quick as looking at `most_absences_seen`.
const work_per_offer = 10
const absences_per_unit = 4
const most_absences_seen = 20

// Each job, way or repeat that's looked at because of ready times, due times or repeating absences.
const work_per_calendar_item = 5

pub type Budget { pub readonly tries: Size, is_default: Bool, calendar_work: Int = 0 }

pub fn Budget.of(tries: Size) -> Budget { Budget { tries, is_default: false } }

// A few seconds' worth, going by the work that a typical try takes.
pub fn Budget.by_default(shop: Shop, typical: Loading) -> Budget {
  work = loading_work(shop, typical) + scheduling_work(shop, stops.schedule(shop, typical))
  Budget { tries: max(default_work / work, 1), is_default: true }
}

// Ready and due times can make one order take a thousand times the work of another, so no order is
// sure to be typical. A default search therefore also counts that work as it goes.
pub fn Budget.note(edit self, shop: Shop, effort: Effort) {
  @calendar_work += calendar_work(shop, effort)
}

pub fn Budget.is_overrun(self) -> Bool { @is_default and @calendar_work > default_work }

fn loading_work(shop: Shop, loading: Loading) -> Int {
  on_hand = most_on_hand(shop, loading)
  var work = work_per_try + work_per_tool_or_cutter * (shop.tools.size + shop.cutters.size)
  for job in shop.jobs {
    work += work_per_earlier_job * job.after.size
    work += work_per_cutter_seen * job.needs.sum(need => on_hand[need.tool])
    footprint = stock.footprint(shop, job)
    placings = footprint.narrow + placings_per_wide * footprint.wide
    work += placings * (work_per_placing + shop.ring.pockets())
  }

  work
}

// How many cutters of each tool there are to choose from, once its part-worn duplicates pile up.
fn most_on_hand(shop: Shop, loading: Loading) -> List<Int> {
  var life = copy loading.inventory.life
  for step in loading.steps {
    for cut in step.cuts { life[cut.cutter] -= cut.minutes }
  }

  var counts = List.filled(shop.tools.size, 0)
  for id, cutter in loading.inventory.cutters {
    if life[id] > 0 or not loading.inventory.is_duplicate(id) { counts[cutter.tool] += 1 }
  }

  counts
}

fn scheduling_work(shop: Shop, schedule: Schedule) -> Int {
  finish = schedule.timing().finish
  absences = shop.operator.one_offs.count(absence => absence.from < finish)
  per_offer = work_per_offer + min(absences, most_absences_seen) / absences_per_unit
  per_offer * schedule.effort.offers + calendar_work(shop, schedule.effort)
}

fn calendar_work(shop: Shop, effort: Effort) -> Int {
  repeats_seen = effort.repeat_passes * shop.operator.repeats.size
  work_per_calendar_item * (effort.timed_steps + effort.ways_sifted + repeats_seen)
}
