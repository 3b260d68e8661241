// Makes the plan for a shop.
import ./drafts { Drafter }
import ./ordering
import ./plan { Plan }
import ./rules
import ./shop { Shop }
import ./spreading { NoTimeToSwap }
import ./stock { Footprint }

// A job that the ring can't hold, even with new cutters and nothing else in it.
pub data Misfit { job: Size, footprint: Footprint }
pub data JobsDontFit { misfits: List<Misfit> }

// `tries` is how many orders to try besides the starting one.
pub fn make_plan(shop: Shop, tries: Size?) -> Plan {
  claim if succeeds { rules.keeps_every_rule(shop, result) }

  // The jobs are refused just when one doesn't fit, and then exactly those are named.
  claim (fails JobsDontFit)
    == any job in shop.jobs { not stock.footprint(shop, job).fits(shop.ring.capacity()) }
  claim if fails JobsDontFit(refusal) {
    every index, job in shop.jobs {
      stock.footprint(shop, job).fits(shop.ring.capacity())
        == not any misfit in refusal.misfits { misfit.job == index }
    }
  }

  // The absences are refused only if, from some minute on, they leave no time for a single swap.
  claim if fails NoTimeToSwap(stuck) {
    shop.operator.never_has_time(stuck.since, shop.swap_minutes)
  }

  capacity = shop.ring.capacity()
  var misfits = List<Misfit>()
  for index, job in shop.jobs {
    invariant every misfit in misfits {
      misfit.job < index and not stock.footprint(shop, shop.jobs[misfit.job]).fits(capacity)
    }

    invariant every done in 0..index {
      stock.footprint(shop, shop.jobs[done]).fits(capacity)
        or any misfit in misfits { misfit.job == done }
    }

    footprint = stock.footprint(shop, job)
    if not footprint.fits(capacity) { misfits.push(Misfit { job: index, footprint }) }
  }

  if not misfits.is_empty() { fail JobsDontFit { misfits } }
  drafter = Drafter(shop, capacity)
  draft = drafter.best_draft(ordering.best_order(drafter, tries))
  plan.carry_out(shop, draft.schedule.gather(draft.loading)) catch e {
    match e {
      NoTimeToSwap(stuck) => fail stuck
      else => panic("the planner proposed something that the machine refuses")
    }
  }
}
