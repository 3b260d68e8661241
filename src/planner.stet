// Makes the plan for a shop.
import ./loading
import ./ordering
import ./plan { Plan }
import ./rules
import ./shop { Shop }
import ./stock { Footprint }
import ./stops

// A job that the ring can't hold, even with new cutters and nothing else in it.
pub data Misfit { job: Size, footprint: Footprint }
pub data JobsDontFit { misfits: List<Misfit> }

// `tries` is how many orders to try besides the listed one.
pub fn make_plan(shop: Shop, tries: Size?) -> Plan {
  claim if succeeds { rules.keeps_every_rule(shop, result) }

  capacity = shop.ring.capacity()
  var misfits = List<Misfit>()
  for index, job in shop.jobs {
    footprint = stock.footprint(shop, job)
    if not capacity.holds(footprint.wide, footprint.narrow) {
      misfits.push(Misfit { job: index, footprint })
    }
  }

  if not misfits.is_empty() { fail JobsDontFit { misfits } }
  order = ordering.best_order(shop, capacity, tries else ordering.default_tries(shop))
  proposal = loading.load(shop, capacity, order)
  plan.carry_out(shop, stops.schedule(shop, proposal).gather(proposal)) catch _ {
    panic("the planner proposed something that the machine refuses")
  }
}
