// First guesses at a good order, for the search to go on from.
import ./minutes { Minutes }
import ./precedence { Backlog }
import ./shop { Shop }

pub fn similar_jobs_together(shop: Shop) -> List<Size> { greedy_order(shop, (_, _) => (0, 0)) }

// A large batch gets too few tries to move its urgent jobs forward, or to group the others again
// after the order by due time. This does both, and puts off a job whose material hasn't come.
pub fn urgent_jobs_first(shop: Shop) -> List<Size> {
  deadlines = precedence.deadlines(shop)
  greedy_order(shop, (job, elapsed) => {
    (max(shop.jobs[job].ready, elapsed).units, deadlines[job]?.units else Int.max_value())
  })
}

// Of the jobs that may run next, always takes one with the lowest `priority`, given the cutting
// time so far. Of those it takes the one that lacks the fewest tools, supposing that the ring holds
// the tools that were used most recently.
fn greedy_order(shop: Shop, priority: fn(Size, Minutes) -> (Int, Int)) -> List<Size> {
  var recent = shop.contents.filter_map(content => content.map(id => shop.cutters[id].tool))
  recent.sort()  // Their pockets mustn't matter.
  var backlog = Backlog(shop.jobs), order = List<Size>(), elapsed: Minutes = 0
  var waiting = shop.listed_order().filter(job => backlog.is_free(job))
  loop {
    var is_held = List.filled(shop.tools.size, false)
    for tool in recent { is_held[tool] = true }
    closest = waiting.find_min_by(job => {
      needs = shop.jobs[job].needs
      (priority(job, elapsed), needs.count(need => not is_held[need.tool]), -needs.size)
    }) else return order

    job = waiting.remove(closest)
    order.push(job)
    elapsed += shop.jobs[job].minutes()
    backlog.note_taken(job, freed => waiting.push(freed))
    tools = shop.jobs[job].needs.map(need => need.tool)
    recent = tools + recent.filter(tool => not tools.has(tool))
    recent.truncate(shop.ring.pockets())
  }
}
