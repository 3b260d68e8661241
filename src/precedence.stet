// Which orders the jobs' `after` lists allow.
import graph { Graph }
import ./minutes { Minutes }
import ./shop { Job, Shop }

fn waits_for(jobs: [Job]) -> Graph { Graph.of(jobs, (edges, job) => edges.add_all(job.after)) }

// The jobs of one circle, if there is any. Each waits for the next, and the last for the first.
pub fn find_circle(jobs: [Job]) -> List<Size>? {
  _ = waits_for(jobs).reverse_toposort() catch circle { return circle.nodes.map(job => Size(job)) }
  none
}

// Whether each job in `order` comes later than all its `after` jobs.
pub fn allows(jobs: [Job], order: [Size]) -> Bool {
  claim if result {
    every at, job in order {
      every earlier in jobs[job].after { order[..at].has(earlier) }
    }
  }

  var is_taken = List.filled(jobs.size, false)
  for at, job in order {
    invariant every other in 0..jobs.size { is_taken[other] == order[..at].has(other) }

    if not jobs[job].after.all(earlier => is_taken[earlier]) { return false }
    is_taken[job] = true
  }

  true
}

// Keeps track of which jobs could be taken next, as an order is put together.
pub type Backlog {
  followers: Graph,
  awaited: List<Int>,  // For each job, how many of its `after` jobs have yet to be taken.
}

pub fn Backlog.new(jobs: [Job]) -> Backlog {
  Backlog { followers: waits_for(jobs).reversed(), awaited: jobs.map(job => job.after.size) }
}

pub fn Backlog.is_free(self, job: Size) -> Bool { @awaited[job] == 0 }

// Calls `freed` with each job that was waiting for just this one.
pub fn Backlog.note_taken(edit self, job: Size, freed: fn(Size)) {
  for follower in @followers.successors(job) {
    @awaited[follower] -= 1
    if @awaited[follower] == 0 { freed(follower) }
  }
}

// Takes, again and again, the first job in `listing` not yet taken whose `after` jobs have all been
// taken. `listing` has each job once.
pub fn allowed_order(jobs: [Job], take listing: List<Size>) -> List<Size> {
  if allows(jobs, listing) { return listing }

  var backlog = Backlog(jobs), positions = List.filled(jobs.size, Size(0)), free = Heap<Size>()
  for at, job in listing {
    positions[job] = at
    if backlog.is_free(job) { free.push(at, (a, b) => a < b) }
  }

  var order = List<Size>()
  while free.pop((a, b) => a < b) is some(at) {
    order.push(listing[at])
    backlog.note_taken(listing[at], job => free.push(positions[job], (a, b) => a < b))
  }

  order
}

pub fn starting_order(shop: Shop) -> List<Size> { allowed_order(shop.jobs, shop.listed_order()) }

// The starting order, if the jobs were listed by due time. Those without one come last.
pub fn due_order(shop: Shop) -> List<Size> {
  listing = shop.listed_order().sorted_by(job => shop.jobs[job].due?.units else Int.max_value())
  allowed_order(shop.jobs, listing)
}

// When each job has to end, for its own due time and to leave the cutting time for those after it.
pub fn deadlines(shop: Shop) -> List<Minutes?> {
  var ends = shop.jobs.map(job => job.due)
  for job in reverse starting_order(shop) {
    start = (ends[job] else continue) - shop.jobs[job].minutes()
    for earlier in shop.jobs[job].after { ends[earlier] = min(start, ends[earlier] else start) }
  }

  ends
}
