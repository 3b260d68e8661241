import random

fn jobs_after(lists: [List<Size>]) -> List<Job> {
  lists.map(after => Job { name: "job", needs: [], after })
}

test "a job that has to wait keeps its turn, and doesn't pull its earlier operations forward" {
  expect allowed_order(jobs_after([[2], [], [], []]), [0, 1, 2, 3]) == [1, 2, 0, 3]
  expect allowed_order(jobs_after([[1], [3], [3], []]), [0, 1, 2, 3]) == [3, 1, 0, 2]
}

test "the allowed order keeps taking the first listed job whose `after` jobs are taken" (
  seed: u32,
) {
  var rng = random.new(seed), lists = List<List<Size>>(), listing = List<Size>()
  for job in 0..rng.below(12) {
    lists.push(rng.sample(listing, rng.below(3)))
    listing.push(job)
  }

  rng.shuffle(edit listing)
  var taken = List<Size>()
  while listing.first_where(job => not taken.has(job) and lists[job].all(each => taken.has(each)))
      is some(next) {
    taken.push(next)
  }

  jobs = jobs_after(lists)
  expect find_circle(jobs) is none
  expect allowed_order(jobs, listing) == taken
  expect allows(jobs, listing) == (listing == taken)
}

test "a circle leaves out the jobs that only lead into it, or out of it" {
  expect find_circle(jobs_after([[1], [2], [4, 3], [2], []]))?.sorted() == [2, 3]
  expect find_circle(jobs_after([[1], [1]])) == [1]
}
