// The lemmas that the proofs about whole plans use.
part of rules

// Whether the stretch's jobs all lie between its first one's start and its last one's end.
spec fn goes_forward(stretch: Stretch) -> Bool {
  every run in stretch.runs {
    stretch.runs[0].start <= run.start <= run.end <= stretch.runs[stretch.runs.size - 1].end
  }
}

proof fn stretch_goes_forward(shop: Shop, cutters: [Cutter], stretch: Stretch) {
  require is_sound(shop, cutters, stretch), runs_back_to_back(shop, stretch)
  claim goes_forward(stretch)

  // No job takes less than no time, since its minutes are those of its cuts.
  prove every run in stretch.runs { run.start <= run.end }
}

proof fn stretches_go_forward(shop: Shop, stretches: [Stretch], early: Int, late: Int) {
  require 0 <= early < late < stretches.size
  require is_unbroken(shop, stretches), every stretch in stretches { goes_forward(stretch) }
  claim end_of(stretches[early]) is some(end)
    and (if stretches[late].runs.first() is some(first) { end <= first.start } else { true })
    and if stretches[late].stop is some(stop) { end <= stop.start <= stop.end } else { true }

  if early + 1 < late { stretches_go_forward(shop, stretches, early, late - 1) }
}

// A reordering of the listed jobs has each of them once.
pub proof fn each_job_once(shop: Shop, runs: [Run], listed: [Size]) {
  require is_permutation(runs.map(run => run.job), listed)
  require listed.size == shop.jobs.size, every at in 0..listed.size { listed[at] == at }
  claim runs_each_job_once(shop, runs)

  prove every job in 0..listed.size { runs.count(run => run.job == job) == 1 }
}

// The recorded lives still follow after a run that starts from what the earlier ones left.
pub proof fn one_more_run(shop: Shop, cutters: [Cutter], runs: [Run], run: Run) {
  require lives_follow(shop, cutters, runs)
  require every wear in run.wear {
    wear.life_left >= 0
      and wear.life_left.units
        == life_after(shop, cutters, runs, wear.cutter) - cut_in(run, wear.cutter)
  }

  claim lives_follow(shop, cutters, runs + [run])
}

// No job has started early after a run that's ready, and follows all that it's after in `order`.
pub proof fn one_more_start(shop: Shop, order: [Size], runs: [Run], run: Run) {
  require starts_no_job_early(shop, runs), every done in runs { done.end <= run.start }
  require runs.map(done => done.job) == order
  require shop.jobs.get(run.job) is some(job)
    and run.start >= job.ready
    and every awaited in job.after { order.has(awaited) }
  claim starts_no_job_early(shop, runs + [run])
}

// No job takes less than no time, since its minutes are those of its cuts.
pub proof fn run_goes_forward(shop: Shop, cutters: [Cutter], contents: [Size?], run: Run) {
  require does_the_job(shop, cutters, contents, run), takes_its_time(shop, run)
  claim run.start <= run.end
}
