// The lemmas that the proofs about whole plans use.
part of rules

// Whether the stretch's jobs all lie between its first one's start and its last one's end.
spec fn goes_forward(stretch: Stretch) -> Bool {
  every run in stretch.runs {
    stretch.runs[0].start <= run.start <= run.end <= stretch.runs[stretch.runs.size - 1].end
  }
}

proof fn stretch_goes_forward(shop: Shop, cutters: [Cutter], stretch: Stretch) {
  require is_sound(shop, cutters, stretch), runs_back_to_back(shop, stretch)
  claim goes_forward(stretch)

  runs = stretch.runs
  prove every run in runs { run.start <= run.end } by {
    run_goes_forward(shop, cutters, stretch.contents, run)
  }

  prove every at in 0..runs.size {
    runs[0].start <= runs[at].start and runs[at].end <= runs[runs.size - 1].end
  } by {
    runs_go_forward(runs, 0, at)
    runs_go_forward(runs, at, runs.size - 1)
  }
}

proof fn run_goes_forward(shop: Shop, cutters: [Cutter], contents: [Size?], run: Run) {
  require does_the_job(shop, cutters, contents, run), takes_its_time(shop, run)
  claim run.start <= run.end

  prove every need in shop.jobs[run.job].needs { need.minutes >= 0 }
}

proof fn runs_go_forward(runs: [Run], early: Int, late: Int) {
  require 0 <= early <= late < runs.size, every run in runs { run.start <= run.end }
  require every at in 1..runs.size { runs[at].start == runs[at - 1].end }
  claim runs[early].start <= runs[late].start and runs[early].end <= runs[late].end

  if early < late { runs_go_forward(runs, early, late - 1) }
}

proof fn stretches_go_forward(shop: Shop, stretches: [Stretch], early: Int, late: Int) {
  require 0 <= early < late < stretches.size, shop.swap_minutes >= 0
  require is_unbroken(shop, stretches), every stretch in stretches { goes_forward(stretch) }
  claim stretches[early].runs.last() is some(last)
    and stretches[late].stop is some(stop)
    and last.end <= stop.start <= stop.end

  if early + 1 < late { stretches_go_forward(shop, stretches, early, late - 1) }
}

// A reordering of the listed jobs has each of them once.
pub proof fn each_job_once(shop: Shop, runs: [Run], listed: [Size]) {
  require is_permutation(runs.map(run => run.job), listed)
  require listed.size == shop.jobs.size, every at in 0..listed.size { listed[at] == at }
  claim runs_each_job_once(shop, runs)

  prove every job in 0..listed.size { runs.count(run => run.job == job) == 1 } by {
    permutation_count_of(runs.map(run => run.job), listed, listed[job])
    prove listed.count_of(listed[job]) == 1
    prove runs.map(run => run.job).count_of(listed[job]) == runs.count(run => run.job == job)
  }
}

// The recorded lives still follow after a run that starts from what the earlier ones left.
pub proof fn one_more_run(shop: Shop, cutters: [Cutter], runs: [Run], run: Run) {
  require lives_follow(shop, cutters, runs)
  require every wear in run.wear {
    wear.life_left >= 0
      and wear.life_left.units
        == life_after(shop, cutters, runs, wear.cutter) - cut_in(run, wear.cutter)
  }

  claim lives_follow(shop, cutters, runs + [run])

  prove every at in 0..runs.size { (runs + [run])[..at + 1] == runs[..at + 1] }
}
