import json
import ./audit { audit }
import ./input
import ./report
import ./samples { Grain, JobFile, ShopFile }

// Tries every choice of pockets for the job's wide cutters, when all its cutters are new.
fn can_fit(file: ShopFile, job: JobFile) -> Bool {
  var wide = 0, narrow = 0
  for tool in file.tools {
    var left = job.minutes.get(tool.name) else 0
    while left > 0 {
      if tool.wide { wide += 1 } else { narrow += 1 }
      left -= tool.life
    }
  }

  has_room(file, [], wide, narrow)
}

fn has_room(file: ShopFile, seats: [Int], wide: Int, narrow: Int) -> Bool {
  size = file.ring.pockets
  free = List.filled_by(size, at => at + 1).filter(pocket => {
    not file.ring.out_of_service.has(pocket)
      and not seats.any(seat => [0, 1, size - 1].has((seat - pocket).abs()))
  })

  if seats.size == wide { return free.size >= narrow }
  free.any(seat => seat > (seats.last() else 0) and has_room(file, seats + [seat], wide, narrow))
}

// Only the jobs that can't fit are refused, and the printed plan for the rest keeps every rule. It
// has no more swaps than the listed order takes.
fn check_random_shop(seed: u32, grain: Grain) {
  var file = samples.random_shop(seed, grain, most_jobs: 12)
  misfits = file.jobs.filter(job => not can_fit(file, job)).map(job => job.name)
  var refused = List<Text>()
  _ = make_plan(input.read_shop(json.encode(file)), 0) catch JobsDontFit(e) {
    refused = e.misfits.map(misfit => file.jobs[misfit.job].name)
  }

  expect refused == misfits

  file.jobs.retain(job => not misfits.has(job.name))
  if file.jobs.is_empty() { return }
  shop = input.read_shop(json.encode(file))
  chosen = make_plan(shop, 30)
  listed = make_plan(shop, 0)
  audit(file, report.describe(shop, chosen))
  audit(file, report.describe(shop, listed))
  expect chosen.swap_count() <= listed.swap_count()
}

test "an operator who follows the printed plan breaks no rule" (seed: u32, grain: Grain) {
  check_random_shop(seed, grain)
}

test "the same holds for a fixed set of shops" {
  check_random_shop(u32(each(0..500)), each(Grain.all))
}
