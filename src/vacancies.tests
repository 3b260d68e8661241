import ./samples { lettered, loaded, worn }

// For each job, the pockets that it fills, from 1. It's none if any cutter is taken out.
fn filled(shop: Shop) -> List<List<Int>>? {
  steps = loaded(shop).steps
  if steps.any(step => step.swaps.any(swap => swap.take_out is not none)) { return none }
  steps.map(step => step.swaps.map(swap => swap.pocket + 1))
}

test "narrow cutters leave the seats that later wide ones need" {
  expect filled(lettered(7, ["a", "W", "b", "X"])) == [[5], [1], [6], [3]]
  expect filled(lettered(6, ["a", "W", "b", "X"])) is none
}

test "a tool's second cutter isn't given room if its first can stay and do the work" {
  var file = worn(4, [[30, 30], [30]], [[10], [0, 1], [10]])
  for edit tool in file.tools { tool.wide = true }
  for at in 0..25 {
    file.jobs.insert(1, samples.JobFile { ..file.jobs[1], name: "more{at}" })
  }

  expect filled(file.shop())?.join([]) == [1, 3]
}

test "a wide cutter may hang over a pocket that's out of service, but not over a dead cutter" {
  var file = worn(4, [[30], [0]], [[10]])
  file.tools[0].wide = true
  file.tools[1].cutters[0].pocket = 1
  file.ring.out_of_service = [2, 4]
  expect filled(file.shop()) == [[3]]
  file.ring.out_of_service = [3]
  expect filled(file.shop()) is none
}
