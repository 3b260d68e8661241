import ./samples { lettered, worn }

fn loaded(shop: Shop) -> Loading { load(shop, shop.ring.capacity(), shop.listed_order()) }

fn swap_counts(pockets: Int, jobs: [Str]) -> List<Int> {
  loaded(lettered(pockets, jobs)).steps.map(step => step.swaps.size)
}

test "the cutter that's needed soonest stays in the ring" {
  expect swap_counts(2, ["a", "b", "c", "a", "b"]) == [1, 1, 1, 0, 1]
  expect swap_counts(2, ["a", "b", "c", "b", "a"]) == [1, 1, 1, 0, 1]
}

test "each neighbor that a wide cutter displaces is a swap" {
  expect swap_counts(4, ["abcd", "W", "abcd"]) == [4, 3, 3]
}

test "the cutters that are needed soonest stay when a wide one comes in" {
  // The six fill the ring in this order, and the wide one needs three of their pockets.
  turn = each(0..6)
  (soon, late) = ("abcdefabcdef"[turn..turn + 3], "abcdefabcdef"[turn + 3..turn + 6])
  expect swap_counts(6, ["abcdef", "W", soon]) == [6, 3, 0]
  expect swap_counts(6, ["abcdef", "W", soon, late]) == [6, 3, 0, 3]
}

// A set of the tools a to e, with a bit for each.
type Tools = Int where 1 <= it < 32

fn has_tool(tools: Int, tool: Int) -> Bool { (tools >> tool) % 2 == 1 }
fn tool_count(tools: Int) -> Int { [0, 1, 2, 3, 4].count(tool => has_tool(tools, tool)) }

// Tries every set of tools that the ring could hold during each job.
fn fewest_loads(pockets: Int, jobs: [Tools]) -> Int? {
  var loads = Map.of_pairs([(0, 0)])
  for job in jobs {
    var next = Map<Int, Int>()
    for held in 0..32 {
      if (held & job) != job or tool_count(held) > pockets { continue }
      next[held] = try loads.map((before, count) => count + tool_count(held & ~before)).min()
    }

    loads = next
  }

  loads.values().min()
}

test "without wide cutters or wear, no plan for the order has fewer swaps" (wishes: List<Tools>) {
  pockets = each(2, 3)
  jobs = wishes.filter(job => tool_count(job) <= pockets)
  words = jobs.map(job => {
    [0, 1, 2, 3, 4]
      .filter(tool => has_tool(job, tool))
      .map(tool => "abcde"[tool..tool + 1])
      .join("")
  })

  expect swap_counts(pockets, words.map(word => word[..])).sum() == fewest_loads(pockets, jobs)
}

test "a duplicate replaces the worn cutter, and not a tool that's needed again" {
  var file = worn(2, [[1], [30]], [[20], [5], [0, 5]])
  file.tools[0].cutters[0].pocket = 1
  file.tools[1].cutters[0].pocket = 2
  expect loaded(file.shop()).swap_count() == 1
}
