import ./minutes { Minutes }
import ./ring { Contents }
import ./samples { Grain, ShopFile, lettered, loaded, worn }
import ./shop { Job }

fn swap_counts(pockets: Int, jobs: [Str]) -> List<Int> {
  loaded(lettered(pockets, jobs)).steps.map(step => step.swaps.size)
}

test "the cutter that's needed soonest stays in the ring" {
  expect swap_counts(2, ["a", "b", "c", "a", "b"]) == [1, 1, 1, 0, 1]
  expect swap_counts(2, ["a", "b", "c", "b", "a"]) == [1, 1, 1, 0, 1]
}

test "each neighbor that a wide cutter displaces is a swap" {
  expect swap_counts(4, ["abcd", "W", "abcd"]) == [4, 3, 3]
}

test "the cutters that are needed soonest stay when a wide one comes in" {
  // The six fill the ring in this order, and the wide one needs three of their pockets.
  turn = each(0..6)
  (soon, late) = ("abcdefabcdef"[turn..turn + 3], "abcdefabcdef"[turn + 3..turn + 6])
  expect swap_counts(6, ["abcdef", "W", soon]) == [6, 3, 0]
  expect swap_counts(6, ["abcdef", "W", soon, late]) == [6, 3, 0, 3]
}

// A set of the tools a to e, with a bit for each.
type Tools = Int where 1 <= it < 32

fn has_tool(tools: Int, tool: Int) -> Bool { (tools >> tool) % 2 == 1 }
fn tool_count(tools: Int) -> Int { [0, 1, 2, 3, 4].count(tool => has_tool(tools, tool)) }

// Tries every set of tools that the ring could hold during each job.
fn fewest_loads(pockets: Int, jobs: [Tools]) -> Int? {
  var loads = Map.of_pairs([(0, 0)])
  for job in jobs {
    var next = Map<Int, Int>()
    for held in 0..32 {
      if (held & job) != job or tool_count(held) > pockets { continue }
      next[held] = try loads.map((before, count) => count + tool_count(held & ~before)).min()
    }

    loads = next
  }

  loads.values().min()
}

test "without wide cutters or wear, no plan for the order has fewer swaps" (wishes: List<Tools>) {
  pockets = each(2, 3)
  jobs = wishes.filter(job => tool_count(job) <= pockets)
  words = jobs.map(job => {
    [0, 1, 2, 3, 4]
      .filter(tool => has_tool(job, tool))
      .map(tool => "abcde"[tool..tool + 1])
      .join("")
  })

  expect swap_counts(pockets, words.map(word => word[..])).sum() == fewest_loads(pockets, jobs)
}

test "a duplicate replaces the worn cutter, and not a tool that's needed again" {
  var file = worn(2, [[1], [30]], [[20], [5], [0, 5]])
  file.tools[0].cutters[0].pocket = 1
  file.tools[1].cutters[0].pocket = 2
  expect loaded(file.shop()).swap_count() == 1
}

test "no worn cutter is loaded beside a duplicate that does the whole job" {
  var file = worn(3, [[8, 7, 6, 9], [30]], [[20, 1]])
  for at in 0..3 { file.tools[0].cutters[at].pocket = at + 1 }
  expect loaded(file.shop()).swap_count() == 2
}

test "a cutter that a wide one displaces isn't put back if the job can do without it" {
  var file = worn(6, [[25, 8, 9], [30]], [[13, 20]])
  for at, pocket in [2, 4, 5] { file.tools[0].cutters[at].pocket = pocket }
  file.tools[1].wide = true
  expect loaded(file.shop()).swap_count() == 1
}

// How things stand when a job's swaps have just been made. It's worked out from the steps alone.
data Scene {
  jobs: List<Job>,  // This one, and those after it.
  before: Contents,
  after: Contents,
  tool: List<Size>,  // From here on, there's one for each cutter.
  life: List<Minutes>,
  last_cut: List<Int>,
}

fn scenes(file: ShopFile) -> List<Scene> {
  shop = file.shop()
  loading = loaded(shop)
  duplicates = loading.inventory.duplicates().map(cutter => cutter.tool)
  tool = shop.cutters.map(cutter => cutter.tool) + duplicates
  var scene = Scene {
    jobs: shop.jobs,
    before: shop.contents,
    after: shop.contents,
    tool,
    life: shop.life + duplicates.map(each => shop.tools[each].life),
    last_cut: List.filled(tool.size, -1),
  }

  var found = List<Scene>()
  for at, step in loading.steps {
    for swap in step.swaps { scene.after[swap.pocket] = swap.put_in }
    found.push(scene)
    for cut in step.cuts {
      scene.life[cut.cutter] -= cut.minutes
      scene.last_cut[cut.cutter] = at
    }

    scene.before = scene.after
    _ = scene.jobs.remove(0)
  }

  found
}

// Without wide cutters, any pocket will do for any cutter.
fn narrow_scenes(seed: u32, grain: Grain) -> List<Scene> {
  var file = samples.fitting_shop(seed, grain, most_jobs: 12)
  for edit tool in file.tools { tool.wide = false }
  scenes(file)
}

fn held(contents: Contents) -> List<Size> { contents.filter_map(id => id) }

fn Scene.leaving(self) -> List<Size> { held(@before).filter(id => not @after.has(id)) }
fn Scene.staying(self) -> List<Size> { held(@before).filter(id => @after.has(id)) }

// The minutes of this cutter's tool in these jobs.
fn Scene.work(self, id: Size, jobs: [Job]) -> Minutes {
  jobs.flat_map(job => job.needs.filter(need => need.tool == @tool[id])).sum(need => need.minutes)
}

// Whether the other cutters in the ring have the life for all of this one's work in these jobs.
fn Scene.is_redundant(self, id: Size, jobs: [Job]) -> Bool {
  others = held(@after).filter(other => other != id and @tool[other] == @tool[id])
  others.sum(other => @life[other]) >= @work(id, jobs)
}

fn Scene.is_finished(self, id: Size) -> Bool { @life[id] == 0 or @is_redundant(id, @jobs) }

test "no cutter with work left is taken out while one with none stays" {
  for scene in narrow_scenes(u32(each(0..500)), each(Grain.all)) {
    if scene.staying().any(id => scene.is_finished(id)) {
      expect scene.leaving().all(id => scene.is_finished(id))
    }
  }
}

// Its swap can be brought furthest forward.
test "of the cutters with no work left, the one that has been idle longest is taken out" {
  for scene in narrow_scenes(u32(each(0..500)), each(Grain.all)) {
    for id in scene.staying() {
      if scene.life[id] == 0 or scene.work(id, scene.jobs) == 0 {
        expect scene.leaving().all(other => scene.last_cut[other] <= scene.last_cut[id])
      }
    }
  }
}

fn Scene.next_job(self, id: Size) -> Int? {
  @jobs.find_where(job => job.needs.any(need => need.tool == @tool[id]))
}

// The cutters that are taken out while a longer idle one stays, whose tool has the same next job.
fn Scene.leaving_out_of_turn(self) -> List<Size> {
  @leaving().filter(id => {
    rivals = @staying().filter(other => @next_job(other) == @next_job(id))
    @next_job(id) != 0 and rivals.any(other => @last_cut[other] < @last_cut[id])
  })
}

// A cutter only leaves out of turn if no job needs it. That's so if it's dead, or if its tool's
// fresher cutters in the ring have the life for all the work, even if those then leave in turn.
fn check_longer_idle_leaves(seed: u32, grain: Grain) {
  for scene in narrow_scenes(seed, grain) {
    out_of_turn = scene.leaving_out_of_turn()
    for id in out_of_turn {
      fresher = held(scene.before).filter(other => {
        scene.tool[other] == scene.tool[id]
          and scene.life[other] >= scene.life[id]
          and not out_of_turn.has(other)
      })

      expect scene.life[id] == 0
        or fresher.sum(other => scene.life[other]) >= scene.work(id, scene.jobs)
    }
  }
}

test "of two cutters that the same job needs next, the longer idle is taken out" (
  seed: u32,
  grain: Grain,
) {
  check_longer_idle_leaves(seed, grain)
}

test "the longer idle of two cutters is taken out, for a fixed set of shops" {
  check_longer_idle_leaves(u32(each(0..500)), each(Grain.all))
}

test "a cutter that no job needs may leave together with the fresher one that covers its work" {
  check_longer_idle_leaves(7695, :nudged)
}

test "a wide cutter displaces the cutters that have been idle longest" {
  turn = each(0..6)
  shop = lettered(6, ["abcdef", "abcdefabcdef"[turn..turn + 3], "W", "abcdef"])
  pockets = loaded(shop).steps[2].swaps.map(swap => (swap.pocket + 6 - turn) % 6)
  expect pockets.sorted() == [3, 4, 5]
}

fn check_what_goes_in(file: ShopFile) {
  for scene in scenes(file) {
    for pocket, content in scene.after {
      if content is some(id) and content != scene.before[pocket] {
        expect not scene.is_redundant(id, scene.jobs[..1])
      }
    }
  }
}

test "a cutter is only put in, or moved, for a job that can't start without it" {
  (seed, grain) = (u32(each(0..2000)), each(Grain.all))
  check_what_goes_in(samples.fitting_shop(seed, grain, most_jobs: 12))
  check_what_goes_in(samples.scrappy_shop(seed, grain))
}
