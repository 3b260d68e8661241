// Small shops and rings for other modules' tests.
import json { Json }
import random
import ./input
import ./loading { Loading }
import ./minutes { Minutes }
import ./ring { Contents, Cutter, Ring }
import ./shop { Shop }
import ./stock { Stock }

pub data ShopFile is Json {
  ring: RingFile,
  swap_minutes: Minutes,
  operator_away: List<AwayFile>,
  tools: List<ToolFile>,
  jobs: List<JobFile>,
}

pub data RingFile { pockets: Int, out_of_service: List<Int> }
pub data AwayFile { from: Minutes, to: Minutes, period: Text? = none }
pub data ToolFile { name: Text, wide: Bool, life: Minutes, cutters: List<CutterFile> }
pub data CutterFile { remaining: Minutes, pocket: Int? }

pub AwayFile is Json { period as "every" }

pub data JobFile {
  name: Text,
  minutes: Map<Text, Minutes>,
  after: List<Text> = [],
  ready: Minutes = 0,
  due: Minutes? = none,
}

// A shop with an empty ring, where each job is a word. Each letter is a tool that cuts for 10
// minutes and never wears out. Capitals are wide. A swap takes a minute.
pub fn lettered(pockets: Int, jobs: [Str], away: [(Minutes, Minutes)] = []) -> Shop {
  letters = Set.of(jobs.join("").char_list()).keys()
  input.read_shop(json.encode(ShopFile {
    ring: RingFile { pockets, out_of_service: [] },
    swap_minutes: 1,
    operator_away: away.map(((from, to)) => AwayFile { from, to }),
    tools: letters.map(letter => {
      ToolFile { name: "{letter}", wide: letter is 'A'..='Z', life: 100_000, cutters: [] }
    }),
    jobs: List.filled_by(jobs.size, at => {
      minutes = Map.of(jobs[at].char_list(), letter => ("{letter}", whole(10)))
      JobFile { name: "job{at}", minutes }
    }),
  }))
}

// A shop with an empty ring and narrow tools, whose new cutters last 30 minutes. `shelf` has the
// remaining life of each tool's cutters, and `jobs` has each job's minutes for each tool. A swap
// takes a minute.
pub fn worn(
  pockets: Int,
  shelf: [List<Minutes>],
  jobs: [List<Minutes>],
  away: [(Minutes, Minutes)] = [],
) -> ShopFile {
  ShopFile {
    ring: RingFile { pockets, out_of_service: [] },
    swap_minutes: 1,
    operator_away: away.map(((from, to)) => AwayFile { from, to }),
    tools: List.filled_by(shelf.size, tool => {
      cutters = shelf[tool].map(remaining => CutterFile { remaining, pocket: none })
      ToolFile { name: "t{tool}", wide: false, life: 30, cutters }
    }),
    jobs: List.filled_by(jobs.size, at => {
      var minutes = Map<Text, Minutes>()
      for tool, amount in jobs[at] {
        if amount > 0 { minutes["t{tool}"] = amount }
      }

      JobFile { name: "job{at}", minutes }
    }),
  }
}

pub fn ShopFile.shop(self) -> Shop { input.read_shop(json.encode(self)) }

pub fn whole(minutes: Int) -> Minutes { Minutes.units(1000 * minutes) }

// The swaps and cuts for the jobs as they're listed.
pub fn loaded(shop: Shop) -> Loading {
  loading.load(Stock(shop), shop.ring.capacity(), shop.listed_order())
}

// Tries so many times to put a random cutter, from `first_id` on, in a random pocket.
pub fn safe_contents(
  edit rng: random.Rng,
  ring: Ring,
  cutters: [Cutter],
  tries: Int,
  first_id: Size = 0,
) -> Contents {
  var contents: Contents = List.filled(ring.pockets(), none)
  for _ in 0..tries {
    var other = copy contents
    other[rng.below(other.size)] = rng.between(first_id, cutters.size - 1)
    if ring.find_clash(other, cutters) is none { contents = other }
  }

  contents
}

// How a random shop's times and lives are drawn.
pub type Grain =
  | whole   // Whole minutes, so that many are exactly equal.
  | tiny    // The same numbers as thousandths, so that rounding would lose them altogether.
  | nudged  // Within a thousandth of a whole minute, so that many just miss each other.
  | fine    // Any number of thousandths.

// A random amount. It's above 0 if `low` is.
fn Grain.draw(self, edit rng: random.Rng, low: Int, high: Int) -> Minutes {
  Minutes.units(match self {
    :whole => 1000 * rng.between(low, high)
    :tiny => rng.between(low, high)
    :nudged => max(1000 * rng.between(low, high) + rng.between(-1, 1), 0)
    :fine => rng.between(1000 * low, 1000 * high)
  })
}

// The number that would be drawn as about this amount.
fn Grain.count(self, amount: Minutes) -> Int {
  if self is :tiny { amount.units } else { amount.to_int(:half_up) }
}

// A shop with a tight ring, wide and worn cutters, and absences. Some jobs may not fit.
pub fn random_shop(seed: u32, grain: Grain, most_jobs: Int) -> ShopFile {
  var rng = random.new(seed)
  pockets = rng.between(1, 12)
  all_pockets = List.filled_by(pockets, at => at + 1)
  out_of_service =
    rng.sample(all_pockets, if rng.chance(0.3) { rng.below(pockets / 3 + 1) } else { 0 })

  var free = all_pockets.filter(pocket => not out_of_service.has(pocket))
  var tools = List<ToolFile>()
  for number in 0..rng.between(1, 12) {
    var tool = ToolFile {
      name: "t{number}",
      wide: rng.chance(0.3),
      life: grain.draw(edit rng, 8, 40),
      cutters: [],
    }

    for _ in 0..rng.below(4) {
      remaining = min(grain.draw(edit rng, 0, grain.count(tool.life)), tool.life)
      var cutter = CutterFile { remaining, pocket: none }
      pocket = rng.between(1, pockets)
      covered = all_pockets.filter(other => {
        other == pocket or (tool.wide and [1, pockets - 1].has((other - pocket).abs()))
      })

      if covered.all(other => free.has(other)) {
        cutter.pocket = pocket
        free.retain(other => not covered.has(other))
      }

      tool.cutters.push(cutter)
    }

    tools.push(tool)
  }

  var jobs = List<JobFile>(), operator_away = List<AwayFile>()
  for number in 0..rng.between(1, most_jobs) {
    var minutes = Map<Text, Minutes>()
    for tool in rng.sample(tools, rng.between(1, pockets / 3 + 1)) {
      minutes[tool.name] = grain.draw(edit rng, 1, grain.count(tool.life) + 2)
    }

    jobs.push(JobFile { name: "job{number}", minutes })
  }

  for _ in 0..rng.below(5) {
    from = grain.draw(edit rng, 0, 199)
    operator_away.push(AwayFile { from, to: from + grain.draw(edit rng, 1, 80) })
  }

  ring = RingFile { pockets, out_of_service }
  ShopFile { ring, swap_minutes: grain.draw(edit rng, 0, 2), operator_away, tools, jobs }
}

// The same, without the jobs that can't fit. There may be none left.
pub fn fitting_shop(seed: u32, grain: Grain, most_jobs: Int) -> ShopFile {
  file = random_shop(seed, grain, most_jobs)
  ShopFile { ..file, jobs: file.jobs.filter(job => file.can_fit(job)) }
}

// Whether the ring can hold the job's cutters, when they're all new.
pub fn ShopFile.can_fit(self, job: JobFile) -> Bool {
  var wide = 0, narrow = 0
  for tool in @tools {
    var left = job.minutes.get(tool.name) else 0
    while left > 0 {
      if tool.wide { wide += 1 } else { narrow += 1 }
      left -= tool.life
    }
  }

  @ring.has_room(wide, narrow)
}

// Whether a wide cutter in one of these seats would take or block the pocket.
fn RingFile.is_covered(self, pocket: Int, seats: [Int]) -> Bool {
  seats.any(seat => [0, 1, @pockets - 1].has((seat - pocket).abs()))
}

pub fn RingFile.in_service(self) -> List<Int> {
  List.filled_by(@pockets, at => at + 1).filter(pocket => not @out_of_service.has(pocket))
}

// Tries every choice of `seats` for the wide cutters. The narrow ones get what's left of `free`.
fn RingFile.can_seat(self, wide: Int, narrow: Int, seats: [Int], free: [Int]) -> Bool {
  if free.size < wide + narrow { return false }
  wide == 0 or seats.any(seat => {
    left = free.filter(pocket => not @is_covered(pocket, [seat]))
    @can_seat(wide - 1, narrow, seats.filter(other => other > seat and left.has(other)), left)
  })
}

pub fn RingFile.has_room(self, wide: Int, narrow: Int) -> Bool {
  @can_seat(wide, narrow, @in_service(), @in_service())
}

// Whether so many more cutters fit, while those that start in the ring stay where they are.
pub fn ShopFile.has_room_to_add(self, wide: Int, narrow: Int) -> Bool {
  var taken = List<Int>(), free = @ring.in_service()
  for tool in @tools {
    pockets = tool.cutters.filter_map(cutter => cutter.pocket)
    free.retain(
      each => not pockets.has(each) and not (tool.wide and @ring.is_covered(each, pockets))
    )
    taken += pockets
  }

  @ring.can_seat(wide, narrow, free.filter(pocket => not @ring.is_covered(pocket, taken)), free)
}

// Whether the duplicates that the tool needs anyway could do all its work.
pub fn ShopFile.duplicates_suffice(self, tool: ToolFile) -> Bool {
  work = @jobs.sum(job => job.minutes.get(tool.name) else 0)
  var new: Minutes = 0
  while new + tool.cutters.sum(cutter => cutter.remaining) < work { new += tool.life }
  new >= work
}

// A small ring and a few tools with many worn cutters, which often won't all fit in it together.
pub fn scrappy_shop(seed: u32, grain: Grain) -> ShopFile {
  var rng = random.new(seed)
  var file = worn(rng.between(2, 7), [], [])
  for number in 0..rng.between(1, 3) {
    var cutters = List<CutterFile>()
    for _ in 0..rng.below(9) {
      remaining = grain.draw(edit rng, 1, if rng.chance(0.2) { 29 } else { 9 })
      cutters.push(CutterFile { remaining, pocket: none })
    }

    life = grain.draw(edit rng, 30, 31)
    file.tools.push(ToolFile { name: "t{number}", wide: rng.chance(0.3), life, cutters })
  }

  for pocket in 1..=file.ring.pockets {
    edit tool = file.tools[rng.below(file.tools.size)]
    if not tool.wide
        and edit tool.cutters.first_where(each => each.pocket is none) is some(cutter) {
      cutter.pocket = pocket
    }
  }

  for number in 0..rng.between(1, 5) {
    var job = JobFile { name: "job{number}", minutes: Map() }
    for tool in rng.sample(file.tools, rng.between(1, 3)) {
      job.minutes[tool.name] = grain.draw(edit rng, 1, if rng.chance(0.1) { 70 } else { 25 })
    }

    if file.can_fit(job) { file.jobs.push(job) }
  }

  file
}

// The same shop, where some jobs have due times, and some wait for material, or for others that may
// be listed anywhere.
pub fn ShopFile.constrained(self, seed: u32, grain: Grain) -> ShopFile {
  var rng = random.new(seed), file = copy self, earlier = List<Text>()
  horizon = grain.count(@jobs.sum(job => job.minutes.values().sum())) + 20
  for edit job in file.jobs {
    if rng.chance(0.4) { job.ready = grain.draw(edit rng, 0, horizon) }
    if rng.chance(0.5) { job.due = grain.draw(edit rng, 0, horizon) }
    if rng.chance(0.4) { job.after = rng.sample(earlier, rng.between(1, 2)) }
    earlier.push(job.name)
  }

  rng.shuffle(edit file.jobs)
  file
}

// The same shop at thirty times the length, so that it runs for days, with absences that repeat.
// Some gaps hold only a swap or two, but there's always time for one as a week ends.
pub fn ShopFile.on_shifts(self, seed: u32, grain: Grain) -> ShopFile {
  var rng = random.new(seed), file = copy self
  file.swap_minutes *= 30
  for edit away in file.operator_away { away = AwayFile { from: away.from * 30, to: away.to * 30 } }
  for edit tool in file.tools {
    tool.life *= 30
    for edit cutter in tool.cutters { cutter.remaining *= 30 }
  }

  for edit job in file.jobs {
    for _, edit minutes in job.minutes { minutes *= 30 }
    job.ready *= 30
    job.due = job.due.map(due => due * 30)
  }

  for _ in 0..rng.between(1, 4) {
    (period, half_hours) = if rng.chance(0.7) { ("day", 48) } else { ("week", 336) }
    first = if rng.chance(0.5) { 0 } else { rng.below(half_hours - 3) }
    last = if rng.chance(0.5) { half_hours - 3 } else { rng.between(first + 1, half_hours - 3) }
    skipped = half_hours * rng.below(3)
    from = grain.draw(edit rng, skipped + first, skipped + first) * 30
    to = grain.draw(edit rng, skipped + last, skipped + last) * 30
    file.operator_away.push(AwayFile { from, to, period })
  }

  file
}

// Each time that the operator is away, with repeats listed as far as `end`.
pub fn ShopFile.absences_until(self, end: Minutes) -> List<AwayFile> {
  var listed = List<AwayFile>()
  for away in @operator_away {
    var time = AwayFile { ..away, period: none }
    loop {
      listed.push(time)
      if away.period is none or time.from > end { break }
      step: Minutes = if away.period == "day" { 1440 } else { 10_080 }
      time = AwayFile { from: time.from + step, to: time.to + step }
    }
  }

  listed
}

// Lists the jobs by taking, again and again, the first whose `after` jobs have all been taken.
pub fn ShopFile.in_starting_order(self) -> ShopFile {
  var left = copy @jobs, jobs = List<JobFile>()
  while left.find_where(job => job.after.all(name => jobs.any(each => each.name == name)))
      is some(at) {
    jobs.push(left.remove(at))
  }

  ShopFile { ..self, jobs }
}
