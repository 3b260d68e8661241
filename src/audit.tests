// Follows a printed plan as an operator would, and checks it against the spec's words. It reads the
// input file for itself, and shares no code with the planner or the model of the machine.
import ./minutes { Minutes }
import ./samples { JobFile, ShopFile, ToolFile }

type Floor {
  file: read ShopFile,
  pockets: Map<Int, Text> = Map(),  // A cutter is named as in the report, as in "t1#2".
  life: Map<Text, Minutes> = Map(),
  duplicates: List<Text> = [],
  unused: Set<Text> = Set(),     // The duplicates that haven't cut yet.
  unloaded: Set<Text> = Set(),   // The duplicates that haven't been in the ring yet.
  just_put_in: List<Text> = [],  // At the latest stop, and not used since.
  is_cutter_waiting: Bool = false,
  clock: Minutes = 0,
  idle_since: Minutes = 0,                   // When the last job or stop ended.
  stops_since_job: List<Minutes> = [],       // Their lengths.
  swaps_since_job: List<(Text, Text)> = [],  // What they took out, and put in.
  ever_put_in: Set<Text> = Set(),
  has_taken_out: Bool = false,
  jobs_done: List<Text> = [],
  late: List<(Text, Minutes)> = [],
  swaps: Int = 0,
  stops: Int = 0,
  unattended: List<(Minutes, Minutes, List<Text>)> = [],  // Each stretch's start, end and jobs.
  is_running: Bool = false,
  has_waited_for_material: Bool = false,  // Since the last job.
}

const punctuation = ascii_set(",:")

fn number(word: Str) -> Int {
  word.trim_chars(punctuation).to_int() else panic("not a number")
}

fn amount(word: Str) -> Minutes {
  Minutes.read(word.trim_chars(punctuation)) else panic("not a number of minutes")
}

// Minutes as they should be printed, which is exactly and with no trailing zeros.
fn written(minutes: Minutes) -> Text {
  var text = "{minutes.units / 1000}.{(minutes.units % 1000).zero_pad(3)}"
  while text.ends_with("0") { _ = text.pop() }
  text.trim_suffix(".")
}

fn Floor.tool(self, cutter: Str) -> read ToolFile {
  @file.tools.first_where(tool => tool.name == cutter.cut('#').0) else panic("no such tool")
}

// Among its tool's cutters, from 0.
fn position(cutter: Str) -> Int { number(cutter.cut('#').1 else panic("no number")) - 1 }

// What plans are ranked by, as README.md and NOTES.md give it. Lower is better.
pub data Rank {
  late: Minutes,
  swaps: Int,
  finish: Minutes,
  duplicates: Int,
  stops: Int,
  minus_longest_stretch: Minutes,
}

pub Rank is Ordered

fn uses_cutter_on_hand(tool: ToolFile, blocks: [Str]) -> Bool {
  blocks.any(
    block => block.starts_with("Job ") and block.words().any(word => {
      word.starts_with("{tool.name}#") and position(word) < tool.cutters.size
    })
  )
}

// The audited text has names with no spaces.
pub fn audit(file: ShopFile, printed: Str) -> Rank {
  text = printed.replace(" #", "#").replace(" (wide)", "")
  blocks = text.split_text("\n\n").list()
  var floor = Floor { file }
  for tool in file.tools {
    // If duplicates can do all the work, the cutters on hand may all go unused, as dead ones do.
    is_written_off = file.duplicates_suffice(tool) and not uses_cutter_on_hand(tool, blocks)
    for at, cutter in tool.cutters {
      floor.life["{tool.name}#{at + 1}"] = if is_written_off { 0 } else { cutter.remaining }
      if cutter.pocket is some(pocket) { floor.pockets[pocket] = "{tool.name}#{at + 1}" }
    }
  }

  summary = blocks[0].lines()
  for cutter in summary[2].trim_prefix("Duplicates to prepare: ").split_text(", ") {
    if cutter == "none" { continue }
    expect not floor.life.has(cutter)
    floor.life[cutter] = floor.tool(cutter).life
    floor.duplicates.push(cutter)
  }

  floor.unused = Set.of(floor.duplicates)
  floor.unloaded = Set.of(floor.duplicates)

  for block in blocks[1..] {
    lines = block.lines().map(line => line.words().list())
    match lines[0] {
      ["Stop", _, _, start, _, end, ..] => floor.stop(amount(start), amount(end), lines[2..])
      ["Job", name, _, start, _, end] =>
        floor.run(name.trim_suffix(","), amount(start), amount(end), lines[2..])
      ["Wait", "for", "material,", _, start, _, end] =>
        floor.wait_for_material(amount(start), amount(end))
      ["Wait", "for", "the", "operator,", _, start, _, end] =>
        floor.wait(amount(start), amount(end))
      else => expect block.starts_with("At each stop")
    }
  }

  expect floor.unused.is_empty() and not floor.is_cutter_waiting
  floor.check_room()
  floor.check_summary(summary)
  floor.rank()
}

fn Floor.longest_stretch(self) -> Minutes {
  @unattended.map(((start, end, _)) => end - start).max() else panic("no job ran")
}

fn Floor.rank(self) -> Rank {
  Rank {
    late: @late.sum(((_, minutes)) => minutes),
    swaps: @swaps,
    finish: @clock,
    duplicates: @duplicates.size,
    stops: @stops,
    minus_longest_stretch: -@longest_stretch(),
  }
}

fn Floor.wait(edit self, start: Minutes, end: Minutes) {
  expect start == @clock and @file.absences_until(end).any(away => away.to == end)
  expect not @has_waited_for_material
  @clock = end
}

fn Floor.wait_for_material(edit self, start: Minutes, end: Minutes) {
  expect start == @clock and start < end and not @has_waited_for_material
  @clock = end
  @is_running = false
  @has_waited_for_material = true
}

fn Floor.stop(edit self, start: Minutes, end: Minutes, rows: [List<Str>]) {
  expect not @has_waited_for_material
  expect rows.size > 0 and start == @clock and end == start + @file.swap_minutes * rows.size
  expect @first_chance(@idle_since, end - start) == start

  for row in rows {
    expect (@pockets.swap_remove(number(row[0])) else "-") == row[1]
    if row[1] != "-" { @has_taken_out = true }
  }

  for row in rows {
    if row[2] != "-" { @put_in(number(row[0]), row[2]) }
  }

  @swaps_since_job += rows.map(row => (Text(row[1]), Text(row[2])))
  @clock = end
  expect not @is_cutter_waiting
  @idle_since = end
  if @stops_since_job.is_empty() { @just_put_in.clear() }
  @just_put_in += rows.map(row => Text(row[2]))
  @stops_since_job.push(end - start)
  @swaps += rows.size
  @stops += 1
  @is_running = false
}

// Work can only become possible as an absence ends. The samples have no new gaps after eight weeks.
fn Floor.first_chance(self, now: Minutes, length: Minutes) -> Minutes? {
  horizon = now + 80_640
  absences = @file.absences_until(horizon + length)
  starts = absences.map(away => away.to).filter(end => now < end < horizon) + [now]
  starts.sorted().first_where(start => {
    not absences.any(away => away.from <= start < away.to or start < away.from < start + length)
  })
}

// Several stops only come in a row if no gap would hold their swaps together.
fn Floor.check_stops_since_job(edit self) {
  if @stops_since_job.size > 1 {
    expect @first_chance(@unattended.last()?.1 else 0, @stops_since_job.sum()) is none
  }

  for (_, put_in) in @swaps_since_job {
    is_moved = @swaps_since_job.any(((taken_out, _)) => taken_out == put_in)
    if put_in != "-" and not is_moved { @check_from_shelf(put_in) }
  }

  @stops_since_job.clear()
  @swaps_since_job.clear()
}

fn Floor.put_in(edit self, pocket: Int, cutter: Str) {
  size = @file.ring.pockets
  expect 1 <= pocket <= size and not @file.ring.out_of_service.has(pocket) and @life.has(cutter)
  for other_pocket, other in @pockets {
    expect other_pocket != pocket and other != cutter
    if pocket % size + 1 == other_pocket or other_pocket % size + 1 == pocket {
      expect not @tool(cutter).wide and not @tool(other).wide
    }
  }

  @pockets[pocket] = cutter
  @ever_put_in.add(cutter)
  _ = @unloaded.swap_remove(cutter)
}

fn Floor.run(edit self, name: Str, start: Minutes, end: Minutes, rows: [List<Str>]) {
  job = @file.jobs.first_where(each => each.name == name) else panic("no such job")
  @check_stops_since_job()
  expect job.after.all(earlier => @jobs_done.has(earlier))
  expect if @has_waited_for_material { start == job.ready } else { start >= job.ready }
  @has_waited_for_material = false
  for row in rows {
    if @unused.has(row[1]) {
      @check_duplicate(row[1], job, rows.map(each => each[1]).filter(other => other != row[1]))
    }
  }

  @check_most_worn_first(rows)
  var cut = Map<Text, Minutes>()
  for row in rows {
    [pocket, cutter, minutes, left] = row else panic("a job's row has four columns")
    expect (@pockets.get(number(pocket)) else "-") == cutter
    expect amount(minutes) > 0 and 0 <= amount(left)
    expect amount(left) == (@life.get(cutter) else 0) - amount(minutes)
    @life[cutter] = amount(left)
    _ = @unused.swap_remove(cutter)
    cut.get_or_insert(cutter.cut('#').0, 0) += amount(minutes)
  }

  expect cut == job.minutes
  expect start == @clock and end == start + job.minutes.values().sum()
  if not @is_running { @unattended.push((start, end, [])) }
  edit stretch = @unattended[@unattended.size - 1]
  stretch.1 = end
  stretch.2.push(name)
  @clock = end
  @idle_since = end
  @jobs_done.push(name)
  if job.due is some(due) and due < end { @late.push((name, end - due)) }
  @is_running = true
}

// Whether the tool's cutters with lower numbers than this one won't last through all the jobs.
fn Floor.is_needed_anyway(self, duplicate: Str) -> Bool {
  tool = @tool(duplicate)
  earlier = position(duplicate) - tool.cutters.size
  tool.cutters.sum(cutter => cutter.remaining) + tool.life * earlier
    < @file.jobs.sum(job => job.minutes.get(tool.name) else 0)
}

// The fewest cutters that could do this much now, with no duplicate but those that have cut
// already, are needed anyway or are among `others`.
fn Floor.fewest_cutters(self, tool: ToolFile, minutes: Minutes, others: [Str]) -> Int {
  var lives = @life
    .filter_map((cutter, life) => {
      is_extra = @unused.has(cutter) and not @is_needed_anyway(cutter) and not others.has(cutter)
      if @tool(cutter).name == tool.name and not is_extra { life } else { none }
    })
    .sorted()

  var left = minutes, count = 0
  while left > 0 {
    left -= lives.pop() else panic("those cutters last through all the jobs")
    count += 1
  }

  count
}

// A duplicate is about to cut for the first time. If the tool's other cutters have the life, the
// job mustn't have fitted without it, even given its other cutters, and it has to save a pocket.
fn Floor.check_duplicate(self, duplicate: Str, job: JobFile, others: [Str]) {
  if @is_needed_anyway(duplicate) { return }
  var wide = 0, narrow = 0
  for tool in @file.tools {
    minutes = job.minutes.get(tool.name) else continue
    count = @fewest_cutters(tool, minutes, others)
    if tool.wide { wide += count } else { narrow += count }
    if tool.name == @tool(duplicate).name { expect tool.life * (count - 1) >= minutes }
  }

  expect not @file.ring.has_room(wide, narrow)
}

// A worn cutter only comes off the shelf after each duplicate of its tool that's needed anyway.
fn Floor.check_from_shelf(self, cutter: Str) {
  tool = @tool(cutter)
  if @life.get(cutter) == tool.life { return }
  expect not @unloaded.any(other => @tool(other).name == tool.name and @is_needed_anyway(other))
}

// A cutter only cuts once its tool's more worn ones in the ring are used up. One that has just been
// put in may be waiting for a later job of the stretch.
fn Floor.check_most_worn_first(edit self, rows: [List<Str>]) {
  var is_waiting = false
  for row in rows {
    for _, other in @pockets {
      is_more_worn = @tool(other).name == @tool(row[1]).name and 0 < @life[other] < @life[row[1]]
      if not is_more_worn or rows.any(each => each[1] == other and each[3] == "0") { continue }
      expect @just_put_in.has(other) and not rows.any(each => each[1] == other)
      is_waiting = true
    }
  }

  @just_put_in.retain(cutter => not rows.any(row => row[1] == cutter))
  @is_cutter_waiting = is_waiting
}

// A cutter is only taken out or moved if the starting ring lacks the room for those that go in.
fn Floor.check_room(self) {
  added = @ever_put_in.filter(cutter => @tool(cutter).cutters.get(position(cutter))?.pocket is none)
  wide = added.count(cutter => @tool(cutter).wide)
  expect not (@has_taken_out and @file.has_room_to_add(wide, added.size - wide))
}

fn Floor.check_summary(self, lines: [Str]) {
  expect @jobs_done.sorted() == @file.jobs.map(job => job.name).sorted()
  [jobs_done, _, swaps, _, _, stops, .., finish] = lines[0].words().list() else panic("too short")
  expect [jobs_done, swaps, stops].map(word => number(word)) == [@jobs_done.size, @swaps, @stops]
  expect finish == written(@clock)
  expect lines[1] == "Order: {@jobs_done.join(", ")}"
  (start, end, jobs) = @unattended.first_where(each => each.1 - each.0 == @longest_stretch())
    else panic("some stretch is the longest")
  span = "{written(end - start)} min, minute {written(start)} to {written(end)}"
  expect lines[3] == "Longest unattended stretch: {span} ({jobs.join(", ")})"

  late = @late.map(((name, minutes)) => "{name} by {written(minutes)} min").join(", ")
  if @file.jobs.all(job => job.due is none) {
    expect lines.size == 4
  } else {
    expect lines.size == 5 and lines[4] == "Late: {if late.is_empty() { "none" } else { late }}"
  }
}
