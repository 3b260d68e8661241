// Reads the engineer's JSON file, and refuses one that doesn't describe a real machine.
import json { Json }
import ./minutes { Minutes }
import ./operator { Absence, Operator }
import ./precedence
import ./repeats { Period, Repeat }
import ./ring { Clash, Contents, Cutter, Ring }
import ./shop { Job, Need, Shop, Tool }

pub data BadInput { message: Text }

// The upper limits are far above any machine's. They keep a typo from overflowing a sum or filling
// memory.
type Pocket = Int where 1 <= it <= 1000
type Amount = Minutes where 0 <= it <= 10_000_000, "must be 0 to 10000000"
type Positive = Minutes where 0 < it <= 10_000_000, "must be above 0, and at most 10000000"
type Name = Text where is_name(it), "can't be blank or have control characters"

fn is_name(text: Str) -> Bool {
  not text.is_blank() and not text.char_list().any(char => char.is_unsafe_to_print())
}

data ShopEntry is Json {
  ring: RingEntry,
  tools: List<ToolEntry>,
  jobs: List<JobEntry>,
  swap_minutes: Amount = 0,
  operator_away: List<AbsenceEntry> = [],
}

data RingEntry { pockets: Pocket, out_of_service: List<Pocket> = [] }
data ToolEntry { name: Name, life: Positive, wide: Bool = false, cutters: List<CutterEntry>? }
data CutterEntry { remaining: Amount, pocket: Pocket? }

data JobEntry {
  name: Name,
  minutes: Map<Text, Positive>,
  after: List<Text> = [],
  ready: Amount = 0,
  due: Amount?,
}

data AbsenceEntry { from: Amount, to: Amount, period: Period? }
  where from < to, "must end after it starts",
    period is not some(each) or to - from < each.minutes, "must be shorter than its day or week"

AbsenceEntry is Json { period as "every" }

// A tool that doesn't list its cutters has one new one, on the shelf.
fn ToolEntry.on_hand(self) -> List<CutterEntry> {
  @cutters else [CutterEntry { remaining: @life, pocket: none }]
}

fn bad(take message: Text) -> BadInput { BadInput { message } }

fn decode(source: Str) -> ShopEntry {
  json.decode_strict<ShopEntry>(source) catch e {
    if e.path.is_empty() { fail bad("the input {e.reason}") }
    fail bad("{e.path}: {e.reason}")
  }
}

fn pocket_index(pocket: Pocket, pockets: Size) -> Size {
  if pocket > pockets { fail bad("the ring has no pocket {pocket}") }
  pocket - 1
}

fn read_ring(entry: RingEntry) -> Ring {
  var in_service = List.filled(entry.pockets, true)
  for pocket in entry.out_of_service { in_service[pocket_index(pocket, entry.pockets)] = false }
  Ring(in_service)
}

fn read_operator(entries: [AbsenceEntry]) -> Operator {
  var one_offs = List<Absence>(), repeating = List<Repeat>()
  for entry in entries {
    if entry.period is some(period) {
      repeating.push(Repeat { from: entry.from, to: entry.to, period })
    } else {
      one_offs.push(Absence { from: entry.from, to: entry.to })
    }
  }

  Operator(one_offs, repeating)
}

fn refuse_shared_names(kind: Str, names: [Text]) {
  var seen = Set<Text>()
  for name in names {
    if seen.has(name) { fail bad("two {kind} are named {json.quote(name)}") }
    seen.add(name)
  }
}

fn read_after(entry: JobEntry, job_by_name: Map<Text, Size>) -> List<Size> {
  var after = Set<Size>()
  for name in entry.after {
    earlier = job_by_name.get(name)
      else fail bad("job {json.quote(entry.name)} is after {json.quote(name)}, which isn't in jobs")
    if after.has(earlier) {
      fail bad("job {json.quote(entry.name)} is after {json.quote(name)} twice")
    }

    after.add(earlier)
  }

  after.keys()
}

fn read_job(entry: JobEntry, tool_by_name: Map<Text, Size>, job_by_name: Map<Text, Size>) -> Job {
  if entry.minutes.is_empty() { fail bad("job {json.quote(entry.name)} uses no tools") }
  var needs = List<Need>()
  for name, minutes in entry.minutes {
    tool = tool_by_name.get(name)
      else fail bad("job {json.quote(entry.name)} uses {json.quote(name)}, which isn't in tools")
    needs.push(Need { tool, minutes })
  }

  after = read_after(entry, job_by_name)
  Job { name: entry.name, needs, after, ready: entry.ready, due: entry.due }
}

fn read_jobs(entries: [JobEntry], tool_by_name: Map<Text, Size>) -> List<Job> {
  var job_by_name = Map<Text, Size>()
  for index, entry in entries { job_by_name[entry.name] = index }

  jobs = entries.map(entry => read_job(entry, tool_by_name, job_by_name))
  if precedence.find_circle(jobs) is some(circle) {
    names = circle.map(job => json.quote(jobs[job].name))
    fail bad("jobs wait for each other in a circle: {names.join(", ")}")
  }

  jobs
}

fn describe(clash: Clash) -> Text {
  match clash {
    :out_of_service(pocket) => "pocket {pocket + 1} holds a cutter, but is out of service"
    :blocked(pocket, wide) =>
      "pocket {pocket + 1} holds a cutter, but the wide one in pocket {wide + 1} blocks it"
    :in_two_pockets(_) => panic("the input gives each cutter at most one pocket")
  }
}

pub fn read_shop(source: [u8]) -> Shop {
  claim if succeeds { result.ring.is_safe(result.contents, result.cutters) }

  entry = decode(source.utf8() else fail bad("the input isn't UTF-8"))
  refuse_shared_names("tools", entry.tools.map(tool => Text(tool.name)))
  refuse_shared_names("jobs", entry.jobs.map(job => Text(job.name)))
  ring = read_ring(entry.ring)

  var tool_by_name = Map<Text, Size>(), cutters = List<Cutter>(), life = List<Minutes>()
  var contents: Contents = List.filled(ring.pockets(), none)
  for index, tool in entry.tools {
    tool_by_name[tool.name] = index
    for cutter in tool.on_hand() {
      if cutter.remaining > tool.life {
        fail bad("a cutter of {json.quote(tool.name)} has more life remaining than a new one")
      }

      if cutter.pocket is some(pocket) {
        edit content = contents[pocket_index(pocket, ring.pockets())]
        if content is not none { fail bad("pocket {pocket} holds two cutters") }
        content = cutters.size
      }

      cutters.push(Cutter { tool: index, is_wide: tool.wide })
      life.push(cutter.remaining)
    }
  }

  if ring.find_clash(contents, cutters) is some(clash) { fail bad(describe(clash)) }
  Shop {
    ring,
    tools: entry.tools.map(tool => Tool { name: tool.name, is_wide: tool.wide, life: tool.life }),
    cutters,
    life,
    contents,
    jobs: read_jobs(entry.jobs, tool_by_name),
    operator: read_operator(entry.operator_away),
    swap_minutes: entry.swap_minutes,
  }
}
