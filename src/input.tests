import tasks

const sample = """
  \{"ring": \{"pockets": 6, "out_of_service": [4]},
   "swap_minutes": 1.5,
   "operator_away": [\{"from": 60, "to": 90}],
   "tools": [
    \{"name": "face", "wide": true, "life": 100, "cutters": [\{"remaining": 40, "pocket": 1}]},
    \{"name": "drill", "life": 30, "cutters": [\{"remaining": 5}, \{"remaining": 0, "pocket": 3}]}],
   "jobs": [
    \{"name": "lid", "minutes": \{"drill": 0.125, "face": 12}},
    \{"name": "base", "minutes": \{"face": 7}}]}
  """

// Why the sample is refused after this edit.
fn refusal(before: Str, after: Str) -> Text {
  _ = read_shop(sample.replace(before, after)) catch e { return e.message }
  "accepted"
}

test "every part of the file is read" {
  shop = read_shop(sample)
  expect shop.ring.in_service == [true, true, true, false, true, true]
  expect shop.contents == [0, none, 2, none, none, none]
  expect shop.tools[0] == Tool { name: "face", is_wide: true, life: 100 }
  expect shop.cutters.map(cutter => (cutter.tool, cutter.is_wide))
    == [(0, true), (1, false), (1, false)]
  expect shop.life == [40, 5, 0]
  expect shop.jobs[0].needs == [Need { tool: 1, minutes: 0.125 }, Need { tool: 0, minutes: 12 }]
  expect shop.operator.one_offs == [Absence { from: 60, to: 90 }]
  expect shop.swap_minutes == 1.5
}

test "a tool has one new cutter unless it lists its own" {
  listed = `, "cutters": [{"remaining": 40, "pocket": 1}]`
  expect read_shop(sample.replace(listed, "")).life == [100, 5, 0]
  expect read_shop(sample.replace(listed, `, "cutters": []`)).life == [5, 0]
}

test "a ring that can't exist is refused" {
  expect refusal(`"pocket": 3`, `"pocket": 6`)
    == "pocket 6 holds a cutter, but the wide one in pocket 1 blocks it"
  expect refusal(`"pocket": 3`, `"pocket": 4`) == "pocket 4 holds a cutter, but is out of service"
  expect refusal(`"pocket": 3`, `"pocket": 1`) == "pocket 1 holds two cutters"
  expect refusal(`"pocket": 3`, `"pocket": 7`) == "the ring has no pocket 7"
  expect refusal("[4]", "[9]") == "the ring has no pocket 9"
}

test "names and lives have to agree" {
  expect refusal(`"name": "drill"`, `"name": "face"`) == `two tools are named "face"`
  expect refusal(`"base"`, `"lid"`) == `two jobs are named "lid"`
  expect refusal(`"face": 7`, `"tap": 7`) == `job "base" uses "tap", which isn't in tools`
  expect refusal(`"face": 7`, "") == `job "base" uses no tools`
  expect refusal("40", "100.001") == `a cutter of "face" has more life remaining than a new one`
}

test "`after` names other jobs, once each, wherever they're listed" {
  shop = read_shop(sample.replace(`"lid"`, `"lid", "after": ["base"]`))
  expect shop.jobs.map(job => job.after) == [[1], []]
  expect refusal(`"lid"`, `"lid", "after": ["face"]`)
    == `job "lid" is after "face", which isn't in jobs`
  expect refusal(`"lid"`, `"lid", "after": ["base", "base"]`) == `job "lid" is after "base" twice`
  expect refusal(`"lid"`, `"lid", "after": ["base", "lid"]`)
    == `jobs wait for each other in a circle: "lid"`
}

test "a job's times have the limits of an absence's" {
  field = each("ready", "due")
  expect refusal(`"lid"`, `"lid", "` + field + `": ` + each("0", "0.001", "10000000")) == "accepted"
  expect refusal(`"lid"`, `"lid", "` + field + `": ` + each("-0.001", "10000000.001"))
    == "jobs[0].{field}: must be 0 to 10000000"
}

test "an absence may repeat every day or week, if it's shorter than that" {
  shop = read_shop(sample.replace(`"to": 90`, `"to": 10139.999, "every": "week"`))
  expect shop.operator.repeats == [Repeat { from: 60, to: 10_139.999, period: :week }]
  expect shop.operator.one_offs.is_empty()
  expect refusal("90", `1499.999, "every": "day"`) == "accepted"
  expect refusal("90", each(`1500, "every": "day"`, `10140, "every": "week"`))
    == "operator_away[0]: must be shorter than its day or week"
  expect refusal("90", `60, "every": "day"`) == "operator_away[0]: must end after it starts"
  expect refusal("90", `90, "every": ` + each(`"Day"`, `""`, "1440", "0", `{"day": null}`))
    .starts_with("operator_away[0].every")
}

test "a bad value is refused with its place, and never rounded or skipped" {
  expect refusal(`"wide"`, `"wid"`)
    == "tools[0].wid: line 5: wid isn't allowed here. Did you mean wide?"
  expect refusal("0.125", "0.1255")
    == "jobs[0].minutes.drill: must have at most 3 digits after the point"
  expect refusal(`"face": 7`, `"face": 0`)
    == "jobs[1].minutes.face: must be above 0, and at most 10000000"
  expect refusal(`"face": 7`, `"face": 7, "face": 8`) == "jobs[1].minutes.face: appears twice"
  expect refusal(`"to": 90`, `"to": 60`) == "operator_away[0]: must end after it starts"
  expect refusal(`"pockets": 6`, `"pockets": 0`) == "ring.pockets: must be 1 to 1000"
  expect refusal(`"lid"`, `"l\nid"`) == "jobs[0].name: can't be blank or have control characters"
  expect refusal(`1.5,`, `1.5`)
    == "the input must be JSON, but has a syntax error at line 3, column 2"
}

test "damaged input is read or refused, without a panic or a hang" (position: u16, byte: u8?) {
  var source = copy sample.bytes
  at = Int(position) % source.size
  if byte is some(new) { source[at] = new } else { source.truncate(at) }
  tasks.isolated(limits: tasks.Limits { cpu: :total(1s), memory: 1 << 28 }, () => {
    _ = read_shop(source) catch _ {}
  })
}
