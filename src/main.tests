// These tests run the real main on a simulated machine. They cover its options and streams, and
// those in cases/ cover its plans and refusals, by topic.
import server/scenarios { CommandResult, run_command, start_command }
import ./cases/inputs { Input }

pub const two_jobs = `
  {"ring": {"pockets": 4}, "swap_minutes": 1.5, "operator_away": [{"from": 10, "to": 60}],
   "tools": [
     {"name": "face", "wide": true, "life": 100, "cutters": [{"remaining": 40, "pocket": 1}]},
     {"name": "drill", "life": 30, "cutters": [{"remaining": 8, "pocket": 3}]}],
   "jobs": [
     {"name": "lid", "minutes": {"face": 12.25, "drill": 3}},
     {"name": "base", "minutes": {"drill": 34}}]}
  `

const two_jobs_plan = """
  2 jobs, 1 swap in 1 stop, finished at minute 95.5
  Order: lid, base
  Duplicates to prepare: drill #2
  Longest unattended stretch: 34 min, minute 61.5 to 95.5 (base)

  At each stop, take out all the cutters listed before you put any in.

  Job lid, minute 0 to 15.25
    Pocket  Cutter     Cuts  Life left
         1  face #1   12.25      27.75
         3  drill #1      3          5

  Wait for the operator, minute 15.25 to 60

  Stop 1, minute 60 to 61.5: 1 swap
    Pocket  Take out        Put in
         1  face #1 (wide)  drill #2

  Job base, minute 61.5 to 95.5
    Pocket  Cutter    Cuts  Life left
         3  drill #1     5          0
         1  drill #2    29          1

  """

pub fn with_command(scene: fn()) {
  scenarios.run(main, autostart: false, files: [("shop.json", two_jobs)], scene)
}

pub fn expect_plan(options: Str, shop: Input, plan: Str) {
  with_command(() => {
    expect run_command(options, input: shop.json()) == CommandResult { stdout: plan }
  })
}

test "the plan is printed, for a file or standard input" with scenarios {
  with_command(() => {
    expect run_command("shop.json") == CommandResult { stdout: two_jobs_plan }
    expect run_command("", input: two_jobs) == CommandResult { stdout: two_jobs_plan }
    expect run_command("-", input: `{"ring": {"pockets": 1}, "tools": [], "jobs": []}`)
      == CommandResult { stdout: "There are no jobs.\n" }
  })
}

test "the jobs are reordered, unless --tries is 0" with scenarios {
  shop = `
    {"ring": {"pockets": 1}, "tools": [{"name": "a", "life": 9}, {"name": "b", "life": 9}],
     "jobs": [{"name": "x", "minutes": {"a": 1}}, {"name": "y", "minutes": {"b": 1}},
              {"name": "z", "minutes": {"a": 1}}]}
    `
  with_command(() => {
    expect run_command("", input: shop).stdout.lines()[..2]
      == ["3 jobs, 2 swaps in 2 stops, finished at minute 3", "Order: x, z, y"]
    expect run_command("--tries 0", input: shop).stdout.lines()[..2]
      == ["3 jobs, 3 swaps in 3 stops, finished at minute 3", "Order: x, y, z"]
    expect run_command("--tries -1", input: shop).exit_code == 2
  })
}

test "a reader that goes away ends the tool with 141" with scenarios {
  with_command(() => {
    process = start_command("shop.json")
    process.close_output()
    expect process.wait_for_exit(1m) == 141
  })
}

const readme: [u8] = embed "../README.md"
const three_jobs: [u8] = embed "../examples/three-jobs.json"

test "the README shows its example's whole file, and the whole plan that's printed" with scenarios {
  with_command(() => {
    expect readme.contains(concat(["```json\n", three_jobs, "```"]))
    expect readme.contains("```text\n{run_command("", input: three_jobs).stdout}```")
  })
}

const pump_parts: [u8] = embed "../examples/pump-parts.json"

test "the default search orders the pump parts" with scenarios {
  set_time_limit(120s)
  with_command(() => {
    expect run_command("", input: pump_parts).stdout.lines()[..3] == [
      "8 jobs, 13 swaps in 3 stops, finished at minute 798.5",
      "Order: housing, flange, cover, bracket, impeller, diffuser, coupling, hub",
      "Duplicates to prepare: face-80 #2, rough-16 #3, ball-6 #2",
    ]
  })
}
