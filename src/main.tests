// These tests run the real main on a simulated machine.
import server/scenarios { CommandResult, run_command, start_command }
import ./cases/inputs {
  Input, cutter, gone_after_an_hour, nights, tool, tool_in_ring, wide_face_and_bore,
}

pub const two_jobs = `
  {"ring": {"pockets": 4}, "swap_minutes": 1.5, "operator_away": [{"from": 10, "to": 60}],
   "tools": [
     {"name": "face", "wide": true, "life": 100, "cutters": [{"remaining": 40, "pocket": 1}]},
     {"name": "drill", "life": 30, "cutters": [{"remaining": 8, "pocket": 3}]}],
   "jobs": [
     {"name": "lid", "minutes": {"face": 12.25, "drill": 3}},
     {"name": "base", "minutes": {"drill": 34}}]}
  `

const two_jobs_plan = """
  2 jobs, 1 swap in 1 stop, finished at minute 95.5
  Order: lid, base
  Duplicates to prepare: drill #2
  Longest unattended stretch: 34 min, minute 61.5 to 95.5 (base)

  At each stop, take out all the cutters listed before you put any in.

  Job lid, minute 0 to 15.25
    Pocket  Cutter     Cuts  Life left
         1  face #1   12.25      27.75
         3  drill #1      3          5

  Wait for the operator, minute 15.25 to 60

  Stop 1, minute 60 to 61.5: 1 swap
    Pocket  Take out        Put in
         1  face #1 (wide)  drill #2

  Job base, minute 61.5 to 95.5
    Pocket  Cutter    Cuts  Life left
         3  drill #1     5          0
         1  drill #2    29          1

  """

pub fn with_command(scene: fn()) {
  scenarios.run(main, autostart: false, files: [("shop.json", two_jobs)], scene)
}

test "the plan is printed, for a file or standard input" with scenarios {
  with_command(() => {
    expect run_command("shop.json") == CommandResult { stdout: two_jobs_plan }
    expect run_command("", input: two_jobs) == CommandResult { stdout: two_jobs_plan }
    expect run_command("-", input: `{"ring": {"pockets": 1}, "tools": [], "jobs": []}`)
      == CommandResult { stdout: "There are no jobs.\n" }
  })
}

test "the jobs are reordered, unless --tries is 0" with scenarios {
  shop = `
    {"ring": {"pockets": 1}, "tools": [{"name": "a", "life": 9}, {"name": "b", "life": 9}],
     "jobs": [{"name": "x", "minutes": {"a": 1}}, {"name": "y", "minutes": {"b": 1}},
              {"name": "z", "minutes": {"a": 1}}]}
    `
  with_command(() => {
    expect run_command("", input: shop).stdout.lines()[..2]
      == ["3 jobs, 2 swaps in 2 stops, finished at minute 3", "Order: x, z, y"]
    expect run_command("--tries 0", input: shop).stdout.lines()[..2]
      == ["3 jobs, 3 swaps in 3 stops, finished at minute 3", "Order: x, y, z"]
    expect run_command("--tries -1", input: shop).exit_code == 2
  })
}

test "a reader that goes away ends the tool with 141" with scenarios {
  with_command(() => {
    process = start_command("shop.json")
    process.close_output()
    expect process.wait_for_exit(1m) == 141
  })
}

const pump_parts: [u8] = embed "../examples/pump-parts.json"

test "the README's example" with scenarios {
  set_time_limit(120s)
  with_command(() => {
    expect run_command("", input: pump_parts).stdout.lines()[..3] == [
      "8 jobs, 13 swaps in 3 stops, finished at minute 798.5",
      "Order: housing, flange, cover, bracket, impeller, diffuser, coupling, hub",
      "Duplicates to prepare: face-80 #2, rough-16 #3, ball-6 #2",
    ]
  })
}

pub fn expect_plan(options: Str, shop: Input, plan: Str) {
  with_command(() => {
    expect run_command(options, input: shop.json()) == CommandResult { stdout: plan }
  })
}

test "a wide cutter goes in beside another, and doesn't wait overnight to replace it"
    with scenarios {
  shop = Input {
    pockets: 4,
    swap_minutes: 2,
    away: [nights],
    tools: wide_face_and_bore,
    jobs: `
      {"name": "base", "minutes": {"face": 500}, "due": 1200},
      {"name": "hub", "minutes": {"bore": 500}, "due": 1200}
      `,
  }

  plan = """
    2 jobs, 1 swap in 1 stop, finished at minute 1002
    Order: base, hub
    Duplicates to prepare: none
    Longest unattended stretch: 1000 min, minute 2 to 1002 (base, hub)
    Late: none

    At each stop, take out all the cutters listed before you put any in.

    Stop 1, minute 0 to 2: 1 swap
      Pocket  Take out  Put in
           3  -         bore #1 (wide)

    Job base, minute 2 to 502
      Pocket  Cutter   Cuts  Life left
           1  face #1   500        400

    Job hub, minute 502 to 1002
      Pocket  Cutter   Cuts  Life left
           3  bore #1   500        400

    """
  expect_plan("--tries 0", shop, plan)
}

test "a wide cutter stays in while there's room, however far off its next job is" with scenarios {
  var jobs = List<Text>(), runs = ""
  for at in 0..28 {
    (tool, heading, row) = match at {
      0 => ("face", "Cutter ", "1  face #1    10        890")
      1 => ("bore", "Cutter ", "3  bore #1    10        890")
      27 => ("face", "Cutter ", "1  face #1    10        880")
      else => ("drill", "Cutter  ", "5  drill #1    10        {910 - 10 * at}")
    }

    jobs.push("\{\"name\": \"j{at}\", \"minutes\": \{\"{tool}\": 10}}")
    runs.add("\nJob j{at}, minute {10 * at + 2} to {10 * at + 12}\n")
    runs.add("  Pocket  {heading}  Cuts  Life left\n       {row}\n")
  }

  shop = Input {
    pockets: 6,
    swap_minutes: 2,
    tools: wide_face_and_bore + [tool_in_ring("drill", 900, pocket: 5)],
    jobs: jobs.join(", "),
  }

  names = List.filled_by(28, at => "j{at}").join(", ")
  plan = """
    28 jobs, 1 swap in 1 stop, finished at minute 282
    Order: {names}
    Duplicates to prepare: none
    Longest unattended stretch: 280 min, minute 2 to 282 ({names})

    At each stop, take out all the cutters listed before you put any in.

    Stop 1, minute 0 to 2: 1 swap
      Pocket  Take out  Put in
           3  -         bore #1 (wide)
    {runs}
    """
  expect_plan("--tries 0", shop, plan)
}

test "of two cutters that the same job needs next, the idle one makes way before the night"
    with scenarios {
  shop = Input {
    pockets: 2,
    swap_minutes: 2,
    away: [nights],
    tools: [tool_in_ring("A", 900, pocket: 1), tool_in_ring("B", 900, pocket: 2), tool("C", 900)],
    jobs: `
      {"name": "j0", "minutes": {"A": 500}},
      {"name": "j1", "minutes": {"C": 500}, "after": ["j0"], "due": 1200},
      {"name": "j2", "minutes": {"A": 10, "B": 10}, "after": ["j1"]}
      `,
  }

  plan = """
    3 jobs, 2 swaps in 2 stops, finished at minute 1462
    Order: j0, j1, j2
    Duplicates to prepare: none
    Longest unattended stretch: 1000 min, minute 2 to 1002 (j0, j1)
    Late: none

    At each stop, take out all the cutters listed before you put any in.

    Stop 1, minute 0 to 2: 1 swap
      Pocket  Take out  Put in
           2  B #1      C #1

    Job j0, minute 2 to 502
      Pocket  Cutter  Cuts  Life left
           1  A #1     500        400

    Job j1, minute 502 to 1002
      Pocket  Cutter  Cuts  Life left
           2  C #1     500        400

    Wait for the operator, minute 1002 to 1440

    Stop 2, minute 1440 to 1442: 1 swap
      Pocket  Take out  Put in
           2  C #1      B #1

    Job j2, minute 1442 to 1462
      Pocket  Cutter  Cuts  Life left
           1  A #1      10        390
           2  B #1      10        890

    """
  expect_plan("", shop, plan)
}

test "a cutter's last minutes go unused if they'd cost a night" with scenarios {
  shop = Input {
    pockets: 2,
    swap_minutes: 2,
    away: [nights],
    tools: [tool("A", 600, [cutter(30, pocket: 1)])],
    jobs: `
      {"name": "j0", "minutes": {"A": 500}, "due": 1200},
      {"name": "j1", "minutes": {"A": 500}, "due": 1200}
      `,
  }

  plan = """
    2 jobs, 2 swaps in 1 stop, finished at minute 1004
    Order: j0, j1
    Duplicates to prepare: A #2, A #3
    Longest unattended stretch: 1000 min, minute 4 to 1004 (j0, j1)
    Late: none

    At each stop, take out all the cutters listed before you put any in.

    Stop 1, minute 0 to 4: 2 swaps
      Pocket  Take out  Put in
           1  A #1      A #3
           2  -         A #2

    Job j0, minute 4 to 504
      Pocket  Cutter  Cuts  Life left
           2  A #2     500        100

    Job j1, minute 504 to 1004
      Pocket  Cutter  Cuts  Life left
           2  A #2     100          0
           1  A #3     400        200

    """
  expect_plan("", shop, plan)
}

test "and if they'd put off a swap until the operator has left for good" with scenarios {
  shop = Input {
    pockets: 2,
    swap_minutes: 2,
    away: gone_after_an_hour,
    tools: [tool("A", 500, [cutter(150, pocket: 1)]), tool_in_ring("B", 500, pocket: 2)],
    jobs: `
      {"name": "j0", "minutes": {"A": 100, "B": 100}},
      {"name": "j1", "minutes": {"A": 100, "B": 100}}
      `,
  }

  plan = """
    2 jobs, 1 swap in 1 stop, finished at minute 402
    Order: j0, j1
    Duplicates to prepare: A #2
    Longest unattended stretch: 400 min, minute 2 to 402 (j0, j1)

    At each stop, take out all the cutters listed before you put any in.

    Stop 1, minute 0 to 2: 1 swap
      Pocket  Take out  Put in
           1  A #1      A #2

    Job j0, minute 2 to 202
      Pocket  Cutter  Cuts  Life left
           1  A #2     100        400
           2  B #1     100        400

    Job j1, minute 202 to 402
      Pocket  Cutter  Cuts  Life left
           1  A #2     100        300
           2  B #1     100        300

    """
  expect_plan("", shop, plan)
}

test "a worn cutter that saves a duplicate is still used" with scenarios {
  shop = Input {
    pockets: 2,
    swap_minutes: 2,
    away: [nights],
    tools: [tool("A", 600, [cutter(400, pocket: 1)])],
    jobs: `
      {"name": "j0", "minutes": {"A": 500}, "due": 1200},
      {"name": "j1", "minutes": {"A": 500}, "due": 1200}
      `,
  }

  plan = """
    2 jobs, 1 swap in 1 stop, finished at minute 1002
    Order: j0, j1
    Duplicates to prepare: A #2
    Longest unattended stretch: 1000 min, minute 2 to 1002 (j0, j1)
    Late: none

    At each stop, take out all the cutters listed before you put any in.

    Stop 1, minute 0 to 2: 1 swap
      Pocket  Take out  Put in
           2  -         A #2

    Job j0, minute 2 to 502
      Pocket  Cutter  Cuts  Life left
           1  A #1     400          0
           2  A #2     100        500

    Job j1, minute 502 to 1002
      Pocket  Cutter  Cuts  Life left
           2  A #2     500          0

    """
  expect_plan("", shop, plan)
}
