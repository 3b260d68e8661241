// These tests run the real main on a simulated machine.
import server/scenarios { CommandResult, run_command, start_command }

const two_jobs = `
  {"ring": {"pockets": 4}, "swap_minutes": 1.5, "operator_away": [{"from": 10, "to": 60}],
   "tools": [
     {"name": "face", "wide": true, "life": 100, "cutters": [{"remaining": 40, "pocket": 1}]},
     {"name": "drill", "life": 30, "cutters": [{"remaining": 8, "pocket": 3}]}],
   "jobs": [
     {"name": "lid", "minutes": {"face": 12.25, "drill": 3}},
     {"name": "base", "minutes": {"drill": 34}}]}
  `

const two_jobs_plan = """
  2 jobs, 1 swap in 1 stop, finished at minute 95.5
  Order: lid, base
  Duplicates to prepare: drill #2
  Longest unattended stretch: 34 min, minute 61.5 to 95.5 (base)

  At each stop, take out all the cutters listed before you put any in.

  Job lid, minute 0 to 15.25
    Pocket  Cutter     Cuts  Life left
         1  face #1   12.25      27.75
         3  drill #1      3          5

  Wait for the operator, minute 15.25 to 60

  Stop 1, minute 60 to 61.5: 1 swap
    Pocket  Take out        Put in
         1  face #1 (wide)  drill #2

  Job base, minute 61.5 to 95.5
    Pocket  Cutter    Cuts  Life left
         3  drill #1     5          0
         1  drill #2    29          1

  """

fn with_tool(scene: fn()) {
  scenarios.run(main, autostart: false, files: [("shop.json", two_jobs)], scene)
}

test "the plan is printed, for a file or standard input" with scenarios {
  with_tool(() => {
    expect run_command("shop.json") == CommandResult { stdout: two_jobs_plan }
    expect run_command("", input: two_jobs) == CommandResult { stdout: two_jobs_plan }
    expect run_command("-", input: `{"ring": {"pockets": 1}, "tools": [], "jobs": []}`)
      == CommandResult { stdout: "There are no jobs.\n" }
  })
}

test "the jobs are reordered, unless --tries is 0" with scenarios {
  shop = `
    {"ring": {"pockets": 1}, "tools": [{"name": "a", "life": 9}, {"name": "b", "life": 9}],
     "jobs": [{"name": "x", "minutes": {"a": 1}}, {"name": "y", "minutes": {"b": 1}},
              {"name": "z", "minutes": {"a": 1}}]}
    `
  with_tool(() => {
    expect run_command("", input: shop).stdout.lines()[..2]
      == ["3 jobs, 2 swaps in 2 stops, finished at minute 3", "Order: x, z, y"]
    expect run_command("--tries 0", input: shop).stdout.lines()[..2]
      == ["3 jobs, 3 swaps in 3 stops, finished at minute 3", "Order: x, y, z"]
    expect run_command("--tries -1", input: shop).exit_code == 2
  })
}

test "each job that can't fit is named" with scenarios {
  with_tool(() => {
    too_long = two_jobs.replace(`"drill": 3}`, `"drill": 31}`).replace("34", "120.001")
    expect run_command("", input: too_long) == CommandResult {
      exit_code: 1,
      stderr: """
        magazine: job "lid" doesn't fit in the ring: even new, its cutters are 1 wide and 2 narrow
        magazine: job "base" doesn't fit in the ring: even new, its cutters are 0 wide and 5 narrow

        """,
    }
  })
}

test "input that's missing or wrong exits with 2" with scenarios {
  with_tool(() => {
    expect run_command("x")
      == CommandResult { exit_code: 2, stderr: "magazine: \"x\": no such file or folder\n" }
    expect run_command("", input: two_jobs.replace(`"pocket": 3`, `"pocket": 5`))
      == CommandResult { exit_code: 2, stderr: "magazine: the ring has no pocket 5\n" }
  })
}

test "a reader that goes away ends the tool with 141" with scenarios {
  with_tool(() => {
    process = start_command("shop.json")
    process.close_output()
    expect process.wait_for_exit(1m) == 141
  })
}

const pump_parts: [u8] = embed "../examples/pump-parts.json"

test "the README's example" with scenarios {
  set_time_limit(120s)
  with_tool(() => {
    expect run_command("", input: pump_parts).stdout.lines()[..3] == [
      "8 jobs, 13 swaps in 3 stops, finished at minute 798.5",
      "Order: flange, housing, bracket, cover, impeller, diffuser, coupling, hub",
      "Duplicates to prepare: rough-16 #3, face-80 #2, ball-6 #2",
    ]
  })
}

fn expect_plan(options: Str, shop: Str, plan: Str) {
  with_tool(() => {
    expect run_command(options, input: shop) == CommandResult { stdout: plan }
  })
}

fn expect_refusal(shop: Str, message: Str) {
  with_tool(() => {
    expect run_command("", input: shop)
      == CommandResult { exit_code: 2, stderr: "magazine: {message}\n" }
  })
}

test "a part's operations run in turn, though that takes more swaps" with scenarios {
  shop = `
    {"ring": {"pockets": 1}, "swap_minutes": 2,
     "tools": [
       {"name": "mill", "life": 100, "cutters": [{"remaining": 100, "pocket": 1}]},
       {"name": "drill", "life": 50}],
     "jobs": [
       {"name": "finish", "minutes": {"mill": 8}, "after": ["holes"]},
       {"name": "holes", "minutes": {"drill": 5}, "after": ["rough"]},
       {"name": "rough", "minutes": {"mill": 10}}]}
    `
  plan = """
    3 jobs, 2 swaps in 2 stops, finished at minute 27
    Order: rough, holes, finish
    Duplicates to prepare: none
    Longest unattended stretch: 10 min, minute 0 to 10 (rough)

    At each stop, take out all the cutters listed before you put any in.

    Job rough, minute 0 to 10
      Pocket  Cutter   Cuts  Life left
           1  mill #1    10         90

    Stop 1, minute 10 to 12: 1 swap
      Pocket  Take out  Put in
           1  mill #1   drill #1

    Job holes, minute 12 to 17
      Pocket  Cutter    Cuts  Life left
           1  drill #1     5         45

    Stop 2, minute 17 to 19: 1 swap
      Pocket  Take out  Put in
           1  drill #1  mill #1

    Job finish, minute 19 to 27
      Pocket  Cutter   Cuts  Life left
           1  mill #1     8         82

    """
  expect_plan("", shop, plan)
}

test "a circle is refused, and only its jobs are named" with scenarios {
  shop = `
    {"ring": {"pockets": 1},
     "tools": [
       {"name": "mill", "life": 100, "cutters": [{"remaining": 100, "pocket": 1}]}],
     "jobs": [
       {"name": "cover", "minutes": {"mill": 10}},
       {"name": "rough", "minutes": {"mill": 10}, "after": ["chamfer"]},
       {"name": "holes", "minutes": {"mill": 10}, "after": ["rough"]},
       {"name": "chamfer", "minutes": {"mill": 10}, "after": ["cover", "holes"]}]}
    `
  expect_refusal(shop, `jobs wait for each other in a circle: "rough", "chamfer", "holes"`)
}

test "an unknown earlier operation is refused" with scenarios {
  shop = `
    {"ring": {"pockets": 1},
     "tools": [
       {"name": "mill", "life": 100, "cutters": [{"remaining": 100, "pocket": 1}]}],
     "jobs": [
       {"name": "rough", "minutes": {"mill": 10}},
       {"name": "holes", "minutes": {"mill": 10}, "after": ["sawing"]}]}
    `
  expect_refusal(shop, `job "holes" is after "sawing", which isn't in jobs`)
}

test "--tries 0 keeps the starting order, and the late jobs are named in running order"
    with scenarios {
  shop = `
    {"ring": {"pockets": 1},
     "tools": [
       {"name": "mill", "life": 100, "cutters": [{"remaining": 100, "pocket": 1}]}],
     "jobs": [
       {"name": "hub", "minutes": {"mill": 10}, "after": ["blank"], "due": 17.5},
       {"name": "cover", "minutes": {"mill": 10}, "due": 7},
       {"name": "blank", "minutes": {"mill": 10}, "after": [], "ready": 0},
       {"name": "flange", "minutes": {"mill": 10}, "due": 40}]}
    `
  plan = """
    4 jobs, 0 swaps in 0 stops, finished at minute 40
    Order: cover, blank, hub, flange
    Duplicates to prepare: none
    Longest unattended stretch: 40 min, minute 0 to 40 (cover, blank, hub, flange)
    Late: cover by 3 min, hub by 12.5 min

    Job cover, minute 0 to 10
      Pocket  Cutter   Cuts  Life left
           1  mill #1    10         90

    Job blank, minute 10 to 20
      Pocket  Cutter   Cuts  Life left
           1  mill #1    10         80

    Job hub, minute 20 to 30
      Pocket  Cutter   Cuts  Life left
           1  mill #1    10         70

    Job flange, minute 30 to 40
      Pocket  Cutter   Cuts  Life left
           1  mill #1    10         60

    """
  expect_plan("--tries 0", shop, plan)
}

test "only the time that's left after a stop is a wait for material" with scenarios {
  shop = `
    {"ring": {"pockets": 1}, "swap_minutes": 2,
     "operator_away": [{"from": 20, "to": 50}, {"from": 60, "to": 500}],
     "tools": [
       {"name": "mill", "life": 100, "cutters": [{"remaining": 100, "pocket": 1}]},
       {"name": "drill", "life": 50}],
     "jobs": [
       {"name": "casting", "minutes": {"drill": 20}, "ready": 100, "due": 110},
       {"name": "plate", "minutes": {"mill": 30}}]}
    `
  plan = """
    2 jobs, 1 swap in 1 stop, finished at minute 120
    Order: plate, casting
    Duplicates to prepare: none
    Longest unattended stretch: 30 min, minute 0 to 30 (plate)
    Late: casting by 10 min

    At each stop, take out all the cutters listed before you put any in.

    Job plate, minute 0 to 30
      Pocket  Cutter   Cuts  Life left
           1  mill #1    30         70

    Wait for the operator, minute 30 to 50

    Stop 1, minute 50 to 52: 1 swap
      Pocket  Take out  Put in
           1  mill #1   drill #1

    Wait for material, minute 52 to 100

    Job casting, minute 100 to 120
      Pocket  Cutter    Cuts  Life left
           1  drill #1    20         30

    """
  expect_plan("", shop, plan)
}

test "a swap isn't brought forward if that would make a job late" with scenarios {
  shop = `
    {"ring": {"pockets": 2}, "swap_minutes": 2,
     "tools": [
       {"name": "mill", "life": 100},
       {"name": "drill", "life": 50}],
     "jobs": [
       {"name": "rush", "minutes": {"drill": 10}, "due": 12},
       {"name": "plate", "minutes": {"mill": 60}}]}
    `
  plan = """
    2 jobs, 2 swaps in 2 stops, finished at minute 74
    Order: rush, plate
    Duplicates to prepare: none
    Longest unattended stretch: 60 min, minute 14 to 74 (plate)
    Late: none

    At each stop, take out all the cutters listed before you put any in.

    Stop 1, minute 0 to 2: 1 swap
      Pocket  Take out  Put in
           1  -         drill #1

    Job rush, minute 2 to 12
      Pocket  Cutter    Cuts  Life left
           1  drill #1    10         40

    Stop 2, minute 12 to 14: 1 swap
      Pocket  Take out  Put in
           2  -         mill #1

    Job plate, minute 14 to 74
      Pocket  Cutter   Cuts  Life left
           2  mill #1    60         40

    """
  expect_plan(each("", "--tries 0"), shop, plan)
}

test "a rush job goes first, though that takes more swaps" with scenarios {
  shop = `
    {"ring": {"pockets": 1}, "swap_minutes": 2,
     "tools": [
       {"name": "mill", "life": 100, "cutters": [{"remaining": 100, "pocket": 1}]},
       {"name": "drill", "life": 50}],
     "jobs": [
       {"name": "plate", "minutes": {"mill": 60}},
       {"name": "rush", "minutes": {"drill": 10}, "due": 12}]}
    `
  plan = """
    2 jobs, 2 swaps in 2 stops, finished at minute 74
    Order: rush, plate
    Duplicates to prepare: none
    Longest unattended stretch: 60 min, minute 14 to 74 (plate)
    Late: none

    At each stop, take out all the cutters listed before you put any in.

    Stop 1, minute 0 to 2: 1 swap
      Pocket  Take out  Put in
           1  mill #1   drill #1

    Job rush, minute 2 to 12
      Pocket  Cutter    Cuts  Life left
           1  drill #1    10         40

    Stop 2, minute 12 to 14: 1 swap
      Pocket  Take out  Put in
           1  drill #1  mill #1

    Job plate, minute 14 to 74
      Pocket  Cutter   Cuts  Life left
           1  mill #1    60         40

    """
  expect_plan("", shop, plan)
}

test "the order with the fewest minutes late needn't be the one by due time" with scenarios {
  shop = `
    {"ring": {"pockets": 1},
     "tools": [
       {"name": "mill", "life": 200, "cutters": [{"remaining": 200, "pocket": 1}]}],
     "jobs": [
       {"name": "casting", "minutes": {"mill": 5}, "ready": 200},
       {"name": "housing", "minutes": {"mill": 100}, "due": 20},
       {"name": "hub", "minutes": {"mill": 10}, "due": 25},
       {"name": "cover", "minutes": {"mill": 10.5}, "due": 10.5}]}
    `
  plan = """
    4 jobs, 0 swaps in 0 stops, finished at minute 205
    Order: cover, hub, housing, casting
    Duplicates to prepare: none
    Longest unattended stretch: 120.5 min, minute 0 to 120.5 (cover, hub, housing)
    Late: housing by 100.5 min

    Job cover, minute 0 to 10.5
      Pocket  Cutter   Cuts  Life left
           1  mill #1  10.5      189.5

    Job hub, minute 10.5 to 20.5
      Pocket  Cutter   Cuts  Life left
           1  mill #1    10      179.5

    Job housing, minute 20.5 to 120.5
      Pocket  Cutter   Cuts  Life left
           1  mill #1   100       79.5

    Wait for material, minute 120.5 to 200

    Job casting, minute 200 to 205
      Pocket  Cutter   Cuts  Life left
           1  mill #1     5       74.5

    """
  expect_plan("", shop, plan)
}
