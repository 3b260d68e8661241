// The command's choice of pockets, and of the cutters that make way.
import server/scenarios { CommandResult, run_command }
import /src/main { expect_plan, with_command }
import ./inputs { Input, cutter, nights, tool, tool_in_ring, wide_face_and_bore }

test "a wide cutter goes in beside another, and doesn't wait overnight to replace it"
    with scenarios {
  shop = Input {
    pockets: 4,
    swap_minutes: 2,
    away: [nights],
    tools: wide_face_and_bore,
    jobs: `
      {"name": "base", "minutes": {"face": 500}, "due": 1200},
      {"name": "hub", "minutes": {"bore": 500}, "due": 1200}
      `,
  }

  plan = """
    2 jobs, 1 swap in 1 stop, finished at minute 1002
    Order: base, hub
    Duplicates to prepare: none
    Longest unattended stretch: 1000 min, minute 2 to 1002 (base, hub)
    Late: none

    At each stop, take out all the cutters listed before you put any in.

    Stop 1, minute 0 to 2: 1 swap
      Pocket  Take out  Put in
           3  -         bore #1 (wide)

    Job base, minute 2 to 502
      Pocket  Cutter   Cuts  Life left
           1  face #1   500        400

    Job hub, minute 502 to 1002
      Pocket  Cutter   Cuts  Life left
           3  bore #1   500        400

    """
  expect_plan("--tries 0", shop, plan)
}

test "a wide cutter stays in while there's room, however far off its next job is" with scenarios {
  var jobs = List<Text>(), runs = ""
  for at in 0..28 {
    (tool, heading, row) = match at {
      0 => ("face", "Cutter ", "1  face #1    10        890")
      1 => ("bore", "Cutter ", "3  bore #1    10        890")
      27 => ("face", "Cutter ", "1  face #1    10        880")
      else => ("drill", "Cutter  ", "5  drill #1    10        {910 - 10 * at}")
    }

    jobs.push("\{\"name\": \"j{at}\", \"minutes\": \{\"{tool}\": 10}}")
    runs.add("\nJob j{at}, minute {10 * at + 2} to {10 * at + 12}\n")
    runs.add("  Pocket  {heading}  Cuts  Life left\n       {row}\n")
  }

  shop = Input {
    pockets: 6,
    swap_minutes: 2,
    tools: wide_face_and_bore + [tool_in_ring("drill", 900, pocket: 5)],
    jobs: jobs.join(", "),
  }

  names = List.filled_by(28, at => "j{at}").join(", ")
  plan = """
    28 jobs, 1 swap in 1 stop, finished at minute 282
    Order: {names}
    Duplicates to prepare: none
    Longest unattended stretch: 280 min, minute 2 to 282 ({names})

    At each stop, take out all the cutters listed before you put any in.

    Stop 1, minute 0 to 2: 1 swap
      Pocket  Take out  Put in
           3  -         bore #1 (wide)
    {runs}
    """
  expect_plan("--tries 0", shop, plan)
}

test "of two cutters that the same job needs next, the idle one makes way before the night"
    with scenarios {
  shop = Input {
    pockets: 2,
    swap_minutes: 2,
    away: [nights],
    tools: [tool_in_ring("A", 900, pocket: 1), tool_in_ring("B", 900, pocket: 2), tool("C", 900)],
    jobs: `
      {"name": "j0", "minutes": {"A": 500}},
      {"name": "j1", "minutes": {"C": 500}, "after": ["j0"], "due": 1200},
      {"name": "j2", "minutes": {"A": 10, "B": 10}, "after": ["j1"]}
      `,
  }

  plan = """
    3 jobs, 2 swaps in 2 stops, finished at minute 1462
    Order: j0, j1, j2
    Duplicates to prepare: none
    Longest unattended stretch: 1000 min, minute 2 to 1002 (j0, j1)
    Late: none

    At each stop, take out all the cutters listed before you put any in.

    Stop 1, minute 0 to 2: 1 swap
      Pocket  Take out  Put in
           2  B #1      C #1

    Job j0, minute 2 to 502
      Pocket  Cutter  Cuts  Life left
           1  A #1     500        400

    Job j1, minute 502 to 1002
      Pocket  Cutter  Cuts  Life left
           2  C #1     500        400

    Wait for the operator, minute 1002 to 1440

    Stop 2, minute 1440 to 1442: 1 swap
      Pocket  Take out  Put in
           2  C #1      B #1

    Job j2, minute 1442 to 1462
      Pocket  Cutter  Cuts  Life left
           1  A #1      10        390
           2  B #1      10        890

    """
  expect_plan("", shop, plan)
}

test "a wide cutter hangs over pockets that are out of service" with scenarios {
  shop = Input {
    pockets: 4,
    out_of_service: [2, 4],
    swap_minutes: 1.5,
    tools: [tool("drill", 60, [cutter(20, pocket: 1)]), tool("face", 100, wide: true)],
    jobs: `{"name": "plate", "minutes": {"face": 12, "drill": 8}}`,
  }

  plan = """
    1 job, 1 swap in 1 stop, finished at minute 21.5
    Order: plate
    Duplicates to prepare: none
    Longest unattended stretch: 20 min, minute 1.5 to 21.5 (plate)

    At each stop, take out all the cutters listed before you put any in.

    Stop 1, minute 0 to 1.5: 1 swap
      Pocket  Take out  Put in
           3  -         face #1 (wide)

    Job plate, minute 1.5 to 21.5
      Pocket  Cutter    Cuts  Life left
           3  face #1     12         88
           1  drill #1     8         12

    """
  with_command(() => {
    scenarios.write_file("shop.json", shop.json())
    expect run_command("shop.json") == CommandResult { stdout: plan }
  })
}

test "a wide cutter clears its neighbors across the join, to leave the job's others in place"
    with scenarios {
  shop = Input {
    pockets: 5,
    swap_minutes: 2,
    tools: [
      tool_in_ring("A", 50, pocket: 1),
      tool_in_ring("B", 50, pocket: 2),
      tool_in_ring("C", 50, pocket: 3),
      tool_in_ring("D", 50, pocket: 4),
      tool_in_ring("E", 50, pocket: 5),
      tool("W", 50, wide: true),
    ],
    jobs: `{"name": "hub", "minutes": {"W": 10, "C": 5, "D": 5}}`,
  }

  plan = """
    1 job, 3 swaps in 1 stop, finished at minute 26
    Order: hub
    Duplicates to prepare: none
    Longest unattended stretch: 20 min, minute 6 to 26 (hub)

    At each stop, take out all the cutters listed before you put any in.

    Stop 1, minute 0 to 6: 3 swaps
      Pocket  Take out  Put in
           1  A #1      W #1 (wide)
           2  B #1      -
           5  E #1      -

    Job hub, minute 6 to 26
      Pocket  Cutter  Cuts  Life left
           1  W #1      10         40
           3  C #1       5         45
           4  D #1       5         45

    """
  expect_plan("-", shop, plan)
}
