// The command's choice between worn cutters and duplicates.
import server/scenarios
import /src/main { expect_plan }
import ./inputs { Input, cutter, gone_after_an_hour, nights, tool, tool_in_ring }

test "a cutter's last minutes go unused if they'd cost a night" with scenarios {
  shop = Input {
    pockets: 2,
    swap_minutes: 2,
    away: [nights],
    tools: [tool("A", 600, [cutter(30, pocket: 1)])],
    jobs: `
      {"name": "j0", "minutes": {"A": 500}, "due": 1200},
      {"name": "j1", "minutes": {"A": 500}, "due": 1200}
      `,
  }

  plan = """
    2 jobs, 2 swaps in 1 stop, finished at minute 1004
    Order: j0, j1
    Duplicates to prepare: A #2, A #3
    Longest unattended stretch: 1000 min, minute 4 to 1004 (j0, j1)
    Late: none

    At each stop, take out all the cutters listed before you put any in.

    Stop 1, minute 0 to 4: 2 swaps
      Pocket  Take out  Put in
           1  A #1      A #3
           2  -         A #2

    Job j0, minute 4 to 504
      Pocket  Cutter  Cuts  Life left
           2  A #2     500        100

    Job j1, minute 504 to 1004
      Pocket  Cutter  Cuts  Life left
           2  A #2     100          0
           1  A #3     400        200

    """
  expect_plan("", shop, plan)
}

test "a cutter's last minutes go unused if they'd put off a swap until the operator is gone"
    with scenarios {
  shop = Input {
    pockets: 2,
    swap_minutes: 2,
    away: gone_after_an_hour,
    tools: [tool("A", 500, [cutter(150, pocket: 1)]), tool_in_ring("B", 500, pocket: 2)],
    jobs: `
      {"name": "j0", "minutes": {"A": 100, "B": 100}},
      {"name": "j1", "minutes": {"A": 100, "B": 100}}
      `,
  }

  plan = """
    2 jobs, 1 swap in 1 stop, finished at minute 402
    Order: j0, j1
    Duplicates to prepare: A #2
    Longest unattended stretch: 400 min, minute 2 to 402 (j0, j1)

    At each stop, take out all the cutters listed before you put any in.

    Stop 1, minute 0 to 2: 1 swap
      Pocket  Take out  Put in
           1  A #1      A #2

    Job j0, minute 2 to 202
      Pocket  Cutter  Cuts  Life left
           1  A #2     100        400
           2  B #1     100        400

    Job j1, minute 202 to 402
      Pocket  Cutter  Cuts  Life left
           1  A #2     100        300
           2  B #1     100        300

    """
  expect_plan("", shop, plan)
}

test "a worn cutter that saves a duplicate is still used" with scenarios {
  shop = Input {
    pockets: 2,
    swap_minutes: 2,
    away: [nights],
    tools: [tool("A", 600, [cutter(400, pocket: 1)])],
    jobs: `
      {"name": "j0", "minutes": {"A": 500}, "due": 1200},
      {"name": "j1", "minutes": {"A": 500}, "due": 1200}
      `,
  }

  plan = """
    2 jobs, 1 swap in 1 stop, finished at minute 1002
    Order: j0, j1
    Duplicates to prepare: A #2
    Longest unattended stretch: 1000 min, minute 2 to 1002 (j0, j1)
    Late: none

    At each stop, take out all the cutters listed before you put any in.

    Stop 1, minute 0 to 2: 1 swap
      Pocket  Take out  Put in
           2  -         A #2

    Job j0, minute 2 to 502
      Pocket  Cutter  Cuts  Life left
           1  A #1     400          0
           2  A #2     100        500

    Job j1, minute 502 to 1002
      Pocket  Cutter  Cuts  Life left
           2  A #2     500          0

    """
  expect_plan("", shop, plan)
}

test "a duplicate stands in for worn cutters that have the life, but not the room" with scenarios {
  shop = Input {
    pockets: 2,
    tools: [tool("drill", 30, [cutter(8), cutter(7)]), tool_in_ring("tap", 30, pocket: 1)],
    jobs: `{"name": "lid", "minutes": {"drill": 15, "tap": 4}}`,
  }

  plan = """
    1 job, 1 swap in 1 stop, finished at minute 19
    Order: lid
    Duplicates to prepare: drill #3
    Longest unattended stretch: 19 min, minute 0 to 19 (lid)

    At each stop, take out all the cutters listed before you put any in.

    Stop 1, minute 0 to 0: 1 swap
      Pocket  Take out  Put in
           2  -         drill #3

    Job lid, minute 0 to 19
      Pocket  Cutter    Cuts  Life left
           2  drill #3    15         15
           1  tap #1       4         26

    """
  expect_plan("", shop, plan)
}
