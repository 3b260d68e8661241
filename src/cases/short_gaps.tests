// The command's plans when the operator is only ever there for a swap or two.
import server/scenarios
import /src/main { expect_plan }
import ./inputs { Input, absence, tool, tool_in_ring }

test "a job isn't refused because its swaps are too many for any gap" with scenarios {
  shop = Input {
    pockets: 2,
    swap_minutes: 5,
    away: [absence(9, 1440, "day")],
    tools: [tool("face", 200), tool("drill", 200)],
    jobs: `{"name": "base", "minutes": {"face": 10, "drill": 20}}`,
  }

  plan = """
    1 job, 2 swaps in 2 stops, finished at minute 1475
    Order: base
    Duplicates to prepare: none
    Longest unattended stretch: 30 min, minute 1445 to 1475 (base)

    At each stop, take out all the cutters listed before you put any in.

    Stop 1, minute 0 to 5: 1 swap
      Pocket  Take out  Put in
           1  -         face #1

    Wait for the operator, minute 5 to 1440

    Stop 2, minute 1440 to 1445: 1 swap
      Pocket  Take out  Put in
           2  -         drill #1

    Job base, minute 1445 to 1475
      Pocket  Cutter    Cuts  Life left
           1  face #1     10        190
           2  drill #1    20        180

    """
  expect_plan("", shop, plan)
}

test "a rush job goes first, though its swaps then have to be spread" with scenarios {
  shop = Input {
    pockets: 2,
    swap_minutes: 5,
    away: [absence(9, 1440, "day")],
    tools: [tool("face", 9000), tool("drill", 9000)],
    jobs: `
      {"name": "base", "minutes": {"face": 3000}},
      {"name": "cover", "minutes": {"face": 10, "drill": 20}, "due": 1500}
      `,
  }

  plan = """
    2 jobs, 2 swaps in 2 stops, finished at minute 4475
    Order: cover, base
    Duplicates to prepare: none
    Longest unattended stretch: 3030 min, minute 1445 to 4475 (cover, base)
    Late: none

    At each stop, take out all the cutters listed before you put any in.

    Stop 1, minute 0 to 5: 1 swap
      Pocket  Take out  Put in
           1  -         face #1

    Wait for the operator, minute 5 to 1440

    Stop 2, minute 1440 to 1445: 1 swap
      Pocket  Take out  Put in
           2  -         drill #1

    Job cover, minute 1445 to 1475
      Pocket  Cutter    Cuts  Life left
           1  face #1     10       8990
           2  drill #1    20       8980

    Job base, minute 1475 to 4475
      Pocket  Cutter   Cuts  Life left
           1  face #1  3000       5990

    """
  expect_plan("", shop, plan)
}

test "swaps that an early gap holds are done there, though spreading would be less late"
    with scenarios {
  shop = Input {
    pockets: 3,
    swap_minutes: 5,
    away: [absence(50, 1481, "day")],
    tools: [tool_in_ring("A", 200, pocket: 1), tool("B", 200), tool("C", 200)],
    jobs: `
      {"name": "base", "minutes": {"A": 100}, "due": 100},
      {"name": "cover", "minutes": {"B": 10, "C": 20}, "after": ["base"]}
      `,
  }

  plan = """
    2 jobs, 2 swaps in 1 stop, finished at minute 140
    Order: base, cover
    Duplicates to prepare: none
    Longest unattended stretch: 130 min, minute 10 to 140 (base, cover)
    Late: base by 10 min

    At each stop, take out all the cutters listed before you put any in.

    Stop 1, minute 0 to 10: 2 swaps
      Pocket  Take out  Put in
           2  -         B #1
           3  -         C #1

    Job base, minute 10 to 110
      Pocket  Cutter  Cuts  Life left
           1  A #1     100        100

    Job cover, minute 110 to 140
      Pocket  Cutter  Cuts  Life left
           2  B #1      10        190
           3  C #1      20        180

    """
  expect_plan("", shop, plan)
}
