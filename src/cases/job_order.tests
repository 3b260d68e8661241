// The command's plans for jobs with earlier operations, late material and due times.
import server/scenarios
import /src/main { expect_plan }
import ./inputs { Input, absence, drill, mill, tool, tool_in_ring }

test "a part's operations run in turn, though that takes more swaps" with scenarios {
  shop = Input {
    pockets: 1,
    swap_minutes: 2,
    tools: [mill, drill],
    jobs: `
      {"name": "finish", "minutes": {"mill": 8}, "after": ["holes"]},
      {"name": "holes", "minutes": {"drill": 5}, "after": ["rough"]},
      {"name": "rough", "minutes": {"mill": 10}}
      `,
  }

  plan = """
    3 jobs, 2 swaps in 2 stops, finished at minute 27
    Order: rough, holes, finish
    Duplicates to prepare: none
    Longest unattended stretch: 10 min, minute 0 to 10 (rough)

    At each stop, take out all the cutters listed before you put any in.

    Job rough, minute 0 to 10
      Pocket  Cutter   Cuts  Life left
           1  mill #1    10         90

    Stop 1, minute 10 to 12: 1 swap
      Pocket  Take out  Put in
           1  mill #1   drill #1

    Job holes, minute 12 to 17
      Pocket  Cutter    Cuts  Life left
           1  drill #1     5         45

    Stop 2, minute 17 to 19: 1 swap
      Pocket  Take out  Put in
           1  drill #1  mill #1

    Job finish, minute 19 to 27
      Pocket  Cutter   Cuts  Life left
           1  mill #1     8         82

    """
  expect_plan("", shop, plan)
}

test "--tries 0 keeps the starting order, and the late jobs are named in running order"
    with scenarios {
  shop = Input {
    pockets: 1,
    tools: [mill],
    jobs: `
      {"name": "hub", "minutes": {"mill": 10}, "after": ["blank"], "due": 17.5},
      {"name": "cover", "minutes": {"mill": 10}, "due": 7},
      {"name": "blank", "minutes": {"mill": 10}, "after": [], "ready": 0},
      {"name": "flange", "minutes": {"mill": 10}, "due": 40}
      `,
  }

  plan = """
    4 jobs, 0 swaps in 0 stops, finished at minute 40
    Order: cover, blank, hub, flange
    Duplicates to prepare: none
    Longest unattended stretch: 40 min, minute 0 to 40 (cover, blank, hub, flange)
    Late: cover by 3 min, hub by 12.5 min

    Job cover, minute 0 to 10
      Pocket  Cutter   Cuts  Life left
           1  mill #1    10         90

    Job blank, minute 10 to 20
      Pocket  Cutter   Cuts  Life left
           1  mill #1    10         80

    Job hub, minute 20 to 30
      Pocket  Cutter   Cuts  Life left
           1  mill #1    10         70

    Job flange, minute 30 to 40
      Pocket  Cutter   Cuts  Life left
           1  mill #1    10         60

    """
  expect_plan("--tries 0", shop, plan)
}

test "a rush job goes first, though that takes more swaps" with scenarios {
  shop = Input {
    pockets: 1,
    swap_minutes: 2,
    tools: [mill, drill],
    jobs: `
      {"name": "plate", "minutes": {"mill": 60}},
      {"name": "rush", "minutes": {"drill": 10}, "due": 12}
      `,
  }

  plan = """
    2 jobs, 2 swaps in 2 stops, finished at minute 74
    Order: rush, plate
    Duplicates to prepare: none
    Longest unattended stretch: 60 min, minute 14 to 74 (plate)
    Late: none

    At each stop, take out all the cutters listed before you put any in.

    Stop 1, minute 0 to 2: 1 swap
      Pocket  Take out  Put in
           1  mill #1   drill #1

    Job rush, minute 2 to 12
      Pocket  Cutter    Cuts  Life left
           1  drill #1    10         40

    Stop 2, minute 12 to 14: 1 swap
      Pocket  Take out  Put in
           1  drill #1  mill #1

    Job plate, minute 14 to 74
      Pocket  Cutter   Cuts  Life left
           1  mill #1    60         40

    """
  expect_plan("", shop, plan)
}

test "the order with the fewest minutes late needn't be the one by due time" with scenarios {
  shop = Input {
    pockets: 1,
    tools: [tool_in_ring("mill", 200, pocket: 1)],
    jobs: `
      {"name": "casting", "minutes": {"mill": 5}, "ready": 200},
      {"name": "housing", "minutes": {"mill": 100}, "due": 20},
      {"name": "hub", "minutes": {"mill": 10}, "due": 25},
      {"name": "cover", "minutes": {"mill": 10.5}, "due": 10.5}
      `,
  }

  plan = """
    4 jobs, 0 swaps in 0 stops, finished at minute 205
    Order: cover, hub, housing, casting
    Duplicates to prepare: none
    Longest unattended stretch: 120.5 min, minute 0 to 120.5 (cover, hub, housing)
    Late: housing by 100.5 min

    Job cover, minute 0 to 10.5
      Pocket  Cutter   Cuts  Life left
           1  mill #1  10.5      189.5

    Job hub, minute 10.5 to 20.5
      Pocket  Cutter   Cuts  Life left
           1  mill #1    10      179.5

    Job housing, minute 20.5 to 120.5
      Pocket  Cutter   Cuts  Life left
           1  mill #1   100       79.5

    Wait for material, minute 120.5 to 200

    Job casting, minute 200 to 205
      Pocket  Cutter   Cuts  Life left
           1  mill #1     5       74.5

    """
  expect_plan("", shop, plan)
}

test "a swap isn't brought forward if that would make a job late" with scenarios {
  shop = Input {
    pockets: 2,
    swap_minutes: 2,
    tools: [tool("mill", 100), drill],
    jobs: `
      {"name": "rush", "minutes": {"drill": 10}, "due": 12},
      {"name": "plate", "minutes": {"mill": 60}}
      `,
  }

  plan = """
    2 jobs, 2 swaps in 2 stops, finished at minute 74
    Order: rush, plate
    Duplicates to prepare: none
    Longest unattended stretch: 60 min, minute 14 to 74 (plate)
    Late: none

    At each stop, take out all the cutters listed before you put any in.

    Stop 1, minute 0 to 2: 1 swap
      Pocket  Take out  Put in
           1  -         drill #1

    Job rush, minute 2 to 12
      Pocket  Cutter    Cuts  Life left
           1  drill #1    10         40

    Stop 2, minute 12 to 14: 1 swap
      Pocket  Take out  Put in
           2  -         mill #1

    Job plate, minute 14 to 74
      Pocket  Cutter   Cuts  Life left
           2  mill #1    60         40

    """
  expect_plan(each("", "--tries 0"), shop, plan)
}

test "only the time that's left after a stop is a wait for material" with scenarios {
  shop = Input {
    pockets: 1,
    swap_minutes: 2,
    away: [absence(20, 50), absence(60, 500)],
    tools: [mill, drill],
    jobs: `
      {"name": "casting", "minutes": {"drill": 20}, "ready": 100, "due": 110},
      {"name": "plate", "minutes": {"mill": 30}}
      `,
  }

  plan = """
    2 jobs, 1 swap in 1 stop, finished at minute 120
    Order: plate, casting
    Duplicates to prepare: none
    Longest unattended stretch: 30 min, minute 0 to 30 (plate)
    Late: casting by 10 min

    At each stop, take out all the cutters listed before you put any in.

    Job plate, minute 0 to 30
      Pocket  Cutter   Cuts  Life left
           1  mill #1    30         70

    Wait for the operator, minute 30 to 50

    Stop 1, minute 50 to 52: 1 swap
      Pocket  Take out  Put in
           1  mill #1   drill #1

    Wait for material, minute 52 to 100

    Job casting, minute 100 to 120
      Pocket  Cutter    Cuts  Life left
           1  drill #1    20         30

    """
  expect_plan("", shop, plan)
}

test "a shop with no jobs gets no plan, and no error" with scenarios {
  shop = Input { pockets: 12, tools: [tool("drill", 30)], jobs: "" }

  expect_plan("", shop, "There are no jobs.\n")
}
