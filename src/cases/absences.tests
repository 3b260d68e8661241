// The command's plans around absences that repeat.
import server/scenarios
import /src/main { expect_plan }
import ./inputs { Input, absence, face_drill_and_tap, nights, weekends }

test "a night that's listed once comes every day" with scenarios {
  shop = Input {
    pockets: 1,
    swap_minutes: 5,
    away: [nights],
    tools: face_drill_and_tap(life: 2000),
    jobs: `
      {"name": "base", "minutes": {"face": 600}},
      {"name": "cover", "minutes": {"drill": 600}},
      {"name": "hub", "minutes": {"tap": 30}}
      `,
  }

  plan = """
    3 jobs, 2 swaps in 2 stops, finished at minute 2915
    Order: base, cover, hub
    Duplicates to prepare: none
    Longest unattended stretch: 600 min, minute 0 to 600 (base)

    At each stop, take out all the cutters listed before you put any in.

    Job base, minute 0 to 600
      Pocket  Cutter   Cuts  Life left
           1  face #1   600       1400

    Wait for the operator, minute 600 to 1440

    Stop 1, minute 1440 to 1445: 1 swap
      Pocket  Take out  Put in
           1  face #1   drill #1

    Job cover, minute 1445 to 2045
      Pocket  Cutter    Cuts  Life left
           1  drill #1   600       1400

    Wait for the operator, minute 2045 to 2880

    Stop 2, minute 2880 to 2885: 1 swap
      Pocket  Take out  Put in
           1  drill #1  tap #1

    Job hub, minute 2885 to 2915
      Pocket  Cutter  Cuts  Life left
           1  tap #1    30       1970

    """
  expect_plan("--tries 0", shop, plan)
}

test "daily, weekly and single absences mix, in any order" with scenarios {
  shop = Input {
    pockets: 1,
    swap_minutes: 5,
    away: [absence(20160, 21600), weekends, nights],
    tools: face_drill_and_tap(life: 2000),
    jobs: `
      {"name": "base", "minutes": {"face": 100}, "ready": 16240},
      {"name": "cover", "minutes": {"drill": 60}},
      {"name": "lid", "minutes": {"drill": 60}, "ready": 30240},
      {"name": "hub", "minutes": {"tap": 30}}
      `,
  }

  plan = """
    4 jobs, 2 swaps in 2 stops, finished at minute 30335
    Order: base, cover, lid, hub
    Duplicates to prepare: none
    Longest unattended stretch: 100 min, minute 16240 to 16340 (base)

    At each stop, take out all the cutters listed before you put any in.

    Wait for material, minute 0 to 16240

    Job base, minute 16240 to 16340
      Pocket  Cutter   Cuts  Life left
           1  face #1   100       1900

    Wait for the operator, minute 16340 to 21600

    Stop 1, minute 21600 to 21605: 1 swap
      Pocket  Take out  Put in
           1  face #1   drill #1

    Job cover, minute 21605 to 21665
      Pocket  Cutter    Cuts  Life left
           1  drill #1    60       1940

    Wait for material, minute 21665 to 30240

    Job lid, minute 30240 to 30300
      Pocket  Cutter    Cuts  Life left
           1  drill #1    60       1880

    Stop 2, minute 30300 to 30305: 1 swap
      Pocket  Take out  Put in
           1  drill #1  tap #1

    Job hub, minute 30305 to 30335
      Pocket  Cutter  Cuts  Life left
           1  tap #1    30       1970

    """
  expect_plan("--tries 0", shop, plan)
}

test "at each repeat, the operator has left at its start and is back at its end" with scenarios {
  shop = Input {
    pockets: 1,
    swap_minutes: 5,
    away: [absence(240, 270, "day")],
    tools: face_drill_and_tap(life: 2000),
    jobs: `
      {"name": "base", "minutes": {"face": 1675}},
      {"name": "cover", "minutes": {"drill": 1435.001}},
      {"name": "hub", "minutes": {"tap": 1435}},
      {"name": "lid", "minutes": {"face": 10}}
      `,
  }

  plan = """
    4 jobs, 3 swaps in 3 stops, finished at minute 4605
    Order: base, cover, hub, lid
    Duplicates to prepare: none
    Longest unattended stretch: 1675 min, minute 0 to 1675 (base)

    At each stop, take out all the cutters listed before you put any in.

    Job base, minute 0 to 1675
      Pocket  Cutter   Cuts  Life left
           1  face #1  1675        325

    Stop 1, minute 1675 to 1680: 1 swap
      Pocket  Take out  Put in
           1  face #1   drill #1

    Job cover, minute 1680 to 3115.001
      Pocket  Cutter        Cuts  Life left
           1  drill #1  1435.001    564.999

    Wait for the operator, minute 3115.001 to 3150

    Stop 2, minute 3150 to 3155: 1 swap
      Pocket  Take out  Put in
           1  drill #1  tap #1

    Job hub, minute 3155 to 4590
      Pocket  Cutter  Cuts  Life left
           1  tap #1  1435        565

    Stop 3, minute 4590 to 4595: 1 swap
      Pocket  Take out  Put in
           1  tap #1    face #1

    Job lid, minute 4595 to 4605
      Pocket  Cutter   Cuts  Life left
           1  face #1    10        315

    """
  expect_plan("--tries 0", shop, plan)
}

test "a repeating absence doesn't reach back before its first time" with scenarios {
  shop = Input {
    pockets: 1,
    swap_minutes: 0,
    away: [absence(3000, 3100, "day")],
    tools: face_drill_and_tap(life: 3000),
    jobs: `
      {"name": "base", "minutes": {"face": 130}},
      {"name": "cover", "minutes": {"drill": 1440}},
      {"name": "hub", "minutes": {"tap": 2870}},
      {"name": "lid", "minutes": {"face": 10}}
      `,
  }

  plan = """
    4 jobs, 3 swaps in 3 stops, finished at minute 4550
    Order: base, cover, hub, lid
    Duplicates to prepare: none
    Longest unattended stretch: 2870 min, minute 1570 to 4440 (hub)

    At each stop, take out all the cutters listed before you put any in.

    Job base, minute 0 to 130
      Pocket  Cutter   Cuts  Life left
           1  face #1   130       2870

    Stop 1, minute 130 to 130: 1 swap
      Pocket  Take out  Put in
           1  face #1   drill #1

    Job cover, minute 130 to 1570
      Pocket  Cutter    Cuts  Life left
           1  drill #1  1440       1560

    Stop 2, minute 1570 to 1570: 1 swap
      Pocket  Take out  Put in
           1  drill #1  tap #1

    Job hub, minute 1570 to 4440
      Pocket  Cutter  Cuts  Life left
           1  tap #1  2870        130

    Wait for the operator, minute 4440 to 4540

    Stop 3, minute 4540 to 4540: 1 swap
      Pocket  Take out  Put in
           1  tap #1    face #1

    Job lid, minute 4540 to 4550
      Pocket  Cutter   Cuts  Life left
           1  face #1    10       2860

    """
  expect_plan("--tries 0", shop, plan)
}

test "a night across the day's end still counts after ten million minutes" with scenarios {
  shop = Input {
    pockets: 1,
    swap_minutes: 5,
    away: [absence(1200, 1800.5, "day")],
    tools: face_drill_and_tap(life: 2000),
    jobs: `
      {"name": "base", "minutes": {"face": 30}, "ready": 10000000},
      {"name": "cover", "minutes": {"drill": 800}},
      {"name": "hub", "minutes": {"tap": 30}}
      `,
  }

  plan = """
    3 jobs, 2 swaps in 2 stops, finished at minute 10001195.5
    Order: base, cover, hub
    Duplicates to prepare: none
    Longest unattended stretch: 800 min, minute 10000035 to 10000835 (cover)

    At each stop, take out all the cutters listed before you put any in.

    Wait for material, minute 0 to 10000000

    Job base, minute 10000000 to 10000030
      Pocket  Cutter   Cuts  Life left
           1  face #1    30       1970

    Stop 1, minute 10000030 to 10000035: 1 swap
      Pocket  Take out  Put in
           1  face #1   drill #1

    Job cover, minute 10000035 to 10000835
      Pocket  Cutter    Cuts  Life left
           1  drill #1   800       1200

    Wait for the operator, minute 10000835 to 10001160.5

    Stop 2, minute 10001160.5 to 10001165.5: 1 swap
      Pocket  Take out  Put in
           1  drill #1  tap #1

    Job hub, minute 10001165.5 to 10001195.5
      Pocket  Cutter  Cuts  Life left
           1  tap #1    30       1970

    """
  expect_plan("--tries 0", shop, plan)
}

test "the search plans around the nights to come" with scenarios {
  shop = Input {
    pockets: 1,
    swap_minutes: 5,
    away: [nights],
    tools: face_drill_and_tap(life: 2000),
    jobs: `
      {"name": "base", "minutes": {"face": 1500}},
      {"name": "cover", "minutes": {"drill": 600}, "after": ["base"], "due": 2300},
      {"name": "hub", "minutes": {"tap": 60}, "after": ["base"], "due": 2400}
      `,
  }

  plan = """
    3 jobs, 2 swaps in 2 stops, finished at minute 2170
    Order: base, hub, cover
    Duplicates to prepare: none
    Longest unattended stretch: 1500 min, minute 0 to 1500 (base)
    Late: none

    At each stop, take out all the cutters listed before you put any in.

    Job base, minute 0 to 1500
      Pocket  Cutter   Cuts  Life left
           1  face #1  1500        500

    Stop 1, minute 1500 to 1505: 1 swap
      Pocket  Take out  Put in
           1  face #1   tap #1

    Job hub, minute 1505 to 1565
      Pocket  Cutter  Cuts  Life left
           1  tap #1    60       1940

    Stop 2, minute 1565 to 1570: 1 swap
      Pocket  Take out  Put in
           1  tap #1    drill #1

    Job cover, minute 1570 to 2170
      Pocket  Cutter    Cuts  Life left
           1  drill #1   600       1400

    """
  expect_plan("", shop, plan)
}
