// The shops that the command refuses, with its messages and exit codes.
import server/scenarios { CommandResult, run_command }
import /src/main { two_jobs, with_command }
import ./inputs { Input, absence, gone_after_an_hour, mill, tool, tool_in_ring, weekends }

fn expect_refusal(shop: Input, message: Str, exit_code: Int = 2) {
  with_command(() => {
    expect run_command("", input: shop.json())
      == CommandResult { exit_code, stderr: "magazine: {message}\n" }
  })
}

test "each job that can't fit is named" with scenarios {
  with_command(() => {
    too_long = two_jobs.replace(`"drill": 3}`, `"drill": 31}`).replace("34", "120.001")
    expect run_command("", input: too_long) == CommandResult {
      exit_code: 1,
      stderr: """
        magazine: job "lid" doesn't fit in the ring: even new, its cutters are 1 wide and 2 narrow
        magazine: job "base" doesn't fit in the ring: even new, its cutters are 0 wide and 5 narrow

        """,
    }
  })
}

test "a job is refused if its last thousandth of a minute takes a cutter too many" with scenarios {
  shop = Input {
    pockets: 4,
    tools: [tool("face", 100, wide: true), tool("drill", 30)],
    jobs: `
      {"name": "lid", "minutes": {"face": 10, "drill": 30}},
      {"name": "housing", "minutes": {"face": 10, "drill": 30.001}}
      `,
  }

  message = `job "housing" doesn't fit in the ring: even new, its cutters are 1 wide and 2 narrow`
  expect_refusal(shop, message, exit_code: 1)
}

test "input that's missing or wrong exits with 2" with scenarios {
  with_command(() => {
    expect run_command("x")
      == CommandResult { exit_code: 2, stderr: "magazine: \"x\": no such file or folder\n" }
    expect run_command("", input: two_jobs.replace(`"pocket": 3`, `"pocket": 5`))
      == CommandResult { exit_code: 2, stderr: "magazine: the ring has no pocket 5\n" }
  })
}

test "a starting ring is refused if a wide cutter blocks another across the join" with scenarios {
  shop = Input {
    pockets: 6,
    tools: [tool_in_ring("face", 100, pocket: 1, wide: true), tool_in_ring("drill", 30, pocket: 6)],
    jobs: `{"name": "lid", "minutes": {"drill": 5}}`,
  }

  expect_refusal(shop, "pocket 6 holds a cutter, but the wide one in pocket 1 blocks it")
}

test "an unknown earlier operation is refused" with scenarios {
  shop = Input {
    pockets: 1,
    tools: [mill],
    jobs: `
      {"name": "rough", "minutes": {"mill": 10}},
      {"name": "holes", "minutes": {"mill": 10}, "after": ["sawing"]}
      `,
  }

  expect_refusal(shop, `job "holes" is after "sawing", which isn't in jobs`)
}

test "a circle is refused, and only its jobs are named" with scenarios {
  shop = Input {
    pockets: 1,
    tools: [mill],
    jobs: `
      {"name": "cover", "minutes": {"mill": 10}},
      {"name": "rough", "minutes": {"mill": 10}, "after": ["chamfer"]},
      {"name": "holes", "minutes": {"mill": 10}, "after": ["rough"]},
      {"name": "chamfer", "minutes": {"mill": 10}, "after": ["cover", "holes"]}
      `,
  }

  expect_refusal(shop, `jobs wait for each other in a circle: "rough", "chamfer", "holes"`)
}

test "an absence can't repeat every month" with scenarios {
  shop = Input {
    pockets: 1,
    swap_minutes: 5,
    away: [absence(480, 1440, "month")],
    tools: [tool_in_ring("face", 2000, pocket: 1)],
    jobs: `{"name": "base", "minutes": {"face": 30}}`,
  }

  expect_refusal(shop, "operator_away[0].every: must be day or week")
}

test "a daily absence can't last a whole day" with scenarios {
  shop = Input {
    pockets: 1,
    swap_minutes: 5,
    away: [weekends, absence(480, 1920, "day")],
    tools: [tool_in_ring("face", 2000, pocket: 1)],
    jobs: `{"name": "base", "minutes": {"face": 30}}`,
  }

  expect_refusal(shop, "operator_away[1]: must be shorter than its day or week")
}

test "a refusal for lack of time only says that no plan was found" with scenarios {
  shop = Input {
    pockets: 1,
    swap_minutes: 2,
    away: gone_after_an_hour,
    tools: [tool_in_ring("A", 500, pocket: 1), tool("B", 500)],
    jobs: `
      {"name": "j0", "minutes": {"A": 100}},
      {"name": "j1", "minutes": {"B": 100}}
      `,
  }

  expect_refusal(
    shop,
    `found no plan: operator_away leaves no time for a swap from minute 100 on, `
      + `but job "j1" needs one`,
  )
}

test "absences that leave no time for a swap are refused, unless an order gets by" with scenarios {
  shop = Input {
    pockets: 1,
    swap_minutes: 5,
    away: [absence(60, 1496, "day")],
    tools: [tool("face", 200), tool("drill", 200)],
    jobs: `
      {"name": "base", "minutes": {"face": 100}, "due": 105},
      {"name": "cover", "minutes": {"drill": 50}}
      `,
  }

  expect_refusal(
    Input { ..shop, jobs: shop.jobs.replace("50", "50.001") },
    `found no plan: operator_away leaves no time for a swap from minute 55.001 on, `
      + `but job "base" needs one`,
  )

  with_command(() => {
    expect run_command("--tries 0", input: shop.json()).exit_code == 2
    expect run_command("", input: shop.json()).stdout.lines()[..2]
      == ["2 jobs, 2 swaps in 2 stops, finished at minute 160", "Order: cover, base"]
  })
}
