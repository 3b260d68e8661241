import ./input
import ./shop { Job, Need, Shop }

// Cutter 0 is the face mill, 1 is the drill, and 2 is a duplicate of the drill.
fn workshop() -> Shop {
  input.read_shop(`
    {"ring": {"pockets": 5}, "operator_away": [{"from": 10, "to": 60}], "jobs": [], "tools": [
      {"name": "face", "wide": true, "life": 100, "cutters": [{"remaining": 40, "pocket": 1}]},
      {"name": "drill", "life": 30, "cutters": [{"remaining": 5, "pocket": 3}]}]}
    `)
}

fn drilling(minutes: Minutes) -> Job { Job { name: "holes", needs: [Need { tool: 1, minutes }] } }

fn cut(cutter: Size, minutes: Minutes) -> Cut { Cut { cutter, minutes } }

test "a stop lists each pocket that changes, and takes its time" {
  shop = workshop()
  var machine = Machine(shop, [1])
  expect machine.reload(shop.contents, shop.operator, 2) is none
  expect machine.reload([none, 1, 2, none, none], shop.operator, 2) == Stop {
    start: 0,
    end: 6,
    swaps: [
      Swap { pocket: 0, take_out: 0, put_in: none },
      Swap { pocket: 1, take_out: none, put_in: 1 },
      Swap { pocket: 2, take_out: 1, put_in: 2 },
    ],
  }

  // The operator would leave partway through the next one.
  expect machine.reload(shop.contents, shop.operator, 2)?.start == 60
  expect machine.clock == 66
}

test "a cutter can't go beside a wide one" {
  shop = workshop()
  var machine = Machine(shop, [1])
  expect machine.reload([0, none, 1, none, 2], shop.operator, 0) fails :clash(:blocked(4, 0))
}

test "a worn cutter and its duplicate share a job" {
  shop = workshop()
  var machine = Machine(shop, [1])
  _ = machine.reload([0, none, 1, 2, none], shop.operator, 0)
  machine.run(drilling(12.5), [cut(1, 5), cut(2, 7.5)])
  expect machine.life == [40, 0, 22.5] and machine.clock == 12.5
}

test "a job doesn't start without its tools and the life to finish" {
  var machine = Machine(workshop(), [1])
  expect machine.run(drilling(4), [cut(2, 4)]) fails :not_loaded
  expect machine.run(drilling(5.001), [cut(1, 5.001)]) fails :worn_out
  expect machine.run(drilling(6), [cut(1, 3), cut(1, 3)]) fails :worn_out
  expect machine.run(drilling(4), []) fails :wrong_minutes
  expect machine.run(drilling(4), [cut(1, 3)]) fails :wrong_minutes
  expect machine.run(drilling(4), [cut(1, 4), cut(0, 1)]) fails :wrong_minutes
  expect machine.life == [40, 5, 30] and machine.clock == 0
}
