import ./input

// A shop whose only tool is a drill with a life of 30, and which has a job for each of `minutes`.
fn drill_shop(pockets: Int, cutters: Str, minutes: [Int]) -> Shop {
  jobs = minutes.map(count => `{"name": "` + "{count}" + `", "minutes": {"drill": ` + "{count}}}")
  input.read_shop("""
    \{"ring": \{"pockets": {pockets}}, "jobs": [{jobs.join(",")}],
     "tools": [\{"name": "drill", "life": 30, "cutters": [{cutters}]}]}
    """)
}

// The cutters for the first job, and how many duplicates that took.
fn first_choice(shop: Shop) -> (List<Size>, Size) {
  var stock = Stock(shop)
  chosen = stock.choose(shop.jobs[0], shop.ring.capacity())
  (chosen, stock.inventory.duplicates().size)
}

test "a job that outlasts a new cutter takes several" {
  shop = drill_shop(4, "", [60, 61])
  expect shop.jobs.map(job => footprint(shop, job).narrow) == [2, 3]
  expect first_choice(shop) == ([0, 1], 2)
}

test "a cutter in the ring is preferred to a fresher one on the shelf" {
  cutters = `{"remaining": 30}, {"remaining": 10, "pocket": 1}`
  expect first_choice(drill_shop(4, cutters, [10])) == ([1], 0)
  expect first_choice(drill_shop(4, cutters, [11])) == ([0], 0)
}

test "a duplicate is added only if the cutters on hand will wear out" {
  cutters = `{"remaining": 8}, {"remaining": 7}`
  expect first_choice(drill_shop(4, cutters, [10, 5])) == ([0, 1], 0)
  expect first_choice(drill_shop(4, cutters, [10, 6])) == ([2], 1)
  expect first_choice(drill_shop(4, `{"remaining": 30}`, [10, 25])) == ([0], 0)
}

test "a duplicate replaces worn cutters that wouldn't fit together" {
  cutters = `{"remaining": 8}, {"remaining": 7}, {"remaining": 6}`
  expect first_choice(drill_shop(3, cutters, [20])) == ([0, 1, 2], 0)
  expect first_choice(drill_shop(2, cutters, [20])) == ([3], 1)
}

test "the most worn cutter is used up first" {
  shop = drill_shop(4, `{"remaining": 20, "pocket": 1}, {"remaining": 4, "pocket": 2}`, [10, 3])
  var stock = Stock(shop)
  expect stock.is_loaded_for(shop.jobs[0]) and stock.is_useful(0) and not stock.is_useful(1)
  expect stock.cut(shop.jobs[0]) == [Cut { cutter: 1, minutes: 4 }, Cut { cutter: 0, minutes: 6 }]
  expect stock.cut(shop.jobs[1]) == [Cut { cutter: 0, minutes: 3 }]
  expect not stock.is_useful(0)
}

fn starting_lives(shop: Shop) -> List<List<Minutes>> {
  starting_stocks(shop).map(stock => stock.life)
}

test "worn cutters are only written off if the duplicates needed anyway last to the very end" {
  cutters = `{"remaining": 8, "pocket": 1}, {"remaining": 7}`
  expect starting_lives(drill_shop(4, cutters, [each(16, 30, 46, 60)])) == [[8, 7], [0, 0]]
  expect starting_lives(drill_shop(4, cutters, [each(15, 31, 45, 61)])) == [[8, 7]]
}
