// Cutters 0 to 5 are wide, and 6 to 15 are narrow.
type Id = Int where 0 <= it < 16
const cutters: List<Cutter> = List.filled_by(16, id => Cutter { tool: id, is_wide: id < 6 })

// Cutters with higher numbers are worth more.
fn by_number(cutter: Size?) -> Worth { (cutter.map(id => id + 1) else 0) * 1000 }

fn placed(contents: [Size?], wanted: [Size]) -> Contents {
  place(Ring(List.filled(contents.size, true)), cutters, contents, wanted, by_number)
}

test "a narrow cutter takes an empty pocket, or else replaces the one that's worth least" {
  expect placed([8, none, 7], [6]) == [8, 6, 7]
  expect placed([8, 7, 9], [6]) == [8, 6, 9]
  expect placed([8, 7, 9], [6, 7]) == [6, 7, 9]
}

test "replacing a wide cutter frees its neighbors" {
  expect placed([0, none, 9, none], [6, 7, 8, 9]) == [6, 7, 9, 8]
}

test "a wide cutter clears its neighbors across the join" {
  expect placed([6, 7, 14, 15, 8], [0]) == [0, none, 14, 15, none]
}

test "a wanted cutter moves if that's the only way to fit" {
  expect placed([0, none, none, 1, none, none], [0, 1, 6]).count(cutter => cutter is not none) == 3
  expect placed([6, none, 7, none, none], [0, 6, 7]).count(cutter => cutter is not none) == 3
}

type Broken = List<Bool> where 1 <= it.size <= 12

test "any cutters that the ring has the capacity for are placed safely" (
  broken: Broken,
  is_perfect: Bool,
  jobs: List<List<Id>>,
) {
  ring = Ring(broken.map(is_broken => is_perfect or not is_broken))
  capacity = ring.capacity()
  var contents: Contents = List.filled(broken.size, none)
  for job in jobs {
    // Taking as many as fit keeps the ring tight.
    var wanted = List<Size>()
    for id in job {
      wide = wanted.count(other => other < 6) + Int(id < 6)
      if capacity.holds(wide, wanted.size + 1 - wide) { wanted.push_unique(id) }
    }

    contents = place(ring, cutters, contents, wanted, by_number)
    expect ring.find_clash(contents, cutters) is none
    expect wanted.all(id => contents.has(id))
  }
}
