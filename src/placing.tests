import random
import ./samples { safe_contents }

// Cutters 0 to 5 are wide, and 6 to 15 are narrow.
type Id = Int where 0 <= it < 16
const cutters: List<Cutter> = List.filled_by(16, id => Cutter { tool: id, is_wide: id < 6 })

// Cutters with higher numbers are worth more.
fn by_number(cutter: Size?) -> Worth { (cutter.map(id => id + 1) else 0) * 1000 }

fn placed(contents: [Size?], wanted: [Size]) -> Contents {
  place(Ring(List.filled(contents.size, true)), cutters, contents, wanted, by_number)
}

test "a narrow cutter takes an empty pocket, or else replaces the one that's worth least" {
  expect placed([8, none, 7], [6]) == [8, 6, 7]
  expect placed([8, 7, 9], [6]) == [8, 6, 9]
  expect placed([8, 7, 9], [6, 7]) == [6, 7, 9]
}

test "replacing a wide cutter frees its neighbors" {
  expect placed([0, none, 9, none], [6, 7, 8, 9]) == [6, 7, 9, 8]
}

test "a wide cutter clears its neighbors across the join" {
  expect placed([6, 7, 14, 15, 8], [0]) == [0, none, 14, 15, none]
}

test "a wide cutter displaces the three that are worth least, wherever they are" {
  turn = each(0..6)
  turned: List<Size?> = List.filled_by(6, at => [13, 6, 7, 8, 14, 15][(at + turn) % 6])
  expect placed(turned, [0]).filter_map(cutter => cutter).sorted() == [0, 13, 14, 15]
}

test "a wide cutter shares the pocket that another one blocks already" {
  var contents: Contents = List.filled(9, none)
  seat = each(0..9)
  contents[seat] = 1
  after = placed(contents, [0, 1])
  expect after[seat] == 1 and (after[(seat + 2) % 9] == 0 or after[(seat + 7) % 9] == 0)
}

test "a wanted cutter stays where it is when a wide one comes in" {
  expect placed([6, 7, 8, 13, 14, 15], [0, 7])[1] == 7
  expect placed([none, none, none, 0, none, none], [0, 1])[3] == 0
}

test "a wanted cutter moves if that's the only way to fit" {
  expect placed([0, none, none, 1, none, none], [0, 1, 6]).count(cutter => cutter is not none) == 3
  expect placed([6, none, 7, none, none], [0, 6, 7]).count(cutter => cutter is not none) == 3
}

type Broken = List<Bool> where 1 <= it.size <= 12

test "any cutters that the ring has the capacity for are placed safely" (
  broken: Broken,
  is_perfect: Bool,
  jobs: List<List<Id>>,
) {
  ring = Ring(broken.map(is_broken => is_perfect or not is_broken))
  capacity = ring.capacity()
  var contents: Contents = List.filled(broken.size, none)
  for job in jobs {
    // Taking as many as fit keeps the ring tight.
    var wanted = List<Size>()
    for id in job {
      wide = wanted.count(other => other < 6) + Int(id < 6)
      if capacity.holds(wide, wanted.size + 1 - wide) { wanted.push_unique(id) }
    }

    contents = place(ring, cutters, contents, wanted, by_number)
    expect ring.find_clash(contents, cutters) is none
    expect wanted.all(id => contents.has(id))
  }
}

fn is_beside_wide(contents: [Size?], at: Size) -> Bool {
  [at + 1, at + contents.size - 1].any(other => {
    other % contents.size != at and contents[other % contents.size] is some(id) and id < 6
  })
}

fn suits_narrow(ring: Ring, contents: [Size?], at: Size) -> Bool {
  ring.in_service[at] and (contents[at] else 6) >= 6 and not is_beside_wide(contents, at)
}

// What a change costs: its swaps, the worth of the cutters that leave, and the pockets that narrow
// cutters lose.
fn harms(ring: Ring, before: [Size?], after: [Size?]) -> [Int; 3] {
  pockets = List.filled_by(before.size, at => at)
  [
    pockets.count(at => before[at] != after[at]),
    before.sum(cutter => if after.has(cutter) { 0 } else { by_number(cutter) }),
    pockets.count(at => suits_narrow(ring, before, at) and not suits_narrow(ring, after, at)),
  ]
}

// This holds however the three harms are weighed against each other.
test "no other seat for a wide cutter does less of one harm and no more of the others" {
  var rng = random.new(u32(each(0..1000)))
  size = rng.between(2, 10)
  ring = Ring(List.filled_by(size, at => at == 0 or rng.chance(0.9)))
  before = safe_contents(edit rng, ring, cutters, tries: rng.below(3 * size), first_id: 1)
  chosen = harms(ring, before, place(ring, cutters, before, [0], by_number))
  for seat, in_service in ring.in_service {
    if not in_service { continue }
    var after = copy before
    after[(seat + 1) % size] = none
    after[(seat + size - 1) % size] = none
    after[seat] = 0
    other = harms(ring, before, after)
    expect other == chosen or [0, 1, 2].any(harm => other[harm] > chosen[harm])

    // No cutter leaves if another seat would let them all stay.
    if other[1] == 0 { expect chosen[1] == 0 }
  }
}
