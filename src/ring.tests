const cutters: List<Cutter> = [
  Cutter { tool: 0, is_wide: true },
  Cutter { tool: 0, is_wide: true },
  Cutter { tool: 1, is_wide: false },
]

fn clash(contents: [Size?]) -> Clash? {
  Ring(List.filled(contents.size, true)).find_clash(contents, cutters)
}

test "a wide cutter blocks both neighbors, even across the join" {
  expect clash([none, 0, 2, none]) == :blocked(2, 1)
  expect clash([2, 0, none, none]) == :blocked(0, 1)
  expect clash([0, none, none, 2]) == :blocked(3, 0)
  expect clash([2, none, none, 0]) == :blocked(0, 3)
  expect clash([0, none, 2, none]) is none
}

test "wide cutters may share an empty pocket, and one alone doesn't block itself" {
  expect clash([0, none, 1, none]) is none
  expect clash([0]) is none
}

test "a cutter has one pocket, which is in service" {
  expect clash([2, none, 2]) == :in_two_pockets(2)
  expect Ring([true, false]).find_clash([none, 2], cutters) == :out_of_service(1)
  expect Ring([true, false]).find_clash([0, none], cutters) is none
}

fn has_bit(bits: Int, at: Int) -> Bool { (bits >> at) % 2 == 1 }

test "the capacity of every ring of up to 8 pockets is what trying all layouts finds" {
  pockets = each(1..=8)
  for usable in 0..(1 << pockets) {
    var most_narrow = List.filled(pockets + 2, -1)
    for seats in 0..(1 << pockets) {
      var wide = 0, narrow = 0, is_legal = true
      for pocket in 0..pockets {
        is_blocked = [(pocket + 1) % pockets, (pocket + pockets - 1) % pockets].any(
          other => other != pocket and has_bit(seats, other)
        )
        is_free = has_bit(usable, pocket) and not is_blocked
        if has_bit(seats, pocket) {
          wide += 1
          is_legal = is_legal and is_free
        } else if is_free {
          narrow += 1
        }
      }

      if is_legal { most_narrow[wide] = max(most_narrow[wide], narrow) }
    }

    capacity = Ring(List.filled_by(pockets, pocket => has_bit(usable, pocket))).capacity()
    for wide, narrow in most_narrow {
      expect narrow < 0 or capacity.holds(wide, narrow)
      expect not capacity.holds(wide, narrow + 1)
    }
  }
}
