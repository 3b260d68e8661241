// The ring's geometry: which cutters may sit where, and how many fit.
// Pockets are counted from 0 here, and from 1 in the input and the report.

// One physical cutter. Elsewhere it's named by its position in a list of them.
pub data Cutter { tool: Size, is_wide: Bool }

// The cutter in each pocket.
pub type Contents = List<Size?>

pub type Ring { pub readonly in_service: List<Bool> } where in_service.size > 0

// Why some contents can't be in the ring.
pub type Clash =
  | out_of_service(pocket: Size)
  | blocked(pocket: Size, wide: Size)
  | in_two_pockets(pocket: Size)

pub fn Ring.new(take in_service: List<Bool>) -> Ring {
  require in_service.size > 0

  Ring { in_service }
}

pub fn Ring.pockets(self) -> Size { @in_service.size }

pub fn Ring.next(self, pocket: Size) -> Size {
  if pocket == @pockets() - 1 { 0 } else { pocket + 1 }
}

pub fn Ring.previous(self, pocket: Size) -> Size {
  if pocket == 0 { @pockets() - 1 } else { pocket - 1 }
}

// A wide cutter covers its own pocket, which is its seat, and both neighbors.
pub const pockets_covered = 3

pub fn Ring.covered_from(self, seat: Size) -> [Size; pockets_covered] {
  [@previous(seat), seat, @next(seat)]
}

// Whether each pocket is in service, and is neither one of these nor next to one. A narrow cutter
// has to be clear of the wide ones' seats, and a wide cutter clear of all the pockets in use.
pub fn Ring.clear_of(self, pockets: [Size]) -> List<Bool> {
  var is_clear = copy @in_service
  for pocket in pockets {
    for covered in @covered_from(pocket) { is_clear[covered] = false }
  }

  is_clear
}

spec fn are_neighbors(a: Int, b: Int, pockets: Int) -> Bool {
  a != b and ((a - b).abs() == 1 or (a - b).abs() == pockets - 1)
}

// Whether the cutter in this pocket, if there is one, may be there.
spec fn Ring.is_safe_at(self, contents: [Size?], cutters: [Cutter], pocket: Int) -> Bool {
  some(some(id)) = contents.get(pocket) else return true
  cutter = cutters.get(id) else return false
  @in_service.get(pocket) == true
    and (every earlier in 0..pocket { contents[earlier] != id })
    and every other in 0..contents.size {
      if cutter.is_wide and are_neighbors(pocket, other, contents.size) { contents[other] is none }
    }
}

pub spec fn Ring.is_safe(self, contents: [Size?], cutters: [Cutter]) -> Bool {
  contents.size == @in_service.size
    and every pocket in 0..contents.size { @is_safe_at(contents, cutters, pocket) }
}

pub fn Ring.find_clash(self, contents: [Size?], cutters: [Cutter]) -> Clash? {
  require contents.size == @pockets()
  claim (result is none) == @is_safe(contents, cutters)

  for pocket, content in contents {
    invariant every done in 0..pocket { @is_safe_at(contents, cutters, done) }

    id = content else continue
    is_wide = cutters[id].is_wide
    if not @in_service[pocket] { return :out_of_service(pocket) }
    if contents[..pocket].has(content) { return :in_two_pockets(pocket) }
    for neighbor in [@previous(pocket), @next(pocket)] {
      if is_wide and neighbor != pocket and contents[neighbor] is not none {
        return :blocked(neighbor, pocket)
      }
    }
  }

  none
}

// The lengths of the runs of pockets between those that are out of service.
fn Ring.runs(self) -> List<Size> {
  start = @in_service.find(false) else return [@pockets()]
  var runs = List<Size>(), length = 0
  for step in 1..=@pockets() {
    if @in_service[(start + step) % @pockets()] {
      length += 1
    } else if length > 0 {
      runs.push(length)
      length = 0
    }
  }

  runs
}

// How many cutters a ring can hold at once.
pub type Capacity { narrow_beside: List<Size> }  // It's indexed by the number of wide cutters.

pub fn Ring.capacity(self) -> Capacity {
  var free = @in_service.count(is_usable => is_usable)
  var narrow_beside: List<Size> = [free]

  // Wide cutters go in every other pocket, and each takes two. In an unbroken ring, the first one
  // also takes the pocket on its other side, which the last one may then share.
  if free == @pockets() and free > 1 {
    for wide in 1..=free / 2 { narrow_beside.push(max(free - 2 * wide - 1, 0)) }
    return Capacity { narrow_beside }
  }

  // The one that fills a run of odd length takes just one pocket, so short odd runs go first.
  for length in @runs().sorted_by(run => (run % 2 == 0, run)) {
    for offset in 0..length by 2 {
      free -= min(length - offset, 2)
      narrow_beside.push(free)
    }
  }

  Capacity { narrow_beside }
}

pub fn Capacity.holds(self, wide: Int, narrow: Int) -> Bool {
  @narrow_beside.get(wide) is some(room) and narrow <= room
}
