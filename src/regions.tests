import ./lattice { Lattice }
import ./plain_regions
import ./solids { reachable, speckled }

test "regions are numbered in the order of their first cells" {
  found = find(Marks.of([true, true, false, true, false, false, true]), [-1, 1])
  expect found.count == 3
    and List.filled_by(7, cell => found.label_of(cell)) == [1, 1, 0, 2, 0, 0, 3]
  expect find(Marks(0), [-1, 1]).count == 0
}

test "each region is just what can be reached from one of its cells" (seed: u64) {
  lattice = Lattice { sides: [6, 5, 7] }
  is_marked = speckled(lattice, seed)
  found = find(Marks.of(is_marked), lattice.face_steps())
  labels = List.filled_by(lattice.count(), cell => found.label_of(cell))
  for number in 1..=found.count {
    first = labels.find(number) else panic("a region has no cells")
    expected = reachable(lattice, is_marked, first)
    for index, label in labels { expect (label == number) == expected.has(index) }
  }
}

test "the labels are those of the plain flood, for solid and for air" (
  seed: u64,
  is_air: Bool,
  by_corners: Bool,
) {
  lattice = Lattice { sides: [3 + Int(seed % 70), 3 + Int(seed / 70 % 4), 3 + Int(seed / 280 % 4)] }
  is_marked = speckled(lattice, seed).map(solid => solid != is_air)
  steps: List<Int> = if by_corners {
    lattice.touching_steps()
  } else {
    copy lattice.face_steps()[..]
  }

  found = find(Marks.of(is_marked), steps)
  expect List.filled_by(is_marked.size, cell => found.label_of(cell))
    == plain_regions.labels(is_marked, steps)
}
