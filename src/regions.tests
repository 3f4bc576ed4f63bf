import ./lattice { Lattice }
import ./solids { reachable, speckled }

test "regions are numbered in the order of their first cells" {
  found = find([true, true, false, true, false, false, true], [-1, 1])
  expect found.count == 3 and found.labels == [1, 1, 0, 2, 0, 0, 3]
  expect find([], [-1, 1]).count == 0
}

test "each region is just what can be reached from one of its cells" (seed: u64) {
  lattice = Lattice { sides: [6, 5, 7] }
  is_marked = speckled(lattice, seed)
  found = find(is_marked, lattice.face_steps())
  for number in 1..=found.count {
    first = found.labels.find(number) else panic("a region has no cells")
    expected = reachable(lattice, is_marked, first)
    for index, label in found.labels { expect (label == number) == expected.has(index) }
  }
}
