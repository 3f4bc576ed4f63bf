import ./lattice { Cell }
import ./solids { marked, reachable, speckled }

const space = Lattice { sides: [6, 7, 6] }

fn hollows_without(cells: [Cell]) -> List<Extent> {
  find(Marks.of(marked(space, cell => not cells.has(cell))), space)
}

test "a pocket is sealed until a drain reaches one of its faces" {
  pocket = Extent { cells: 2, low: [2, 2, 2], high: [2, 3, 2] }
  expect hollows_without([[2, 2, 2], [2, 3, 2]]) == [pocket]
  expect hollows_without([[2, 2, 2], [2, 3, 2], [1, 1, 2]]) == [pocket]
  expect hollows_without([[2, 2, 2], [2, 3, 2], [2, 1, 2]]).is_empty()
}

test "the hollows hold every empty cell that the open air can't reach" (seed: u64) {
  is_solid = speckled(space, seed)
  is_empty = is_solid.map(solid => not solid)
  sealed = is_empty.count(empty => empty) - reachable(space, is_empty, space.count() - 1).size
  expect find(Marks.of(is_solid), space).sum(hollow => hollow.cells) == sealed
}
