import ./lattice { Cell }
import ./solids { marked, reachable, speckled }

const space = Lattice { sides: [6, 7, 6] }

fn hollows_without(cells: [Cell]) -> List<Extent> {
  find(Marks.of(marked(space, cell => not cells.has(cell))), space)
}

test "a pocket is sealed until a drain reaches one of its faces" {
  pocket = Extent { cells: 2, low: [2, 2, 2], high: [2, 3, 2] }
  expect hollows_without([[2, 2, 2], [2, 3, 2]]) == [pocket]
  expect hollows_without([[2, 2, 2], [2, 3, 2], [1, 1, 2]]) == [pocket]
  expect hollows_without([[2, 2, 2], [2, 3, 2], [2, 1, 2]]).is_empty()
}

test "the hollows hold every empty cell that the open air can't reach" (seed: u64) {
  is_solid = speckled(space, seed)
  is_empty = is_solid.map(solid => not solid)
  sealed = is_empty.count(empty => empty) - reachable(space, is_empty, space.count() - 1).size
  expect find(Marks.of(is_solid), space).sum(hollow => hollow.cells) == sealed
}

test "the hollows up to a size are those that a flood finds" (seed: u64, most_cells: u8) {
  is_solid = speckled(space, seed)
  (is_empty, limit) = (is_solid.map(solid => not solid), Int(most_cells) % 5)
  air = reachable(space, is_empty, 0)
  expected = marked(space, place => {
    cell = space.index(place)
    is_empty[cell] and not air.has(cell) and reachable(space, is_empty, cell).size <= limit
  })

  expect up_to(limit, Marks.of(is_solid), space).flags() == expected
}
