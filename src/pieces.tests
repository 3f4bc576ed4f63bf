import ./lattice { Cell }
import ./plain_regions
import ./solids { marked, speckled }

const space = Lattice { sides: [6, 5, 7] }

fn pieces_of(cells: [Cell]) -> Pieces {
  find(Marks.of(marked(space, cell => cells.has(cell))), space)
}

test "cells that only share an edge or a corner are separate pieces" {
  expect pieces_of([[1, 1, 1], [2, 2, 1], [3, 3, 2]]).list.size == 3
}

test "pieces are listed from the bottom up, and the largest is the main one" {
  found = pieces_of([[4, 3, 1], [2, 1, 3], [2, 2, 3], [1, 2, 3], [1, 2, 4]])
  expect found.list == [
    Extent { cells: 1, low: [4, 3, 1], high: [4, 3, 1] },
    Extent { cells: 4, low: [1, 1, 3], high: [2, 2, 4] },
  ]
  expect found.main() == 2
}

test "the lower of two equal pieces is the main one" {
  expect pieces_of([[1, 1, 1], [1, 1, 3]]).main() == 1
}

expect pieces_of([]).main() is none

test "only the pieces that were permitted are removed" {
  body: List<Cell> = [[1, 1, 3], [2, 1, 3]]
  found = pieces_of(body + [[1, 1, 1], [1, 1, 5]])
  expect found.kept_cells(Permission {}).flags()
    == List.filled_by(space.count(), cell => found.regions.label_of(cell) != 0)
  expect found.kept_cells(Permission { named: [1] }).flags()
    == marked(space, cell => body.has(cell) or cell == [1, 1, 5])
  expect found.kept_cells(Permission { all_floating: true }).flags()
    == marked(space, cell => body.has(cell))
}

test "each piece of a sponge is counted, and only goes by permission" (
  seed: u64,
  all_floating: Bool,
  drawn: List<u8>,
) {
  is_solid = speckled(space, seed)
  numbers = plain_regions.labels(is_solid, space.face_steps())
  found = find(Marks.of(is_solid), space)
  expect found.list.map(piece => piece.cells)
    == List.filled_by(numbers.max() else 0, n => Int(numbers.count(number => number == n + 1)))

  named = drawn.map(number => Int(number % 8))
  expect found.kept_cells(Permission { all_floating, named }).flags() == numbers.map(number => {
    number != 0 and (Int(number) == found.main() or not (all_floating or named.has(number)))
  })
}
