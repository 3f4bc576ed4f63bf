// How large a set of cells is, and where.
import ./lattice { Cell, Lattice }
import ./regions { Regions }

// `low` and `high` are the first and last cells of the box around the set.
pub data Extent { cells: Int = 0, low: Cell = [0, 0, 0], high: Cell = [0, 0, 0] }

fn Extent.including(self, cell: Cell) -> Extent {
  claim result.cells == @cells + 1

  if @cells == 0 { return Extent { cells: 1, low: cell, high: cell } }
  Extent {
    cells: @cells + 1,
    low: [min(@low[0], cell[0]), min(@low[1], cell[1]), min(@low[2], cell[2])],
    high: [max(@high[0], cell[0]), max(@high[1], cell[1]), max(@high[2], cell[2])],
  }
}

pub fn of_each(found: Regions, lattice: Lattice) -> List<Extent> {
  claim result.size == found.count
  claim every i, extent in result { extent.cells == found.labels.count(label => label == i + 1) }

  var extents = List.filled(found.count, Extent {})
  for index, number in found.labels {
    if number != 0 {
      extents[number - 1] = extents[number - 1].including(lattice.cell(index))
    }
  }

  extents
}

pub fn of_marked(is_marked: [Bool], lattice: Lattice) -> Extent {
  var all = Extent {}
  for index in 0..is_marked.size {
    if is_marked[index] { all = all.including(lattice.cell(index)) }
  }

  all
}

// Groups the marked cells by the faces that they share.
pub fn of_connected(is_marked: [Bool], lattice: Lattice) -> List<Extent> {
  of_each(regions.find(is_marked, lattice.face_steps()), lattice)
}

// Groups the marked cells that share so much as a corner, as those along a slanted rim do.
pub fn of_touching(is_marked: [Bool], lattice: Lattice) -> List<Extent> {
  of_each(regions.find(is_marked, lattice.touching_steps()), lattice)
}

test "a diagonal line of cells is touching, but isn't connected" {
  space = Lattice { sides: [5, 5, 5] }
  var line = List.filled(space.count(), false)
  for n in 1..4 { line[space.index([n, n, n])] = true }
  expect of_touching(line, space) == [Extent { cells: 3, low: [1, 1, 1], high: [3, 3, 3] }]
  expect of_connected(line, space).size == 3
}
