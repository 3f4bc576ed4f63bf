// How large a set of cells is, and where.
import ./lattice { Cell, Lattice }
import ./marks { Marks, Run }
import ./regions { Regions }

// `low` and `high` are the first and last cells of the box around the set.
pub data Extent { cells: Int = 0, low: Cell = [0, 0, 0], high: Cell = [0, 0, 0] }

// The box is only right for a run that keeps to one row, as any within the margin does.
fn Extent.including(self, run: Run, lattice: Lattice) -> Extent {
  claim result.cells == @cells + (Int(run.end) - run.start)

  length = Int(run.end) - run.start
  [x, y, z] = lattice.cell(run.start)
  if @cells == 0 {
    return Extent { cells: length, low: [x, y, z], high: [x + length - 1, y, z] }
  }

  Extent {
    cells: @cells + length,
    low: [min(@low[0], x), min(@low[1], y), min(@low[2], z)],
    high: [max(@high[0], x + length - 1), max(@high[1], y), max(@high[2], z)],
  }
}

pub spec fn counts_cells(extents: [Extent], labels: [u32]) -> Bool {
  every i, extent in extents { extent.cells == labels.count(label => label == i + 1) }
}

pub fn of_each(found: Regions, lattice: Lattice) -> List<Extent> {
  claim result.size == found.count
  tested claim counts_cells(result, found.cell_labels())

  var extents = List.filled(found.count, Extent {})
  for index, number in found.labels {
    extents[number - 1] = extents[number - 1].including(found.runs[index], lattice)
  }

  extents
}

pub fn of_marked(is_marked: Marks, lattice: Lattice) -> Extent {
  var all = Extent {}
  for run in is_marked.runs() { all = all.including(run, lattice) }
  all
}

// Groups the marked cells by the faces that they share.
pub fn of_connected(is_marked: Marks, lattice: Lattice) -> List<Extent> {
  of_each(regions.find(is_marked, lattice.face_steps()), lattice)
}

// Groups the marked cells that share so much as a corner, as those along a slanted rim do.
pub fn of_touching(is_marked: Marks, lattice: Lattice) -> List<Extent> {
  of_each(regions.find(is_marked, lattice.touching_steps()), lattice)
}

test "a diagonal line of cells is touching, but isn't connected" {
  space = Lattice { sides: [5, 5, 5] }
  var line = Marks(space.count())
  for n in 1..4 { line.add(space.index([n, n, n])) }
  expect of_touching(line, space) == [Extent { cells: 3, low: [1, 1, 1], high: [3, 3, 3] }]
  expect of_connected(line, space).size == 3
}
