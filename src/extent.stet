// How large a set of cells is, and where.
import ./lattice { Cell, Lattice }
import ./marks { Marks, Run }
import ./regions { Regions }

// `low` and `high` are the first and last cells of the box around the set.
pub data Extent { cells: Int = 0, low: Cell = [0, 0, 0], high: Cell = [0, 0, 0] }

// The box is only right for a run that keeps to one row, as any within the margin does.
fn Extent.including(self, run: Run, lattice: Lattice) -> Extent {
  claim result.cells == @cells + (Int(run.end) - run.start)

  length = Int(run.end) - run.start
  [x, y, z] = lattice.cell(run.start)
  if @cells == 0 {
    return Extent { cells: length, low: [x, y, z], high: [x + length - 1, y, z] }
  }

  Extent {
    cells: @cells + length,
    low: [min(@low[0], x), min(@low[1], y), min(@low[2], z)],
    high: [max(@high[0], x + length - 1), max(@high[1], y), max(@high[2], z)],
  }
}

pub spec fn counts_cells(extents: [Extent], found: Regions) -> Bool {
  extents.size == found.count
    and every i, extent in extents { extent.cells == found.cells_in(i + 1, found.size) }
}

pub fn of_each(found: Regions, lattice: Lattice) -> List<Extent> {
  claim counts_cells(result, found)

  var extents = List.filled(found.count, Extent {})
  spec var done = 0
  for index, number in found.labels {
    invariant done == if index == 0 { 0 } else { Int(found.runs[index - 1].end) }
    invariant every i, extent in extents { extent.cells == found.cells_in(i + 1, done) }

    run = found.runs[index]
    proof {
      found.labels_run(index)
      counts_stretch(found, done, run.start, 0)
      counts_stretch(found, run.start, run.end, number)
    }

    extents[number - 1] = extents[number - 1].including(run, lattice)
    spec done = run.end
  }

  proof counts_stretch(found, done, found.size, 0)
  extents
}

proof fn counts_stretch(found: Regions, from: Int, to: Int, label: Int) {
  require 0 <= from <= to, every cell in from..to { found.label(cell) == label }
  decreases to - from
  claim every number in 1..Int(found.count) + 1 {
    found.cells_in(number, to)
      == found.cells_in(number, from) + if number == label { to - from } else { 0 }
  }

  if from < to { counts_stretch(found, from, to - 1, label) }
}

pub fn of_marked(is_marked: Marks, lattice: Lattice) -> Extent {
  var all = Extent {}
  for run in is_marked.runs() { all = all.including(run, lattice) }
  all
}

// Groups the marked cells by the faces that they share.
pub fn of_connected(is_marked: Marks, lattice: Lattice) -> List<Extent> {
  of_each(regions.find(is_marked, lattice.face_steps()), lattice)
}

// Groups the marked cells that share so much as a corner, as those along a slanted rim do.
pub fn of_touching(is_marked: Marks, lattice: Lattice) -> List<Extent> {
  of_each(regions.find(is_marked, lattice.touching_steps()), lattice)
}

test "a diagonal line of cells is touching, but isn't connected" {
  space = Lattice { sides: [5, 5, 5] }
  var line = Marks(space.count())
  for n in 1..4 { line.add(space.index([n, n, n])) }
  expect of_touching(line, space) == [Extent { cells: 3, low: [1, 1, 1], high: [3, 3, 3] }]
  expect of_connected(line, space).size == 3
}
