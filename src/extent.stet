// How large a set of cells is, and where.
part proofs/extent

import ./graph { Graph }
import ./lattice { Cell, Lattice }
import ./marks { Marks, Run }
import ./regions { Regions }

// `low` and `high` are the first and last cells of the box around the set.
pub data Extent { cells: Int = 0, low: Cell = [0, 0, 0], high: Cell = [0, 0, 0] }

// The box is only right for a run that keeps to one row, as any within the margin does.
fn Extent.including(self, run: Run, lattice: Lattice) -> Extent {
  claim result.cells == @cells + (Int(run.end) - run.start)
  claim result.is_grown(self, run, lattice)

  length = Int(run.end) - run.start
  [x, y, z] = lattice.cell(run.start)
  if @cells == 0 {
    return Extent { cells: length, low: [x, y, z], high: [x + length - 1, y, z] }
  }

  Extent {
    cells: @cells + length,
    low: [min(@low[0], x), min(@low[1], y), min(@low[2], z)],
    high: [max(@high[0], x + length - 1), max(@high[1], y), max(@high[2], z)],
  }
}

pub spec fn counts_cells(extents: [Extent], found: Regions) -> Bool {
  extents.size == found.count
    and every i, extent in extents { extent.cells == found.cells_in(i + 1, found.size) }
}

// Along the axis, the region's cells before `end` reach from `low` to `high`, and no further.
spec fn spans(
  low: Int,
  high: Int,
  found: Regions,
  number: Int,
  end: Int,
  lattice: Lattice,
  axis: Int,
) -> Bool {
  (every cell in 0..end {
    if found.label(cell) == number { low <= lattice.place(cell, axis) <= high }
  })
    and (any cell in 0..end {
      found.label(cell) == number and lattice.place(cell, axis) == low
    })
    and any cell in 0..end {
      found.label(cell) == number and lattice.place(cell, axis) == high
    }
}

// It has the smallest box that holds the region.
pub spec fn Extent.is_around(self, found: Regions, number: Int, lattice: Lattice) -> Bool {
  every axis in 0..3 {
    spans(@low[axis], @high[axis], found, number, found.size, lattice, axis)
  }
}

pub fn of_each(found: Regions, lattice: Lattice) -> List<Extent> {
  claim counts_cells(result, found)
  claim every i, extent in result {
    if found.has_cell_in(i + 1) and found.is_inner(i + 1, lattice) {
      extent.is_around(found, i + 1, lattice)
    }
  }

  var extents = List.filled(found.count, Extent {})
  spec var done = 0
  for index, number in found.labels {
    invariant done == if index == 0 { 0 } else { Int(found.runs[index - 1].end) }
    invariant every i, extent in extents { extent.cells == found.cells_in(i + 1, done) }
    invariant every i, extent in extents { extent.spans_before(found, i + 1, done, lattice) }

    run = found.runs[index]
    grown = extents[number - 1].including(run, lattice)
    proof {
      counts_stretch(found, done, run.start, 0)
      counts_stretch(found, run.start, run.end, number)
      takes_in(extents[number - 1], grown, found, number, run, lattice)
      prove every i, extent in extents {
        if i + 1 != number { extent.spans_before(found, i + 1, run.end, lattice) }
      } by {
        passes_over(extent, found, i + 1, done, run.end, lattice)
      }
    }

    extents[number - 1] = grown
    spec done = run.end
  }

  proof counts_stretch(found, done, found.size, 0)
  prove every i, extent in extents { extent.spans_before(found, i + 1, found.size, lattice) } by {
    passes_over(extent, found, i + 1, done, found.size, lattice)
  }

  extents
}

pub fn of_marked(is_marked: Marks, lattice: Lattice) -> Extent {
  claim result.cells == is_marked.count_before(is_marked.size)

  runs = is_marked.runs()
  var all = Extent {}
  spec var done = 0
  for index, run in runs {
    invariant done == if index == 0 { 0 } else { Int(runs[index - 1].end) }
    invariant all.cells == is_marked.count_before(done)

    proof counts_marked(is_marked, done, run.start, false)
    proof counts_marked(is_marked, run.start, run.end, true)
    all = all.including(run, lattice)
    spec done = run.end
  }

  proof counts_marked(is_marked, done, is_marked.size, false)
  all
}

// Groups the marked cells by the faces that they share.
pub fn of_connected(is_marked: Marks, lattice: Lattice) -> List<Extent> {
  of_each(regions.find(is_marked, lattice.face_steps()), lattice)
}

// Groups the marked cells that share so much as a corner, as those along a slanted rim do.
pub fn of_touching(is_marked: Marks, lattice: Lattice) -> List<Extent> {
  claim if lattice.surrounds(is_marked) { lists_touching(result, is_marked, lattice) }

  of_each(regions.find(is_marked, lattice.touching_steps()), lattice)
}

// Each group of touching cells is listed once, with its box and the count of its cells.
pub spec fn lists_touching(listed: [Extent], is_marked: Marks, lattice: Lattice) -> Bool {
  opaque

  any groups: Regions {
    groups.are_those_of(Graph { cells: is_marked, steps: lattice.touching_steps() })
      and counts_cells(listed, groups)
      and every i, group in listed { group.is_around(groups, i + 1, lattice) }
  }
}

test "a diagonal line of cells is touching, but isn't connected" {
  space = Lattice { sides: [5, 5, 5] }
  var line = Marks(space.count())
  for n in 1..4 { line.add(space.index([n, n, n])) }
  expect of_touching(line, space) == [Extent { cells: 3, low: [1, 1, 1], high: [3, 3, 3] }]
  expect of_connected(line, space).size == 3
}
