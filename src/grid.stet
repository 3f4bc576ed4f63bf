// Places a lattice of cubic cells around a model, and says where each cell is sampled.
part proofs/grid

import vectors { Axis, vec3 }
import ./geometry { Bounds, Point }
import ./lattice { Cell, Lattice, Side, max_cells }
import ./marks { Marks, Run }

// Each sample is a hair off its cell's center, by a different amount on each axis. Otherwise a face
// at a round coordinate could pass through a whole layer of samples, and leave them all undecided.
const sample_offset: Point = vec3(0.500_618, 0.500_414, 0.500_732)

// Cells meet at whole multiples of their size, so adding a part never moves the others' cells.
pub data Grid {
  lattice: Lattice,
  cell_size: F64,
  start: [Int; 3],  // The lowest corner, in cells from the origin.
}

pub type Unfit = too_many_cells | beyond_precision

pub fn Grid.around(bounds: Bounds, cell_size: F64) -> Grid {
  require cell_size > 0.0
  claim if succeeds { result.keeps_planes_apart() }

  var start = [0; 3], sides: [Side; 3] = [1; 3], count = 1
  for axis in 0..3 {
    // The extra cell at each end is the lattice's margin.
    low = (bounds.low.component(axis) / cell_size).floor() - 1.0
    high = (bounds.high.component(axis) / cell_size).floor() + 2.0
    if high - low < 3.0 { fail Unfit.beyond_precision }
    sides[axis] = (high - low).to_int(1, max_cells) else fail Unfit.too_many_cells
    start[axis] = low.to_int() else fail Unfit.beyond_precision
    count *= sides[axis]
    if count > max_cells { fail Unfit.too_many_cells }
  }

  grid = Grid { lattice: Lattice { sides }, cell_size, start }
  if not grid.fits_single_precision() { fail Unfit.beyond_precision }
  grid
}

// The same cells, with this many more on every side.
pub fn Grid.widened(self, extra: Size) -> Grid {
  claim if succeeds { result.keeps_planes_apart() and result.includes(self) }

  var grid = self, count = 1
  for axis in 0..3 {
    side = Side.of(@lattice.sides[axis] + 2 * extra) else fail Unfit.too_many_cells
    grid.lattice.sides[axis] = side
    grid.start[axis] -= extra
    count *= side
    if count > max_cells { fail Unfit.too_many_cells }
  }

  if not grid.fits_single_precision() { fail Unfit.beyond_precision }
  grid
}

// Just the cells from `low` to `high`, and a margin.
pub fn Grid.narrowed(self, low: Cell, high: Cell) -> Grid {
  claim identical(result.cell_size, @cell_size),
    every axis in 0..3 {
      result.start[axis] == @start[axis] + low[axis] - 1
        and result.lattice.sides[axis] == high[axis] - low[axis] + 3
    }

  var grid = self
  for axis in 0..3 {
    grid.lattice.sides[axis] = high[axis] - low[axis] + 3
    grid.start[axis] += low[axis] - 1
  }

  grid
}

pub spec fn Grid.includes(self, other: Grid) -> Bool {
  identical(@cell_size, other.cell_size) and every axis in 0..3 {
    @start[axis] <= other.start[axis]
      and other.start[axis] + other.lattice.sides[axis] <= @start[axis] + @lattice.sides[axis]
  }
}

// The two cells are in the same place in the model.
pub spec fn Grid.is_same_cell(self, cell: Int, other: Grid, other_cell: Int) -> Bool {
  cell >= 0 and other_cell >= 0 and every axis in 0..3 {
    @start[axis] + @lattice.place(cell, axis)
      == other.start[axis] + other.lattice.place(other_cell, axis)
  }
}

// Each marked cell of either grid is in the same place as a marked cell of the other.
pub spec fn Grid.has_same_marks(self, cells: Marks, other: Grid, other_cells: Marks) -> Bool {
  opaque

  identical(@cell_size, other.cell_size)
    and (every a in 0..cells.size {
      if cells.contains(a) {
        any b in 0..other_cells.size { other_cells.contains(b) and @is_same_cell(a, other, b) }
      }
    })
    and every b in 0..other_cells.size {
      if other_cells.contains(b) {
        any a in 0..cells.size { cells.contains(a) and @is_same_cell(a, other, b) }
      }
    }
}

// The same, for the cells of some runs.
pub spec fn Grid.has_same_runs(self, runs: [Run], other: Grid, other_cells: Marks) -> Bool {
  opaque

  identical(@cell_size, other.cell_size)
    and (every a in 0..@lattice.size() {
      if marks.cover(runs, a) {
        any b in 0..other_cells.size { other_cells.contains(b) and @is_same_cell(a, other, b) }
      }
    })
    and every b in 0..other_cells.size {
      if other_cells.contains(b) {
        any a in 0..@lattice.size() { marks.cover(runs, a) and @is_same_cell(a, other, b) }
      }
    }
}

// The cell is within both grids' margins.
pub spec fn Grid.shares(self, cell: Int, other: Grid) -> Bool {
  @lattice.is_inner(cell) and every axis in 0..3 {
    0 < @place_in(other, cell, axis) < other.lattice.sides[axis] - 1
  }
}

pub spec fn Grid.shares_runs(self, runs: [Run], other: Grid) -> Bool {
  identical(@cell_size, other.cell_size) and every run in runs {
    run.end <= @lattice.size()
      and every cell in Int(run.start)..Int(run.end) { @shares(cell, other) }
  }
}

// The number that one of this grid's cells has in another grid.
pub fn Grid.number_in(self, other: Grid, cell: Int) -> Int {
  claim result == @image_in(other, cell)
  claim if other.includes(self) and @lattice.is_inner(cell) { @is_same_cell(cell, other, result) }

  proof if other.includes(self) and @lattice.is_inner(cell) { @keeps_place(other, cell) }
  [x, y, z] = @lattice.cell(cell)
  other.lattice.index([
    x + @start[0] - other.start[0],
    y + @start[1] - other.start[1],
    z + @start[2] - other.start[2],
  ])
}

// The same for marked cells.
pub fn Grid.marks_in(self, wider: Grid, cells: Marks) -> Marks {
  claim if wider.includes(self) and @lattice.surrounds(cells) {
    wider.lattice.surrounds(result) and @has_same_marks(cells, wider, result)
  }

  @runs_in(wider, cells.runs())
}

// The same for runs of cells.
pub fn Grid.runs_in(self, other: Grid, runs: [Run]) -> Marks {
  claim if @shares_runs(runs, other) {
    other.lattice.surrounds(result) and @has_same_runs(runs, other, result)
  }

  var moved = Marks(other.lattice.count())
  for done, run in runs {
    // Just the earlier runs have been moved, each as a whole.
    invariant moved.size == other.lattice.size() and every cell in 0..moved.size {
      moved.contains(cell) == any i in 0..done { @moves_run_over(other, runs[i], cell) }
    }

    start = u32(@number_in(other, run.start))
    moved.add_run(Run { start, end: start + (run.end - run.start) })
  }

  proof if @shares_runs(runs, other) { @moves_runs(other, runs, moved) }
  moved
}

// An STL file holds F32s, and a mesh wouldn't be sound if two planes were rounded to the same one.
fn Grid.fits_single_precision(self) -> Bool {
  claim if result { @keeps_planes_apart() }

  for axis in 0..3 {
    for place in 0..@lattice.sides[axis] {
      invariant @is_in_order(axis, place)

      (low, high) = (F32(@plane(axis, place)), F32(@plane(axis, place + 1)))
      if not (low < high and (high - low).is_finite()) { return false }
    }
  }

  true
}

fn Grid.plane(self, axis: Axis, place: Int) -> F64 { F64(@start[axis] + place) * @cell_size }

// Where that plane is in an STL file.
pub spec fn Grid.coordinate(self, axis: Axis, place: Int) -> F32 {
  opaque

  cells = @start[axis] + place
  if Int.min_value() <= cells <= Int.max_value() { F32(F64(cells) * @cell_size) } else { 0.0 }
}

// No cell is flattened or turned over by that rounding.
pub spec fn Grid.keeps_planes_apart(self) -> Bool {
  every axis in 0..3 { @is_in_order(axis, @lattice.sides[axis]) }
}

pub proof fn Grid.keeps_planes_of(self, smaller: Grid) {
  require @keeps_planes_apart(), @includes(smaller)
  claim smaller.keeps_planes_apart()
}

spec fn Grid.is_in_order(self, axis: Axis, end: Int) -> Bool {
  every place in 0..end { @coordinate(axis, place) < @coordinate(axis, place + 1) }
}

// The cell's lowest corner.
pub fn Grid.corner(self, cell: Cell) -> Point {
  vec3(@plane(0, cell[0]), @plane(1, cell[1]), @plane(2, cell[2]))
}

// The point whose winding number decides the cell.
pub fn Grid.sample(self, cell: Cell) -> Point { @corner(cell) + sample_offset * @cell_size }

pub fn Grid.bounds(self) -> Bounds {
  [x, y, z] = @lattice.sides
  Bounds { low: @corner([0, 0, 0]), high: @corner([x, y, z]) }
}

// The cell that holds a point of the model. One that was rounded into the margin is brought back.
pub fn Grid.cell_at(self, point: Point) -> Cell {
  var cell = [0; 3]
  for axis in 0..3 {
    place = (point.component(axis) / @cell_size).floor() - F64(@start[axis])
    cell[axis] = place.to_int_clamped(1, @lattice.sides[axis] - 2)
  }

  cell
}
