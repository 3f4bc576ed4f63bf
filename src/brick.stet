// A tile of up to 16 x 16 x 16 sample points, whose winding numbers are estimated together. Lengths
// are in cells here, so a sample's coordinates are just its cell's place in the lattice.
part proofs/brick

import vectors { Vec3, vec3 }
import ./geometry { Point }
import ./lattice { Cell, Lattice }

pub const largest_side = 16
pub const smallest_side = 4

// `sizes` are less than `side` where the lattice ends.
pub data Brick { low: Cell, sizes: [Int; 3], side: Int }

// The largest bricks cover all but the margin.
pub fn lattice_in(cells: Lattice) -> Lattice {
  claim every axis in 0..3 {
    result.sides[axis] == (cells.sides[axis] + 13) / largest_side
  }

  var bricks = cells
  for edit side in bricks.sides { side = (side - 2).ceil_div(largest_side) }
  bricks
}

pub fn Brick.numbered(number: Int, cells: Lattice) -> Brick {
  claim if 0 <= number < count_in(cells) { result.is_numbered(number, cells) }

  bricks = lattice_in(cells)
  var points = Brick { low: [0; 3], sizes: [0; 3], side: largest_side }
  for axis, place in bricks.cell(number) {
    points.low[axis] = 1 + place * largest_side
    points.sizes[axis] = min(cells.sides[axis] - 1 - points.low[axis], largest_side)
  }

  proof if number >= 0 { bricks.numbers_places(number) }
  points
}

spec fn along(cells: Lattice, axis: Int) -> Int {
  require 0 <= axis < 3

  (cells.sides[axis] + 13) / largest_side
}

pub spec fn count_in(cells: Lattice) -> Int { along(cells, 0) * along(cells, 1) * along(cells, 2) }

// The number of the largest brick that has the cell at these places.
spec fn number_at(cells: Lattice, x: Int, y: Int, z: Int) -> Int {
  (x - 1) / largest_side
    + along(cells, 0) * ((y - 1) / largest_side + along(cells, 1) * ((z - 1) / largest_side))
}

pub spec fn number_of(cell: Int, cells: Lattice) -> Int {
  opaque

  number_at(cells, cells.place(cell, 0), cells.place(cell, 1), cells.place(cell, 2))
}

// Which of that brick's rows has the cell.
pub spec fn row_of(cell: Int, cells: Lattice) -> Int {
  opaque

  claim if cells.is_inner(cell) { 0 <= result < largest_side * largest_side }

  (cells.place(cell, 1) - 1) % largest_side
    + (cells.place(cell, 2) - 1) % largest_side * largest_side
}

// It's one of the largest bricks of the lattice.
pub spec fn Brick.tiles(self, cells: Lattice) -> Bool {
  @side == largest_side and every axis in 0..3 {
    @low[axis] % largest_side == 1
      and @sizes[axis] > 0
      and @sizes[axis] == min(cells.sides[axis] - 1 - @low[axis], largest_side)
  }
}

pub spec fn Brick.is_numbered(self, number: Int, cells: Lattice) -> Bool {
  opaque

  claim if result { @tiles(cells) }

  @tiles(cells) and number == number_at(cells, @low[0], @low[1], @low[2])
}

// A largest brick's rows run along x, and are numbered by z and then y.
pub fn Brick.row_size(self, row: Int) -> Int {
  if row % largest_side < @sizes[1] and row / largest_side < @sizes[2] { @sizes[0] } else { 0 }
}

pub spec fn Brick.row_start(self, row: Int, cells: Lattice) -> Int {
  opaque

  @low[0] + cells.sides[0] * (
    @low[1] + row % largest_side + cells.sides[1] * (@low[2] + row / largest_side)
  )
}

// For each point of a largest brick, 16 partial sums of its winding number.
pub type Sums = [[F32; 16]; largest_side * largest_side * largest_side]

// Adds by halves, so that the additions don't all wait for each other.
pub inline fn total(parts: [F32; 16]) -> F32 {
  var eight = [F32(0); 8], four = [F32(0); 4]
  for k in 0..8 { eight[k] = parts[k] + parts[k + 8] }
  for k in 0..4 { four[k] = eight[k] + eight[k + 4] }
  (four[0] + four[2]) + (four[1] + four[3])
}

// Where a cell's sums are. The largest bricks begin just after the lattice's margin.
pub fn slot(cell: Cell) -> Int {
  [x, y, z] = cell
  slot_step((x - 1) % largest_side, (y - 1) % largest_side, (z - 1) % largest_side)
}

pub fn slot_step(x: Int, y: Int, z: Int) -> Int { (y * largest_side + x) * largest_side + z }

pub fn Brick.center(self) -> Point {
  vec3(F64(@low[0]), F64(@low[1]), F64(@low[2])) + @half_span().to_f64()
}

// From the center to the last point.
pub fn Brick.half_span(self) -> Vec3<F32> {
  vec3(F32(@sizes[0] - 1), F32(@sizes[1] - 1), F32(@sizes[2] - 1)) / 2.0
}

pub spec fn Brick.has(self, cell: Cell) -> Bool {
  0 <= cell[0] - @low[0] < @sizes[0]
    and 0 <= cell[1] - @low[1] < @sizes[1]
    and 0 <= cell[2] - @low[2] < @sizes[2]
}

pub spec fn Brick.is_sized(self) -> Bool {
  (@side == 4 or @side == 8 or @side == 16) and every size in @sizes { 0 < size <= @side }
}

pub spec fn Brick.eighth_with(self, cell: Cell) -> Int {
  claim 0 <= result < 8

  half = @side / 2
  Int(cell[0] - @low[0] >= half)
    + 2 * Int(cell[1] - @low[1] >= half)
    + 4 * Int(cell[2] - @low[2] >= half)
}

// The number has a bit for each axis. It's none if the lattice ends before that eighth begins.
pub fn Brick.eighth(self, number: Int) -> Brick? {
  claim if @is_sized() and @side > smallest_side and 0 <= number < 8 {
    (if result is some(part) { part.is_sized() }) and every cell: Cell {
      (result is some(part) and part.has(cell)) == (@has(cell) and @eighth_with(cell) == number)
    }
  }

  var part = Brick { ..self, side: @side / 2 }
  for axis in 0..3 {
    skipped = (number >> axis & 1) * part.side
    if skipped >= @sizes[axis] { return none }
    part.low[axis] += skipped
    part.sizes[axis] = min(@sizes[axis] - skipped, part.side)
  }

  part
}
