// A tile of up to 16 x 16 x 16 sample points, whose winding numbers are estimated together. Lengths
// are in cells here, so a sample's coordinates are just its cell's place in the lattice.
import vectors { Vec3, vec3 }
import ./geometry { Point }
import ./lattice { Cell }

pub const largest_side = 16
pub const smallest_side = 4

// `sizes` are less than `side` where the lattice ends.
pub data Brick { low: Cell, sizes: [Int; 3], side: Int }

// For each point of a largest brick, 16 partial sums of its winding number.
pub type Sums = [[F32; 16]; largest_side * largest_side * largest_side]

// Adds by halves, so that the additions don't all wait for each other.
pub inline fn total(parts: [F32; 16]) -> F32 {
  var eight = [F32(0); 8], four = [F32(0); 4]
  for k in 0..8 { eight[k] = parts[k] + parts[k + 8] }
  for k in 0..4 { four[k] = eight[k] + eight[k + 4] }
  (four[0] + four[2]) + (four[1] + four[3])
}

// Where a cell's sums are. The largest bricks begin just after the lattice's margin.
pub fn slot(cell: Cell) -> Int {
  [x, y, z] = cell
  slot_step((x - 1) % largest_side, (y - 1) % largest_side, (z - 1) % largest_side)
}

pub fn slot_step(x: Int, y: Int, z: Int) -> Int { (y * largest_side + x) * largest_side + z }

pub fn Brick.center(self) -> Point {
  vec3(F64(@low[0]), F64(@low[1]), F64(@low[2])) + @half_span().to_f64()
}

// From the center to the last point.
pub fn Brick.half_span(self) -> Vec3<F32> {
  vec3(F32(@sizes[0] - 1), F32(@sizes[1] - 1), F32(@sizes[2] - 1)) / 2.0
}

// The number has a bit for each axis. It's none if the lattice ends before that eighth begins.
pub fn Brick.eighth(self, number: Int) -> Brick? {
  var part = Brick { ..self, side: @side / 2 }
  for axis in 0..3 {
    skipped = (number >> axis & 1) * part.side
    if skipped >= @sizes[axis] { return none }
    part.low[axis] += skipped
    part.sizes[axis] = min(@sizes[axis] - skipped, part.side)
  }

  part
}
