// How a bundle looks from a brick to the byte kernel: the units that fit its rises and squared
// distances into bytes, and a limit on the error that those cause.
import vectors { Vec3, vec3 }
import ./brick { Brick }
import ./bundles { Bundle, bundle_size }

// A squared distance is `nearest` plus some steps: a place for its part that varies with the
// triangle, x and y, and a shift for the part that varies with z.
const most_places = 62.0
const most_shift = 190.0

// A rise may be this many of its units, which leaves room in an i8 for its rounding.
const most_rise = 125.0

// Each is the sum of three parts. Two are rounded to halves and averaged, which loses 0.75 at most,
// and the third loses 0.5. The rest is for the 16-bit numbers that they're made from.
pub const steps_off = 1.35
pub const rise_units_off = 1.42

// The falloff at `nearest`.
pub const strongest = 255.0

// Steps are 2^-10 to 2^-2 of `nearest`, with eight sizes to each doubling.
pub const step_sizes = 64
pub fn step_size(rank: Int) -> F32 { F32.from_bits(u32(rank + (127 - 10) * 8) << 20) }

// What 1 in a sum of bytes adds to a winding number, from 2^-50 up, with four to each doubling.
pub fn unit_size(rank: Int) -> F32 { F32.from_bits(u32(rank + (127 - 50) * 4) << 21) }

// The rank of the first size that's above a positive number.
fn step_rank_for(least: F32) -> Int { max(Int(least.bits() >> 20) + 1 - (127 - 10) * 8, 0) }
fn unit_rank_for(least: F32) -> Int { max(Int(least.bits() >> 21) + 1 - (127 - 50) * 4, 0) }

pub data View { nearest: F32, rise_unit: F32, step_rank: u8, unit_rank: u16 }

// A number for each eighth of a brick.
pub type Eighths = [F32; 8]

// A brick's points, and the boxes around its eighths, relative to its center.
pub data Viewpoints {
  center: Vec3<F64>,
  half: Vec3<F32>,
  middles: [Eighths; 3],
  halves: [Eighths; 3],
}

pub fn Viewpoints.new(points: Brick) -> Viewpoints {
  var middles = [[F32(0); 8]; 3], halves = [[F32(0); 8]; 3]
  for number in 0..8 {
    part = points.eighth(number) else points.eighth(0) else panic("a brick has a point")
    for axis in 0..3 {
      middles[axis][number] = F32((part.center() - points.center()).component(axis))
      halves[axis][number] = part.half_span().component(axis)
    }
  }

  Viewpoints { center: points.center(), half: points.half_span(), middles, halves }
}

// These are quicker than `max` and `min`, which look out for NaN.
pub inline fn larger(a: F32, b: F32) -> F32 {
  if a > b { a } else { b }
}

inline fn smaller(a: F32, b: F32) -> F32 {
  if a < b { a } else { b }
}

// The parts of `nearest`, which is the squared length of `gap`, less `swing`.
pub data Approach {
  away: Vec3<F32>,  // From the brick's center to the bundle's.
  gap: Vec3<F32>,   // From the points to the middles, or along z to the bundle's center.
  swing: F32,       // The most that a middle's own z takes off its squared distance.
}

pub inline fn Viewpoints.approach(self, bundle: Bundle) -> Approach {
  away = (bundle.center - @center).to_f32()
  beyond = away.abs() - @half - vec3(bundle.spread.x, bundle.spread.y, 0.0)
  Approach {
    away,
    gap: vec3(larger(beyond.x, 0.0), larger(beyond.y, 0.0), larger(beyond.z, 0.0)),
    swing: 2.0 * away.z.abs() * bundle.spread.z,
  }
}

// It's none if the bundle is too near.
pub inline fn Viewpoints.view(self, bundle: Bundle) -> View? {
  Approach { away, gap, swing } = @approach(bundle)
  (spread, nearest) = (bundle.spread, gap.length_squared() - swing)
  farthest = away.abs() + @half + spread
  level_span =
    farthest.xy().length_squared() - gap.xy().length_squared() + 2.0 * swing + spread.z * spread.z
  upright_span = (away.z.abs() + @half.z) * (away.z.abs() + @half.z) - gap.z * gap.z

  // What one cell's move adds has to fit as well, even if the brick is too narrow for that move.
  move_span = 2.0 * larger(spread.x, spread.y) + 1.0
  step =
    larger(larger(level_span, move_span) * (1.0 / most_places), upright_span * (1.0 / most_shift))
  if not (step < nearest * step_size(step_sizes - 2)) { return none }

  // The parts of a rise along x and y are kept in halves, and so need twice the room.
  sideways = 2.02 * larger(larger(@half.x, @half.y), 1.0) * bundle.largest_area
  rise = smaller(bundle.largest_area * farthest.length(), bundle.area_scale.dot(farthest))
  weakness = strongest * nearest * nearest.sqrt()
  unit_rank = unit_rank_for(larger(rise, sideways) / (most_rise * weakness))
  View {
    nearest,
    rise_unit: unit_size(unit_rank) * weakness,
    step_rank: u8(step_rank_for(step / nearest)),
    unit_rank: u16(unit_rank),
  }
}

// Limits on the error in what the byte kernel adds for the bundle. They're for the worst case, in
// which every triangle is at the bundle's nearest, and every rounding goes the same way.
pub inline fn Viewpoints.errors(self, bundle: Bundle, view: View) -> Eighths {
  away = (bundle.center - @center).to_f32()
  var ways = [[F32(0); 8]; 3], to_middles = [F32(0); 8], to_surface = [F32(0); 8]
  var rises = [bundle.total_rise; 8]
  for axis in 0..3 {
    for k in 0..8 {
      ways[axis][k] = away.component(axis) - @middles[axis][k]
      beyond = ways[axis][k].abs() - @halves[axis][k]
      to_middle = larger(beyond - bundle.spread.component(axis), 0.0)
      to_corner = larger(beyond - bundle.reach.component(axis), 0.0)
      to_middles[k] = to_middle.mul_add(to_middle, to_middles[k])
      to_surface[k] = to_corner.mul_add(to_corner, to_surface[k])
      rises[k] = @halves[axis][k].mul_add(bundle.total_areas.component(axis), rises[k])
    }
  }

  // The kernel also leaves out the product of a middle's and a point's offsets along z.
  square_off =
    steps_off * view.nearest * step_size(view.step_rank) + 2.0 * @half.z * bundle.spread.z
  table_off = 0.51 * unit_size(view.unit_rank) / view.rise_unit
  rises_off = rise_units_off * F32(bundle_size) * view.rise_unit
  (squares, products) = (bundle.tilt_squares, bundle.tilt_products)
  var errors = [F32(0); 8]
  for k in 0..8 {
    (x, y, z) = (ways[0][k], ways[1][k], ways[2][k])
    facing = x * squares.x.mul_add(x, products.x * y)
      + y * squares.y.mul_add(y, products.y * z)
      + z * squares.z.mul_add(z, products.z * x)
    least = to_middles[k] - square_off
    inverse = 1.0 / least
    falloff = inverse * inverse.sqrt()
    falloff_off = falloff.mul_add(1.5 * square_off * inverse, table_off)
    error = falloff_off * (rises[k] + facing.sqrt())
      + (falloff + table_off) * rises_off
      + bundle.coarseness / (to_surface[k] * to_surface[k])
    errors[k] = if smaller(least, to_surface[k]) > 0.01 { error } else { F32.infinity() }
  }

  errors
}
