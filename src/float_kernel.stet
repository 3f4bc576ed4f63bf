// Estimates what each of a bundle's triangles adds at each point of a smallest brick, in single
// precision.
import vectors { Vec3, vec3 }
import ./brick { Brick, Sums, smallest_side }
import ./bundles { Bundle, whole }
import ./view { larger }

const lanes = 16
type Row = [F32; lanes]

// `falloff` is off by less than this part, with room for the roundings of the sums.
const relative_error = 0.004

// One over the distance cubed: a guess at one over the distance from the bits, and a correction.
inline fn falloff(distance_squared: F32) -> F32 {
  guess = F32.from_bits(0x5f1f_fff9 -% (distance_squared.bits() >> 1))
  square = guess * guess
  guess * square * (distance_squared * square).mul_add(-2.65093, 3.52280)
}

// A limit on the error of one triangle's estimate, anywhere that's at least `clearance` from it.
// Its parts are for the triangle's extent, for the bundle's rounding and for `falloff`.
inline fn error_at(clearance: F32, area: F32, radius: F32, misplaced: F32, area_error: F32) -> F32 {
  inverse = 1.0 / clearance
  share = (0.75 * radius * radius * inverse + 2.0 * misplaced) * inverse + relative_error
  error = ((area + area_error) * share + area_error) * inverse * inverse
  if clearance > 0.01 { error } else { F32.infinity() }
}

// Returns a limit on the error that it added, and a bit for each triangle that it left out, because
// its error might be over `allowed`.
pub simd fn add(edit sums: Sums, points: Brick, bundle: Bundle, allowed: F32) -> (F32, u64) {
  (away, half) = ((bundle.center - points.center()).to_f32(), points.half_span())
  (length_unit, area_unit) = (bundle.spread * (1.0 / whole), bundle.area_scale * (1.0 / whole))
  radius_unit = bundle.largest_radius * (1.0 / whole)
  (misplaced, area_error) = (length_unit.length() + 1e-6, area_unit.length())
  to_surface = (away.abs() - half - bundle.reach).map(beyond => larger(beyond, 0.0)).length()

  var errors = [F32(0); lanes], left_out: u64 = 0
  for first in 0..bundle.count by lanes {
    var ways = [[F32(0); lanes]; 3], areas = [[F32(0); lanes]; 3], gaps = [F32(0); lanes]
    for axis in 0..3 {
      offsets = bundle.offsets[axis][first..first + lanes]
      fractions = bundle.areas[axis][first..first + lanes]
      for k in 0..lanes {
        way = F32(offsets[k]).mul_add(length_unit.component(axis), away.component(axis))
        beyond = way.abs() - half.component(axis)
        gaps[k] += if beyond > 0.0 { beyond * beyond } else { 0.0 }
        ways[axis][k] = way + half.component(axis)
        areas[axis][k] = F32(fractions[k]) * area_unit.component(axis)
      }
    }

    radii = bundle.radii[first..first + lanes]
    var limits = [F32(0); lanes], too_near: u16 = 0
    for k in 0..lanes {
      area = vec3(areas[0][k], areas[1][k], areas[2][k]).length()
      radius = (F32(radii[k]) + 1.0) * radius_unit
      limits[k] = error_at(
        larger(gaps[k].sqrt() - radius, to_surface) - misplaced,
        area,
        radius,
        misplaced,
        area_error,
      )
    }

    for k in 0..lanes {
      too_near |= if limits[k] > allowed { u16(1) << k } else { 0 }
    }

    left_out |= u64(too_near) << first
    if too_near == u16.max_value() { continue }
    for k in 0..lanes {
      errors[k] += if limits[k] > allowed { 0.0 } else { limits[k] }
    }

    // A triangle that's left out has no area, and is moved off the points.
    for axis in 0..3 {
      for k in 0..lanes {
        areas[axis][k] = if limits[k] > allowed { 0.0 } else { areas[axis][k] }
        ways[axis][k] = if limits[k] > allowed { -1.0 } else { ways[axis][k] }
      }
    }

    add_lanes(edit sums, points, ways, areas)
  }

  (brick.total(errors), left_out & (u64.max_value() >> (64 - bundle.count)))
}

// `ways` lead from the brick's first point to the triangles' middles.
inline fn add_lanes(edit sums: Sums, points: Brick, ways: [Row; 3], areas: [Row; 3]) {
  var z_squares = [[F32(0); lanes]; smallest_side], z_rises = [[F32(0); lanes]; smallest_side]
  for z in 0..smallest_side {
    for k in 0..lanes {
      way = ways[2][k] - F32(z)
      z_squares[z][k] = way * way
      z_rises[z][k] = way * areas[2][k]
    }
  }

  start = brick.slot(points.low)
  for y in 0..points.sizes[1] {
    for x in 0..points.sizes[0] {
      var squares = [F32(0); lanes], rises = [F32(0); lanes]
      for k in 0..lanes {
        (way_x, way_y) = (ways[0][k] - F32(x), ways[1][k] - F32(y))
        squares[k] = way_x.mul_add(way_x, way_y * way_y)
        rises[k] = way_x.mul_add(areas[0][k], way_y * areas[1][k])
      }

      at = start + brick.slot_step(x, y, 0)
      edit column = sums[at..at + smallest_side]
      for z in 0..smallest_side {
        var row = column[z]
        for k in 0..lanes {
          row[k] = falloff(squares[k] + z_squares[z][k]).mul_add(rises[k] + z_rises[z][k], row[k])
        }

        column[z] = row
      }
    }
  }
}
