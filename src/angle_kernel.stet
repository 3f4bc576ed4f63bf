// Estimates the solid angles of the triangles that are nearest to a smallest brick, by the plain
// version's formula in single precision. Each layer of the brick is one vector.
import math { pi }
import vectors { Vec3 }
import ./brick { smallest_side }
import ./geometry { Triangle }

const lanes = smallest_side * smallest_side
type Row = [F32; lanes]

// A triangle, in cells from the brick's first point.
pub data Facet { corners: [Vec3<F32>; 3], normal: Vec3<F32>, first_rise: F32 }

pub inline fn Facet.new(triangle: Triangle) -> Facet {
  normal = triangle.normal()
  Facet {
    corners: [triangle.a.to_f32(), triangle.b.to_f32(), triangle.c.to_f32()],
    normal: normal.to_f32(),
    first_rise: F32(normal.dot(triangle.a)),
  }
}

// If the corners are a, b and c cells away, a rise or a run is off by less than this times
// abc + ab + bc + ca.
const rounding = 4e-6

// A distance that was rounded to 0 is really less than this.
const a_hair = 1e-5

// `angle` is off by less than this part, with room for the roundings of `most_facets` additions.
const relative_error = 0.001
pub const most_facets = 1024

// Returns the angle of (run, rise), and a limit on its error if each may be `off`.
inline fn angle(rise: F32, run: F32, off: F32) -> (F32, F32) {
  is_steep = rise.abs() > run.abs()
  inverse = 1.0 / if is_steep { rise.abs() } else { run.abs() }
  tangent = inverse * if is_steep { run.abs() } else { rise.abs() }
  square = tangent * tangent
  in_octant = tangent
    * square.mul_add(square.mul_add(square.mul_add(-0.038_993, 0.146_277), -0.321_182), 0.999_215)
  in_quadrant = if is_steep { F32(pi / 2.0) - in_octant } else { in_octant }
  in_half = if run < 0.0 { F32(pi) - in_quadrant } else { in_quadrant }

  // If the point might be on either side of the triangle, only the precise kernels can tell.
  clearance = if run > rise.abs() { run } else { rise.abs() }
  error = if clearance > 2.0 * off {
    in_half.mul_add(relative_error, 2.0 * off * inverse)
  } else {
    F32.infinity()
  }

  (if rise < 0.0 { -in_half } else { in_half }, error)
}

// By layer, and then by y and x.
pub data HalfAngles { totals: [Row; smallest_side], error_limits: [Row; smallest_side] }

pub simd fn sum(facets: [Facet]) -> HalfAngles {
  var totals = [[F32(0); lanes]; smallest_side], error_limits = [[F32(0); lanes]; smallest_side]
  var xs = [F32(0); lanes], ys = [F32(0); lanes]
  for k in 0..lanes {
    (xs[k], ys[k]) = (F32(k % smallest_side), F32(k / smallest_side))
  }

  for facet in facets {
    // What x and y add to each corner's squared distance, to its dot product with the next, and to
    // the rise.
    var squares = [[F32(0); lanes]; 3], dots = [[F32(0); lanes]; 3], rises = [F32(0); lanes]
    for n in 0..3 {
      (corner, next) = (facet.corners[n], facet.corners[(n + 1) % 3])
      for k in 0..lanes {
        (x, y) = (corner.x - xs[k], corner.y - ys[k])
        squares[n][k] = x.mul_add(x, y * y)
        dots[n][k] = x.mul_add(next.x - xs[k], y * (next.y - ys[k]))
      }
    }

    for k in 0..lanes {
      rises[k] =
        (-xs[k]).mul_add(facet.normal.x, (-ys[k]).mul_add(facet.normal.y, facet.first_rise))
    }

    for layer in 0..smallest_side {
      (za, zb, zc) = (
        facet.corners[0].z - F32(layer),
        facet.corners[1].z - F32(layer),
        facet.corners[2].z - F32(layer),
      )
      for k in 0..lanes {
        a = za.mul_add(za, squares[0][k]).sqrt()
        b = zb.mul_add(zb, squares[1][k]).sqrt()
        c = zc.mul_add(zc, squares[2][k]).sqrt()
        var run = (a * b + za.mul_add(zb, dots[0][k])) * c
        run = zb.mul_add(zc, dots[1][k]).mul_add(a, run)
        run = zc.mul_add(za, dots[2][k]).mul_add(b, run)
        rise = rises[k] - F32(layer) * facet.normal.z
        off = (a.mul_add(b, a) + b + a_hair).mul_add(c + a_hair, a * b) * rounding
        (half_angle, error) = angle(rise, run, off)
        totals[layer][k] += half_angle
        error_limits[layer][k] += error
      }
    }
  }

  HalfAngles { totals, error_limits }
}
