// The kernel for triangles that are close to a block, in double precision.
//
// A winding number jumps by 1 at the surface, so there the last bit of `rise` or `run` can decide a
// cell. They're worked out by the same operations as in the plain version, in the same order, so
// the two agree even on a face, an edge or a corner. Don't fuse or reorder them.
import math { pi }
import ./block { Block, Layers, lanes, layers }
import ./geometry { Triangle }

const tan_of_eighth_pi = 0.414_213_562_373_095

// The arctangent's series, 1 - 1/3 + 1/5 and so on. Up to tan(pi / 8), it's off by under 2e-11.
const series = series_terms()

fn series_terms() -> [F64; 12] {
  var terms = [0.0; 12]
  for n in 0..terms.size { terms[n] = F64(1 - n % 2 * 2) / F64(2 * n + 1) }
  terms
}

// Like `rise.atan2(run)`, with no branches, and 0 for a triangle that's seen edge-on.
inline fn angle(rise: F64, run: F64) -> F64 {
  is_steep = rise.abs() > run.abs()
  small = if is_steep { run.abs() } else { rise.abs() }
  large = if is_steep { rise.abs() } else { run.abs() }

  // An angle that's nearer to the diagonal than to an axis is measured from the diagonal.
  is_diagonal = small > tan_of_eighth_pi * large
  across = if is_diagonal { small - large } else { small }
  along = if is_diagonal { small + large } else { large }
  tangent = across / along
  var sum = 0.0
  for n in reverse 0..series.size { sum = sum.mul_add(tangent * tangent, series[n]) }

  in_octant = tangent.mul_add(sum, if is_diagonal { pi / 4.0 } else { 0.0 })
  in_quadrant = if is_steep { pi / 2.0 - in_octant } else { in_octant }
  in_half = if run < 0.0 { pi - in_quadrant } else { in_quadrant }
  if rise > 0.0 { in_half } else if rise < 0.0 { -in_half } else { 0.0 }
}

// Adds half of each triangle's solid angle to each point's total.
pub simd fn add_half_angles(edit totals: Layers<F64>, block: Block, triangles: [Triangle]) {
  for triangle in triangles {
    normal = triangle.normal()
    for layer in 0..layers {
      var angles = [0.0; lanes]
      for lane in 0..lanes {
        point = block.point(layer, lane)
        (a, b, c) = (triangle.a - point, triangle.b - point, triangle.c - point)
        (to_a, to_b, to_c) = (a.length(), b.length(), c.length())
        run = to_a * to_b * to_c + a.dot(b) * to_c + b.dot(c) * to_a + c.dot(a) * to_b
        angles[lane] = angle(normal.dot(a), run)
      }

      for lane in 0..lanes { totals[layer][lane] += angles[lane] }
    }
  }
}
