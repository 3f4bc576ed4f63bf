// Points, triangles and bounding boxes. Lengths are in millimeters.
import vectors { Vec3, vec3 }

pub type Point = Vec3<F64>

// The corners run counterclockwise, seen from outside.
pub data Triangle { a: Point, b: Point, c: Point }

pub fn Triangle.corners(self) -> [Point; 3] { [@a, @b, @c] }

// Points outward, and is as long as twice the triangle's area.
pub fn Triangle.normal(self) -> Point { (@b - @a).cross(@c - @a) }

pub fn Triangle.bounds(self) -> Bounds {
  Bounds { low: @a.min(@b).min(@c), high: @a.max(@b).max(@c) }
}

pub data Bounds { low: Point, high: Point }

pub fn Bounds.around(triangles: [Triangle]) -> Bounds {
  require triangles.size > 0

  var all = triangles[0].bounds()
  for triangle in triangles {
    bounds = triangle.bounds()
    all = Bounds { low: all.low.min(bounds.low), high: all.high.max(bounds.high) }
  }

  all
}

// Reads three numbers, each of which has to fit in an STL file.
pub fn parse_point(words: [[u8]]) -> Point? {
  [x, y, z] = words else return none
  point = vec3(try x.to_float(), try y.to_float(), try z.to_float())
  if fits_single_precision(point) { point } else { none }
}

pub fn fits_single_precision(point: Point) -> Bool {
  [point.x, point.y, point.z].all(n => F32(n).is_finite())
}
