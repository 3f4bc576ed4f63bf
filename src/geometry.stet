// Points, triangles and bounding boxes. Lengths are in millimeters.
import vectors { Vec3 }

pub type Point = Vec3<F64>

// The corners run counterclockwise, seen from outside.
pub data Triangle { a: Point, b: Point, c: Point }

pub fn Triangle.corners(self) -> [Point; 3] { [@a, @b, @c] }

// Points outward, and is as long as twice the triangle's area.
pub fn Triangle.normal(self) -> Point { (@b - @a).cross(@c - @a) }

pub fn Triangle.bounds(self) -> Bounds {
  Bounds { low: @a.min(@b).min(@c), high: @a.max(@b).max(@c) }
}

pub data Bounds { low: Point, high: Point }

pub fn Bounds.around(triangles: [Triangle]) -> Bounds {
  require triangles.size > 0

  var all = triangles[0].bounds()
  for triangle in triangles {
    bounds = triangle.bounds()
    all = Bounds { low: all.low.min(bounds.low), high: all.high.max(bounds.high) }
  }

  all
}
