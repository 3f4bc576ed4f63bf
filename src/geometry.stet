// Points, triangles and bounding boxes. Lengths are in millimeters.
import vectors { Vec3, vec3 }

pub type Point = Vec3<F64>

// The corners run counterclockwise, seen from outside.
pub data Triangle { a: Point, b: Point, c: Point }

pub fn Triangle.corners(self) -> [Point; 3] { [@a, @b, @c] }

pub fn Triangle.middle(self) -> Point { (@a + @b + @c) / 3.0 }

// The edge across from each corner.
pub fn Triangle.opposite_edges(self) -> [Point; 3] { [@c - @b, @a - @c, @b - @a] }

pub fn Triangle.longest_edge(self) -> F64 {
  [first, second, third] = @opposite_edges()
  max(first.length(), max(second.length(), third.length()))
}

// Points outward, and is as long as twice the triangle's area.
pub fn Triangle.normal(self) -> Point { (@b - @a).cross(@c - @a) }

pub inline fn Triangle.relative_to(self, origin: Point, scale: F64) -> Triangle {
  Triangle { a: (@a - origin) * scale, b: (@b - origin) * scale, c: (@c - origin) * scale }
}

pub fn Triangle.bounds(self) -> Bounds {
  Bounds { low: @a.min(@b).min(@c), high: @a.max(@b).max(@c) }
}

pub data Bounds { low: Point, high: Point }

pub fn Bounds.around(triangles: [Triangle]) -> Bounds {
  require triangles.size > 0

  var all = triangles[0].bounds()
  for triangle in triangles { all = all.union(triangle.bounds()) }
  all
}

pub fn Bounds.at(point: Point) -> Bounds { Bounds { low: point, high: point } }

pub fn Bounds.union(self, other: Bounds) -> Bounds {
  Bounds { low: @low.min(other.low), high: @high.max(other.high) }
}

pub fn Bounds.has(self, point: Point) -> Bool {
  @low.x <= point.x <= @high.x and @low.y <= point.y <= @high.y and @low.z <= point.z <= @high.z
}

pub fn Bounds.center(self) -> Point { (@low + @high) / 2.0 }
pub fn Bounds.diagonal(self) -> F64 { (@high - @low).length() }

// The square of the shortest distance from the box to the point.
pub inline fn Bounds.gap_squared(self, point: Point) -> F64 {
  (below, above) = (@low - point, point - @high)

  // Adding a number's magnitude doubles it or cancels it, and is quicker than `max`.
  (below + below.abs() + (above + above.abs())).length_squared() / 4.0
}

// Reads three numbers, each of which has to fit in an STL file.
pub fn parse_point(words: [[u8]]) -> Point? {
  [x, y, z] = words else return none
  point = vec3(try x.to_float(), try y.to_float(), try z.to_float())
  if fits_single_precision(point) { point } else { none }
}

pub fn fits_single_precision(point: Point) -> Bool {
  [point.x, point.y, point.z].all(n => F32(n).is_finite())
}
