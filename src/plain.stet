// The plain version, which defines inside and outside: one point and one triangle at a time, in
// double precision. The fast version is checked against it, so they share no code.
import math { pi }
import ./geometry { Point, Triangle }

// How much of the view from `point` the triangle covers, by Van Oosterom and Strackee's formula.
// It's positive from behind the triangle, and negative from in front.
fn solid_angle(triangle: Triangle, point: Point) -> F64 {
  (a, b, c) = (triangle.a - point, triangle.b - point, triangle.c - point)
  rise = (triangle.b - triangle.a).cross(triangle.c - triangle.a).dot(a)
  if rise == 0.0 { return 0.0 }  // A triangle that's seen edge-on covers nothing.

  (to_a, to_b, to_c) = (a.length(), b.length(), c.length())
  run = to_a * to_b * to_c + a.dot(b) * to_c + b.dot(c) * to_a + c.dot(a) * to_b
  2.0 * rise.atan2(run)
}

// How many times the surface wraps around `point`. A small hole only takes a little away.
pub fn winding_number(triangles: [Triangle], point: Point) -> F64 {
  var total = 0.0
  for triangle in triangles { total += solid_angle(triangle, point) }
  total / (4.0 * pi)
}

pub fn is_inside(triangles: [Triangle], point: Point) -> Bool {
  winding_number(triangles, point).abs() >= 0.5
}
