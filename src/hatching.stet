// Covers a mesh's surface with lines that are under `spacing` apart, so that a search along them
// passes close to all of it. They run in several directions, so some of them cross any gap.
import ./geometry { Point, Triangle }
import ./mesh { Mesh }
import ./tangle { Tangle }

// Covers one of the mesh's faces in the way that suits it. A tangle stands for all the faces that
// were cut from it, so it's covered once, for the first of them.
pub fn cover_face(mesh: Mesh, face: Int, spacing: F64, visit: fn(Point, Point)) {
  if mesh.range_of(face) is some(cut) {
    if face == cut.first { cover_tangle(cut.tangle, spacing, visit) }
  } else {
    cover_triangle(mesh.triangle(face), spacing, visit)
  }
}

// The lines run parallel to each of its edges, so a sliver needs few.
fn cover_triangle(triangle: Triangle, spacing: F64, visit: fn(Point, Point)) {
  if triangle.normal().length() == 0.0 { return }
  corners = triangle.corners()
  for n, apex in corners {
    (from, to) = (corners[(n + 1) % 3], corners[(n + 2) % 3])
    height = (apex - from).cross((to - from).normalize_or_zero()).length()
    each_fraction(height, spacing, up => {
      if up < 1.0 { visit(from.mix(apex, up), to.mix(apex, up)) }
    })
  }
}

// The lines are its edges, and rows in two directions that keep to where its outline winds around.
fn cover_tangle(tangle: Tangle, spacing: F64, visit: fn(Point, Point)) {
  for edge in tangle.edges { visit(edge.from.point, edge.to.point) }
  for axis in 0..2 {
    levels = tangle.edges.map(edge => edge.from.spot[axis])
    (some(low), some(high)) = (levels.min(), levels.max()) else return
    count = step_count(F64(high - low) * tangle.unit, spacing)
    for row in 0..count {
      tangle.each_stretch(axis, F64(low) + F64(high - low) * (F64(row) + 0.5) / F64(count), visit)
    }
  }
}

// Goes from 0 to 1 in steps that are shorter than `spacing` along a line of this length.
pub fn each_fraction(length: F64, spacing: F64, visit: fn(F64)) {
  count = step_count(length, spacing)
  for step in 0..=count { visit(F64(step) / F64(count)) }
}

fn step_count(length: F64, spacing: F64) -> Int {
  1 + ((length / spacing).floor().to_int() else panic("the grid holds the surface"))
}
