// Meshes for the tests to share.
import math { pi, tau }
import random
import vectors { vec3 }
import ./geometry { Point, Triangle }
import ./mesh { Mesh, Recent }

pub fn point(x: F64, y: F64, z: F64) -> Point { vec3(x, y, z) }

// A random point about the origin, which is as likely to be in any direction.
pub fn scatter(edit rng: random.Rng) -> Point { point(rng.normal(), rng.normal(), rng.normal()) }

pub fn quad(a: Point, b: Point, c: Point, d: Point) -> List<Triangle> {
  [Triangle { a, b, c }, Triangle { a, b: c, c: d }]
}

// The first two triangles are the bottom.
pub fn box(low: Point, high: Point) -> List<Triangle> {
  corners = List.filled_by(
    8,
    n => point(
      if n & 1 == 0 { low.x } else { high.x },
      if n & 2 == 0 { low.y } else { high.y },
      if n & 4 == 0 { low.z } else { high.z },
    ),
  )
  faces = [(0, 2, 3, 1), (4, 5, 7, 6), (0, 1, 5, 4), (2, 6, 7, 3), (0, 4, 6, 2), (1, 3, 7, 5)]
  faces.flat_map(((a, b, c, d)) => quad(corners[a], corners[b], corners[c], corners[d]))
}

pub fn cuboid(low: [F64; 3], high: [F64; 3]) -> List<Triangle> {
  box(point(low[0], low[1], low[2]), point(high[0], high[1], high[2]))
}

pub fn cube(low: F64, high: F64) -> List<Triangle> {
  box(point(low, low, low), point(high, high, high))
}

// Has 4 * rings * rings triangles, of which some at the poles have no area.
pub fn sphere(center: Point, radius: F64, rings: Int) -> List<Triangle> {
  var triangles = List<Triangle>()
  for ring in 0..rings {
    for slice in 0..2 * rings {
      corners = [(0, 0), (1, 0), (1, 1), (0, 1)].map(((down, around)) => {
        tilt = pi * F64(ring + down) / F64(rings)
        turn = tau * F64((slice + around) % (2 * rings)) / F64(2 * rings)
        center + point(tilt.sin() * turn.cos(), tilt.sin() * turn.sin(), tilt.cos()) * radius
      })

      triangles.append(quad(corners[0], corners[1], corners[2], corners[3]))
    }
  }

  triangles
}

pub fn inside_out(triangles: [Triangle]) -> List<Triangle> {
  triangles.map(triangle => Triangle { a: triangle.a, b: triangle.c, c: triangle.b })
}

pub fn mesh_of(triangles: [Triangle]) -> Mesh {
  var mesh = Mesh {}, recent = Recent()
  for triangle in triangles { mesh.add(triangle, edit recent) }
  mesh
}

pub fn as_obj(triangles: [Triangle]) -> Text {
  var text = ""
  for triangle in triangles {
    for corner in triangle.corners() { text.add("v {corner.x} {corner.y} {corner.z}\n") }
    text.add("f -3 -2 -1\n")
  }

  text
}

pub fn as_text_stl(triangles: [Triangle]) -> Text {
  var text = "solid part\n"
  for triangle in triangles {
    text.add("facet normal 0 0 0\nouter loop\n")
    for corner in triangle.corners() { text.add("vertex {corner.x} {corner.y} {corner.z}\n") }
    text.add("endloop\nendfacet\n")
  }

  text + "endsolid part\n"
}

// Joins the latest eight vertices into a box, which may lean.
pub const box_faces =
  "f -8 -6 -5 -7\nf -4 -3 -1 -2\nf -8 -7 -3 -4\nf -6 -2 -1 -5\nf -8 -4 -2 -6\nf -7 -5 -1 -3\n"

// A box with four corners to each face, as lines of an OBJ file.
pub fn box_lines(low: [F64; 3], high: [F64; 3]) -> Text {
  var text = ""
  for z in [low[2], high[2]] {
    for y in [low[1], high[1]] { text.add("v {low[0]} {y} {z}\nv {high[0]} {y} {z}\n") }
  }

  text + box_faces
}
