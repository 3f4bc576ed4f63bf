// The sculptor's triangles. They share their corners, which takes a third of the memory.
import vectors { vec3 }
import ./geometry { Bounds, Point, Triangle }
import ./polygon
import ./tangle { Tangle }

pub data Mesh {
  corners: List<Point> = [],
  faces: List<[u32; 3]> = [],
  cut_from_tangles: List<FaceRange> = [],  // In the order of the faces.
}

// The faces from `first` up to `end`, and the tangle that they were cut from.
pub data FaceRange { first: Int, end: Int, tangle: Tangle }

// It's none unless the face was cut from a tangle.
pub fn Mesh.range_of(self, face: Int) -> read FaceRange? {
  found = try @cut_from_tangles.get(@cut_from_tangles.partition_point(cut => cut.end <= face))
  if found.first <= face { found } else { none }
}

// For formats in which a face names any number of the mesh's corners.
pub fn Mesh.add_polygon(edit self, corners: [u32]) {
  require corners.size >= 3

  (first, points) = (@faces.size, corners.map(corner => @corners[corner]))
  triangles = polygon.cut(points)
  for [a, b, c] in triangles { @faces.push([corners[a], corners[b], corners[c]]) }
  if Tangle.of(points, triangles) is some(tangle) {
    @cut_from_tangles.push(FaceRange { first, end: @faces.size, tangle })
  }
}

pub fn Mesh.triangle(self, index: Int) -> Triangle {
  claim identical(result, @triangle_at(index))

  [a, b, c] = @faces[index]
  Triangle { a: @corners[a], b: @corners[b], c: @corners[c] }
}

// The same for claims, in which it can't panic.
pub spec fn Mesh.triangle_at(self, index: Int) -> Triangle {
  opaque

  [a, b, c] = if 0 <= index < @faces.size { @faces[index] } else { [0, 0, 0] }
  origin: Point = vec3(0.0, 0.0, 0.0)
  Triangle {
    a: @corners.get(a) else origin,
    b: @corners.get(b) else origin,
    c: @corners.get(c) else origin,
  }
}

pub spec fn Mesh.triangles_at(self, faces: [u32]) -> [Triangle] {
  faces.map(face => @triangle_at(face))
}

pub fn Mesh.triangles(self) -> List<Triangle> {
  List.filled_by(@faces.size, index => @triangle(index))
}

// A corner that no face uses doesn't count.
pub fn Mesh.bounds(self) -> Bounds {
  require @faces.size > 0

  var is_used = List.filled(@corners.size, false), all = @triangle(0).bounds()
  for face in @faces {
    for corner in face { is_used[corner] = true }
  }

  for index, corner in @corners {
    if is_used[index] and not all.has(corner) { all = all.union(Bounds.at(corner)) }
  }

  all
}

const slot_bits = 12

// Where some recent corners are, by their hashes. One that's been forgotten is just stored again.
pub type Recent { slots: [u32; 1 << slot_bits] }

pub fn Recent.new() -> Recent { Recent { slots: [0; 1 << slot_bits] } }

// For formats in which each triangle spells out its own corners.
pub fn Mesh.add(edit self, triangle: Triangle, edit recent: Recent) {
  var face = [u32(0); 3]
  for i, corner in triangle.corners() {
    mixed = corner.x.bits() ^ corner.y.bits().rotate_left(21) ^ corner.z.bits().rotate_left(42)
    edit slot = recent.slots[Int((mixed *% 0x9e37_79b9_7f4a_7c15) >> (64 - slot_bits))]
    if slot >= @corners.size or @corners[slot] != corner {
      slot = u32(@corners.size)
      @corners.push(corner)
    }

    face[i] = slot
  }

  @faces.push(face)
}
