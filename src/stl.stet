// STL files. The order of a triangle's corners says which way it faces, so normals aren't read.
import vectors { vec3 }
import ./damage { Damage }
import ./formats { Format }
import ./geometry { Point, Triangle, fits_single_precision, parse_point }
import ./lines { Lines }
import ./mesh { Mesh, Recent }

const title_bytes = 80
const header_bytes = title_bytes + 4
const point_bytes = 12
const triangle_bytes = 4 * point_bytes + 2  // A normal, three corners and two spare bytes.

pub fn has_binary_size(contents: [u8]) -> Bool {
  contents.le32(title_bytes) is some(count)
    and contents.size == header_bytes + Int(count) * triangle_bytes
}

fn load_point(contents: [u8], at: Int) -> Point {
  require 0 <= at <= contents.size - point_bytes

  vec3(
    F32.from_bits(contents.load_le32(at)),
    F32.from_bits(contents.load_le32(at + 4)),
    F32.from_bits(contents.load_le32(at + 8)),
  ).to_f64()
}

pub fn add_binary(edit mesh: Mesh, contents: [u8]) {
  if not has_binary_size(contents) { fail Damage.wrong_size }
  var recent = Recent()
  for at in header_bytes..contents.size by triangle_bytes {
    triangle = Triangle {
      a: load_point(contents, at + point_bytes),
      b: load_point(contents, at + 2 * point_bytes),
      c: load_point(contents, at + 3 * point_bytes),
    }

    if not triangle.corners().all(fits_single_precision) {
      fail Damage.bad_triangle((at - header_bytes) / triangle_bytes + 1)
    }

    mesh.add(triangle, edit recent)
  }
}

pub fn add_text(edit mesh: Mesh, text: [u8]) {
  var recent = Recent(), corners = List<Point>(), is_in_facet = false, is_ended = false
  for index, line in Lines(text) {
    words = line.words().list()
    keyword = words.first() else continue
    is_ended = keyword.equals_no_case_ascii("endsolid")
    if keyword.equals_no_case_ascii("vertex") {
      corners.push(parse_point(words[1..]) else fail Damage.bad_vertex(index + 1))
    } else if keyword.equals_no_case_ascii("endfacet") {
      [a, b, c] = corners else fail Damage.bad_face(index + 1)
      mesh.add(Triangle { a, b, c }, edit recent)
      corners.clear()
      is_in_facet = false
    } else if keyword.equals_no_case_ascii("facet") {
      if is_in_facet { fail Damage.bad_face(index + 1) }
      is_in_facet = true
    } else {
      Format.text_stl.refuse_foreign(keyword, index + 1)
    }
  }

  if not is_ended or is_in_facet or not corners.is_empty() { fail Damage.cut_short }
}

// The start of a binary file, which `count` triangles have to follow.
pub fn header(count: u32) -> List<u8> {
  claim result.size == 84, result.le32(80) == count

  var bytes = "onesolid, in millimeters".pad_end(title_bytes).into_bytes()
  bytes.put_le32(count)
  bytes
}

pub type Triple = [F32; 3]

spec fn holds_point(bytes: [u8; triangle_bytes], at: Int, point: Triple) -> Bool {
  0 <= at <= 36
    and bytes.load_le32(at) == point[0].bits()
    and bytes.load_le32(at + 4) == point[1].bits()
    and bytes.load_le32(at + 8) == point[2].bits()
}

pub inline fn encode(normal: Triple, a: Triple, b: Triple, c: Triple) -> [u8; triangle_bytes] {
  claim result.size == 50, result[48] == 0, result[49] == 0
  claim holds_point(result, 0, normal), holds_point(result, 12, a)
  claim holds_point(result, 24, b), holds_point(result, 36, c)

  var bytes = [u8(0); triangle_bytes]
  for i, point in [normal, a, b, c] {
    for axis in 0..3 {
      bytes.store_le32(i * point_bytes + 4 * axis, point[axis].bits())
    }
  }

  bytes
}
