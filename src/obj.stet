// Wavefront OBJ files. Only vertices and faces matter to a solid, so other lines are passed over.
import ./geometry { Point, Triangle, parse_point }
import ./mesh_file { Damage }

// Looks up a corner such as `7`, `7/2/5` or `-1`, which counts back from the latest vertex.
fn find_corner(vertices: [Point], word: [u8]) -> Point? {
  number = try word.cut('/').0.to_int()
  vertices.get(if number < 0 { vertices.size + number } else { number - 1 })
}

pub fn parse(text: [u8]) -> List<Triangle> {
  var vertices = List<Point>(), triangles = List<Triangle>(), words = List<[u8]>()
  for index, line in text.split('\n') {
    for word in line.cut('#').0.words() { words.push(word) }
    if words.last() is some(last) and last == "\\".bytes {
      _ = words.pop()  // The statement continues on the next line.
      continue
    }

    match words {
      ["v", ..] => {
        // A weight or a color may follow the position.
        vertices.push(parse_point(words[1..].first_items(3)) else fail Damage.bad_vertex(index + 1))
      }
      ["f", ..] => {
        corners =
          words[1..].map(word => find_corner(vertices, word) else fail Damage.bad_face(index + 1))
        if corners.size < 3 { fail Damage.bad_face(index + 1) }

        // Where a fan spills out of a concave face, its triangles face both ways and cancel.
        for i in 2..corners.size {
          triangles.push(Triangle { a: corners[0], b: corners[i - 1], c: corners[i] })
        }
      }
      else => {}
    }

    words.clear()
  }

  if not words.is_empty() { fail Damage.cut_short }
  triangles
}
