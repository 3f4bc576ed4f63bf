// Wavefront OBJ files. Only vertices and faces matter to a solid, so other lines are passed over,
// unless they hold surface that would be lost.
import ./damage { Damage }
import ./formats { Format, is_obj_face }
import ./geometry { parse_point }
import ./lines { Lines }
import ./mesh { Mesh }

// Looks up a corner such as `7`, `7/2/5` or `-1`, which counts back from the latest vertex. The
// file's vertices so far are the mesh's corners from `first` up to `end`.
fn find_corner(word: [u8], first: Size, end: Size) -> u32? {
  number = try word.cut('/').0.to_int()
  if number == 0 or not first - end <= number <= end - first { return none }
  u32(if number < 0 { end + number } else { first + number - 1 })
}

pub fn add_to(edit mesh: Mesh, text: [u8]) {
  first = mesh.corners.size
  var words = List<[u8]>(), follows_face = false
  for index, line in Lines(text) {
    content = line.cut('#').0.trim_end()
    unfinished = content.strip_suffix("\\")
    for word in (unfinished else content).words() { words.push(word) }
    keyword = words.first() else continue

    // A backslash continues a vertex or a face. Elsewhere it may just be the end of a name.
    if unfinished is not none and Format.obj.has_mesh_keyword(keyword) { continue }

    match keyword {
      "v" => {
        // A weight or a color may follow the position.
        mesh.corners.push(
          parse_point(words[1..].first_items(3)) else fail Damage.bad_vertex(index + 1)
        )
      }
      _ if is_obj_face(keyword) => {
        corners = words[1..].map(
          word => find_corner(word, first, mesh.corners.size) else fail Damage.bad_face(index + 1)
        )
        if corners.size < 3 { fail Damage.bad_face(index + 1) }
        mesh.add_polygon(corners)
      }

      // The last three are the older kinds of patch.
      "surf" | "bsp" | "bzp" | "cdp" => fail Damage.curved_surface(index + 1)
      "call" => fail Damage.calls_file(index + 1)

      // A stray line ending has cut this corner off from its face.
      _ if follows_face and keyword.cut('/').0.to_int() is not none =>
        fail Damage.bad_face(index + 1)
      else => Format.obj.refuse_foreign(keyword, index + 1)
    }

    follows_face = is_obj_face(keyword)
    words.clear()
  }

  if not words.is_empty() { fail Damage.cut_short }
}
