// Reads the triangles of a mesh file, in whichever format its contents show it to be.
import ./geometry { Triangle }
import ./obj
import ./stl

pub type Damage =
  | wrong_size
  | bad_triangle(number: Int)
  | bad_vertex(line: Int)
  | bad_face(line: Int)
  | cut_short
  | no_triangles

pub fn Damage.message(self) -> Text {
  match self {
    :wrong_size => "it isn't text, and its size is wrong for a binary STL file"
    :bad_triangle(number) => "triangle {number} has a coordinate that isn't finite"
    :bad_vertex(line) => "line {line}: a vertex needs three finite numbers"
    :bad_face(line) => "line {line}: a face has the wrong number of vertices, or an unknown one"
    :cut_short => "it ends too soon"
    :no_triangles => "it has no triangles in STL or OBJ format"
  }
}

pub fn parse(contents: [u8]) -> List<Triangle> {
  claim if succeeds { result.size > 0 }

  text = contents.strip_prefix("\u{feff}") else contents

  // A binary file's header may begin with "solid" too, so its size is asked first.
  triangles = if stl.has_binary_size(contents) or contents.has(0) {
    stl.parse_binary(contents)
  } else if text.words().first() is some(word) and word.equals_no_case_ascii("solid") {
    stl.parse_text(text)
  } else {
    obj.parse(text)
  }

  if triangles.is_empty() { fail Damage.no_triangles }
  triangles
}
