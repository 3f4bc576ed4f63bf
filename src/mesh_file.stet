// Reads the triangles of a mesh file, in whichever format its contents show it to be.
import ./mesh { Mesh }
import ./obj
import ./stl

pub type Damage =
  | wrong_size
  | bad_triangle(number: Int)
  | bad_vertex(line: Int)
  | bad_face(line: Int)
  | cut_short
  | no_triangles

pub fn Damage.message(self) -> Text {
  match self {
    :wrong_size => "it isn't text, and its size is wrong for a binary STL file"
    :bad_triangle(number) => "triangle {number} has a coordinate that isn't finite"
    :bad_vertex(line) => "line {line}: a vertex needs three finite numbers"
    :bad_face(line) => "line {line}: a face has the wrong number of vertices, or an unknown one"
    :cut_short => "it ends too soon"
    :no_triangles => "it has no triangles in STL or OBJ format"
  }
}

// Adds the file's triangles to the mesh.
pub fn add_to(edit mesh: Mesh, contents: [u8]) {
  claim if succeeds { mesh.faces.size > old mesh.faces.size }

  earlier = mesh.faces.size
  text = contents.strip_prefix("\u{feff}") else contents

  // A binary file's header may begin with "solid" too, so its size is asked first.
  if stl.has_binary_size(contents) or contents.has(0) {
    stl.add_binary(edit mesh, contents)
  } else if text.words().first() is some(word) and word.equals_no_case_ascii("solid") {
    stl.add_text(edit mesh, text)
  } else {
    obj.add_to(edit mesh, text)
  }

  if mesh.faces.size <= earlier { fail Damage.no_triangles }
}
