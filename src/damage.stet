// Why a mesh file is refused, and what the sculptor is told.

pub type Damage =
  | wrong_size
  | bad_triangle(number: Int)
  | bad_vertex(line: Int)
  | bad_face(line: Int)
  | curved_surface(line: Int)
  | calls_file(line: Int)
  | mixed_formats(line: Int)
  | run_together(line: Int)
  | cut_short
  | no_triangles

pub fn Damage.message(self) -> Text {
  match self {
    :wrong_size => "it isn't text, and its size is wrong for a binary STL file"
    :bad_triangle(number) => "triangle {number} has a coordinate that isn't finite"
    :bad_vertex(line) => "line {line}: a vertex needs three finite numbers"
    :bad_face(line) => "line {line}: a face has the wrong number of vertices, or an unknown one"
    :curved_surface(line) => "line {line}: a curved surface can't be read, so export it as a mesh"
    :calls_file(line) =>
      "line {line}: a call of another file can't be read, so name that file on the command line"
    :mixed_formats(line) =>
      "line {line}: the file mixes OBJ and STL, so give each part its own file"
    :run_together(line) =>
      "line {line}: a facet is run together, so give each of its statements its own line"
    :cut_short => "it ends too soon"
    :no_triangles => "it has no triangles in STL or OBJ format"
  }
}
