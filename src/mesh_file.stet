// Reads the triangles of a mesh file, in whichever format its contents show it to be.
import ./lines { Lines }
import ./mesh { Mesh }
import ./obj
import ./stl

pub type Damage =
  | wrong_size
  | bad_triangle(number: Int)
  | bad_vertex(line: Int)
  | bad_face(line: Int)
  | curved_surface(line: Int)
  | calls_file(line: Int)
  | mixed_formats(line: Int)
  | run_together(line: Int)
  | cut_short
  | no_triangles

pub fn Damage.message(self) -> Text {
  match self {
    :wrong_size => "it isn't text, and its size is wrong for a binary STL file"
    :bad_triangle(number) => "triangle {number} has a coordinate that isn't finite"
    :bad_vertex(line) => "line {line}: a vertex needs three finite numbers"
    :bad_face(line) => "line {line}: a face has the wrong number of vertices, or an unknown one"
    :curved_surface(line) => "line {line}: a curved surface can't be read, so export it as a mesh"
    :calls_file(line) =>
      "line {line}: a call of another file can't be read, so name that file on the command line"
    :mixed_formats(line) =>
      "line {line}: the file mixes OBJ and STL, so give each part its own file"
    :run_together(line) =>
      "line {line}: a facet is run together, so give each of its statements its own line"
    :cut_short => "it ends too soon"
    :no_triangles => "it has no triangles in STL or OBJ format"
  }
}

fn begins_as_text_stl(text: [u8]) -> Bool {
  for line in Lines(text) {
    if line.words().first() is some(word) { return word.equals_no_case_ascii("solid") }
  }

  false
}

fn add_text(edit mesh: Mesh, text: [u8]) {
  // Both readers go by a line's first word, so either could pass over such a facet.
  for index, line in Lines(text) {
    if stl.buries_facet(line) { fail Damage.run_together(index + 1) }
  }

  if begins_as_text_stl(text) { stl.add_text(edit mesh, text) } else { obj.add_to(edit mesh, text) }
}

// Adds the file's triangles to the mesh.
pub fn add_to(edit mesh: Mesh, contents: [u8]) {
  claim if succeeds { mesh.faces.size > old mesh.faces.size }

  earlier = mesh.faces.size

  // A binary file's header may begin with "solid" too, so its size is asked first.
  if stl.has_binary_size(contents) or contents.has(0) {
    stl.add_binary(edit mesh, contents)
  } else {
    add_text(edit mesh, contents)
  }

  if mesh.faces.size <= earlier { fail Damage.no_triangles }
}
