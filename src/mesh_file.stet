// Reads the triangles of a mesh file, in whichever format its contents show it to be.
import ./damage { Damage }
import ./formats { Format }
import ./mesh { Mesh }
import ./obj
import ./stl

fn add_text(edit mesh: Mesh, text: [u8]) {
  formats.refuse_buried_facets(text)
  match Format.of(text) {
    :obj => obj.add_to(edit mesh, text)
    :text_stl => stl.add_text(edit mesh, text)
  }
}

// Adds the file's triangles to the mesh.
pub fn add_to(edit mesh: Mesh, contents: [u8]) {
  claim if succeeds { mesh.faces.size > old mesh.faces.size }

  earlier = mesh.faces.size

  // A binary file's header may begin with "solid" too, so its size is asked first.
  if stl.has_binary_size(contents) or contents.has(0) {
    stl.add_binary(edit mesh, contents)
  } else {
    add_text(edit mesh, contents)
  }

  if mesh.faces.size <= earlier { fail Damage.no_triangles }
}
