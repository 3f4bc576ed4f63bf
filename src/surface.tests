import ./geometry { Point }
import ./plain
import ./solids { marked, speckled }

const space = Grid { lattice: Lattice { sides: [5, 6, 5] }, cell_size: 0.3, start: [-2, 0, 7] }

fn mesh_of(is_solid: [Bool]) -> List<Triangle> {
  var triangles = List<Triangle>()
  for face in faces(is_solid, space.lattice) { triangles.extend(face.triangles(space)) }
  triangles
}

fn exactly(point: Point) -> [u64; 3] { [point.x.bits(), point.y.bits(), point.z.bits()] }

test "there are no faces between solid cells" {
  expect faces(marked(space.lattice, _ => true), space.lattice).size == 2 * (12 + 12 + 9)
}

test "the mesh is closed: each edge is met by one that runs the other way" (seed: u64) {
  var edges = Map<([u64; 3], [u64; 3]), Int>()
  for triangle in mesh_of(speckled(space.lattice, seed)) {
    corners = triangle.corners().map(exactly)
    for i in 0..3 { edges.increment((corners[i], corners[(i + 1) % 3])) }
  }

  for (from, to), count in edges { expect edges.get((to, from)) == count }
}

test "the mesh winds once around each solid cell, and around no other" (seed: u64) {
  is_solid = speckled(space.lattice, seed)
  mesh = mesh_of(is_solid)
  for index in 0..is_solid.size {
    number = plain.winding_number(mesh, space.sample(space.lattice.cell(index)))
    expect number.is_near(if is_solid[index] { 1.0 } else { 0.0 }, 1e-9)
  }
}
