import ./geometry { Point, Triangle }
import ./mesh { Mesh }
import ./plain
import ./plain_surface
import ./solids { marked, speckled }

const space = Grid { lattice: Lattice { sides: [5, 6, 5] }, cell_size: 0.3, start: [-2, 0, 7] }

fn file_of(is_solid: [Bool], grid: Grid) -> List<u8> {
  var bytes = List<u8>()
  count = u32(triangle_count(Marks.of(is_solid), grid.lattice))
  _ = write(Marks.of(is_solid), grid, count, piece => bytes.extend(piece))
  bytes
}

fn mesh_of(is_solid: [Bool]) -> List<Triangle> {
  var saved = Mesh {}
  stl.add_binary(edit saved, file_of(is_solid, space))
  saved.triangles()
}

fn exactly(point: Point) -> [u64; 3] { [point.x.bits(), point.y.bits(), point.z.bits()] }

test "there are no faces between solid cells" {
  expect triangle_count(Marks.of(marked(space.lattice, _ => true)), space.lattice)
    == 4 * (12 + 12 + 9)
}

test "the mesh is closed: each edge is met by one that runs the other way" (seed: u64) {
  var edges = Map<([u64; 3], [u64; 3]), Int>()
  for triangle in mesh_of(speckled(space.lattice, seed)) {
    corners = triangle.corners().map(exactly)
    for i in 0..3 { edges.increment((corners[i], corners[(i + 1) % 3])) }
  }

  for (from, to), count in edges { expect edges.get((to, from)) == count }
}

test "the mesh winds once around each solid cell, and around no other" (seed: u64) {
  is_solid = speckled(space.lattice, seed)
  mesh = mesh_of(is_solid)
  for index in 0..is_solid.size {
    number = plain.winding_number(mesh, space.sample(space.lattice.cell(index)))
    expect number.is_near(if is_solid[index] { 1.0 } else { 0.0 }, 1e-9)
  }
}

fn expect_plain_file(is_solid: [Bool], grid: Grid) {
  faces = plain_surface.faces(is_solid, grid.lattice)
  var expected = stl.header(u32(2 * faces.size))
  for face in faces {
    for triangle in face.triangles(grid) {
      for point in [triangle.normal().normalize_or_zero(), triangle.a, triangle.b, triangle.c] {
        for axis in 0..3 { expected.put_le32(F32(point.component(axis)).bits()) }
      }

      expected.put_le16(0)
    }
  }

  expect file_of(is_solid, grid) == expected
}

test "the file is the plain version's, with unit normals" (seed: u64) {
  expect_plain_file(speckled(space.lattice, seed), space)
}

test "so is one that's written in several pieces" {
  grid = Grid { ..space, lattice: Lattice { sides: [70, 6, 6] } }
  expect_plain_file(marked(grid.lattice, cell => cell.sum() % 2 == 0), grid)
}
