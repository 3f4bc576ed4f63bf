import ./arrangement
import ./shapes { cube, mesh_of, point, sphere }

fn packed(triangles: [Triangle]) -> List<Tile> {
  space = Bounds.around(triangles)
  pack(arrangement.of(mesh_of(triangles), space).map(face => triangles[face]), space)
}

test "every triangle is in exactly one group" {
  triangles = copy sphere(point(0.0, 0.0, 0.0), 1.0, 10)[..each(1, 4, 5, 131, 400)]
  var grouped = List<Triangle>()
  for tile in packed(triangles) {
    for group in 0..tile.groups.size { grouped.extend(tile.triangles_of(group)) }
  }

  expect grouped.size == triangles.size
  expect triangles.all(triangle => grouped.has(triangle))
}

test "a smooth surface needs less than one distance for each triangle" {
  triangles = sphere(point(0.0, 0.0, 0.0), 1.0, 16)
  expect packed(triangles).sum(tile => tile.corners.size) < triangles.size
}

test "many copies of one triangle are still split into tiles" {
  tiles = packed(List.filled(1000, cube(0.0, 1.0)[0]))
  expect tiles.map(tile => tile.triangles.size) == [252, 248, 252, 248]
}
