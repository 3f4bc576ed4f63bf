import ./shapes { cube, mesh_of, point, sphere }

test "a mesh gives back its triangles, and stores most shared corners once" {
  triangles = sphere(point(1.0, 2.0, 3.0), 1.0, 20)
  expect mesh_of(triangles).triangles() == triangles
  expect mesh_of(triangles).corners.size < triangles.size * 3 / 5
}

test "the bounds leave out a corner that no face uses" {
  var mesh = mesh_of(cube(-1.0, 2.0))
  mesh.corners.push(point(9.0, 9.0, -9.0))
  expect mesh.bounds() == Bounds.around(cube(-1.0, 2.0))
}
