import ./shapes { cube, mesh_of, point, sphere }

test "each face comes exactly once, even among copies and giants" {
  triangles = sphere(point(0.0, 0.0, 0.0), 1.0, each(1, 5, 33))
    + cube(-9.0, 9.0)
    + List.filled(each(0, 300), cube(0.0, 1.0)[0])
  order = of(mesh_of(triangles), Bounds.around(triangles))
  expect order.sorted() == List.filled_by(triangles.size, face => u32(face))
}

test "the lowest entries are selected" (places: List<u16>, wanted: u8) {
  var entries = List.filled_by(places.size, n => Entry { place: [places[n]; 4], face: u32(n) })
  cut = min(Int(wanted), places.size)
  select(edit entries, cut, 1)
  expect entries[..cut].map(entry => entry.place[1]).sorted() == places.sorted()[..cut]
}
