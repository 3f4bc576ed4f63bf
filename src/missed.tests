import ./field
import ./geometry { Bounds }
import ./shapes { box, cube, mesh_of, point, sphere }

fn missed_in(triangles: [Triangle]) -> List<Extent> {
  space = Grid.around(Bounds.around(triangles), 1.0)
  mesh = mesh_of(triangles)
  find(mesh, field.sample(mesh, space).is_solid, space)
}

test "nothing is missed of thick parts" {
  expect missed_in(cube(0.0, 3.0) + sphere(point(4.0, 1.0, 1.0), 2.2, 4)).is_empty()
}

test "a blade between two layers of samples is missed, from where it leaves the body" {
  blade = box(point(1.0, 0.2, 0.6), point(7.5, 1.8, 0.9))
  expect missed_in(cube(0.0, 2.0) + blade)
    == [Extent { cells: 10, low: [4, 1, 1], high: [8, 2, 1] }]
}

test "a speck that holds no sample is missed" {
  expect missed_in(cube(0.0, 2.0) + cube(4.1, 4.2))
    == [Extent { cells: 1, low: [5, 5, 5], high: [5, 5, 5] }]
}

test "all of a flat sheet is missed, whichever corner comes first" {
  corners = [point(0.1, 0.1, 0.2), point(5.8, 0.1, 0.2), point(0.1, 5.8, 0.2)]
  first = each(0..3)
  sheet = Triangle { a: corners[first], b: corners[(first + 1) % 3], c: corners[(first + 2) % 3] }
  expect missed_in([sheet]) == [Extent { cells: 21, low: [1, 1, 1], high: [6, 6, 1] }]
}

test "a triangle with no area isn't surface" {
  spot = point(5.0, 5.0, 5.0)
  expect missed_in(cube(0.0, 2.0) + [Triangle { a: spot, b: spot, c: spot }]).is_empty()
}

test "every one of many specks is missed, whichever core gets it" {
  specks = List.filled_by(2 * faces_for_a_core + 1, n => {
    a = point(F64(n % 8), F64(n / 8 % 8), F64(n / 64)) * 2.0 + point(0.1, 0.1, 0.1)
    Triangle { a, b: a + point(0.1, 0.0, 0.0), c: a + point(0.0, 0.1, 0.0) }
  })

  space = Grid.around(Bounds.around(specks), 1.0)
  expect find(mesh_of(specks), Marks(space.lattice.count()), space).size == specks.size
}
