import ./shapes { cube, inside_out, point, sphere }

fn winds(triangles: [Triangle], around: Point, times: F64) -> Bool {
  winding_number(triangles, around).is_near(times, 1e-12)
}

test "a closed surface winds once around its inside, and not around its outside" {
  for surface in [cube(-1.0, 1.0), sphere(point(0.0, 0.0, 0.0), 1.0, 6)] {
    expect winds(surface, point(0.1, 0.2, -0.7), 1.0)
    expect winds(surface, point(0.1, 0.2, -1.1), 0.0)
  }
}

test "overlapping pieces add up" {
  expect winds(cube(0.0, 2.0) + cube(1.0, 3.0), point(1.5, 1.5, 1.5), 2.0)
}

test "a missing face takes away its share of the view" {
  leaky = copy cube(-1.0, 1.0)[2..]
  expect winds(leaky, point(0.0, 0.0, 0.0), 5.0 / 6.0)
  expect is_inside(leaky, point(0.0, 0.0, -0.99))
  expect not is_inside(leaky, point(0.0, 0.0, -1.01))
}

test "a piece that's inside out is still solid" {
  mirrored = inside_out(cube(-1.0, 1.0))
  expect winds(mirrored, point(0.0, 0.0, 0.0), -1.0)
  expect is_inside(mirrored, point(0.0, 0.0, 0.0))
}

test "a point on a face is half inside" { expect winds(cube(-1.0, 1.0), point(0.3, 0.1, 1.0), 0.5) }
