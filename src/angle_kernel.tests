import random
import ./geometry { Point }
import ./plain
import ./shapes { point, scatter }

test "the angle matches atan2 all the way around" {
  for step in -999..=999 {
    turn = pi * F64(step) / 1000.0
    (found, limit) = angle(F32(3.0 * turn.sin()), F32(3.0 * turn.cos()), 0.0)
    expect F64(found).is_near(turn, 0.85 * F64(limit))
  }
}

// With whole numbers, or nearly, the points are often on the triangle's face, edge or corner.
fn any_corner(edit rng: random.Rng, reach: Int, jitter: F64) -> Point {
  point(F64(rng.between(-reach, reach)), F64(rng.between(-reach, reach)), F64(rng.below(2)))
    + scatter(edit rng) * jitter
    + point(2.0, 2.0, 2.0)
}

test "each point is within its limit, or has none, even on the triangle" (seed: u64) {
  var rng = random.new(seed)
  (reach, jitter) = ([0, 2, 5, 3000][rng.below(4)], F64(10).powi(rng.between(-9, 1)))
  triangle = Triangle {
    a: any_corner(edit rng, reach, jitter),
    b: any_corner(edit rng, reach, jitter),
    c: any_corner(edit rng, reach, jitter),
  }

  found = sum([Facet(triangle)])
  for layer in 0..4 {
    for k, limit in found.error_limits[layer] {
      expected =
        2.0 * pi * plain.winding_number([triangle], point(F64(k % 4), F64(k / 4), F64(layer)))
      expect limit == F32.infinity()
        or F64(found.totals[layer][k]).is_near(expected, 0.85 * F64(limit))
    }
  }
}

test "a point a thousandth of a cell from a large face still has a small limit" {
  floor = Triangle {
    a: point(-90.0, -90.0, 0.999),
    b: point(90.0, -90.0, 0.999),
    c: point(0.0, 90.0, 0.999),
  }

  expect sum([Facet(floor)]).error_limits[1].all(limit => limit < 0.01)
}

test "there's no limit at a point that two corners are rounded onto" {
  needle = Triangle {
    a: point(2.0 + 1e-8, 2.0, 2.0 + 3e-8),
    b: point(2.0, 2.0 - 2e-8, 2.0 - 1e-8),
    c: point(5.0, 3.0, 3.0),
  }

  expect sum([Facet(needle)]).error_limits[2][2 * 4 + 2] == F32.infinity()
}
