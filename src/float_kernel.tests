import random
import ./geometry { Triangle }
import ./plain
import ./scenes { any_brick, any_triangle, any_way, bundled, corners_of, space }

test "the falloff is within its limit" {
  for step in 0..3000 {
    square = F32(1.0 + F64(step) / 1000.0).ldexp(step % 33 * 2 - 14)
    expect (F64(falloff(square)) * F64(square).pow(1.5)).is_near(1.0, 0.85 * relative_error)
  }
}

// A second triangle that's far larger, or far away, leaves the first few bits for its area or
// place.
fn expect_pair_within_limit(edit rng: random.Rng) {
  triangles = [
    any_triangle(edit rng, any_way(edit rng, 6.0), F64(3).powi(rng.between(-5, 1))),
    any_triangle(
      edit rng,
      any_way(edit rng, F64(8).powi(rng.between(1, 4))),
      F64(8).powi(rng.between(-3, 1)),
    ),
  ]
  points = any_brick(edit rng, smallest_side)
  var sums = [[F32(0); 16]; 4096], taken = List<Triangle>()
  (limit, left_out) =
    add(edit sums, points, bundled(triangles)[0], F32(10).powi(rng.between(-6, 0)))
  for lane, triangle in triangles {
    if (left_out >> lane) & 1 == 0 { taken.push(triangle) }
  }

  for cell in corners_of(points) {
    expected = plain.winding_number(taken, space.sample(cell))

    // The plain version rounds too.
    expect F64(brick.total(sums[brick.slot(cell)])).is_near(expected, F64(limit) + 1e-15)
  }
}

test "the limit holds for two triangles of any sizes, whose errors can hardly cancel" (seed: u64) {
  var rng = random.new(seed)
  expect_pair_within_limit(edit rng)
}

test "so it does in enough fixed cases that each of its terms is needed" {
  var rng = random.new(1)
  for _ in 0..400 { expect_pair_within_limit(edit rng) }
}
