import random
import ./geometry { Triangle }
import ./plain
import ./scenes { any_brick, any_triangle, any_way, brick_at_origin, bundled, corners_of, space }
import ./shapes { point }

test "the falloff is within its limit" {
  for step in 0..3000 {
    square = F32(1.0 + F64(step) / 1000.0).ldexp(step % 33 * 2 - 14)
    expect (F64(falloff(square)) * F64(square).pow(1.5)).is_near(1.0, 0.85 * relative_error)
  }
}

fn expect_within_limit(triangles: [Triangle], points: Brick, allowed: F32) {
  var sums = [[F32(0); 16]; 4096], taken = List<Triangle>()
  (limit, left_out) = add(edit sums, points, bundled(triangles)[0], allowed)
  for lane, triangle in triangles {
    if (left_out >> lane) & 1 == 0 { taken.push(triangle) }
  }

  for cell in corners_of(points) {
    expected = plain.winding_number(taken, space.sample(cell))

    // The plain version rounds too.
    expect F64(brick.total(sums[brick.slot(cell)])).is_near(expected, F64(limit) + 1e-15)
  }
}

// A second triangle that's far larger, or far away, leaves the first few bits for its area or
// place.
fn expect_pair_within_limit(edit rng: random.Rng) {
  near = any_triangle(edit rng, any_way(edit rng, 6.0), F64(3).powi(rng.between(-5, 1)))
  away = any_way(edit rng, F64(8).powi(rng.between(1, 4)))
  other = any_triangle(edit rng, away, F64(8).powi(rng.between(-3, 1)))
  points = any_brick(edit rng, smallest_side)
  expect_within_limit([near, other], points, F32(10).powi(rng.between(-6, 0)))
}

test "the limit holds for two triangles of any sizes, whose errors can hardly cancel" (seed: u64) {
  var rng = random.new(seed)
  expect_pair_within_limit(edit rng)
}

test "so it does for many fixed pairs" {
  var rng = random.new(1)
  for _ in 0..400 { expect_pair_within_limit(edit rng) }
}

const one_point = brick_at_origin([1; 3], smallest_side)

// An equilateral triangle that faces the point from straight above.
fn overhead(height: F64, radius: F64) -> Triangle {
  middle = space.sample(one_point.low) + point(0.0, 0.0, height)
  (a, b) = (point(1.0, 0.0, 0.0) * radius, point(-0.5, 0.866, 0.0) * radius)
  Triangle { a: middle + a, b: middle + b, c: middle - a - b }
}

test "the limit holds where a triangle's width matters most" {
  expect_within_limit([overhead(10.0, each(1.0, 3.0, 6.0))], one_point, 1.0)
}

test "the limit holds where the rounding of a triangle's place matters most" {
  near = overhead(1.0 + F64(each(0..5)) / 100.0, 0.01)
  expect_within_limit([near, overhead(-1000.0, 0.01), overhead(1000.0, 0.01)], one_point, 1.0)
}
