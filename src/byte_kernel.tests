import math { pi }
import random
import ./geometry { Point, Triangle }
import ./plain
import ./scenes { brick_at_origin, bundled, origin, space }
import ./shapes { point, scatter }

// How far points spread along each axis. It's often flat or straight, as the parts of a base are.
fn any_shape(edit rng: random.Rng, size: F64) -> Point {
  point(F64(rng.below(3)), F64(rng.below(3)), F64(rng.below(3))) * size
}

// Random errors mostly cancel in a sum, so this looks at each triangle's own bytes too.
test "each triangle's bytes, and their sum, are as close as the limits assume" (seed: u64) {
  var rng = random.new(seed), triangles = List<Triangle>()
  center = scatter(edit rng) * F64(3).powi(rng.between(2, 7))
  spread = any_shape(edit rng, F64(3).powi(rng.between(-3, 1)))
  size = point(1.0, 1.0, F64(rng.below(2))) * F64(3).powi(rng.between(-4, 0))
  for _ in 0..if rng.chance(0.7) { 64 } else { rng.between(1, 64) } {
    middle = center + scatter(edit rng).times(spread)
    (a, b) = (scatter(edit rng).times(size), scatter(edit rng).times(size))
    triangles.push(Triangle { a: middle + a, b: middle + b, c: middle - a - b })
  }

  side = 4 << rng.below(3)
  points = brick_at_origin([rng.between(1, side), rng.between(1, side), rng.between(1, side)], side)
  bundle = bundled(triangles)[0]
  from = Viewpoints(points)
  seen = from.view(bundle) else return
  var batch = blank_batch(), sums = [[F32(0); 16]; 4096]
  lay(edit batch, 0, bundle, seen, points, from)
  add(edit sums, points, batch, 1, view.unit_size(seen.unit_rank))

  for number in 0..8 {
    part = points.eighth(number) else continue
    var cell = copy part.low
    for axis in 0..3 { cell[axis] += rng.below(2) * (part.sizes[axis] - 1) }
    sample = space.sample(cell)
    var total = 0.0
    for lane in sums[brick.slot(cell)] { total += F64(lane) }
    expect total.is_near(
      plain.winding_number(triangles, sample),
      F64(from.errors(bundle, seen)[number]),
    )

    (x, y, z) =
      (batch[0][cell[0] - origin][0], batch[1][cell[1] - origin][0], batch[2][cell[2] - origin][0])
    (places, level_rises) = (mean(x.distances, y.distances), mean(x.rises, y.rises))
    off = F64(
      view.steps_off * step_size(seen.step_rank)
        + 2.0 * from.half.z * bundle.spread.z / seen.nearest
    )
    for lane, triangle in triangles {
      way = triangle.middle() - sample
      rise = triangle.normal().dot(way) / (8.0 * pi * F64(seen.rise_unit))
      expect F64(i8.wrap(level_rises[lane] +% z.rises[lane])).is_near(rise, view.rise_units_off)

      (strength, square) =
        (F64(z.distances[places[lane]]), way.length_squared() / F64(seen.nearest))
      expect strength + 0.51 >= strongest * (square + off).pow(-1.5)
      expect square <= off or strength - 0.51 <= strongest * (square - off).pow(-1.5)
    }
  }
}
