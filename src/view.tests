import math { pi }
import random
import ./geometry { Point, Triangle }
import ./plain
import ./scenes { any_brick, any_triangle, any_way, bundled, corners_of, space }

// How far a triangle's term could be from the plain version's, if each of its bytes were as far off
// as byte_kernel.tests allows.
fn worst_error(triangle: Triangle, sample: Point, seen: View, square_off: F64) -> F64 {
  way = triangle.middle() - sample
  (rise, rise_off) = (triangle.normal().dot(way) / (8.0 * pi), rise_units_off * F64(seen.rise_unit))
  table_off = 0.51 / (strongest * F64(seen.nearest).pow(1.5))
  falloffs = [
    (way.length_squared() - square_off).pow(-1.5) + table_off,
    (way.length_squared() + square_off).pow(-1.5) - table_off,
  ]
  expected = plain.winding_number([triangle], sample)
  var worst = 0.0
  for falloff in falloffs {
    for rounded in [rise - rise_off, rise + rise_off] {
      worst = max(worst, (falloff * rounded - expected).abs())
    }
  }

  worst
}

// Real roundings mostly cancel, so a limit that's too low by half would pass a test of the sums.
fn expect_worst_case_covered(edit rng: random.Rng) {
  distance = F64(2).powi(rng.between(2, 9))
  (center, size) = (any_way(edit rng, distance), distance * F64(2).powi(rng.between(-9, -1)))
  spread = distance * F64(2).powi(rng.between(-9, -2))
  kinds = List.filled_by(
    1 << rng.below(3),
    _ => any_triangle(edit rng, center + any_way(edit rng, spread), size),
  )
  bundle = bundled(List.filled_by(bundle_size, lane => kinds[lane % kinds.size]))[0]
  points = any_brick(edit rng, 4 << rng.below(3))
  from = Viewpoints(points)
  seen = from.view(bundle) else return
  square_off =
    F64(steps_off * step_size(seen.step_rank) * seen.nearest + 2.0 * from.half.z * bundle.spread.z)
  for number, limit in from.errors(bundle, seen) {
    part = points.eighth(number) else continue
    if limit == F32.infinity() { continue }
    for cell in corners_of(part) {
      var worst = 0.0
      for triangle in kinds {
        worst += worst_error(triangle, space.sample(cell), seen, square_off)
      }

      // The limit is itself rounded to single precision.
      expect worst * F64(bundle_size / kinds.size) <= 1.000_1 * F64(limit)
    }
  }
}

test "the limit covers every rounding going the worst way at once" (seed: u64) {
  var rng = random.new(seed)
  expect_worst_case_covered(edit rng)
}

test "so it does in enough fixed cases that each of its terms is needed" {
  var rng = random.new(1)
  for _ in 0..400 { expect_worst_case_covered(edit rng) }
}
