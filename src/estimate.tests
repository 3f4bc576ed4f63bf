import random
import ./arrangement
import ./geometry { Point, Triangle }
import ./lattice { Lattice }
import ./plain
import ./shapes { mesh_of, point, sphere }

const space = Grid { lattice: Lattice { sides: [1000; 3] }, cell_size: 1.0, start: [-497; 3] }

// Its first cell is just above the origin.
fn brick_of(sizes: [Int; 3]) -> Brick { Brick { low: [497; 3], sizes, side: largest_side } }

// Compares the brick's corners and some other points, and returns the largest of their limits.
fn expect_within_limits(triangles: [Triangle], points: Brick, edit rng: random.Rng) -> F32 {
  mesh = mesh_of(triangles)
  order = arrangement.of(mesh, space.bounds())
  packed = bundles.pack(mesh, order, space)
  found = of(points, Model { mesh, order, bundles: packed, grid: space })
  var largest = F32(0)
  for n in 0..24 {
    var cell = points.low
    for axis, size in points.sizes {
      cell[axis] += if n < 8 { (n >> axis & 1) * (size - 1) } else { rng.below(size) }
    }

    (number, limit) = (found.numbers[brick.slot(cell)], found.error_limits[brick.slot(cell)])
    expected = plain.winding_number(triangles, space.sample(cell))
    expect F64(number).is_near(expected, F64(limit))
    largest = max(largest, limit)
  }

  largest
}

fn scatter(edit rng: random.Rng) -> Point { point(rng.normal(), rng.normal(), rng.normal()) }

test "a leaky sphere is estimated well enough to decide, from inside, across and outside it" {
  var rng = random.new(1)
  triangles = copy sphere(point(each(0.0, -20.0, 60.0, 300.0), 9.0, -4.0), 30.0, 12)[51..]
  expect expect_within_limits(triangles, brick_of([13, 6, 9]), edit rng) < 0.45
}

test "the limit holds for slivers, specks and giants, near and far" (seed: u64) {
  var rng = random.new(seed), triangles = List<Triangle>()
  center = scatter(edit rng) * F64(3).powi(rng.below(5))
  (spread, size) = (F64(4).powi(rng.between(-2, 2)), F64(4).powi(rng.between(-4, 2)))
  for _ in 0..rng.between(1, 80) {
    a = center + scatter(edit rng) * spread
    b = a + scatter(edit rng) * (size * F64(4).powi(rng.between(-2, 0)))
    triangles.push(Triangle {
      a,
      b,
      c: b + scatter(edit rng) * (size * F64(4).powi(rng.between(-3, 0))),
    })
  }

  sizes = [rng.between(1, 16), rng.between(1, 16), rng.between(1, 16)]
  _ = expect_within_limits(triangles, brick_of(sizes), edit rng)
}

// Their errors can't cancel, as those of different triangles mostly do.
test "the limit holds for copies of one triangle" (seed: u64) {
  var rng = random.new(seed)
  a = scatter(edit rng) * F64(3).powi(rng.below(5))
  size = F64(2).powi(rng.between(-4, 3))
  triangle = Triangle { a, b: a + scatter(edit rng) * size, c: a + scatter(edit rng) * size }
  sizes = [rng.between(1, 16), rng.between(1, 16), rng.between(1, 16)]
  _ = expect_within_limits(List.filled(64, triangle), brick_of(sizes), edit rng)
}
