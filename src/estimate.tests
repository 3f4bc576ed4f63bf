import random
import ./arrangement
import ./geometry { Point, Triangle }
import ./plain
import ./scenes {
  any_triangle, any_way, brick_at_origin, bundled, corners_of, in_order, origin, space,
}
import ./shapes { mesh_of, point, scatter, sphere }

fn brick_of(sizes: [Int; 3]) -> Brick { brick_at_origin(sizes, largest_side) }

// Compares the brick's corners and some other points, and returns the largest of their limits.
fn expect_within_limits(triangles: [Triangle], points: Brick, edit rng: random.Rng) -> F32 {
  mesh = mesh_of(triangles)
  order = arrangement.of(mesh, space.bounds())
  packed = bundles.pack(mesh, order, space)
  found = of(points, Model { mesh, order, bundles: packed, grid: space })
  var largest = F32(0)
  for n in 0..24 {
    var cell = points.low
    for axis, size in points.sizes {
      cell[axis] += if n < 8 { (n >> axis & 1) * (size - 1) } else { rng.below(size) }
    }

    (number, limit) = (found.numbers[brick.slot(cell)], found.error_limits[brick.slot(cell)])
    expected = plain.winding_number(triangles, space.sample(cell))
    expect F64(number).is_near(expected, F64(limit))
    largest = max(largest, limit)
  }

  largest
}

test "a leaky sphere is estimated well enough to decide, from inside, across and outside it" {
  var rng = random.new(1)
  triangles = copy sphere(point(each(0.0, -20.0, 60.0, 300.0), 9.0, -4.0), 30.0, 12)[51..]
  expect expect_within_limits(triangles, brick_of([13, 6, 9]), edit rng) < 0.45
}

test "the limit holds for slivers, specks and giants, near and far" (seed: u64) {
  var rng = random.new(seed), triangles = List<Triangle>()
  center = scatter(edit rng) * F64(3).powi(rng.below(5))
  (spread, size) = (F64(4).powi(rng.between(-2, 2)), F64(4).powi(rng.between(-4, 2)))
  for _ in 0..rng.between(1, 80) {
    a = center + scatter(edit rng) * spread
    b = a + scatter(edit rng) * (size * F64(4).powi(rng.between(-2, 0)))
    triangles.push(Triangle {
      a,
      b,
      c: b + scatter(edit rng) * (size * F64(4).powi(rng.between(-3, 0))),
    })
  }

  sizes = [rng.between(1, 16), rng.between(1, 16), rng.between(1, 16)]
  _ = expect_within_limits(triangles, brick_of(sizes), edit rng)
}

// Their errors can't cancel, as those of different triangles mostly do.
test "the limit holds for copies of one triangle" (seed: u64) {
  var rng = random.new(seed)
  a = scatter(edit rng) * F64(3).powi(rng.below(5))
  size = F64(2).powi(rng.between(-4, 3))
  triangle = Triangle { a, b: a + scatter(edit rng) * size, c: a + scatter(edit rng) * size }
  sizes = [rng.between(1, 16), rng.between(1, 16), rng.between(1, 16)]
  _ = expect_within_limits(List.filled(64, triangle), brick_of(sizes), edit rng)
}

const distant = List.filled(2 * bundle_size, Triangle {
  a: point(70.0, 50.0, 60.0),
  b: point(71.0, 50.0, 60.0),
  c: point(70.0, 51.0, 60.0),
})

test "a point's limit has all that was spent before, and all of the byte kernel's" {
  (mesh, order, packed) = (mesh_of(distant), in_order(distant), bundled(distant))
  side = each(4, 8, 16)
  points = brick_at_origin([side; 3], side)
  var sums = [[F32(0); 16]; slots], limits = [F32(0); slots], batch = byte_kernel.blank_batch()
  var added: ProofOnly<Ledger> = proof_only(Ledger {})
  model = Model { mesh, order, bundles: packed, grid: space }
  add(edit sums, edit limits, edit batch, points, model, [0, 1], 1e-4, edit added)

  from = Viewpoints(points)
  errors = from.errors(packed[0], from.view(packed[0]) else panic("it's far enough for bytes"))
  for number, cell in corners_of(points) {
    expect limits[brick.slot(cell)] >= 1e-4 + 2.0 * errors[number]
  }
}

test "it has all of the float kernel's too" {
  (mesh, order, packed) = (mesh_of(distant), in_order(distant), bundled(distant))
  points = brick_at_origin([4; 3], 4)
  var sums = [[F32(0); 16]; slots], limits = [F32(0); slots]
  var added: ProofOnly<Ledger> = proof_only(Ledger {})
  model = Model { mesh, order, bundles: packed, grid: space }
  add_nearby(edit sums, edit limits, points, model, [0, 1], 1e-6, edit added)

  (error, left_out) = float_kernel.add(edit sums, points, packed[0], 1.0)
  expect error > 1e-7 and left_out == 0
  for cell in corners_of(points) { expect limits[brick.slot(cell)] >= 1e-6 + error + error }
}

test "the limit holds for more near triangles than the angle kernel takes at once" {
  var rng = random.new(1)
  roof = Triangle { a: point(-9.0, -9.0, 3.0), b: point(9.0, -9.0, 3.0), c: point(0.0, 9.0, 3.0) }
  copies = List.filled(angle_kernel.most_facets + 100, roof)
  expect expect_within_limits(copies, brick_of([2, 1, 2]), edit rng) < 0.5
}

// This is just what field.stet's proof supposes of an estimate.
test "every point is within its limit, whatever the cells' size and however far from the origin" (
  seed: u64,
) {
  var rng = random.new(seed), grid = Grid { ..space, cell_size: F64(7).powi(rng.between(-9, 9)) }
  for edit start in grid.start { start = rng.between(-1, 1) << rng.below(22) }
  var sizes = [rng.between(1, 16), rng.between(1, 9), rng.between(1, 5)]
  rng.shuffle(edit sizes)
  triangles = List.filled_by(rng.between(1, 3), _ => {
    middle =
      grid.sample([origin + 2; 3]) + any_way(edit rng, grid.cell_size * F64(3).powi(rng.below(5)))
    any_triangle(edit rng, middle, grid.cell_size * F64(3).powi(rng.between(-2, 3)))
  })

  (mesh, order) = (mesh_of(triangles), in_order(triangles))
  packed = bundles.pack(mesh, order, grid)
  found = of(brick_of(sizes), Model { mesh, order, bundles: packed, grid })
  for n in 0..sizes[0] * sizes[1] * sizes[2] {
    (x, y, z) = (n % sizes[0], n / sizes[0] % sizes[1], n / sizes[0] / sizes[1])
    (number, limit) =
      (found.numbers[brick.slot_step(x, y, z)], found.error_limits[brick.slot_step(x, y, z)])
    expected = plain.winding_number(triangles, grid.sample([origin + x, origin + y, origin + z]))
    expect limit == F32.infinity() or F64(number).is_near(expected, F64(limit))
  }
}
