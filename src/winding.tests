import random
import ./geometry { Point, Triangle }
import ./plain
import ./shapes { point, sphere }

fn spaced(first: F64, step: F64) -> [F64; side] {
  [first, first + step, first + 2.0 * step, first + 3.0 * step]
}

fn block_at(low: Point, step: F64) -> Block {
  Block { xs: spaced(low.x, step), ys: spaced(low.y, step), zs: spaced(low.z, step) }
}

fn pack_for(block: Block, triangles: [Triangle]) -> List<Tile> {
  tiles.pack(triangles, Bounds.around(triangles).union(block.bounds()))
}

fn expect_plain_numbers(block: Block, triangles: [Triangle], allowed: F64, tolerance: F64 = 0.01) {
  found = numbers(block, pack_for(block, triangles), tolerance)
  for layer in 0..side {
    for lane in 0..lanes {
      expect found[layer][lane].is_near(
        plain.winding_number(triangles, block.point(layer, lane)),
        allowed,
      )
    }
  }
}

fn error_limit(block: Block, triangles: [Triangle]) -> F64 {
  var totals = [[0.0; lanes]; side]
  add_quickly(edit totals, block, pack_for(block, triangles))
}

// The limit is meant to be generous, so this allows only a quarter of it, and double precision's
// own error.
fn expect_within_limit(block: Block, triangles: [Triangle]) {
  expect_plain_numbers(block, triangles, error_limit(block, triangles) / 4.0 + 1e-10)
}

fn scatter(edit rng: random.Rng) -> Point { point(rng.normal(), rng.normal(), rng.normal()) }

test "it matches the plain version inside, across and outside a leaky sphere" {
  triangles = copy sphere(point(0.0, 0.0, 0.0), 10.0, 12)[51..]
  block = block_at(point(each(0.0, 6.0, 9.7, 14.0, 500.0), 0.0, 0.0), 0.2)
  expect 0.0 < error_limit(block, triangles) < 0.001
  expect_within_limit(block, triangles)
}

test "it matches for slivers and specks of any scale, far from the origin" (seed: u64) {
  var rng = random.new(seed)
  scale = F64(10).powi(rng.between(-20, 20))
  origin = scatter(edit rng) * (scale * F64(10).powi(rng.below(6)))
  var triangles = List<Triangle>()
  for _ in 0..1 + rng.below(14) {
    a = origin + scatter(edit rng) * (scale * F64(4).powi(rng.between(-3, 2)))
    b = a + scatter(edit rng) * (scale * F64(4).powi(rng.between(-6, 0)))
    c = b + scatter(edit rng) * (scale * F64(4).powi(rng.between(-9, 0)))
    triangles.push(Triangle { a, b, c })
  }

  low = origin + scatter(edit rng) * (scale * F64(3).powi(rng.between(-1, 3)))
  expect_within_limit(block_at(low, scale * F64(4).powi(rng.between(-6, 0))), triangles)
}

test "it matches at the very edge of a group's reach" (seed: u64) {
  var rng = random.new(seed)
  corners = List.filled_by(3, _ => point(rng.float(), rng.float(), 0.0))
  triangles =
    List.filled(1 + rng.below(4), Triangle { a: corners[0], b: corners[1], c: corners[2] })
  reach = pack_for(block_at(point(0.0, 0.0, 0.0), 1.0), triangles)[0].patch.reach
  block = block_at(point(0.1, 0.1, reach * 1.000_001), 0.25)
  expect error_limit(block, triangles) > 0.0
  expect_within_limit(block, triangles)
}

test "a block whose error might be too large is done again in double precision" {
  triangles = sphere(point(0.0, 0.0, 0.0), 10.0, 12)
  block = block_at(point(1.0, 2.0, 3.0), 0.2)
  expect error_limit(block, triangles) > 1e-10
  expect_plain_numbers(block, triangles, 1e-10, tolerance: 1e-10)
}
