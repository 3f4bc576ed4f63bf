import random
import ./arrangement
import ./geometry { Triangle }
import ./plain
import ./shapes { mesh_of, point, scatter, sphere }

fn block_at(low: Point, step: F64) -> List<Point> {
  List.filled_by(64, n => low + point(F64(n % 4), F64(n / 4 % 4), F64(n / 16)) * step)
}

fn space_for(block: [Point], triangles: [Triangle]) -> Bounds {
  var space = Bounds.around(triangles)
  for place in block { space = space.union(Bounds.at(place)) }
  space
}

fn pack_for(block: [Point], triangles: [Triangle]) -> List<Tile> {
  tiles.pack(triangles, space_for(block, triangles))
}

fn expect_plain_numbers(
  block: [Point],
  triangles: [Triangle],
  allowed: F64,
  tolerance: F64 = 0.01,
) {
  (mesh, space) = (mesh_of(triangles), space_for(block, triangles))
  found = numbers(block, mesh, arrangement.of(mesh, space), space, tolerance)
  expect found.size == block.size
  for n, place in block {
    expect found[n].is_near(plain.winding_number(triangles, place), allowed)
  }
}

fn error_limit(block: [Point], triangles: [Triangle]) -> F64 {
  (mesh, space) = (mesh_of(triangles), space_for(block, triangles))
  tally_blocks(block, mesh, arrangement.of(mesh, space), space)[0].error_limit()
}

// The limit is meant to be generous, so this allows only a quarter of it, and double precision's
// own error.
fn expect_within_limit(block: [Point], triangles: [Triangle]) {
  expect_plain_numbers(block, triangles, error_limit(block, triangles) / 4.0 + 1e-10)
}

test "it matches the plain version inside, across and outside a leaky sphere" {
  triangles = copy sphere(point(0.0, 0.0, 0.0), 10.0, 12)[51..]
  block = block_at(point(each(0.0, 6.0, 9.7, 14.0, 500.0), 0.0, 0.0), 0.2)
  expect 0.0 < error_limit(block, triangles) < 0.001
  expect_within_limit(block, triangles)
}

test "it matches for slivers and specks of any scale, far from the origin" (seed: u64) {
  var rng = random.new(seed)
  scale = F64(10).powi(rng.between(-20, 20))
  origin = scatter(edit rng) * (scale * F64(10).powi(rng.below(6)))
  var triangles = List<Triangle>()
  for _ in 0..1 + rng.below(14) {
    a = origin + scatter(edit rng) * (scale * F64(4).powi(rng.between(-3, 2)))
    b = a + scatter(edit rng) * (scale * F64(4).powi(rng.between(-6, 0)))
    c = b + scatter(edit rng) * (scale * F64(4).powi(rng.between(-9, 0)))
    triangles.push(Triangle { a, b, c })
  }

  low = origin + scatter(edit rng) * (scale * F64(3).powi(rng.between(-1, 3)))
  expect_within_limit(block_at(low, scale * F64(4).powi(rng.between(-6, 0))), triangles)
}

test "it matches at the very edge of a group's reach" (seed: u64) {
  var rng = random.new(seed)
  corners = List.filled_by(3, _ => point(rng.float(), rng.float(), 0.0))
  triangles =
    List.filled(1 + rng.below(4), Triangle { a: corners[0], b: corners[1], c: corners[2] })
  reach = pack_for(block_at(point(0.0, 0.0, 0.0), 1.0), triangles)[0].patch.reach
  block = block_at(point(0.1, 0.1, reach * 1.000_001), 0.25)
  expect error_limit(block, triangles) > 0.0
  expect_within_limit(block, triangles)
}

test "a block whose error might be too large is done again in double precision" {
  triangles = sphere(point(0.0, 0.0, 0.0), 10.0, 12)
  block = block_at(point(1.0, 2.0, 3.0), 0.2)
  expect error_limit(block, triangles) > 1e-10
  expect_plain_numbers(block, triangles, 1e-10, tolerance: 1e-10)
}

test "scattered points that don't fill their blocks see all of a mesh that's packed in parts" {
  var rng = random.new(1)
  triangles = copy sphere(point(0.0, 0.0, 0.0), 1.5, 47)[300..]
  expect triangles.size > faces_at_once
  expect_plain_numbers(List.filled_by(70, _ => scatter(edit rng)), triangles, 1e-5)
}

test "a block's limit is that of its most exposed point, wherever that is" {
  triangles = sphere(point(0.0, 0.0, 0.0), 1.0, 3)
  var block = List.filled(64, point(900.0, 0.0, 0.0))
  block[each(0, 21, 63)] = point(9.0, 0.0, 0.0)
  expect error_limit(block, triangles) == error_limit([point(9.0, 0.0, 0.0)], triangles)
  expect error_limit(block, triangles) > 0.0
}
