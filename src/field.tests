import random
import ./geometry { Bounds }
import ./shapes { box, cube, inside_out, mesh_of, point, sphere }

fn grid_for(triangles: [Triangle]) -> Grid { Grid.around(Bounds.around(triangles), 1.0) }
fn field_of(triangles: [Triangle]) -> Field { sample(mesh_of(triangles), grid_for(triangles)) }
fn how_many(cells: Marks) -> Int { cells.flags().count(flag => flag) }

test "overlapping boxes give their union, though one has a hole" {
  field = field_of(cube(0.0, 4.0) + cube(2.0, 7.0)[1..])
  expect how_many(field.is_solid) == 64 + 125 - 8
  expect how_many(field.is_uncertain) == 0 and how_many(field.is_inside_out) == 0
}

test "boxes that meet in the middle of a layer of cells leave no crack and no doubt" {
  field = field_of(
    box(point(0.5, 0.5, 0.5), point(3.5, 3.5, 2.5))
      + box(point(0.5, 0.5, 2.5), point(3.5, 3.5, 4.5))
  )
  expect how_many(field.is_solid) == 3 * 3 * 4 and how_many(field.is_uncertain) == 0
}

test "an inside-out box is solid, and is marked" {
  field = field_of(inside_out(cube(0.0, 3.0)))
  expect how_many(field.is_solid) == 27 and field.is_inside_out == field.is_solid
}

test "an inside-out box cancels an ordinary one just where they overlap" {
  field = field_of(cube(0.0, 4.0) + inside_out(cube(2.0, 5.0)))
  expect how_many(field.is_solid) == (64 - 8) + (27 - 8) and how_many(field.is_inside_out) == 27 - 8
}

test "the cells across a hole's mouth are uncertain" {
  field = field_of(box(point(0.0, 0.0, 0.5), point(3.0, 3.0, 3.0))[2..])
  expect how_many(field.is_uncertain) == 9
}

test "the margin stays empty, though stacked open surfaces wind around it" {
  cup = copy cube(0.0, 5.0)[2..]
  triangles = cup + cup + cup
  grid = grid_for(triangles)
  expect plain.is_inside(triangles, grid.sample([3, 3, 0]))
  expect not field_of(triangles).is_solid.has(grid.lattice.index([3, 3, 0]))
  expect field_of(triangles).compare_with_plain(triangles, grid) == Differences {}
}

test "outside the band, leaky spheres match the plain version" (seed: u64) {
  var rng = random.new(seed), triangles = List<Triangle>()
  for _ in 0..2 {
    part = sphere(point(rng.float() * 4.0, rng.float(), rng.float()), 0.3 + rng.float() * 1.3, 3)
    triangles.append(if rng.chance(0.2) { inside_out(part) } else { part })
  }

  for _ in 0..rng.below(30) { _ = triangles.swap_remove(rng.below(triangles.size)) }
  expect field_of(triangles).compare_with_plain(triangles, grid_for(triangles)).outside_band == 0
}

test "the comparison notices wrong cells, in the band and outside it" {
  triangles = cube(0.0, 2.0)
  grid = grid_for(triangles)
  var field = field_of(triangles)
  for cell in [[1, 1, 1], [2, 1, 1], [2, 2, 2]] { field.is_solid.remove(grid.lattice.index(cell)) }
  field.is_uncertain.add(grid.lattice.index([1, 1, 1]))
  expect field.compare_with_plain(triangles, grid) == Differences { in_band: 1, outside_band: 2 }
}

// Unlike `compare_with_plain`, this also notices a cell that should have been in the band.
fn expect_plain_verdicts(triangles: [Triangle]) {
  (grid, field) = (grid_for(triangles), field_of(triangles))
  for index in 0..grid.lattice.count() {
    cell = grid.lattice.cell(index)
    if not grid.lattice.is_within_margin(cell) { continue }
    number = plain.winding_number(triangles, grid.sample(cell))
    if [0.49, 0.5, 0.51].any(edge => number.abs().is_near(edge, 1e-5)) { continue }
    expect field.is_solid.has(index) == (number.abs() >= 0.5)
    expect field.is_inside_out.has(index) == (number <= -0.5)
    expect field.is_uncertain.has(index) == (0.49 <= number.abs() <= 0.51)
  }
}

test "bowls and leaky beads across several bricks get the plain version's verdicts" (seed: u64) {
  var rng = random.new(seed), triangles = List<Triangle>(), room = [22.0, 4.0, 2.0]
  rng.shuffle(edit room)
  for _ in 0..3 {
    center = point(rng.float() * room[0], rng.float() * room[1], rng.float() * room[2])
    part = copy sphere(center, 0.3 + rng.float() * 2.0, 4)[rng.below(40)..]
    triangles.append(if rng.chance(0.3) { inside_out(part) } else { part })
  }

  expect_plain_verdicts(triangles)
}
