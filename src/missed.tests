import math { tau }
import random
import ./extent { Extent }
import ./field
import ./geometry { Bounds, Triangle }
import ./obj
import ./poses { Pose }
import ./shapes { box, cube, mesh_of, point, sphere }
import ./solids { is_in_box, marked, places_of }
import ./thin

fn surfaces_in(mesh: Mesh, is_solid: Marks, space: Grid) -> List<Extent> {
  extent.of_touching(find(mesh, is_solid, space), space.lattice)
}

fn missed_in(triangles: [Triangle]) -> List<Extent> {
  space = Grid.around(Bounds.around(triangles), 1.0)
  mesh = mesh_of(triangles)
  surfaces_in(mesh, field.sample(mesh, space).is_solid, space)
}

test "nothing is missed of thick parts" {
  expect missed_in(cube(0.0, 3.0) + sphere(point(4.0, 1.0, 1.0), 2.2, 4)).is_empty()
}

test "a blade between two layers of samples is missed, from where it leaves the body" {
  blade = box(point(1.0, 0.2, 0.6), point(7.5, 1.8, 0.9))
  expect missed_in(cube(0.0, 2.0) + blade)
    == [Extent { cells: 10, low: [4, 1, 1], high: [8, 2, 1] }]
}

test "a speck that holds no sample is missed" {
  expect missed_in(cube(0.0, 2.0) + cube(4.1, 4.2))
    == [Extent { cells: 1, low: [5, 5, 5], high: [5, 5, 5] }]
}

test "a spike is missed only if it has a cell that's over two from the solid" {
  (end, cells) = each((3.9, 0), (4.1, 2))
  spike = box(point(1.0, 0.1, 0.1), point(end, 0.2, 0.2))
  expect missed_in(cube(0.0, 2.0) + spike).sum(surface => surface.cells) == cells
}

test "a flake that's two cells from the solid is missed only if it has three cells or more" {
  (low, high, cells) = each((0.1, 1.9, 0), (-1.9, -0.1, 0), (0.1, 2.1, 3))
  side = each(3.1, -1.9)
  flake = box(point(side, low, side), point(side + 0.1, high, side + 0.1))
  expect missed_in(cube(0.0, 2.0) + flake).sum(surface => surface.cells) == cells
}

test "all of a flat sheet is missed, whichever corner comes first" {
  corners = [point(0.1, 0.1, 0.2), point(5.8, 0.1, 0.2), point(0.1, 5.8, 0.2)]
  first = each(0..3)
  sheet = Triangle { a: corners[first], b: corners[(first + 1) % 3], c: corners[(first + 2) % 3] }
  expect missed_in([sheet]) == [Extent { cells: 21, low: [1, 1, 1], high: [6, 6, 1] }]
}

test "a triangle with no area isn't surface" {
  spot = point(5.0, 5.0, 5.0)
  expect missed_in(cube(0.0, 2.0) + [Triangle { a: spot, b: spot, c: spot }]).is_empty()
}

test "every one of many specks is missed, whichever core gets it" {
  specks = List.filled_by(2 * faces_for_a_core + 1, n => {
    a = point(F64(n % 8), F64(n / 8 % 8), F64(n / 64)) * 2.0 + point(0.1, 0.1, 0.1)
    Triangle { a, b: a + point(0.1, 0.0, 0.0), c: a + point(0.0, 0.1, 0.0) }
  })

  space = Grid.around(Bounds.around(specks), 1.0)
  expect surfaces_in(mesh_of(specks), Marks(space.lattice.count()), space).size == specks.size
}

// Whether the finding's box comes within this many cells of the spot.
fn is_near(finding: Extent, spot: Point, cells: F64, space: Grid) -> Bool {
  [x, y, z] = finding.high
  around = Bounds { low: space.corner(finding.low), high: space.corner([x + 1, y + 1, z + 1]) }
  around.gap_squared(spot) <= cells * cells
}

// This begins with triangles, so that no neck can slip between `find` and thin.stet.
test "a neck or a wall is either missed or thin, however fine it is and wherever it lies" (
  seed: u64,
) {
  var rng = random.new(seed)
  (pose, width) = (Pose.drawn(edit rng), rng.between(2, 5))
  across = 0.01 + (F64(width) - 2.0) * rng.float().powi(3)
  along = if rng.chance(0.5) { across } else { across + 6.0 * rng.float() }

  // A narrower gap might hold no samples, and then the mesh is thick there.
  (gap, depth) = (1.8 + 3.0 * rng.float().powi(3), F64(width) + 2.0)
  staff_x = across + 3.0 * F64(width - 1) + 0.1
  (low, high) = (point(-3.0, -3.0, -depth), point(staff_x + depth, along + 3.0, gap + depth))
  triangles = pose.of(
    box(low, point(high.x, high.y, 0.0))
      + box(point(low.x, low.y, gap), high)
      + box(point(staff_x, low.y, low.z), high)
      + box(point(0.0, 0.0, -2.0), point(across, along, gap + 2.0))
  )

  (mesh, space) = (mesh_of(triangles), Grid.around(Bounds.around(triangles), 1.0))
  is_solid = field.sample(mesh, space).is_solid
  findings = surfaces_in(mesh, is_solid, space) + thin.parts(is_solid, space.lattice, F64(width))
  middle = pose.place(point(across, along, gap) / 2.0)
  expect findings.any(finding => is_near(finding, middle, 2.0 + along / 2.0, space))
}

test "so is a neck or a wall at any slant, that's all that holds two parts together" (seed: u64) {
  var rng = random.new(seed)
  (pose, width) = (Pose.drawn(edit rng), rng.between(3, 5))
  across = 0.01 + (F64(width) - 2.0) * rng.float()
  along = if rng.chance(0.5) { across } else { across + 4.0 * rng.float() }
  (gap, depth) = (1.8 + 3.0 * rng.float(), F64(width) + 2.0)
  slant = point(3.0 * rng.float() - 1.5, if rng.chance(0.5) { 0.0 } else { rng.float() }, 1.0)
  leaning = Pose {
    origin: slant * (-gap / 2.0),
    axes: [point(1.0, 0.0, 0.0), point(0.0, 1.0, 0.0), slant],
  }

  neck = box(point(-across, -along, -2.0) / 2.0, point(across / 2.0, along / 2.0, gap + 1.0))
  triangles = pose.of(
    box(point(-9.0, -9.0, -gap / 2.0 - depth), point(9.0, 9.0, -gap / 2.0))
      + box(point(-9.0, -9.0, gap / 2.0), point(9.0, 9.0, gap / 2.0 + depth))
      + leaning.of(neck)
  )

  (mesh, space) = (mesh_of(triangles), Grid.around(Bounds.around(triangles), 1.0))
  is_solid = field.sample(mesh, space).is_solid
  findings = surfaces_in(mesh, is_solid, space) + thin.parts(is_solid, space.lattice, F64(width))
  reach = 2.0 + (along + gap * slant.length()) / 2.0
  expect findings.any(finding => is_near(finding, pose.origin, reach, space))
}

test "nothing is missed where upright boxes come close, even corner to face" (seed: u64) {
  var rng = random.new(seed), triangles = List<Triangle>()
  for _ in 0..6 {
    low = point(rng.float(), rng.float(), rng.float()) * 6.0
    triangles.append(box(low, low + point(1.0 + rng.float(), 1.0 + rng.float(), 3.0)))
  }

  expect missed_in(triangles) == []
}

test "nothing is missed of a thick box, however it's turned" (seed: u64) {
  var rng = random.new(seed)
  for _ in 0..4 {
    high = point(rng.float(), rng.float(), rng.float()) * 2.0 + point(4.0, 4.0, 4.0)
    expect missed_in(Pose.drawn(edit rng).of(box(point(0.0, 0.0, 0.0), high))) == []
  }
}

test "nothing is missed in a narrow gap or a crevice between flat faces, at any tilt" (seed: u64) {
  var rng = random.new(seed)
  (pose, gap, slope) = (Pose.drawn(edit rng), 3.0 * rng.float(), 0.3 * rng.float())
  roof = box(point(-8.0, -8.0, gap), point(8.0, 8.0, gap + 4.0))
  leaning = Pose {
    origin: point(0.0, 0.0, 0.0),
    axes: [point(1.0, 0.0, slope), point(0.0, 1.0, 0.0), point(0.0, 0.0, 1.0)],
  }

  triangles = pose.of(box(point(-8.0, -8.0, -4.0), point(8.0, 8.0, 0.0)) + leaning.of(roof))
  space = Grid.around(Bounds.around(triangles), 1.0)

  // The slabs' own corners may be sharp enough to be missed.
  expect not missed_in(triangles).any(finding => is_near(finding, pose.origin, 4.0, space))
}

// How often a level outline winds around a spot, by the angles that its edges fill.
fn turns_around(spot: Point, outline: [Point]) -> F64 {
  var angle = 0.0
  for n, corner in outline {
    (from, to) = (corner - spot, outline[(n + 1) % outline.size] - spot)
    angle += from.cross(to).z.atan2(from.dot(to))
  }

  (angle / tau).round()
}

// Spots that the outline winds around, all over it and on both sides of each edge.
fn wound_spots(outline: [Point]) -> List<Point> {
  var spots = List.filled_by(16 * 16, n => point(F64(n % 16) + 0.013, F64(n / 16) + 0.0071, 0.0))
  for n, from in outline {
    way = outline[(n + 1) % outline.size] - from
    if way.length() == 0.0 { continue }
    aside = point(-way.y, way.x, 0.0) * 1e-7
    for step in 0..40 {
      along = from + way * ((F64(step) + 0.4321) / 40.0)
      spots.extend([along + aside, along - aside])
    }
  }

  spots.filter(spot => turns_around(spot, outline) != 0.0)
}

// With so few places for its corners, an outline often crosses, touches or retraces itself.
test "a flat sheet is missed just where its outline winds around, at any tilt" (seed: u64) {
  var rng = random.new(seed)
  (pose, places) = (Pose.drawn(edit rng), rng.between(2, 4))
  outline = List.filled_by(rng.between(4, 10), _ => {
    point(F64(rng.below(places)), F64(rng.below(places)), 0.0) * 5.0
  })

  // Rounding would turn corners that are all in line into a hair, which does have surface.
  is_rounded = rng.chance(0.5) and outline.any(a => {
    outline.any(b => (a - outline[0]).cross(b - outline[0]).z != 0.0)
  })

  var text = "", mesh = Mesh {}
  for corner in outline.map(spot => pose.place(spot)) {
    numbers =
      [corner.x, corner.y, corner.z].map(n => if is_rounded { n.to_fixed(6) } else { "{n}" })
    text.add("v {numbers.join(" ")}\n")
  }

  obj.add_to(edit mesh, text + "f" + List.filled_by(outline.size, n => " {n + 1}").join(""))
  space = Grid.around(mesh.bounds(), 1.0)
  is_missed = find(mesh, Marks(space.lattice.count()), space)
  middles = places_of(is_missed.flags(), space.lattice).map(cell => space.sample(cell))
  wound = wound_spots(outline).map(spot => pose.place(spot))
  expect middles.filter(middle => wound.all(spot => (spot - middle).length() > 1.6)) == []
  expect wound.filter(spot => middles.all(middle => (spot - middle).length() > 1.3)) == []
}

// The solid is a block from 0 to 40 on each side, less the cells from `low` to `high`.
fn missed_in_block(triangles: [Triangle], low: Cell, high: Cell) -> List<Extent> {
  space = Grid.around(Bounds.around(cube(0.0, 39.9)), 1.0)
  is_solid = marked(space.lattice, cell => not is_in_box(cell, low, high))
  surfaces_in(mesh_of(triangles), Marks.of(is_solid), space)
}

test "a sheet is missed where it crosses a slot, though all its edges are buried" {
  corners = [point(1.0, 1.0, 20.2), point(39.0, 1.0, 20.2), point(1.0, 39.0, 20.2)]
  (first, high) = (each(0..3), each([16, 8, 30], [8, 16, 30]))
  sheet = Triangle { a: corners[first], b: corners[(first + 1) % 3], c: corners[(first + 2) % 3] }
  found = missed_in_block([sheet], [8, 8, 10], high)
  expect found.size == 1 and found[0].low[2] == 21 and found[0].high[2] == 21
}

test "a tangled sheet is missed across a narrow slot, unless its outline goes around that" {
  (slot, surfaces) = each((["8.8 30", "8.8 5", "9.2 5", "9.2 30"], 0), (["9 30"; 4], 1))
  var corners: List<Str> = ["1 1", "1 30"] + slot + ["17 30", "17 0.99", "17.01 1"]
  corners.rotate_left(each(0..9))
  var mesh = Mesh {}
  axes = each([0, 1], [1, 0])
  vertices = corners.map(xy => "v {xy.words().list()[axes[0]]} {xy.words().list()[axes[1]]} 20.2\n")
  obj.add_to(edit mesh, vertices.join("") + "f 1 2 3 4 5 6 7 8 9")
  space = Grid.around(Bounds.around(cube(0.0, 31.0)), 1.0)
  is_solid =
    marked(space.lattice, cell => { not (9 <= cell[axes[0]] <= 10 and 8 <= cell[axes[1]] <= 25) })

  expect surfaces_in(mesh, Marks.of(is_solid), space).size == surfaces
}

test "a join hides a neck that fills no cell only if it's in the next cell" {
  (gap, away) = (each(1, 2), each(1..=3))
  neck = Triangle { a: point(9.4, 9.4, 5.0), b: point(9.4, 9.3, 5.0), c: point(9.4, 9.4, 15.0) }
  expect missed_in_block([neck], [1, 1, 10], [9 + away, 40, 9 + gap]).size == Int(away > 1)
}

test "a neck of one or two missed cells is listed, even if no triangle goes all the way across" {
  (gap, away, joint) = (each(3, 4), each(2, 9), each(9.5, 10.0, 10.5, 11.0, 11.5))
  neck = box(point(9.3, 9.3, 5.0), point(9.4, 9.4, joint))
    + box(point(9.3, 9.3, joint), point(9.4, 9.4, 15.0))
  expect missed_in_block(neck, [1, 1, 10], [9 + away, 40, 9 + gap])
    == [Extent { cells: gap - 2, low: [10, 10, 11], high: [10, 10, 8 + gap] }]
}

test "a wall of one missed cell is listed, though the solid goes all around it" {
  wall = Triangle { a: point(1.0, 1.0, 20.2), b: point(39.0, 1.0, 20.2), c: point(1.0, 39.0, 20.2) }
  expect missed_in_block([wall], [8, 8, 10], [10, 10, 30])
    == [Extent { cells: 1, low: [9, 9, 21], high: [9, 9, 21] }]
}
