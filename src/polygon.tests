// A face covers just what lies within its outline.
import random
import ./geometry { Triangle }
import ./mesh { Mesh }
import ./obj
import ./plain
import ./poses { Pose, any_axes }
import ./shapes { point, scatter }

// A place on the sheet where an outline is drawn. Whole numbers make these tests exact. They
// use nothing of spots.stet, so that they don't share its mistakes.
type Peg = (Int, Int)

// It's positive if the way from `a` through `b` to `c` turns left.
fn left_turn(a: Peg, b: Peg, c: Peg) -> Int {
  (b.0 - a.0) * (c.1 - a.1) - (b.1 - a.1) * (c.0 - a.0)
}

fn is_on(peg: Peg, from: Peg, to: Peg) -> Bool {
  left_turn(from, to, peg) == 0
    and (from.0 - peg.0) * (to.0 - peg.0) + (from.1 - peg.1) * (to.1 - peg.1) <= 0
}

fn edges_of(outline: [Peg]) -> List<(Peg, Peg)> {
  List.filled_by(outline.size, n => (outline[n], outline[(n + 1) % outline.size]))
}

fn double_area(outline: [Peg]) -> Int { edges_of(outline).sum(((a, b)) => left_turn((0, 0), a, b)) }

// Whether it neither crosses nor touches itself.
fn is_simple(outline: [Peg]) -> Bool {
  edges = edges_of(outline)
  edges.all(((a, b)) => {
    outline.count(peg => is_on(peg, a, b)) == 2
      and edges.all(
        ((c, d)) => left_turn(a, b, c) * left_turn(a, b, d) >= 0
          or left_turn(c, d, a) * left_turn(c, d, b) >= 0
      )
  })
}

// Its corners are multiples of 12. On so small a sheet, many of them line up.
fn any_outline(edit rng: random.Rng) -> List<Peg> {
  var outline: List<Peg> = [(0, 0), (12, 0), (0, 12)]
  reach = rng.between(1, 4)
  for _ in 0..rng.between(5, 120) {
    var grown = copy outline
    peg = (12 * rng.between(-reach, reach), 12 * rng.between(-reach, reach))
    grown.insert(rng.below(outline.size + 1), peg)
    if is_simple(grown) { outline = grown }
  }

  outline
}

// Whether the peg is on the outline, or a ray from it crosses the outline an odd number of times.
fn is_within(peg: Peg, outline: [Peg]) -> Bool {
  edges = edges_of(outline)
  crossings = edges.count(((a, b)) => {
    (a.1 > peg.1) != (b.1 > peg.1) and (left_turn(a, b, peg) > 0) == (b.1 > a.1)
  })

  crossings % 2 == 1 or edges.any(((a, b)) => is_on(peg, a, b))
}

// Whether the triangles face the outline's way, keep within it, and cover all of it just once.
fn fill(faces: [[u32; 3]], outline: [Peg]) -> Bool {
  triangles = faces.map(face => face.map(corner => outline[corner]))
  area = double_area(outline)

  // Where no triangle is turned over, edges that cancel down to the outline leave no gap or
  // overlap.
  edges = triangles.flat_map(edges_of) + edges_of(outline.reversed())
  triangles.all(triangle => double_area(triangle) * area >= 0)
    and edges.all(
      ((a, b)) => edges.count(edge => edge == (a, b)) == edges.count(edge => edge == (b, a))
    )
    and edges.all(((a, b)) => {
      // Even a triangle with no area mustn't reach across a notch.
      [3, 6, 9].all(
        n => is_within((a.0 + (b.0 - a.0) * n / 12, a.1 + (b.1 - a.1) * n / 12), outline)
      )
    })
}

// Raises each corner off the sheet by about this much, with the average normal still upright.
fn warped(edit rng: random.Rng, outline: [Peg], height: F64) -> List<Point> {
  var corners = outline.map(((x, y)) => point(F64(x), F64(y), height * rng.normal()))
  var normal = point(0.0, 0.0, 0.0)
  for n, corner in corners {
    normal = normal + corner.cross(corners[(n + 1) % corners.size])
  }

  for edit corner in corners {
    corner.z += (normal.x * corner.x + normal.y * corner.y) / normal.z
  }

  corners
}

// Moves and scales the corners, and turns them at any angle or by right angles.
fn posed(edit rng: random.Rng, corners: [Point]) -> List<Point> {
  axes = any_axes(edit rng)
  pose = Pose { origin: scatter(edit rng) * [0.0, 10.0, 1e4][rng.below(3)], axes }
  scale = [1e-20, 0.01, 1.0, 1e20][rng.below(4)]
  corners.map(corner => pose.place(corner) * scale)
}

// Reads a file that has just this face.
fn read_face(corners: [Point]) -> List<[u32; 3]> {
  vertices = corners.map(corner => "v {corner.x} {corner.y} {corner.z}\n").join("")
  var mesh = Mesh {}
  obj.add_to(edit mesh, vertices + "f" + List.filled_by(corners.size, n => " {n + 1}").join(""))
  mesh.faces
}

fn fan(corners: Int) -> List<[u32; 3]> {
  List.filled_by(corners - 2, n => [0, u32(n + 1), u32(n + 2)])
}

test "a flat or warped face fills its outline from any corner, and keeps a fan that does" (
  seed: u64,
) {
  var rng = random.new(seed), outline = any_outline(edit rng)
  if rng.chance(0.5) { outline.reverse() }
  height = [0.0, 0.0, 5.0][rng.below(3)]
  var corners = posed(edit rng, warped(edit rng, outline, height))
  for _ in 0..outline.size {
    faces = read_face(corners)
    expect faces.size == outline.size - 2 and fill(faces, outline)
    expect faces == fan(outline.size) or not fill(fan(outline.size), outline)
    outline.rotate_left(1)
    corners.rotate_left(1)
  }
}

test "a corner that's given twice doesn't spoil the cut" (seed: u64) {
  var rng = random.new(seed), outline = any_outline(edit rng)
  var corners = posed(edit rng, warped(edit rng, outline, 0.0))
  for _ in 0..3 {
    place = rng.below(outline.size)
    outline.insert(place, outline[place])
    corners.insert(place, corners[place])
  }

  faces = read_face(corners)
  expect faces.size == outline.size - 2 and fill(faces, outline)
}

test "any flat face winds as its fan does, even if it crosses or touches itself" (seed: u64) {
  var rng = random.new(seed)
  corners =
    List.filled_by(rng.between(3, 12), _ => point(F64(rng.below(4)), F64(rng.below(4)), 0.0))
  eye = point(3.0 * rng.float(), 3.0 * rng.float(), 0.5)
  faces = read_face(corners)
  numbers = [faces, fan(corners.size)].map(
    triangles => plain.winding_number(
      triangles.map(([a, b, c]) => Triangle { a: corners[a], b: corners[b], c: corners[c] }),
      eye,
    )
  )

  expect faces.size == corners.size - 2 and numbers[0].is_near(numbers[1], 1e-9)
}
