// Cuts a face into triangles that keep within its outline, as seen along its average normal.
import vectors { Vec3 }
import ./geometry { Point }
import ./outline { Outline }
import ./spots { Spot, SpotTree, distance, turn }

// A triangle's places in the face's list of corners.
pub type Places = [Int; 3]

// The triangles face the same way as the outline. One that crosses or touches itself may get a fan
// that spills out of it (tangle.stet).
pub fn cut(corners: [Point]) -> List<Places> {
  require corners.size >= 3
  claim result.size == corners.size - 2

  if corners.size > 3 and average_normal(corners) is some(normal) {
    outline = Outline(corners)
    if fan_spills(outline, normal) and clip_ears(outline.seen_along(normal)) is some(triangles) {
      return triangles
    }
  }

  List.filled_by(corners.size - 2, n => [0, n + 1, n + 2])
}

// It's none if the outline encloses nothing on balance.
fn average_normal(corners: [Point]) -> Point? {
  var sum: Point = Vec3.zero()
  for n in 2..corners.size { sum += fan_normal(corners, n) }
  sum.normalize()
}

fn fan_normal(corners: [Point], last: Int) -> Point {
  (corners[last - 1] - corners[0]).cross(corners[last] - corners[0])
}

// Where a fan spills, one of its triangles is turned over. One whose corners are in line may seem
// so too, but by no more than rounding.
fn fan_spills(outline: Outline, normal: Point) -> Bool {
  rounding = outline.rounding * outline.reach
  for n in 2..outline.corners.size {
    if fan_normal(outline.corners, n).dot(normal) < -rounding { return true }
  }

  false
}

// Some files give a corner twice, perhaps rounded in two ways.
fn is_repeat(a: Spot, b: Spot) -> Bool { (a[0] - b[0]).abs() + (a[1] - b[1]).abs() < 64 }

// Three corners in a row, of which the middle one might be cut off, and the width of the circle
// through them.
data Ear { places: Places, width: F64 }

// This order leaves slivers for last, so that the triangles follow a bent face.
fn is_smaller(a: Ear, b: Ear) -> Bool { a.width < b.width }

// What's left of the outline, as a ring of corners.
type Ring {
  spots: [Spot],
  tree: SpotTree,
  before: List<Int>,
  after: List<Int>,
  is_cut: List<Bool>,
  ears: Heap<Ear> = Heap(),
}

// An outline that doesn't cross or touch itself always has an ear with no other corner in it. An
// ear that's blocked stays so until one of its own corners is cut, so each is tried just once.
fn clip_ears(outline: [Spot]) -> List<Places>? {
  require outline.size >= 3
  claim if result is some(triangles) { triangles.size == outline.size - 2 }

  count = outline.size
  var ring = Ring {
    spots: outline,
    tree: SpotTree(outline),
    before: List.filled_by(count, n => (n + count - 1) % count),
    after: List.filled_by(count, n => (n + 1) % count),
    is_cut: List.filled(count, false),
  }

  for place in 0..count { ring.offer(place) }
  var triangles = List<Places>()
  while triangles.size < count - 2 {
    ear = try ring.ears.pop(is_smaller)
    if ring.can_cut(ear.places) {
      ring.cut(ear.places)
      triangles.push(ear.places)
    }
  }

  triangles
}

fn Ring.spots_at(self, places: Places) -> [Spot; 3] {
  [@spots[places[0]], @spots[places[1]], @spots[places[2]]]
}

// Adds the corner's ear, if it points outward or only repeats the corner before it.
fn Ring.offer(edit self, place: Int) {
  places = [@before[place], place, @after[place]]
  [a, b, c] = @spots_at(places)
  if is_repeat(a, b) {
    @ears.push(Ear { places, width: 0.0 }, is_smaller)
  } else if turn(a, b, c) > 0 {
    width = distance(a, b) * distance(b, c) * distance(c, a) / F64(turn(a, b, c))
    @ears.push(Ear { places, width }, is_smaller)
  }
}

fn Ring.can_cut(self, places: Places) -> Bool {
  if places.any(place => @is_cut[place]) { return false }
  triangle = @spots_at(places)
  is_repeat(triangle[0], triangle[1])
    or not @tree.any_in(triangle, place => not @is_cut[place] and not triangle.has(@spots[place]))
}

fn Ring.cut(edit self, places: Places) {
  [first, middle, last] = places
  @is_cut[middle] = true
  @after[first] = last
  @before[last] = first
  @offer(first)
  @offer(last)
}
