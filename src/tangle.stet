// A flat face whose outline crosses or touches itself. Its triangles may spill out of it. That's
// harmless to a winding number, since the spills cancel, but its surface is only where the outline
// winds around.
import ./geometry { Point, Triangle }
import ./outline { Outline }
import ./polygon { Places }
import ./spots { Spot, SpotTree }

// A file's numbers are rounded. So a face is flat if it keeps within this share of its reach from a
// plane, and two edges run together if they're within this share of its breadth.
const most_warp = 1e-3
const least_width = 1e-5

// A corner of the face, and where it is on the face's plane.
pub data Corner { point: Point, spot: Spot }

// The outline goes this way `times` more often than it comes back.
pub data Edge { from: Corner, to: Corner, times: Int }

// The outline winds around just what the edges do, and each of them has surface beside it.
pub type Tangle {
  pub readonly edges: List<Edge>,
  pub readonly unit: F64,  // The length of one of its spots' units, in millimeters.
}

// It's none if the face is warped, or if the triangles that it was cut into are its surface.
pub fn Tangle.of(corners: [Point], triangles: [Places]) -> Tangle? {
  if corners.size == 3 { return none }
  outline = Outline(corners)
  match shape_of(outline) {
    :point | :warped => none
    :line => Tangle { edges: [], unit: outline.unit() }
    :flat(plane) => Tangle.on(plane, outline, triangles)
  }
}

type Shape = point | line | flat(Plane) | warped

// Two edges run together if they're within `width`.
data Plane { normal: Point, width: F64 }

fn shape_of(outline: Outline) -> Shape {
  (corners, reach) = (outline.corners, outline.reach)
  if reach == 0.0 { return :point }
  across = widest_turn(corners) / reach
  breadth = across.length()
  if breadth <= outline.rounding { return :line }
  normal = across.normalize() else return :warped
  if corners.any(corner => (corner - corners[0]).dot(normal).abs() > most_warp * reach) {
    return :warped
  }

  :flat(Plane { normal, width: max(least_width * breadth, outline.rounding) })
}

fn Tangle.on(plane: Plane, outline: Outline, triangles: [Places]) -> Tangle? {
  // Triangles that all face one way can't cancel, so only a sliver could be out of place.
  is_folded = plane.is_folded(outline, triangles)
  if not is_folded and not plane.has_sliver(outline, triangles) { return none }
  all = split_edges(
    outline.corners,
    outline.seen_along(plane.normal),
    outline.in_units(plane.width),
  )

  // Where the outline goes out and comes back the same way, it winds around nothing.
  edges = all.filter(edge => edge.times != 0)
  if is_folded or edges.size < all.size { Tangle { edges, unit: outline.unit() } } else { none }
}

// Whether some of the triangles face each way.
fn Plane.is_folded(self, outline: Outline, triangles: [Places]) -> Bool {
  triangles.any(places => @height(outline, places) < -outline.rounding)
    and triangles.any(places => @height(outline, places) > outline.rounding)
}

fn Plane.has_sliver(self, outline: Outline, triangles: [Places]) -> Bool {
  triangles.any(places => @height(outline, places).abs() <= 2.0 * @width)
}

// How high a triangle of this area would be, if it were as long as the outline's reach. It's
// negative for one that faces backward.
fn Plane.height(self, outline: Outline, places: Places) -> F64 {
  [a, b, c] = places
  triangle = Triangle { a: outline.corners[a], b: outline.corners[b], c: outline.corners[c] }
  triangle.normal().dot(@normal) / outline.reach
}

// The largest cross product of the way to the furthest corner with the way to another. Unlike the
// average normal, it can't cancel out, as the two halves of a bow tie do.
fn widest_turn(corners: [Point]) -> Point {
  var longest = corners[0] - corners[0], widest = longest
  for corner in corners {
    way = corner - corners[0]
    if way.length_squared() > longest.length_squared() { longest = way }
  }

  for corner in corners {
    turn = longest.cross(corner - corners[0])
    if turn.length_squared() > widest.length_squared() { widest = turn }
  }

  widest
}

// The outline's edges, each split at every corner that's within `width` of it. So where two run
// together, they have the same ends, and become one.
fn split_edges(points: [Point], spots: [Spot], width: Int) -> List<Edge> {
  tree = SpotTree(spots)
  var edges = Map<(Spot, Spot), Edge>()
  for n, spot in spots {
    next = (n + 1) % spots.size
    var from = Corner { point: points[n], spot }
    for place in tree.along(spot, spots[next], width) + [next] {
      to = Corner { point: points[place], spot: spots[place] }
      if to.spot == from.spot { continue }
      if edit edges.get((to.spot, from.spot)) is some(opposite) {
        opposite.times -= 1
      } else {
        edges.get_or_insert((from.spot, to.spot), Edge { from, to, times: 0 }).times += 1
      }

      from = to
    }
  }

  edges.values()
}

// Where an edge crosses a line, how far along the line that is, and which way the edge goes.
data Crossing { point: Point, along: F64, turns: Int }

// Visits each stretch that the outline winds around, of the line that's at this level on one axis.
pub fn Tangle.each_stretch(self, axis: Int, level: F64, visit: fn(Point, Point)) {
  var crossings = List<Crossing>()
  for Edge { from, to, times } in @edges {
    (start, end) = (F64(from.spot[axis]), F64(to.spot[axis]))
    if (start > level) == (end > level) { continue }
    share = (level - start) / (end - start)
    crossings.push(Crossing {
      point: from.point.mix(to.point, share),
      along: F64(from.spot[1 - axis]) + F64(to.spot[1 - axis] - from.spot[1 - axis]) * share,
      turns: if end > level { times } else { -times },
    })
  }

  crossings.sort_by(crossing => crossing.along)
  var turns = 0, first = 0
  for n, crossing in crossings {
    turns += crossing.turns
    if turns == 0 {
      visit(crossings[first].point, crossing.point)
      first = n + 1
    }
  }
}
