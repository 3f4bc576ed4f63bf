// A flat face whose outline crosses or touches itself. Its triangles may spill out of it. That's
// harmless to a winding number, since the spills cancel, but its surface is only where the outline
// winds around.
import ./geometry { Point, Triangle }
import ./polygon { Places }
import ./spots { Spot, SpotTree }

// A file's numbers are rounded. So a face is flat if it keeps within this share of its reach from a
// plane, and two edges run together if they're within this share of its breadth.
const most_warp = 1e-3
const least_width = 1e-5

// A corner of the face, and where it is on the face's plane.
pub data Corner { point: Point, spot: Spot }

// The outline goes this way `times` more often than it comes back.
pub data Edge { from: Corner, to: Corner, times: Int }

// The outline winds around just what the edges do, and each of them has surface beside it.
pub type Tangle { pub readonly edges: List<Edge>, reach: F64 }

// It's none if the face is warped, or if the triangles that it was cut into are its surface.
pub fn Tangle.of(corners: [Point], triangles: [Places]) -> Tangle? {
  reach = polygon.reach_of(corners)
  if corners.size == 3 or reach == 0.0 { return none }
  (across, rounding) = (widest_turn(corners) / reach, polygon.rounding_of(corners))
  if across.length() <= rounding { return Tangle { edges: [], reach } }
  normal = try across.normalize()
  if corners.any(corner => (corner - corners[0]).dot(normal).abs() > most_warp * reach) {
    return none
  }

  // Triangles that all face one way can't cancel, so only a sliver could be out of place.
  width = max(least_width * across.length(), rounding)
  var faces_front = false, faces_back = false, has_sliver = false
  for [a, b, c] in triangles {
    height = Triangle { a: corners[a], b: corners[b], c: corners[c] }.normal().dot(normal) / reach
    faces_front |= height > rounding
    faces_back |= height < -rounding
    has_sliver |= height.abs() <= 2.0 * width
  }

  is_folded = faces_front and faces_back
  if not is_folded and not has_sliver { return none }
  all = split_edges(corners, polygon.seen_along(normal, corners), polygon.in_units(width / reach))

  // Where the outline goes out and comes back the same way, it winds around nothing.
  edges = all.filter(edge => edge.times != 0)
  if is_folded or edges.size < all.size { Tangle { edges, reach } } else { none }
}

// The largest cross product of the way to the furthest corner with the way to another. Unlike the
// average normal, it can't cancel out, as the two halves of a bow tie do.
fn widest_turn(corners: [Point]) -> Point {
  var longest = corners[0] - corners[0], widest = longest
  for corner in corners {
    way = corner - corners[0]
    if way.length_squared() > longest.length_squared() { longest = way }
  }

  for corner in corners {
    turn = longest.cross(corner - corners[0])
    if turn.length_squared() > widest.length_squared() { widest = turn }
  }

  widest
}

// The outline's edges, each split at every corner that's within `width` of it. So where two run
// together, they have the same ends, and become one.
fn split_edges(points: [Point], outline: [Spot], width: Int) -> List<Edge> {
  tree = SpotTree(outline)
  var edges = Map<(Spot, Spot), Edge>()
  for n, spot in outline {
    next = (n + 1) % outline.size
    var from = Corner { point: points[n], spot }
    for place in tree.along(spot, outline[next], width) + [next] {
      to = Corner { point: points[place], spot: outline[place] }
      if to.spot == from.spot { continue }
      if edit edges.get((to.spot, from.spot)) is some(opposite) {
        opposite.times -= 1
      } else {
        edges.get_or_insert((from.spot, to.spot), Edge { from, to, times: 0 }).times += 1
      }

      from = to
    }
  }

  edges.values()
}

// How long this many of its spots' units are, in millimeters.
pub fn Tangle.length_of(self, units: Int) -> F64 {
  F64(units) / F64(polygon.in_units(1.0)) * @reach
}

// Where an edge crosses a line, how far along the line that is, and which way the edge goes.
data Crossing { point: Point, along: F64, turns: Int }

// Visits each stretch that the outline winds around, of the line that's at this level on one axis.
pub fn Tangle.each_stretch(self, axis: Int, level: F64, visit: fn(Point, Point)) {
  var crossings = List<Crossing>()
  for Edge { from, to, times } in @edges {
    (start, end) = (F64(from.spot[axis]), F64(to.spot[axis]))
    if (start > level) == (end > level) { continue }
    share = (level - start) / (end - start)
    crossings.push(Crossing {
      point: from.point.mix(to.point, share),
      along: F64(from.spot[1 - axis]) + F64(to.spot[1 - axis] - from.spot[1 - axis]) * share,
      turns: if end > level { times } else { -times },
    })
  }

  crossings.sort_by(crossing => crossing.along)
  var turns = 0, first = 0
  for n, crossing in crossings {
    turns += crossing.turns
    if turns == 0 {
      visit(crossings[first].point, crossing.point)
      first = n + 1
    }
  }
}
