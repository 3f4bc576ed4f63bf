// Puts a test's scene at a random place and angle.
import random
import ./geometry { Point, Triangle }
import ./shapes { point, scatter }

// Where a scene's origin and axes go.
pub data Pose { origin: Point, axes: [Point; 3] }

// Half of the turns are by right angles, and the others are at any tilt.
pub fn any_axes(edit rng: random.Rng) -> [Point; 3] {
  var ways: List<Point> = [point(1.0, 0.0, 0.0), point(0.0, 1.0, 0.0), point(0.0, 0.0, 1.0)]
  rng.shuffle(edit ways)
  if rng.chance(0.5) {
    for edit way in ways { way = scatter(edit rng) }
  }

  (x, y) = (ways[0].normalize_or_zero(), ways[0].cross(ways[1]).normalize_or_zero())
  [x, y, x.cross(y)]
}

// Its origin is anywhere in one cell.
pub fn Pose.drawn(edit rng: random.Rng) -> Pose {
  axes = any_axes(edit rng)
  Pose { origin: point(rng.float(), rng.float(), rng.float()), axes }
}

pub fn Pose.place(self, spot: Point) -> Point {
  @origin + @axes[0] * spot.x + @axes[1] * spot.y + @axes[2] * spot.z
}

pub fn Pose.of(self, scene: [Triangle]) -> List<Triangle> {
  scene.map(old_one => Triangle {
    a: @place(old_one.a),
    b: @place(old_one.b),
    c: @place(old_one.c),
  })
}
