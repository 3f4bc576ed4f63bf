// Bricks and bundles for the tests of the kernels' limits to share.
import random
import ./brick { Brick }
import ./bundles { Bundle }
import ./geometry { Point, Triangle }
import ./grid { Grid }
import ./lattice { Cell, Lattice }
import ./shapes { mesh_of, point, scatter }

// On each axis, the cell at this place is just above the origin, so the space goes far on all
// sides.
pub const origin = 497

pub const space = Grid {
  lattice: Lattice { sides: [1000; 3] },
  cell_size: 1.0,
  start: [-origin; 3],
}

pub fn brick_at_origin(sizes: [Int; 3], side: Int) -> Brick {
  Brick { low: [origin; 3], sizes, side }
}

// The limits are tightest where it's one point wide.
pub fn any_brick(edit rng: random.Rng, side: Int) -> Brick {
  var sizes = [1; 3]
  for edit size in sizes { size = [1, 1, side, rng.between(1, side)][rng.below(4)] }
  brick_at_origin(sizes, side)
}

pub fn corners_of(points: Brick) -> List<Cell> {
  var corners = List<Cell>()
  for n in 0..8 {
    var cell = points.low
    for axis, size in points.sizes { cell[axis] += (n >> axis & 1) * (size - 1) }
    corners.push_unique(cell)
  }

  corners
}

// A move of about this length, which is often along one axis.
pub fn any_way(edit rng: random.Rng, length: F64) -> Point {
  axis = rng.below(5)
  if axis > 2 { return scatter(edit rng) * length }

  point(F64(Int(axis == 0)), F64(Int(axis == 1)), F64(Int(axis == 2))) * (length * rng.normal())
}

pub fn any_triangle(edit rng: random.Rng, middle: Point, size: F64) -> Triangle {
  (a, b) = (any_way(edit rng, size), any_way(edit rng, size))
  Triangle { a: middle + a, b: middle + b, c: middle - a - b }
}

pub fn in_order(triangles: [Triangle]) -> List<u32> { List.filled_by(triangles.size, n => u32(n)) }

pub fn bundled(triangles: [Triangle]) -> List<Bundle> {
  bundles.pack(mesh_of(triangles), in_order(triangles), space)
}
