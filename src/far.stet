// The kernel for a block of points against a tile of distant triangles, in single precision.
//
// Half of a triangle's solid angle is the angle of the complex number (run, rise). Multiplying such
// numbers adds their angles, so a whole group needs just one division and one arctangent.
import ./block { Block, Layers, lanes, layers }
import ./tiles { Facet, Group, Tile, group_size, max_corners }

// A triangle's solid angle is off by less than this times its area over its squared distance. The
// roundings are estimated to reach a third of this at worst.
pub const relative_error = 6e-5

// The distance from each of a tile's corners to each of a block's points.
pub type Distances = [Layers<F32>; max_corners]

pub inline fn blank_distances() -> Distances { [[[F32(0); lanes]; layers]; max_corners] }

// A block, in a tile's coordinates.
data Points { xs: Layers<F32>, ys: Layers<F32>, zs: Layers<F32> }

inline fn Points.new(block: Block, tile: Tile) -> Points {
  var xs = [[F32(0); lanes]; layers], ys = [[F32(0); lanes]; layers], zs = [[F32(0); lanes]; layers]
  for layer in 0..layers {
    for lane in 0..lanes {
      xs[layer][lane] = F32((block.xs[layer][lane] - tile.center.x) * tile.scale)
      ys[layer][lane] = F32((block.ys[layer][lane] - tile.center.y) * tile.scale)
      zs[layer][lane] = F32((block.zs[layer][lane] - tile.center.z) * tile.scale)
    }
  }

  Points { xs, ys, zs }
}

// A square root made of multiplications: a guess at its reciprocal from the bits, and two
// corrections. The first has Kadlec's constants, and the second is a step of third order.
inline fn multiplied_root(square: F32) -> F32 {
  guess = F32.from_bits(0x5f1f_fff9 -% (square.bits() >> 1))
  reciprocal = guess * (square * guess * guess).mul_add(-0.703_952_253, 1.681_914_09)
  root = square * reciprocal
  miss = (-root).mul_add(reciprocal, 1.0)
  (root * miss).mul_add(miss.mul_add(0.375, 0.5), root)
}

// The arctangent's series, with its last terms adjusted for angles of up to a quarter.
inline fn small_angle(tangent: F32) -> F32 {
  square = tangent * tangent
  tangent * square.mul_add(square.mul_add(0.1879, -0.333_095), 1.0)
}

inline fn measure(edit distances: Distances, points: Points, tile: Tile) {
  require tile.corners.size <= max_corners

  for slot, corner in tile.corners {
    for layer in 0..layers {
      for lane in 0..lanes {
        x = points.xs[layer][lane] - corner.x
        y = points.ys[layer][lane] - corner.y
        z = points.zs[layer][lane] - corner.z

        // The processor's divider is slow, so its multipliers find half of the roots meanwhile.
        square = z.mul_add(z, x.mul_add(x, y * y))
        distances[slot][layer][lane] = if layer % 2 == 0 {
          square.sqrt()
        } else {
          multiplied_root(square)
        }
      }
    }
  }
}

inline fn add_group(edit sums: Layers<F32>, group: Group, points: Points, distances: Distances) {
  var runs = [[F32(0); lanes]; layers], rises = [[F32(0); lanes]; layers]
  for member in 0..group_size {
    facet = group[member]
    [slot_a, slot_b, slot_c] = facet.slots
    slope = facet.rise_slope

    // Making these rows here spreads each number across the lanes once, and not once a layer.
    across_a = [facet.opposite_squared[0]; lanes]
    across_b = [facet.opposite_squared[1]; lanes]
    across_c = [facet.opposite_squared[2]; lanes]
    (slope_x, slope_y, slope_z) = ([slope.x; lanes], [slope.y; lanes], [slope.z; lanes])
    rise_at_center = [facet.rise_at_center; lanes]
    for layer in 0..layers {
      for lane in 0..lanes {
        a = distances[slot_a][layer][lane]
        b = distances[slot_b][layer][lane]
        c = distances[slot_c][layer][lane]

        // These are twice the plain version's. The law of cosines does away with its dot products.
        var run = (a + b) * (b + c) * (c + a)
        run = (-a).mul_add(across_a[lane], run)
        run = (-b).mul_add(across_b[lane], run)
        run = (-c).mul_add(across_c[lane], run)
        var rise = slope_y[lane].mul_add(points.ys[layer][lane], rise_at_center[lane])
        rise = slope_x[lane].mul_add(points.xs[layer][lane], rise)
        rise = slope_z[lane].mul_add(points.zs[layer][lane], rise)

        (x, y) = (runs[layer][lane], rises[layer][lane])
        runs[layer][lane] = if member == 0 { run } else { x.mul_add(run, -(y * rise)) }
        rises[layer][lane] = if member == 0 { rise } else { x.mul_add(rise, y * run) }
      }
    }
  }

  for layer in 0..layers {
    for lane in 0..lanes {
      sums[layer][lane] += small_angle(rises[layer][lane] / runs[layer][lane])
    }
  }
}

// Adds half of each triangle's solid angle to each point's total. `near_groups` has a bit for each
// group to leave out, and the block has to be beyond the reach of all the others. `distances` is
// scratch space. Call this from the `simd fn` that declares it, which aligns it for vectors.
pub inline fn add_half_angles(
  edit totals: Layers<F64>,
  block: Block,
  tile: Tile,
  near_groups: u64,
  edit distances: Distances,
) {
  points = Points(block, tile)
  measure(edit distances, points, tile)

  var sums = [[F32(0); lanes]; layers]
  for index, group in tile.groups {
    if (near_groups >> index) & 1 == 0 { add_group(edit sums, group, points, distances) }
  }

  for layer in 0..layers {
    for lane in 0..lanes { totals[layer][lane] += F64(sums[layer][lane]) }
  }
}
