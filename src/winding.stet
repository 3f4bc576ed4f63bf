// Precise winding numbers. Every triangle is added at every point, by one of two kernels.
import math { pi }
import parallel
import ./block { Block, Layers, block_size, lanes, layers }
import ./far
import ./geometry { Bounds, Point }
import ./mesh { Mesh }
import ./near
import ./tiles { Patch, Tile }

// Tiles take five times the mesh's memory, so only this many faces are packed at a time.
const faces_at_once = 8192

// Any more seldom fit, for their corners.
const faces_for_a_tile = 128

// What a block has seen so far. A point's exposure is the most that the solid angles which were
// added in single precision can come to, whichever way they face.
data Tally {
  half_angles: Layers<F64> = [[0.0; lanes]; layers],
  exposures: Layers<F64> = [[0.0; lanes]; layers],
}

// Returns false, and adds nothing, if any of the points is too near for single precision.
inline fn Tally.expose(edit self, block: Block, patch: Patch) -> Bool {
  var gaps_squared = [[0.0; lanes]; layers], too_near = 0
  for layer in 0..layers {
    for lane in 0..lanes {
      gaps_squared[layer][lane] = patch.bounds.gap_squared(block.point(layer, lane))
      too_near += Int(gaps_squared[layer][lane] < patch.reach * patch.reach)
    }
  }

  if too_near > 0 { return false }
  for layer in 0..layers {
    for lane in 0..lanes {
      @exposures[layer][lane] += patch.area / gaps_squared[layer][lane]
    }
  }

  true
}

// Uses single precision wherever it can.
simd fn Tally.add_quickly(edit self, block: Block, tiles: [Tile]) {
  var distances = far.blank_distances()
  for tile in tiles {
    var near_groups: u64 = 0
    if not @expose(block, tile.patch) {
      for group, patch in tile.group_patches {
        if not @expose(block, patch) {
          near_groups |= u64(1) << group
          near.add_half_angles(edit @half_angles, block, tile.triangles_of(group))
        }
      }
    }

    far.add_half_angles(edit @half_angles, block, tile, near_groups, edit distances)
  }
}

// A limit on the error in each of the block's winding numbers.
fn Tally.error_limit(self) -> F64 {
  var most = 0.0
  for layer in @exposures {
    for exposure in layer { most = max(most, exposure) }
  }

  far.relative_error * most / (4.0 * pi)
}

// A block that would run past the last point repeats it.
fn block_of(points: [Point], number: Int) -> Block {
  Block.of(n => points[min(number * block_size + n, points.size - 1)])
}

fn tally_blocks(points: [Point], mesh: Mesh, order: [u32], space: Bounds) -> List<Tally> {
  var tallies = List.filled(points.size.ceil_div(block_size), Tally {})
  for faces in order.chunks(faces_at_once) {
    packed = parallel.filled_by(faces.size.ceil_div(faces_for_a_tile), n => {
      run = faces[n * faces_for_a_tile..].first_items(faces_for_a_tile)
      tiles.pack(run.map(face => mesh.triangle(face)), space)
    })

    var all = List<Tile>()
    for part in take packed { all.append(part) }
    tallies.parallel_each((number, edit tally) => tally.add_quickly(block_of(points, number), all))
  }

  tallies
}

// Each is within `tolerance` of the plain version's. `order` is the mesh's arrangement, and `space`
// has to hold the mesh and the points.
pub fn numbers(
  points: [Point],
  mesh: Mesh,
  order: [u32],
  space: Bounds,
  tolerance: F64,
) -> List<F64> {
  var tallies = tally_blocks(points, mesh, order, space)
  tallies.parallel_each((number, edit tally) => {
    if tally.error_limit() > tolerance {
      // It takes dozens of surfaces on top of each other to get here.
      tally = Tally {}
      block = block_of(points, number)
      for face in order {
        near.add_half_angles(edit tally.half_angles, block, [mesh.triangle(face)])
      }
    }
  })

  List.filled_by(
    points.size,
    n => tallies[n / block_size].half_angles[n / lanes % layers][n % lanes] / (2.0 * pi),
  )
}
