// Precise winding numbers. Every triangle is added at every point, by one of two kernels.
import math { pi }
import parallel
import ./arrangement
import ./block { Block, Layers, block_size, lanes, layers }
import ./far
import ./geometry { Bounds, Point, Triangle }
import ./mesh { Mesh }
import ./near
import ./tiles { Patch, Tile }

// Tiles take five times the mesh's memory, so only this many faces are packed at a time.
const faces_at_once = 8192

// Any more seldom fit, for their corners.
const faces_for_a_tile = 128

// What a block has seen so far. A point's exposure is the most that the solid angles which were
// added in single precision can come to, whichever way they face.
data Tally {
  half_angles: Layers<F64> = [[0.0; lanes]; layers],
  exposures: Layers<F64> = [[0.0; lanes]; layers],
  added: ProofOnly<List<Triangle>> = proof_only([]),
}

// Since `was`, the kernels have been given just these triangles, in some order.
spec fn Tally.adds(self, was: Tally, triangles: [Triangle]) -> Bool {
  every triangle: Triangle {
    @added.count_of(triangle) == was.added.count_of(triangle) + triangles.count_of(triangle)
  }
}

inline fn Tally.add_near(edit self, block: Block, triangles: [Triangle]) {
  claim @adds(old self, triangles)

  near.add_half_angles(edit @half_angles, block, triangles)
  @added = proof_only(@added + triangles)
}

inline fn Tally.add_far(
  edit self,
  block: Block,
  tile: Tile,
  near_groups: u64,
  edit distances: far.Distances,
) {
  claim @adds(old self, far_triangles(tile, near_groups, tile.groups.size))

  far.add_half_angles(edit @half_angles, block, tile, near_groups, edit distances)
  @added = proof_only(@added + far_triangles(tile, near_groups, tile.groups.size))
}

// Those in the tile's first `count` groups, apart from the near ones.
spec fn far_triangles(tile: Tile, near_groups: u64, count: Int) -> [Triangle] {
  decreases count

  if count <= 0 { return [] }
  earlier = far_triangles(tile, near_groups, count - 1)
  if has_bit(near_groups, count - 1) { earlier } else { earlier + tile.in_groups(count - 1, count) }
}

proof fn ignores_later_groups(tile: Tile, a: u64, b: u64, count: Int) {
  require every group in 0..count { has_bit(a, group) == has_bit(b, group) }
  decreases count
  claim identical(far_triangles(tile, a, count), far_triangles(tile, b, count))

  if count > 0 { ignores_later_groups(tile, a, b, count - 1) }
}

// Returns false, and adds nothing, if any of the points is too near for single precision.
inline fn Tally.expose(edit self, block: Block, patch: Patch) -> Bool {
  var gaps_squared = [[0.0; lanes]; layers], too_near = 0
  for layer in 0..layers {
    for lane in 0..lanes {
      gaps_squared[layer][lane] = patch.bounds.gap_squared(block.point(layer, lane))
      too_near += Int(gaps_squared[layer][lane] < patch.reach * patch.reach)
    }
  }

  if too_near > 0 { return false }
  for layer in 0..layers {
    for lane in 0..lanes {
      @exposures[layer][lane] += patch.area / gaps_squared[layer][lane]
    }
  }

  true
}

// Uses single precision wherever it can.
simd fn Tally.add_quickly(edit self, block: Block, all: [Tile]) {
  claim @adds(old self, tiles.triangles_in(all))

  var distances = far.blank_distances()
  for done, tile in all {
    invariant @adds(old self, tiles.triangles_in(all[..done]))

    @add_tile(block, tile, edit distances)
  }
}

inline fn Tally.add_tile(edit self, block: Block, tile: Tile, edit distances: far.Distances) {
  claim @adds(old self, tile.triangles)

  var near_groups: u64 = 0
  if not @expose(block, tile.patch) {
    for group, patch in tile.group_patches {
      invariant every later in group..64 { not has_bit(near_groups, later) }
      invariant every triangle: Triangle {
        @added.count_of(triangle) + far_triangles(tile, near_groups, group).count_of(triangle)
          == (old @added).count_of(triangle) + tile.in_groups(0, group).count_of(triangle)
      }

      if not @expose(block, patch) {
        spec earlier = near_groups
        near_groups |= u64(1) << group

        proof ignores_later_groups(tile, earlier, near_groups, group)
        @add_near(block, tile.triangles_of(group))
      }
    }
  }

  proof all_are_far(tile, tile.groups.size)
  @add_far(block, tile, near_groups, edit distances)
}

proof fn all_are_far(tile: Tile, count: Int) {
  require count >= 0
  decreases count
  claim identical(far_triangles(tile, 0, count), tile.in_groups(0, count))

  if count > 0 { all_are_far(tile, count - 1) }
}

// A limit on the error in each of the block's winding numbers.
fn Tally.error_limit(self) -> F64 {
  var most = 0.0
  for layer in @exposures {
    for exposure in layer { most = max(most, exposure) }
  }

  far.relative_error * most / (4.0 * pi)
}

// A block that would run past the last point repeats it.
fn block_of(points: [Point], number: Int) -> Block {
  Block.of(n => points[min(number * block_size + n, points.size - 1)])
}

fn tiles_of(mesh: Mesh, faces: [u32], space: Bounds) -> List<Tile> {
  claim identical(tiles.triangles_in(result), mesh.triangles_at(faces))

  packed = parallel.filled_by(faces.size.ceil_div(faces_for_a_tile), n => {
    pack_run(mesh, faces[n * faces_for_a_tile..min((n + 1) * faces_for_a_tile, faces.size)], space)
  })

  var all = List<Tile>()
  for n, part in take packed {
    invariant identical(
      tiles.triangles_in(all),
      mesh.triangles_at(faces[..min(n * faces_for_a_tile, faces.size)]),
    )

    all.append(part)
  }

  all
}

fn pack_run(mesh: Mesh, faces: [u32], space: Bounds) -> List<Tile> {
  claim identical(tiles.triangles_in(result), mesh.triangles_at(faces))

  tiles.pack(faces.map(face => mesh.triangle(face)), space)
}

fn tally_blocks(points: [Point], mesh: Mesh, order: [u32], space: Bounds) -> List<Tally> {
  claim result.size == points.size.ceil_div(block_size)
  claim every tally in result { tally.adds(Tally {}, mesh.triangles_at(order)) }

  var tallies = List.filled(points.size.ceil_div(block_size), Tally {}), done = 0
  while done < order.size {
    end = min(done + faces_at_once, order.size)
    prove identical(
      mesh.triangles_at(order[..end]),
      mesh.triangles_at(order[..done]) + mesh.triangles_at(order[done..end]),
    )
    add_to_each(edit tallies, points, tiles_of(mesh, order[done..end], space))
    done = end
  }

  tallies
}

fn add_to_each(edit tallies: [Tally], points: [Point], all: [Tile]) {
  claim every n, tally in tallies { tally.adds((old tallies)[n], tiles.triangles_in(all)) }

  tallies.parallel_each((number, edit tally) => tally.add_quickly(block_of(points, number), all))
}

// Uses double precision throughout.
fn tally_slowly(block: Block, mesh: Mesh, order: [u32]) -> Tally {
  claim result.adds(Tally {}, mesh.triangles_at(order))

  var tally = Tally {}
  for face in order { tally.add_near(block, [mesh.triangle(face)]) }

  tally
}

fn tally_within(
  points: [Point],
  mesh: Mesh,
  order: [u32],
  space: Bounds,
  tolerance: F64,
) -> List<Tally> {
  // Every triangle is added exactly once to every block.
  proved require arrangement.has_each_once(order, mesh.faces.size)
  claim result.size == points.size.ceil_div(block_size)
  claim every tally in result { tally.adds(Tally {}, mesh.triangles_at(order)) }

  var tallies = tally_blocks(points, mesh, order, space)
  tallies.parallel_each((number, edit tally) => {
    // It takes dozens of surfaces on top of each other to get here.
    if tally.error_limit() > tolerance {
      tally = tally_slowly(block_of(points, number), mesh, order)
    }
  })

  tallies
}

// Each is within `tolerance` of the plain version's. `order` is the mesh's arrangement, and `space`
// has to hold the mesh and the points.
pub fn numbers(
  points: [Point],
  mesh: Mesh,
  order: [u32],
  space: Bounds,
  tolerance: F64,
) -> List<F64> {
  proved require arrangement.has_each_once(order, mesh.faces.size)

  tallies = tally_within(points, mesh, order, space, tolerance)
  List.filled_by(
    points.size,
    n => tallies[n / block_size].half_angles[n / lanes % layers][n % lanes] / (2.0 * pi),
  )
}
