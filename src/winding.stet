// Winding numbers for a block of points. Every triangle is added at every point, by one of two
// kernels.
import math { pi }
import ./block { Block, Layers, lanes, side }
import ./far
import ./geometry { Bounds }
import ./near
import ./tiles { Patch, Tile }

// The most that the patch's solid angles can add up to, whichever way they face, from any point in
// `viewpoints`. It's none if those are too near for single precision.
fn exposure_from(viewpoints: Bounds, patch: Patch) -> F64? {
  gap_squared = patch.bounds.gap_squared(viewpoints)
  if gap_squared >= patch.reach * patch.reach { patch.area / gap_squared } else { none }
}

// Uses single precision wherever it can, and returns a limit on the error in a winding number.
simd fn add_quickly(edit totals: Layers<F64>, block: Block, tiles: [Tile]) -> F64 {
  viewpoints = block.bounds()
  var distances = far.blank_distances(), total_exposure = 0.0
  for tile in tiles {
    var near_groups: u64 = 0
    if exposure_from(viewpoints, tile.patch) is some(exposure) {
      total_exposure += exposure
    } else {
      for group, patch in tile.group_patches {
        if exposure_from(viewpoints, patch) is some(exposure) {
          total_exposure += exposure
        } else {
          near_groups |= u64(1) << group
          near.add_half_angles(edit totals, block, tile.triangles_of(group))
        }
      }
    }

    far.add_half_angles(edit totals, block, tile, near_groups, edit distances)
  }

  far.relative_error * total_exposure / (4.0 * pi)
}

// Each is within `tolerance` of the plain version's.
pub fn numbers(block: Block, tiles: [Tile], tolerance: F64) -> Layers<F64> {
  var totals = [[0.0; lanes]; side]
  if add_quickly(edit totals, block, tiles) > tolerance {
    // It takes dozens of surfaces on top of each other to get here.
    totals = [[0.0; lanes]; side]
    for tile in tiles { near.add_half_angles(edit totals, block, tile.triangles) }
  }

  for edit layer in totals {
    for edit total in layer { total /= 2.0 * pi }
  }

  totals
}
