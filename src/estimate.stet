// A first sum of every triangle at every point of a brick, in as little precision as will do. It
// comes with a limit on its error, so it settles all the points that aren't near the threshold.
import math { pi }
import ./block { Block, lanes, layers }
import ./brick { Brick, Sums, largest_side, smallest_side }
import ./bundles { Bundle, bundle_size }
import ./byte_kernel { Batch }
import ./choice
import ./float_kernel
import ./geometry { Triangle }
import ./grid { Grid }
import ./mesh { Mesh }
import ./near
import ./view { Viewpoints }

// The error to aim for. With more, the estimate is quicker, but more points have to be done again.
const budget = 0.4

// `order` is the mesh's arrangement, which the bundles were cut from.
pub data Model { mesh: read Mesh, order: [u32], bundles: [Bundle], grid: Grid }

const slots = largest_side * largest_side * largest_side

// By `brick.slot`. Each number is within its error limit of the plain version's.
pub data Estimates { numbers: [F32; slots], error_limits: [F32; slots] }

pub simd fn of(points: Brick, model: Model) -> Estimates {
  // Declaring these in a `simd fn` aligns them for vectors.
  var sums = [[F32(0); 16]; slots], batch = byte_kernel.blank_batch()
  var error_limits = [F32(0); slots]
  everything = List.filled_by(model.bundles.size, number => u32(number))
  add(edit sums, edit error_limits, edit batch, points, model, everything, 0.0)

  var numbers = [F32(0); slots]
  for slot, parts in sums[..] {
    var total = F32(0)
    for part in parts { total += part }
    numbers[slot] = total
  }

  Estimates { numbers, error_limits }
}

// Adds the bundles that are `pending`, to sums that may already be off by `spent`. A smaller brick
// takes longer for each point but has less error, so it gets the bundles that are too near for a
// larger.
fn add(
  edit sums: Sums,
  edit error_limits: [F32],
  edit batch: Batch,
  points: Brick,
  model: Model,
  pending: [u32],
  spent: F32,
) {
  from = Viewpoints(points)
  chosen = choice.make(
    from,
    model.bundles,
    pending,
    budget - spent,
    if points.side == smallest_side { 0.2 } else { 0.4 },
  )
  var laid = 0
  for n, offer in chosen.offers {
    byte_kernel.lay(edit batch, laid, model.bundles[offer.bundle], offer.view, points, from)
    laid += 1
    if laid == byte_kernel.batch_size
        or chosen.offers.get(n + 1)?.view.unit_rank != offer.view.unit_rank {
      byte_kernel.add(edit sums, points, batch, laid, view.unit_size(offer.view.unit_rank))
      laid = 0
    }
  }

  if points.side > smallest_side {
    for number in 0..8 {
      part = points.eighth(number) else continue
      add(
        edit sums,
        edit error_limits,
        edit batch,
        part,
        model,
        chosen.rest,
        spent + chosen.errors[number],
      )
    }

    return
  }

  var error = spent + choice.largest(chosen.errors)
  error += add_nearby(edit sums, points, model, chosen.rest, budget - error)
  start = brick.slot(points.low)
  for column in 0..smallest_side * smallest_side {
    at = start + brick.slot_step(column % smallest_side, column / smallest_side, 0)
    error_limits[at..at + smallest_side].fill(error)
  }
}

// Adds bundles to a smallest brick, and returns a limit on their error, which should be near
// `room`.
fn add_nearby(edit sums: Sums, points: Brick, model: Model, pending: [u32], room: F32) -> F32 {
  var error = F32(0), nearest = List<Triangle>()
  for number in pending {
    (added, left_out) = float_kernel.add(edit sums, points, model.bundles[number], room * 0.0015)
    error += added
    var rest = left_out
    while rest != 0 {
      nearest.push(
        model.mesh.triangle(model.order[Int(number) * bundle_size + rest.trailing_zeros()])
      )
      rest &= rest - 1
    }
  }

  if nearest.size > 0 { add_precisely(edit sums, points, nearest, model.grid) }
  error + F32(nearest.size) * 1e-6  // The sums round even those.
}

fn add_precisely(edit sums: Sums, points: Brick, triangles: [Triangle], grid: Grid) {
  [x, y, z] = points.low
  var half_angles = [[0.0; lanes]; layers]
  near.add_half_angles(
    edit half_angles,
    Block.of(n => grid.sample([x + n % 4, y + n / 4 % 4, z + n / 16])),
    triangles,
  )
  start = brick.slot(points.low)
  for layer in 0..layers {
    for lane, angle in half_angles[layer] {
      sums[start + brick.slot_step(lane % 4, lane / 4, layer)][0] += F32(angle * (0.5 / pi))
    }
  }
}
