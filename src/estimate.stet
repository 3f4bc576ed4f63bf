// A first sum of every triangle at every point of a brick, in as little precision as will do. It
// comes with a limit on its error, so it settles all the points that aren't near the threshold.
import math { pi }
import ./angle_kernel { Facet }
import ./brick { Brick, Sums, largest_side, smallest_side }
import ./bundles { Bundle, bundle_size }
import ./byte_kernel { Batch }
import ./choice
import ./float_kernel
import ./grid { Grid }
import ./mesh { Mesh }
import ./view { Viewpoints, larger }

// The error to aim for. With more, the estimate is quicker, but more points have to be done again.
const budget = 0.42

// In the float kernel, the bundles share what's left of that. One triangle may have this much of
// its bundle's share, since most need far less.
const share_for_a_triangle = 0.08

// `order` is the mesh's arrangement, which the bundles were cut from.
pub data Model { mesh: read Mesh, order: [u32], bundles: [Bundle], grid: Grid }

const slots = largest_side * largest_side * largest_side

// By `brick.slot`. Each number is within its error limit of the plain version's.
pub data Estimates { numbers: [F32; slots], error_limits: [F32; slots] }

pub simd fn of(points: Brick, model: Model) -> Estimates {
  // Declaring these in a `simd fn` aligns them for vectors.
  var sums = [[F32(0); 16]; slots], batch = byte_kernel.blank_batch()
  var error_limits = [F32(0); slots]
  everything = List.filled_by(model.bundles.size, number => u32(number))
  add(edit sums, edit error_limits, edit batch, points, model, everything, 0.0)

  var numbers = [F32(0); slots]
  for slot, parts in sums[..] { numbers[slot] = brick.total(parts) }
  Estimates { numbers, error_limits }
}

// Adds the bundles that are `pending`, to sums that may already be off by `spent`. A smaller brick
// takes longer for each point but has less error, so it gets the bundles that are too near for a
// larger.
fn add(
  edit sums: Sums,
  edit error_limits: [F32],
  edit batch: Batch,
  points: Brick,
  model: Model,
  pending: [u32],
  spent: F32,
) {
  from = Viewpoints(points)
  reserve: F32 = if points.side == smallest_side { 0.2 } else { 0.4 }  // Both were found by timing.
  chosen = choice.make(from, model.bundles, pending, budget - spent, reserve)
  var laid = 0
  for n, offer in chosen.offers {
    if chosen.offers.get(n + 1) is some(next) { model.bundles[next.bundle].prefetch() }
    byte_kernel.lay(edit batch, laid, model.bundles[offer.bundle], offer.view, points, from)
    laid += 1
    if laid == byte_kernel.batch_size
        or chosen.offers.get(n + 1)?.view.unit_rank != offer.view.unit_rank {
      byte_kernel.add(edit sums, points, batch, laid, view.unit_size(offer.view.unit_rank))
      laid = 0
    }
  }

  if points.side > smallest_side {
    for number in 0..8 {
      part = points.eighth(number) else continue
      add(
        edit sums,
        edit error_limits,
        edit batch,
        part,
        model,
        chosen.rest,
        spent + chosen.errors[number],
      )
    }

    return
  }

  add_nearby(
    edit sums,
    edit error_limits,
    points,
    model,
    chosen.rest,
    spent + choice.largest(chosen.errors),
  )
}

// Finishes a smallest brick, whose other bundles are too near for bytes.
simd fn add_nearby(
  edit sums: Sums,
  edit error_limits: [F32],
  points: Brick,
  model: Model,
  pending: [u32],
  spent: F32,
) {
  (origin, scale) = (model.grid.sample(points.low), 1.0 / model.grid.cell_size)
  var error = spent, nearest = List<Facet>()
  for done, number in pending {
    allowed = larger(budget - error, 0.0) / F32(pending.size - done + 2) * share_for_a_triangle
    (added, left_out) = float_kernel.add(edit sums, points, model.bundles[number], allowed)
    error += added
    var rest = left_out
    for _ in 0..left_out.count_ones() {
      face = model.order[Int(number) * bundle_size + rest.trailing_zeros()]
      nearest.push(Facet(model.mesh.triangle(face).relative_to(origin, scale)))
      rest &= rest - 1
    }

    if nearest.size > angle_kernel.most_facets - bundle_size {
      add_angles(edit sums, edit error_limits, points, nearest, 0.0)
      nearest.clear()
    }
  }

  add_angles(edit sums, edit error_limits, points, nearest, error)
}

// `error` is added to every point's limit too.
simd fn add_angles(
  edit sums: Sums,
  edit error_limits: [F32],
  points: Brick,
  facets: [Facet],
  error: F32,
) {
  (found, start) = (angle_kernel.sum(facets), brick.slot(points.low))
  for lane in 0..smallest_side * smallest_side {
    column = start + brick.slot_step(lane % smallest_side, lane / smallest_side, 0)
    for layer in 0..smallest_side {
      sums[column + layer][0] += found.totals[layer][lane] * F32(0.5 / pi)
      error_limits[column + layer] += found.error_limits[layer][lane] * F32(0.5 / pi) + error
    }
  }
}
