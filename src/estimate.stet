// A first sum of every triangle at every point of a brick, in as little precision as will do. It
// comes with a limit on its error, so it settles all the points that aren't near the threshold.
import masks
import math { pi }
import ./angle_kernel { Facet }
import ./arrangement
import ./brick { Brick, Sums, largest_side, smallest_side }
import ./bundles { Bundle, bundle_size }
import ./byte_kernel { Batch }
import ./choice { Offer }
import ./float_kernel
import ./geometry { Point }
import ./grid { Grid }
import ./ledger { Call, Ledger, Term }
import ./mesh { Mesh }
import ./view { Viewpoints, larger }

// The error to aim for. With more, the estimate is quicker, but more points have to be done again.
const budget = 0.42

// In the float kernel, the bundles share what's left of that. One triangle may have this much of
// its bundle's share, since most need far less.
const share_for_a_triangle = 0.08

// `order` is the mesh's arrangement, which the bundles were cut from.
pub data Model { mesh: read Mesh, order: [u32], bundles: [Bundle], grid: Grid }

// Each of the mesh's faces has exactly one lane in the bundles.
pub spec fn Model.is_whole(self) -> Bool {
  arrangement.has_each_once(@order, @mesh.faces.size)
    and bundles.have_lanes_for(@bundles, @order.size)
}

const slots = largest_side * largest_side * largest_side

// By `brick.slot`. Each number is within its error limit of the plain version's.
pub data Estimates { numbers: [F32; slots], error_limits: [F32; slots], added: ProofOnly<Ledger> }

pub simd fn of(points: Brick, model: Model) -> Estimates {
  proved require points.is_sized(), model.is_whole()

  // Every triangle is added exactly once at every point.
  claim every term: Term {
    result.added.times(term) == Int(term.bundle < model.bundles.size and points.has(term.cell))
  }

  // Declaring these in a `simd fn` aligns them for vectors.
  var sums = [[F32(0); 16]; slots], batch = byte_kernel.blank_batch()
  var error_limits = [F32(0); slots], added: ProofOnly<Ledger> = proof_only(Ledger {})
  everything = List.filled_by(model.bundles.size, number => u32(number))
  add(edit sums, edit error_limits, edit batch, points, model, everything, 0.0, edit added)
  prove every bundle: u32 { everything.count_of(bundle) == Int(bundle < everything.size) } by {
    counts_once(everything, bundle)
  }

  var numbers = [F32(0); slots]
  for slot, parts in sums[..] { numbers[slot] = brick.total(parts) }
  Estimates { numbers, error_limits, added }
}

proof fn counts_once(numbers: [u32], wanted: u32) {
  require every n, number in numbers { number == n }
  decreases numbers.size
  claim numbers.count_of(wanted) == Int(wanted < numbers.size)

  if numbers.size > 0 { counts_once(numbers[..numbers.size - 1], wanted) }
}

// Adds the bundles that are `pending`, to sums that may already be off by `spent`. A smaller brick
// takes longer for each point but has less error, so it gets the bundles that are too near for a
// larger.
fn add(
  edit sums: Sums,
  edit error_limits: [F32],
  edit batch: Batch,
  points: Brick,
  model: Model,
  pending: [u32],
  spent: F32,
  edit added: ProofOnly<Ledger>,
) {
  proved require points.is_sized()
  claim added.adds(old added, points, pending)

  from = Viewpoints(points)
  reserve: F32 = if points.side == smallest_side { 0.2 } else { 0.4 }  // Both were found by timing.
  chosen = choice.make(from, model.bundles, pending, budget - spent, reserve)
  add_distant(edit sums, edit batch, points, from, model, chosen.offers, edit added)
  if points.side == smallest_side {
    error = spent + choice.largest(chosen.errors)
    add_nearby(edit sums, edit error_limits, points, model, chosen.rest, error, edit added)
    return
  }

  spec distant = added
  for number in 0..8 {
    invariant every term: Term {
      is_done = points.has(term.cell) and points.eighth_with(term.cell) < number
      added.times(term)
        == distant.times(term) + if is_done { chosen.rest.count_of(term.bundle) } else { 0 }
    }

    part = points.eighth(number) else continue
    error = spent + chosen.errors[number]
    add(edit sums, edit error_limits, edit batch, part, model, chosen.rest, error, edit added)
  }
}

// Adds these bundles in bytes, a batch at a time.
inline fn add_distant(
  edit sums: Sums,
  edit batch: Batch,
  points: Brick,
  from: Viewpoints,
  model: Model,
  offers: [Offer],
  edit added: ProofOnly<Ledger>,
) {
  claim every term: Term {
    added.times(term) == (old added).times(term) + Call.bytes(points, offers).times(term)
  }

  var laid = 0, members: ProofOnly<List<Offer>> = proof_only([])
  for n, offer in offers {
    invariant laid == 0
      or n < offers.size
        and every i in n - laid..n { offers[i].view.unit_rank == offers[n].view.unit_rank }
    invariant every term: Term {
      added.times(term)
        == (old added).times(term) + Call.bytes(points, offers[..n - laid]).times(term)
    }

    if offers.get(n + 1) is some(next) { model.bundles[next.bundle].prefetch() }
    lay(edit batch, laid, offer, points, from, model, edit members)
    laid += 1
    prove identical(members[..laid], offers[n + 1 - laid..n + 1])
    if laid == byte_kernel.batch_size or offers.get(n + 1)?.view.unit_rank != offer.view.unit_rank {
      prove identical(offers[..n + 1], offers[..n + 1 - laid] + members[..laid])
      add_bytes(edit sums, points, batch, laid, offer.view.unit_rank, members, edit added)
      laid = 0
    }
  }
}

// `members` says which bundles the batch holds.
inline fn lay(
  edit batch: Batch,
  member: Int,
  offer: Offer,
  points: Brick,
  from: Viewpoints,
  model: Model,
  edit members: ProofOnly<List<Offer>>,
) {
  proved require 0 <= member <= members.size
  claim identical(members, (old members)[..member] + [offer])

  byte_kernel.lay(edit batch, member, model.bundles[offer.bundle], offer.view, points, from)
  members = proof_only(members[..member] + [offer])
}

inline fn add_bytes(
  edit sums: Sums,
  points: Brick,
  batch: Batch,
  count: Int,
  unit_rank: Int,
  members: ProofOnly<List<Offer>>,
  edit added: ProofOnly<Ledger>,
) {
  proved require 0 <= count <= members.size,
    every offer in members[..count] { offer.view.unit_rank == unit_rank }
  claim identical(added, (old added).after(:bytes(points, members[..count])))

  byte_kernel.add(edit sums, points, batch, count, view.unit_size(unit_rank))
  added = proof_only(added.after(:bytes(points, members[..count])))
}

inline fn add_floats(
  edit sums: Sums,
  points: Brick,
  model: Model,
  bundle: u32,
  allowed: F32,
  edit added: ProofOnly<Ledger>,
) -> (F32, u64) {
  claim identical(added, (old added).after(:floats(points, bundle, result.1)))

  (error, left_out) = float_kernel.add(edit sums, points, model.bundles[bundle], allowed)
  added = proof_only(added.after(:floats(points, bundle, left_out)))
  (error, left_out)
}

// The triangles that wait for the angle kernel, and their positions in the arrangement.
type Nearest { facets: List<Facet> = [], positions: ProofOnly<List<Int>> = proof_only([]) }
  claim @facets.size == @positions.size

inline fn Nearest.push(edit self, position: Int, model: Model, origin: Point, scale: F64) {
  claim @positions == old @positions + [position]

  @facets.push(Facet(model.mesh.triangle(model.order[position]).relative_to(origin, scale)))
  @positions = proof_only(@positions + [position])
}

inline fn Nearest.clear(edit self) {
  @facets.clear()
  @positions = proof_only([])
}

// Finishes a smallest brick, whose other bundles are too near for bytes.
simd fn add_nearby(
  edit sums: Sums,
  edit error_limits: [F32],
  points: Brick,
  model: Model,
  pending: [u32],
  spent: F32,
  edit added: ProofOnly<Ledger>,
) {
  proved require points.is_sized(), points.side == smallest_side
  claim added.adds(old added, points, pending)

  (origin, scale) = (model.grid.sample(points.low), 1.0 / model.grid.cell_size)
  var error = spent, nearest = Nearest {}
  for done, number in pending {
    invariant nearest.facets.size
      == nearest.positions.size
      <= angle_kernel.most_facets - bundle_size
    invariant added.after(:angles(points, nearest.positions))
      .adds(old added, points, pending[..done])

    allowed = larger(budget - error, 0.0) / F32(pending.size - done + 2) * share_for_a_triangle
    (more_error, left_out) = add_floats(edit sums, points, model, number, allowed, edit added)
    error += more_error
    spec earlier = nearest.positions
    var rest = left_out
    while rest != 0 {
      invariant nearest.facets.size
        == nearest.positions.size
        <= earlier.size + masks.first_set_bit(rest)
      invariant every lane in 0..64 { has_bit(left_out, lane) or not has_bit(rest, lane) }
      invariant every term: Term {
        is_pushed =
          term.bundle == number and has_bit(left_out, term.lane) and not has_bit(rest, term.lane)
        nearest.positions.count_of(term.position())
          == earlier.count_of(term.position()) + Int(is_pushed)
      }

      nearest.push(Int(number) * bundle_size + masks.first_set_bit(rest), model, origin, scale)
      rest = masks.clear_first_set_bit(rest)
    }

    if nearest.facets.size > angle_kernel.most_facets - bundle_size {
      add_angles(edit sums, edit error_limits, points, nearest, 0.0, edit added)
      nearest.clear()
    }
  }

  add_angles(edit sums, edit error_limits, points, nearest, error, edit added)
}

// `error` is added to every point's limit too.
simd fn add_angles(
  edit sums: Sums,
  edit error_limits: [F32],
  points: Brick,
  nearest: Nearest,
  error: F32,
  edit added: ProofOnly<Ledger>,
) {
  proved require nearest.facets.size <= angle_kernel.most_facets
  claim identical(added, (old added).after(:angles(points, nearest.positions)))

  added = proof_only(added.after(:angles(points, nearest.positions)))
  (found, start) = (angle_kernel.sum(nearest.facets), brick.slot(points.low))
  for lane in 0..smallest_side * smallest_side {
    column = start + brick.slot_step(lane % smallest_side, lane / smallest_side, 0)
    for layer in 0..smallest_side {
      sums[column + layer][0] += found.totals[layer][lane] * F32(0.5 / pi)
      error_limits[column + layer] += found.error_limits[layer][lane] * F32(0.5 / pi) + error
    }
  }
}
