// A record of the triangles and points that the estimating kernels were given. Only proofs keep it.
import ./brick { Brick }
import ./bundles { bundle_size }
import ./choice { Offer }
import ./lattice { Cell }

type Lane = Int where 0 <= it < bundle_size

// What one triangle adds at one point.
pub data Term { bundle: u32, lane: Lane, cell: Cell }

// One call of a kernel. `positions` are in the mesh's arrangement.
pub spec type Call =
  | bytes(points: Brick, offers: List<Offer>)
  | floats(points: Brick, bundle: u32, left_out: u64)
  | angles(points: Brick, positions: List<Int>)

pub spec fn Call.times(self, term: Term) -> Int {
  match self {
    :bytes(points, offers) => if points.has(term.cell) {
      offers.count(offer => offer.bundle == term.bundle)
    } else {
      0
    }
    :floats(points, bundle, left_out) =>
      Int(points.has(term.cell) and bundle == term.bundle and not has_bit(left_out, term.lane))
    :angles(points, positions) => if points.has(term.cell) {
      positions.count_of(term.position())
    } else {
      0
    }
  }
}

pub spec fn Term.position(self) -> Int { @bundle * bundle_size + @lane }

pub spec data Ledger { calls: List<Call> = [] }

// How often the term has been added.
pub spec fn Ledger.times(self, term: Term) -> Int {
  opaque

  @calls.sum(call => call.times(term))
}

pub spec fn Ledger.after(self, call: Call) -> Ledger {
  opaque

  claim every term: Term { result.times(term) == @times(term) + call.times(term) }

  Ledger { calls: @calls + [call] }
}

// Since `was`, all of these bundles' triangles have been added at all of these points, and no more.
pub spec fn Ledger.adds(self, was: Ledger, points: Brick, bundles: [u32]) -> Bool {
  every term: Term {
    @times(term)
      == was.times(term) + if points.has(term.cell) { bundles.count_of(term.bundle) } else { 0 }
  }
}
