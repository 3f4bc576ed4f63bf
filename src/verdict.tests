const solid = Verdict { is_solid: true, is_inside_out: false, is_uncertain: false }
const empty = Verdict { ..solid, is_solid: false }

test "an estimate decides only if the band is beyond its limit on error" {
  expect of_estimate(0.92, 0.4) == solid and of_estimate(0.08, 0.4) == empty
  expect of_estimate(-0.92, 0.4) == Verdict { ..solid, is_inside_out: true }
  expect of_estimate(each(0.905, 0.095, -0.905, -0.095), 0.4) is none
}

test "an estimate that isn't finite, or has no limit, decides nothing" {
  odd = each(F32.nan(), F32.infinity())
  expect of_estimate(odd, 0.0) is none and of_estimate(1.0, odd) is none
}
