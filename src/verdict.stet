// What a winding number says about its cell.

// A cell is solid if the magnitude of its winding number reaches this.
pub const threshold = 0.5

// Within this much of the threshold, the plain version might decide otherwise.
pub const band = 0.01

// Single precision may use this much of the band. Double precision needs far less than the rest.
pub const tolerance = 0.9 * band

// A larger estimate decides nothing, since rounding would begin to eat into the band.
const largest_estimate = 256.0

pub data Verdict { is_solid: Bool, is_inside_out: Bool, is_uncertain: Bool }

// It's what the plain version's number says, unless it's uncertain. And then that number really is
// near the threshold. The limits are spelled out, so that they don't follow a slip in the
// constants.
pub spec fn Verdict.agrees_with(self, plain: F64) -> Bool {
  if @is_uncertain {
    0.48 <= plain.abs() <= 0.52
  } else {
    @is_solid == (plain.abs() >= 0.5) and @is_inside_out == (plain <= -0.5)
  }
}

// An estimate with no finite limit promises nothing.
pub spec fn is_within_limit(number: F32, error_limit: F32, plain: F64) -> Bool {
  if error_limit < F32.infinity() { (F64(number) - plain).abs() <= F64(error_limit) }
}

pub spec fn is_precise(number: F64, plain: F64) -> Bool { (number - plain).abs() <= 0.0095 }

// It's none if the error leaves room for the cell to be in the band.
pub inline fn of_estimate(number: F32, error_limit: F32) -> Verdict? {
  claim if result is some(found) {
    not found.is_uncertain and every plain: F64 {
      if is_within_limit(number, error_limit, plain) {
        found.agrees_with(plain) and not 0.4901 <= plain.abs() <= 0.5099
      }
    }
  }

  // An estimate that's clear of the band does decide its cell.
  claim if 0.0 <= error_limit <= 0.45 and (number.abs() <= 0.03 or 0.97 <= number.abs() <= 100.0) {
    result is not none
  }

  if not (number.abs() <= largest_estimate
      and (number.abs() - threshold).abs() > band + error_limit) {
    return none
  }

  Verdict {
    is_solid: number.abs() >= threshold,
    is_inside_out: number <= -threshold,
    is_uncertain: false,
  }
}

pub fn of_precise(number: F64) -> Verdict {
  claim every plain: F64 {
    if is_precise(number, plain) { result.agrees_with(plain) }
  }

  claim if 0.490_001 <= number.abs() <= 0.509_999 { result.is_uncertain }
  claim if result.is_uncertain { 0.489_999 <= number.abs() <= 0.510_001 }

  if not number.is_finite() { panic("the kernels keep their numbers in range") }
  Verdict {
    is_solid: number.abs() >= threshold,
    is_inside_out: number <= -threshold,
    is_uncertain: number.abs().is_near(threshold, band),
  }
}
