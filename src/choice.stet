// Chooses the bundles that the byte kernel takes for a brick, within the error that there's room
// for.
import ./bundles { Bundle }
import ./view { Eighths, View, Viewpoints, larger }

// A bundle that the byte kernel could take. Each grade of error is up to 1.25 times the last.
pub data Offer { bundle: u32, grade: u8, view: View }

const grades = 112

fn grade_of(error: F32) -> Int { max(Int(error.bits() >> 21) - (127 * 4 - grades), 0) }
fn error_of(grade: Int) -> F32 { F32.from_bits(u32(grade + 1 + 127 * 4 - grades) << 21) }

pub inline fn largest(errors: Eighths) -> F32 {
  larger(
    larger(larger(errors[0], errors[4]), larger(errors[2], errors[6])),
    larger(larger(errors[1], errors[5]), larger(errors[3], errors[7])),
  )
}

// `offers` are in the order of their units.
pub data Choice { offers: List<Offer>, errors: Eighths, rest: List<u32> }

pub spec fn Choice.times(self, bundle: u32) -> Int {
  @offers.count(offer => offer.bundle == bundle) + @rest.count_of(bundle)
}

// Every bundle takes the same time, so this chooses those with the least error, as far as there's
// room. For each one that's left, it saves `reserve` times the largest error that it took.
pub simd fn make(
  from: Viewpoints,
  all: [Bundle],
  pending: [u32],
  room: F32,
  reserve: F32,
) -> Choice {
  // Each bundle is either taken or left, and never both.
  claim every bundle: u32 { result.times(bundle) == pending.count_of(bundle) }

  var chosen = Choice { offers: [], errors: [0.0; 8], rest: [] }
  var errors_by_grade = [[F32(0); 8]; grades], counts = [u32(0); grades], first_grade = grades
  chosen.offers.reserve(pending.size)
  for done, bundle in pending {
    invariant every other: u32 { chosen.times(other) == pending[..done].count_of(other) }

    if from.view(all[bundle]) is some(view) {
      errors = from.errors(all[bundle], view)
      grade = grade_of(largest(errors))
      if grade < grades {
        var total = errors_by_grade[grade]
        for k in 0..8 { total[k] += errors[k] }
        errors_by_grade[grade] = total
        counts[grade] += 1
        first_grade = min(first_grade, grade)
        chosen.offers.push(Offer { bundle, grade: u8(grade), view })
        continue
      }
    }

    chosen.rest.push(bundle)
  }

  var end = first_grade, left = pending.size
  while end < grades and left > chosen.rest.size {
    var errors = chosen.errors
    for k in 0..8 { errors[k] += errors_by_grade[end][k] }
    left -= counts[end]
    if not (largest(errors) + reserve * error_of(end) * F32(left) <= room) { break }
    chosen.errors = errors
    end += 1
  }

  chosen.leave_grades_from(end)
  chosen.offers.sort_by_int(offer => Int(offer.view.unit_rank))
  chosen
}

inline fn Choice.leave_grades_from(edit self, end: Int) {
  claim every bundle: u32 { @times(bundle) == (old self).times(bundle) }

  for done, offer in @offers {
    invariant every bundle: u32 {
      @rest.count_of(bundle)
          + @offers[..done].filter(kept => kept.grade < end).count(kept => kept.bundle == bundle)
        == (old @rest).count_of(bundle)
          + @offers[..done].count(any_offer => any_offer.bundle == bundle)
    }

    if offer.grade >= end { @rest.push(offer.bundle) }
  }

  @offers.retain(offer => offer.grade < end)
}
