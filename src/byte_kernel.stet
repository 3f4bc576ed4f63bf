// Estimates what each of a bundle's triangles adds at each of a brick's points, in bytes. Most of
// the program's time is spent here.
//
// A point takes three instructions for 64 triangles: one looks up each one's falloff by its squared
// distance, one adds up each one's rise, and one multiplies those and adds them to the point's
// sums. Both a rise and a squared distance have a part for each axis, and those parts are laid out
// first.
import ./brick { Brick, Sums, largest_side }
import ./bundles { Bundle, Fractions, bundle_size }
import ./view { Approach, View, Viewpoints, step_size, step_sizes, strongest }

type Row = [u8; bundle_size]

// For each size of step, one over the distance cubed at each number of steps.
const falloffs = falloff_tables()

fn falloff_tables() -> [[u8; 256]; step_sizes] {
  var tables = [[u8(0); 256]; step_sizes]
  for rank in 0..step_sizes {
    for steps in 0..256 {
      square = 1.0 + F64(steps) * F64(step_size(rank))
      tables[rank][steps] =
        u8((strongest / (square * square.sqrt())).round().to_int() else panic("it's a byte"))
    }
  }

  tables
}

// A bundle's parts for one of a brick's coordinates. Those for x and y are in halves, so that their
// mean is their sum. For z, `distances` is a table of the falloff at each place.
pub data Parts { distances: Row, rises: Row }

// Bundles whose sums have the same unit are added together, from the processor's first cache.
pub const batch_size = 16
pub type Member = Int where 0 <= it < batch_size

// By axis, then by coordinate, and then by bundle.
pub type Batch = [[[Parts; batch_size]; largest_side]; 3]

pub inline fn blank_batch() -> Batch {
  [[[Parts { distances: [0; bundle_size], rises: [0; bundle_size] }; batch_size]; largest_side]; 3]
}

// The parts are worked out in 16 bits, and modulo 2^16, since only their totals have to be in
// range.
inline fn nearest_whole(number: F32) -> i16 { i16.wrap((number + 12_582_912.0).bits()) }

inline fn part_of(fraction: i16, all: i16) -> i16 {
  i16.wrap((i32(fraction) * i32(all) + 0x4000) >> 15)
}

// Adds `fraction * (constant + offset * slope)` in each lane.
inline fn add_products(
  edit totals: Fractions,
  fractions: Fractions,
  offsets: Fractions,
  constant: F32,
  slope: F32,
) {
  (whole_constant, whole_slope) = (nearest_whole(constant), nearest_whole(slope))
  for k in 0..bundle_size {
    totals[k] =
      totals[k] +% part_of(fractions[k], whole_constant +% part_of(offsets[k], whole_slope))
  }
}

inline fn scaled(fractions: Fractions, all: F32) -> Fractions {
  whole_all = nearest_whole(all)
  var parts = [i16(0); bundle_size]
  for k in 0..bundle_size { parts[k] = part_of(fractions[k], whole_all) }
  parts
}

// Row n is the high bytes of `first + n * slopes + extra(n)`.
inline fn each_row(
  count: Int,
  first: Fractions,
  slopes: Fractions,
  extra: fn(Int) -> i16,
  store: fn(Int, Row),
) {
  var totals = first
  for n in 0..count {
    more = extra(n)
    var row = [u8(0); bundle_size]
    for k in 0..bundle_size { row[k] = u8.wrap((totals[k] +% more) >> 8) }
    store(n, row)
    for k in 0..bundle_size { totals[k] = totals[k] +% slopes[k] }
  }
}

// Taking a high byte rounds down, and taking a mean rounds up. With these, the errors are centered.
const half_a_byte = 128
const quarter_of_a_byte = 64

inline fn lay_distances(
  edit batch: Batch,
  member: Member,
  bundle: Bundle,
  view: View,
  points: Brick,
  from: Viewpoints,
) {
  Approach { away, gap, swing } = from.approach(bundle)
  first = away + from.half
  steps_per_square = 1.0 / (view.nearest * step_size(view.step_rank))
  scale = 512.0 * steps_per_square
  for axis in 0..2 {
    (offsets, spread) = (bundle.offsets[axis], bundle.spread.component(axis))
    var totals = [i16(quarter_of_a_byte); bundle_size]
    var least = gap.component(axis) * gap.component(axis)
    add_products(
      edit totals,
      offsets,
      offsets,
      2.0 * first.component(axis) * spread * scale,
      spread * spread * scale,
    )
    if axis == 0 {
      depth = bundle.spread.z
      add_products(
        edit totals,
        bundle.offsets[2],
        bundle.offsets[2],
        2.0 * away.z * depth * scale,
        depth * depth * scale,
      )
      least -= swing
    }

    var squares = [i16(0); largest_side]
    for n in 0..largest_side {
      way = first.component(axis) - F32(n)
      squares[n] = nearest_whole(way.mul_add(way, -least) * scale)
    }

    each_row(
      points.sizes[axis],
      totals,
      scaled(offsets, -2.0 * spread * scale),
      n => squares[n],
      (n, row) => { batch[axis][n][member].distances = row },
    )
  }

  var shifts = [i16(0); largest_side]
  for z in 0..largest_side {
    way = first.z - F32(z)
    shifts[z] = nearest_whole(way.mul_add(way, -gap.z * gap.z) * steps_per_square)
  }

  for z in 0..points.sizes[2] {
    shift = Int(shifts[z])
    batch[2][z][member].distances.copy_from(falloffs[view.step_rank][shift..shift + bundle_size])
  }
}

inline fn lay_rises(
  edit batch: Batch,
  member: Member,
  bundle: Bundle,
  view: View,
  points: Brick,
  from: Viewpoints,
) {
  scales = bundle.area_scale * (256.0 / view.rise_unit)

  // The parts for x and y are 128 too high, so that they have no sign, and that for z is 128 too
  // low.
  for axis in 0..2 {
    (areas, scale) = (bundle.areas[axis], 2.0 * scales.component(axis))
    var totals = scaled(areas, from.half.component(axis) * scale)
    for k in 0..bundle_size {
      totals[k] = totals[k] +% i16.wrap(0x8000 + quarter_of_a_byte)
    }

    each_row(
      points.sizes[axis],
      totals,
      scaled(areas, -scale),
      _ => 0,
      (n, row) => { batch[axis][n][member].rises = row },
    )
  }

  var totals = [i16.wrap(0x8000 + half_a_byte); bundle_size]
  var away = (bundle.center - from.center).to_f32()
  away.z += from.half.z
  for axis in 0..3 {
    scale = scales.component(axis)
    add_products(
      edit totals,
      bundle.areas[axis],
      bundle.offsets[axis],
      away.component(axis) * scale,
      bundle.spread.component(axis) * scale,
    )
  }

  each_row(
    points.sizes[2],
    totals,
    scaled(bundle.areas[2], -scales.z),
    _ => 0,
    (n, row) => { batch[2][n][member].rises = row },
  )
}

pub simd fn lay(
  edit batch: Batch,
  member: Member,
  bundle: Bundle,
  view: View,
  points: Brick,
  from: Viewpoints,
) {
  lay_distances(edit batch, member, bundle, view, points, from)
  lay_rises(edit batch, member, bundle, view, points, from)
}

pub fn add(edit sums: Sums, points: Brick, batch: Batch, count: Int, unit: F32) {
  // So the remainders in `add_columns` change nothing. Said there, it would have its loops
  // unrolled.
  require count <= batch_size, points.sizes[1] <= largest_side

  if points.sizes[2] > 4 {
    add_columns<2, 8>(edit sums, points, batch, count, unit)
  } else {
    add_columns<4, 4>(edit sums, points, batch, count, unit)
  }
}

inline fn mean(a: Row, b: Row) -> Row {
  var means = [u8(0); bundle_size]
  for k in 0..bundle_size { means[k] = u8.wrap((u16(a[k]) + u16(b[k]) + 1) >> 1) }
  means
}

// Adds to a point's 16 totals, each of which takes four triangles.
inline fn with_triangles(
  totals: [i32; 16],
  places: Row,
  falloffs_at: Row,
  level_rises: Row,
  upright_rises: Row,
) -> [i32; 16] {
  var table = [u8(0); bundle_size], strengths = [u8(0); bundle_size], rises = [i8(0); bundle_size]
  for k in 0..bundle_size { table[k] = falloffs_at[k] }
  for k in 0..bundle_size { strengths[k] = table[Int(places[k] & 63)] }
  for k in 0..bundle_size { rises[k] = i8.wrap(level_rises[k] +% upright_rises[k]) }
  var more = [i32(0); 16]
  for k in 0..16 {
    more[k] = totals[k] +% (
      i32(strengths[4 * k]) * i32(rises[4 * k]) + i32(strengths[4 * k + 1]) * i32(rises[4 * k + 1])
        + i32(strengths[4 * k + 2]) * i32(rises[4 * k + 2])
        + i32(strengths[4 * k + 3]) * i32(rises[4 * k + 3])
    )
  }

  more
}

// Takes 16 points at a time, whose totals stay in registers. Where those run past the lattice's
// end, they get rubbish that's never read.
simd fn add_columns<wide, high>(
  edit sums: Sums,
  points: Brick,
  batch: Batch,
  count: Int,
  unit: F32,
) {
  start = brick.slot(points.low)
  for low in 0..points.sizes[2] by high {
    for left in 0..points.sizes[0] by wide {
      for row in 0..points.sizes[1] {
        y = row % largest_side
        if low + high > largest_side or left + wide > largest_side { panic("a brick is no larger") }
        var totals = [[i32(0); 16]; 16]
        for number in 0..count {
          member = number % batch_size
          var places = [[u8(0); bundle_size]; wide], level_rises = [[u8(0); bundle_size]; wide]
          for x in 0..wide {
            places[x] = mean(batch[0][left + x][member].distances, batch[1][y][member].distances)
            level_rises[x] = mean(batch[0][left + x][member].rises, batch[1][y][member].rises)
          }

          for z in 0..high {
            for x in 0..wide {
              totals[x * high + z] = with_triangles(
                totals[x * high + z],
                places[x],
                batch[2][low + z][member].distances,
                level_rises[x],
                batch[2][low + z][member].rises,
              )
            }
          }
        }

        for x in 0..wide {
          at = start + brick.slot_step(left + x, y, low)
          edit column = sums[at..at + high]
          for z in 0..high {
            var lanes = column[z]
            for k in 0..16 {
              lanes[k] = F32(totals[x * high + z][k]).mul_add(unit, lanes[k])
            }

            column[z] = lanes
          }
        }
      }
    }
  }
}
