// Finds what's too thin to print, by rolling a ball of the least thickness around inside the solid.
// A cell is thin if:
// - it's more than the ball's width from all that the ball can touch. That allowance spares corners
//   and rivets, which no ball fits into, and which print well.
// - it's in the middle of a neck or a wall, however short. There the ball that's nearest to one
//   cell would have to go a long way around to be nearest to the next.
// - it meets another solid cell only at an edge or a corner, and the ball has no short way from one
//   to the other. That holds between two pieces too, since a slanted pin leaves just such cells.
import parallel
import ./balls { Balls }
import ./extent { Extent }
import ./lattice { Lattice }
import ./marks { Marks, each_bit }
import ./rolling { Track, Trip }
import ./shares

// A thick join hides a neck if the ball can roll from one side to the other by that join, and jump
// straight back, in this many of its widths. Any more would take in joins three widths away, and
// any fewer would list more of the creases where round parts meet.
const round_trip_widths = 6

// Under a third of a cell, even the far side of a hole of one cell is over three thicknesses away.
// The trip around that takes 5.7 cells, and one by a join that touches the neck takes 4.2.
fn longest_round_trip(thickness: F64, width: Int) -> F64 {
  if 3.0 * thickness < 1.0 { 5.0 } else { F64(round_trip_widths * width) }
}

// The ball's width in cells, rounded up.
pub fn whole_width(thickness: F64) -> Int {
  // Without the allowance for rounding, 0.07 / 0.01 would come to 8 cells.
  (thickness - 1e-9).ceil().to_int_clamped(1)
}

// No ball fits that's as wide as the lattice, so any wider one is as good as that.
fn ball_width(thickness: F64, lattice: Lattice) -> Int {
  min(whole_width(thickness), min(lattice.sides[0], min(lattice.sides[1], lattice.sides[2])))
}

// Thin cells that touch are one part. In this module, `thickness` is in cells.
pub fn parts(is_solid: Marks, lattice: Lattice, thickness: F64) -> List<Extent> {
  extent.of_touching(find(is_solid, lattice, thickness), lattice)
}

const cells_for_a_core = 1 << 15

pub fn find(is_solid: Marks, lattice: Lattice, thickness: F64) -> Marks {
  balls = Balls.inside(is_solid, lattice, ball_width(thickness, lattice))
  found = shares.gather<Seam>(is_solid.size, cells_for_a_core, (edit seams, first) => {
    add_necks(edit seams, first, balls)
    add_pinches(edit seams, first, is_solid, lattice)
  })

  trips =
    parallel.map(found, seams => Set.of(seams.filter_map(seam => trip_for(seam, balls))).keys())
  too_long = Track(balls.is_center, lattice, balls.width)
    .too_long(trips.flat_map(part => part), longest_round_trip(thickness, balls.width))

  // No join is thick if the ball can't get near one of the two sides.
  necks = parallel.map(found, seams => {
    seams.filter(seam => trip_for(seam, balls).map(trip => too_long.has(trip)) else true)
  })

  var is_thin = balls.out_of_reach()
  for seam in necks.flat_map(seams => seams) {
    for cell in seam { is_thin.add(cell) }
  }

  is_thin
}

// Two solid cells that touch, and that the ball may not be able to pass between. A neck's cells
// share a face, and their nearest balls are more than one move apart, so they can't both be
// centers. A pinch's meet only at an edge or a corner, with nothing solid beside the way.
type Seam = [u32; 2]

// Adds the necks of the rim's cells among the 64 that begin with `first`.
fn add_necks(edit seams: List<Seam>, first: Int, balls: Balls) {
  each_bit(balls.rim_from(first), first, cell => {
    ball = balls.nearest(cell)
    for axis in 0..3 {
      (before, after) = (cell - balls.lattice.stride(axis), cell + balls.lattice.stride(axis))
      if balls.are_apart(ball, balls.nearest(after)) { seams.push([u32(cell), u32(after)]) }
      if balls.is_center.has(before) and balls.are_apart(before, ball) {
        seams.push([u32(before), u32(cell)])
      }
    }
  })
}

// Adds the pinches whose earlier cells are among the 64 that begin with `first`.
fn add_pinches(edit seams: List<Seam>, first: Int, is_solid: Marks, lattice: Lattice) {
  solid = is_solid.word_from(first)
  if solid == 0 { return }

  // Each diagonal move to a later cell goes forward along y or z, past an empty cell.
  exposed = solid
    & ~(is_solid.word_from(first + lattice.stride(1))
      & is_solid.word_from(first + lattice.stride(2)))
  if exposed == 0 { return }

  // The moves before these go to earlier cells, or straight along x.
  for n in 15..27 {
    move = [n % 3 - 1, n / 3 % 3 - 1, n / 9 - 1]
    each_bit(exposed & pinched_from(first, move, is_solid, lattice), first, cell => {
      seams.push([u32(cell), u32(cell + lattice.index(move))])
    })
  }
}

// Which of 64 cells are a move from a solid cell, with nothing solid beside the way.
fn pinched_from(first: Int, move: [Int; 3], is_solid: Marks, lattice: Lattice) -> u64 {
  whole = lattice.index(move)
  var pinched = is_solid.word_from(first + whole)
  for axis in 0..3 {
    step = move[axis] * lattice.stride(axis)
    if step != 0 and pinched != 0 {
      pinched &= ~(is_solid.word_from(first + step) | is_solid.word_from(first + whole - step))
    }
  }

  pinched
}

// The trip between the two sides' nearest balls, if both have one. It's as long in either
// direction.
fn trip_for(seam: Seam, balls: Balls) -> Trip? {
  (a, b) = (u32(balls.nearest(seam[0])), u32(balls.nearest(seam[1])))
  if a == 0 or b == 0 { none } else { Trip { from: min(a, b), to: max(a, b) } }
}
