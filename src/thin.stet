// Finds what's too thin to print, by rolling a ball of the least thickness around inside the solid.
// A cell is thin if:
// - it's more than the ball's width from all that the ball can touch. That allowance spares corners
//   and rivets, which no ball fits into, and which print well.
// - it's in the middle of a neck or a wall, however short. There the ball that's nearest to one
//   cell would have to go a long way around to be nearest to the next.
// - it meets another solid cell only at an edge or a corner, and the ball has no short way from one
//   to the other. That holds between two pieces too, since a slanted pin leaves just such cells.
import parallel
import ./balls { Balls }
import ./extent { Extent }
import ./lattice { Lattice }
import ./marks { Marks }
import ./rolling { Track, Trip }
import ./seams { Seam }

// A thick join hides a neck if the ball can roll from one side to the other by that join, and jump
// straight back, in this many of its widths. Any more would take in joins three widths away, and
// any fewer would list more of the creases where round parts meet.
const round_trip_widths = 6

// Under a third of a cell, even the far side of a hole of one cell is over three thicknesses away.
// The trip around that takes 5.7 cells, and one by a join that touches the neck takes 4.2.
fn longest_round_trip(thickness: F64, width: Int) -> F64 {
  if 3.0 * thickness < 1.0 { 5.0 } else { F64(round_trip_widths * width) }
}

// The ball's width in cells, rounded up.
pub fn whole_width(thickness: F64) -> Int {
  // Without the allowance for rounding, 0.07 / 0.01 would come to 8 cells.
  (thickness - 1e-9).ceil().to_int_clamped(1)
}

// No ball fits that's as wide as the lattice, so any wider one is as good as that.
fn ball_width(thickness: F64, lattice: Lattice) -> Int {
  min(whole_width(thickness), min(lattice.sides[0], min(lattice.sides[1], lattice.sides[2])))
}

// Thin cells that touch are one part. In this module, `thickness` is in cells.
pub fn parts(is_solid: Marks, lattice: Lattice, thickness: F64) -> List<Extent> {
  extent.of_touching(find(is_solid, lattice, thickness), lattice)
}

pub fn find(is_solid: Marks, lattice: Lattice, thickness: F64) -> Marks {
  width = ball_width(thickness, lattice)
  is_center = balls.centers(is_solid, lattice, width)
  fitted = Balls.at(is_center, is_solid, lattice, width)
  necks = impassable(seams.find(fitted), fitted, longest_round_trip(thickness, width))
  var is_thin = fitted.out_of_reach()
  for seam in necks {
    for cell in seam { is_thin.add(cell) }
  }

  is_thin
}

// The seams that the ball has no short way around. Many seams have the same trip, so the different
// trips are searched first, and then each seam looks up its own. It's worked out again for that,
// since that takes only two lookups, and keeping it would double the memory that the seams take.
fn impassable(by_share: [List<Seam>], balls: Balls, longest_trip: F64) -> List<Seam> {
  trips = parallel.map(by_share, share => trips_for(share, balls)).flat_map(share => share)
  too_long = Track(balls.is_center, balls.lattice, balls.width).too_long(trips, longest_trip)

  // No join is thick if the ball can't get near one of the two sides.
  found = parallel.map(by_share, share => {
    share.filter(seam => trip_for(seam, balls).map(trip => too_long.has(trip)) else true)
  })

  found.flat_map(share => share)
}

// Each trip is given just once.
fn trips_for(share: [Seam], balls: Balls) -> List<Trip> {
  Set.of(share.filter_map(seam => trip_for(seam, balls))).keys()
}

// The trip between the two sides' nearest balls, if both have one. It's as long in either
// direction.
fn trip_for(seam: Seam, balls: Balls) -> Trip? {
  (a, b) = (u32(balls.nearest(seam[0])), u32(balls.nearest(seam[1])))
  if a == 0 or b == 0 { none } else { Trip { from: min(a, b), to: max(a, b) } }
}
