// Finds the places where the solid may be a neck. thin.stet decides which of them are.
import ./balls { Balls }
import ./lattice { Lattice }
import ./marks { Marks, each_bit }
import ./shares

// Two solid cells that touch, and that the ball may not be able to pass between. A neck's cells
// share a face, and their nearest balls are more than one move apart, so they can't both be
// centers. A pinch's meet only at an edge or a corner, with nothing solid beside the way.
pub type Seam = [u32; 2]

pub const cells_for_a_core = 1 << 15

// The seams stay in a list for each core's share, so that later work can be shared in the same way.
pub fn find(balls: Balls) -> List<List<Seam>> {
  shares.gather<Seam>(balls.is_solid.size, cells_for_a_core, (edit found, first) => {
    add_necks(edit found, first, balls)
    add_pinches(edit found, first, balls.is_solid, balls.lattice)
  })
}

// Adds the necks of the rim's cells among the 64 that begin with `first`.
fn add_necks(edit seams: List<Seam>, first: Int, balls: Balls) {
  each_bit(balls.rim_from(first), first, cell => {
    ball = balls.nearest(cell)
    for axis in 0..3 {
      (before, after) = (cell - balls.lattice.stride(axis), cell + balls.lattice.stride(axis))
      if balls.are_apart(ball, balls.nearest(after)) { seams.push([u32(cell), u32(after)]) }
      if balls.is_center.has(before) and balls.are_apart(before, ball) {
        seams.push([u32(before), u32(cell)])
      }
    }
  })
}

// Adds the pinches whose earlier cells are among the 64 that begin with `first`.
fn add_pinches(edit seams: List<Seam>, first: Int, is_solid: Marks, lattice: Lattice) {
  solid = is_solid.word_from(first)
  if solid == 0 { return }

  // Each diagonal move to a later cell goes forward along y or z, past an empty cell.
  exposed = solid
    & ~(is_solid.word_from(first + lattice.stride(1))
      & is_solid.word_from(first + lattice.stride(2)))
  if exposed == 0 { return }

  // The moves before these go to earlier cells, or straight along x.
  for n in 15..27 {
    move = [n % 3 - 1, n / 3 % 3 - 1, n / 9 - 1]
    each_bit(exposed & pinched_from(first, move, is_solid, lattice), first, cell => {
      seams.push([u32(cell), u32(cell + lattice.index(move))])
    })
  }
}

// Which of 64 cells are a move from a solid cell, with nothing solid beside the way.
fn pinched_from(first: Int, move: [Int; 3], is_solid: Marks, lattice: Lattice) -> u64 {
  whole = lattice.index(move)
  var pinched = is_solid.word_from(first + whole)
  for axis in 0..3 {
    step = move[axis] * lattice.stride(axis)
    if step != 0 and pinched != 0 {
      pinched &= ~(is_solid.word_from(first + step) | is_solid.word_from(first + whole - step))
    }
  }

  pinched
}
