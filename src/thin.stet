// Finds what's too thin to print, by rolling a ball of the least thickness around inside the solid.
// A core is a connected set of places where the ball fits. A cell is thin if:
// - it's more than the ball's width from all that the ball can touch. That allowance spares corners
//   and rivets, which no ball fits into, and which print well.
// - it's in a neck between two cores, however short that neck is.
import ./lattice { Lattice }
import ./regions

// The ball's width in cells, rounded up. No ball fits that's as wide as the lattice, so any wider
// one is as good as that.
pub fn ball_width(thickness: F64, cell_size: F64, lattice: Lattice) -> Int {
  // Without the allowance for rounding, 0.07 / 0.01 would come to 8 cells.
  (thickness / cell_size - 1e-9).ceil()
    .to_int_clamped(1, min(lattice.sides[0], min(lattice.sides[1], lattice.sides[2])))
}

pub fn find(is_solid: [Bool], lattice: Lattice, width: Int) -> List<Bool> {
  var cores = regions.find(ball_centers(is_solid, lattice, width), lattice.touching_steps()).labels
  if width % 2 == 0 { surround_corners(edit cores, lattice) }
  radius = (width - 1) / 2
  steps = lattice.face_steps()
  grow(edit cores, is_solid, steps, radius + width)

  List.filled_by(is_solid.size, cell => {
    is_solid[cell]
      and (cores[cell] == 0
        or steps.any(step => cores[cell + step] != 0 and cores[cell + step] != cores[cell]))
  })
}

// Marks where the ball fits. One of odd width is centered on the cell, and one of even width on the
// cell's highest corner. Distances are in half cells, so `width` is also the ball's radius.
fn ball_centers(is_solid: [Bool], lattice: Lattice, width: Int) -> List<Bool> {
  clear = u32(width * width + 1)
  var to_air = is_solid.map(solid => if solid { clear } else { 0 })
  for axis in 0..3 {
    to_air = look_along(to_air, lattice.stride(axis), width, clear)
  }

  to_air.map(distance_squared => distance_squared == clear)
}

// Adds one axis to each cell's squared distance from the nearest empty cell, up to `clear`. A look
// that wraps around to another row has already passed the margin, so it finds nothing nearer.
simd fn look_along(to_air: [u32], stride: Int, width: Int, clear: u32) -> List<u32> {
  var nearest = List.filled(to_air.size, clear)
  for place in 0..width {
    shift = (place - (width - 1) / 2) * stride
    extra = u32((2 * place - (width - 1)).pow(2))
    for cell in max(0, -shift)..min(to_air.size, to_air.size - shift) {
      nearest[cell] = min(nearest[cell], to_air[cell + shift] + extra)
    }
  }

  nearest
}

// Gives the label of each cell's highest corner to all eight cells around that corner.
fn surround_corners(edit cores: [u32], lattice: Lattice) {
  for axis in 0..3 {
    stride = lattice.stride(axis)
    for cell in reverse stride..cores.size {
      if cores[cell] == 0 { cores[cell] = cores[cell - stride] }
    }
  }
}

// Spreads each label through the solid, one step in each round. It never crosses empty cells, so a
// thick body doesn't excuse a thin cloak that hangs beside it.
fn grow(edit cores: [u32], is_solid: [Bool], steps: [Int], rounds: Int) {
  var front = List<u32>()
  for cell, core in cores {
    if core != 0 { front.push(u32(cell)) }
  }

  for _ in 0..rounds {
    for cell in replace(edit front, []) {
      for step in steps {
        next = Int(cell) + step
        if is_solid[next] and cores[next] == 0 {
          cores[next] = cores[cell]
          front.push(u32(next))
        }
      }
    }
  }
}
