// The plain version of thin.stet, which keeps a few numbers for every cell.
import ./lattice { Lattice, distance }
import ./marks { Marks }
import ./plain_rolling

const longest_round_trip = 6

pub fn find(is_solid: [Bool], lattice: Lattice, width: Int) -> List<Bool> {
  balls = Balls.inside(is_solid, lattice, width)
  var is_thin = List.filled_by(is_solid.size, cell => is_solid[cell] and balls.nearest[cell] == 0)
  for seam in balls.without_near_join(balls.face_seams() + pinched_seams(is_solid, lattice)) {
    for cell in seam { is_thin[cell] = true }
  }

  is_thin
}

// All the places where the ball fits.
type Balls {
  lattice: Lattice,
  width: Int,
  is_center: List<Bool>,
  nearest: List<u32>,  // For each cell, the center of its nearest ball, or 0 if none is near.
}

// Two solid cells that touch, and that the ball may not be able to pass between.
type Seam = [u32; 2]

fn Balls.inside(is_solid: [Bool], lattice: Lattice, width: Int) -> Balls {
  is_center = ball_centers(is_solid, lattice, width)
  var nearest = List.filled_by(is_center.size, cell => u32(if is_center[cell] { cell } else { 0 }))
  if width % 2 == 0 { surround_corners(edit nearest, lattice) }
  radius = (width - 1) / 2
  grow(edit nearest, is_solid, lattice.face_steps(), radius + width)
  Balls { lattice, width, is_center, nearest }
}

fn Balls.is_seam(self, cell: Int, next: Int, moves: [Int]) -> Bool {
  (from, to) = (Int(@nearest[cell]), Int(@nearest[next]))
  from != 0 and to != 0 and not moves.has(to - from)
}

fn Balls.face_seams(self) -> List<Seam> {
  moves = @lattice.touching_steps()
  var seams = List<Seam>()
  for axis in 0..3 {
    stride = @lattice.stride(axis)
    for cell in stride..@nearest.size {
      if @is_seam(cell - stride, cell, moves) { seams.push([u32(cell - stride), u32(cell)]) }
    }
  }

  seams
}

// Solid cells that meet only at an edge or a corner, wherever their balls are.
fn pinched_seams(is_solid: [Bool], lattice: Lattice) -> List<Seam> {
  moves = lattice.touching_steps().filter(step => step != 0)
  var seams = List<Seam>()
  for cell, solid in is_solid {
    if not solid { continue }
    for step in moves {
      next = cell + step
      if is_solid[next] and is_pinch(cell, next, is_solid, lattice) {
        seams.push([u32(cell), u32(next)])
      }
    }
  }

  seams
}

fn Balls.without_near_join(self, seams: [Seam]) -> List<Seam> {
  is_center = Marks.of(@is_center)
  seams.filter(seam => {
    (from, to) = (@nearest[seam[0]], @nearest[seam[1]])
    limit = F64(longest_round_trip * @width) - distance(@lattice.cell(from), @lattice.cell(to))
    from == 0 or to == 0 or not plain_rolling.can_roll(is_center, @lattice, @width, from, to, limit)
  })
}

// Whether two touching cells are the only solid ones in the box around them, and share no face.
fn is_pinch(a: Int, b: Int, is_solid: [Bool], lattice: Lattice) -> Bool {
  (from, to) = (lattice.cell(a), lattice.cell(b))
  [0, 1, 2].all(axis => {
    step = (to[axis] - from[axis]) * lattice.stride(axis)
    step == 0 or not (is_solid[a + step] or is_solid[b - step])
  })
}

// Marks where the ball fits. One of odd width is centered on the cell, and one of even width on the
// cell's highest corner. Distances are in half cells, so `width` is also the ball's radius.
fn ball_centers(is_solid: [Bool], lattice: Lattice, width: Int) -> List<Bool> {
  clear = u32(width * width + 1)
  var to_air = is_solid.map(solid => if solid { clear } else { 0 })
  for axis in 0..3 {
    to_air = look_along(to_air, lattice.stride(axis), width, clear)
  }

  to_air.map(distance_squared => distance_squared == clear)
}

// Adds one axis to each cell's squared distance from the nearest empty cell, up to `clear`. A look
// that wraps around to another row has already passed the margin, so it finds nothing nearer.
fn look_along(to_air: [u32], stride: Int, width: Int, clear: u32) -> List<u32> {
  var nearest = List.filled(to_air.size, clear)
  for place in 0..width {
    shift = (place - (width - 1) / 2) * stride
    extra = u32((2 * place - (width - 1)).pow(2))
    for cell in max(0, -shift)..min(to_air.size, to_air.size - shift) {
      nearest[cell] = min(nearest[cell], to_air[cell + shift] + extra)
    }
  }

  nearest
}

// Gives the label of each cell's highest corner to all eight cells around that corner.
fn surround_corners(edit labels: [u32], lattice: Lattice) {
  for axis in 0..3 {
    stride = lattice.stride(axis)
    for cell in reverse stride..labels.size {
      if labels[cell] == 0 { labels[cell] = labels[cell - stride] }
    }
  }
}

// Spreads each label through the solid, one step in each round. It never crosses empty cells, so a
// thick body doesn't excuse a thin cloak that hangs beside it.
fn grow(edit labels: [u32], is_solid: [Bool], steps: [Int], rounds: Int) {
  var front = List<u32>()
  for cell, label in labels {
    if label != 0 { front.push(u32(cell)) }
  }

  for _ in 0..rounds {
    for cell in replace(edit front, []) {
      for step in steps {
        next = Int(cell) + step
        if is_solid[next] and labels[next] == 0 {
          labels[next] = labels[cell]
          front.push(u32(next))
        }
      }
    }
  }
}
