// All the places where a ball fits in the solid, and which of them is nearest to each cell.
import ./cell_values { CellSet, CellValues }
import ./lattice { Lattice }
import ./marks { Marks, each_bit }

// The rim is the solid cells that aren't centers. Storing it would take another bit for each cell.
type Rim { is_solid: read Marks, is_center: read Marks }

Rim is CellSet {
  inline fn cell_count(self) -> Size { @is_solid.size }
  inline fn word_at(self, n: Int) -> u64 { @is_solid.word(n) & ~@is_center.word(n) }
}

// A center is its own nearest ball, so balls are only stored for the rim.
pub type Balls {
  pub readonly lattice: Lattice,
  pub readonly width: Int,
  pub readonly is_solid: read Marks,
  pub readonly is_center: read Marks,
  rim: CellValues<Rim, u32>,
}

// `is_center` is what `centers` gives for this solid and width.
pub fn Balls.at(is_center: Marks, is_solid: Marks, lattice: Lattice, width: Int) -> Balls {
  rim = CellValues.filled(Rim { is_solid, is_center }, u32(0))
  var balls = Balls { lattice, width, is_solid, is_center, rim }
  if width % 2 == 0 { balls.surround_corners() }
  radius = (width - 1) / 2
  balls.grow(radius + width)
  balls
}

// Which of the 64 cells that begin with `first` are in the rim.
pub inline fn Balls.rim_from(self, first: Int) -> u64 {
  @is_solid.word_from(first) & ~@is_center.word_from(first)
}

// The center of the cell's nearest ball, or 0 if none is near.
pub inline fn Balls.nearest(self, cell: Int) -> Int {
  if @is_center.has(cell) { return cell }
  if @is_solid.has(cell) { @rim.at(cell) } else { 0 }
}

// Whether both are centers, and are more than one move apart.
pub inline fn Balls.are_apart(self, from: Int, to: Int) -> Bool {
  var left = (to - from).abs()
  left = min(left, (left - @lattice.stride(2)).abs())
  left = min(left, (left - @lattice.stride(1)).abs())
  (left > 1) & (from != 0) & (to != 0)
}

// The solid cells that have no nearest ball.
pub fn Balls.out_of_reach(self) -> Marks { @rim.cells_where(ball => ball == 0) }

// Marks where the ball fits. One of odd width is centered on the cell, and one of even width on the
// cell's highest corner. The ball is taken as rods along x, from the shortest to the longest.
pub fn centers(is_solid: Marks, lattice: Lattice, width: Int) -> Marks {
  var is_center = copy is_solid, holds_rod = copy is_solid
  if width % 2 == 0 { holds_rod.retain_beside(is_solid, [1]) }
  for n, steps in rods_by_length(lattice, width) {
    if n > 0 { holds_rod.trim_runs() }
    is_center.retain_beside(holds_rod, steps)
  }

  is_center
}

// A row of the ball's cells, as the steps from its center, from `start` up to `end`.
pub data Rod { start: Int, end: Int }

pub fn rods(lattice: Lattice, width: Int) -> List<Rod> {
  var all = List<Rod>()
  for n, steps in rods_by_length(lattice, width) {
    for step in steps {
      all.push(Rod { start: step - n, end: step + n + 2 - width % 2 })
    }
  }

  all
}

// The steps from the ball's center to its rods. Each list's are two cells longer than the last's.
// Distances are in half cells, so `width` is also the ball's radius.
fn rods_by_length(lattice: Lattice, width: Int) -> List<List<Int>> {
  radius = (width - 1) / 2
  var rods = List.filled(radius + 1, List<Int>())
  for z in 0..width {
    for y in 0..width {
      room = width.pow(2) - (2 * y - (width - 1)).pow(2) - (2 * z - (width - 1)).pow(2)
      to_corner = 1 - width % 2
      if room >= to_corner {
        rods[(room.isqrt() - to_corner) / 2].push(lattice.index([0, y - radius, z - radius]))
      }
    }
  }

  rods
}

// Gives the ball on each cell's highest corner to all eight cells around that corner.
fn Balls.surround_corners(edit self) {
  steps = List.filled_by(8, n => @lattice.index([n % 2, n / 2 % 2, n / 4]))
  for first in 0..@is_solid.size by 64 {
    var waiting = @rim_from(first)
    for step in steps[1..] {
      if waiting == 0 { break }
      found = waiting & @is_center.word_from(first - step)
      each_bit(found, first, cell => @rim.set(cell, u32(cell - step)))
      waiting ^= found
    }
  }
}

// Spreads each ball through the solid, one step in each round. It never crosses empty cells, so a
// thick body doesn't excuse a thin cloak that hangs beside it. The order of the cells breaks ties.
fn Balls.grow(edit self, rounds: Int) {
  steps = @lattice.face_steps()
  var is_waiting = @out_of_reach(), front = List<u32>()
  for first in 0..@is_solid.size by 64 {
    reached = @is_solid.word_from(first) & ~is_waiting.word_from(first)
    if reached == 0 { continue }
    var is_beside: u64 = 0
    for step in steps { is_beside |= is_waiting.word_from(first + step) }
    each_bit(reached & is_beside, first, cell => front.push(u32(cell)))
  }

  for _ in 0..rounds {
    for cell in replace(edit front, []) {
      var open_steps: u64 = 0
      for n, step in steps { open_steps |= u64(is_waiting.has(cell + step)) << n }
      ball = u32(@nearest(cell))
      each_bit(open_steps, 0, n => {
        next = cell + steps[n]
        is_waiting.remove(next)
        @rim.set(next, ball)
        front.push(u32(next))
      })
    }
  }
}
