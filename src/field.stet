// Decides every cell of a grid by its winding number, a block at a time, on all cores.
import parallel
import ./block { Block, Layers, lanes, side }
import ./geometry { Triangle }
import ./grid { Grid }
import ./lattice { Cell, Lattice }
import ./mesh { Mesh }
import ./plain
import ./tiles
import ./winding

// A cell is solid if the magnitude of its winding number reaches this.
pub const threshold = 0.5

// Within this much of the threshold, the plain version might decide otherwise.
pub const band = 0.01

// Single precision may use this much of the band. Double precision needs far less than the rest.
const tolerance = 0.9 * band

pub data Field { is_solid: List<Bool>, is_uncertain: List<Bool>, is_inside_out: List<Bool> }

// Each has a bit for each of a block's points.
data Verdicts { solid: u64 = 0, uncertain: u64 = 0, inside_out: u64 = 0 }

pub fn sample(mesh: Mesh, grid: Grid) -> Field {
  cells = grid.lattice
  [x, y, z] = cells.sides
  blocks = Lattice {
    sides: [(x - 2).ceil_div(side), (y - 2).ceil_div(side), (z - 2).ceil_div(side)],
  }

  packed = tiles.pack(mesh.triangles(), grid.bounds())
  verdicts = parallel.filled_by(blocks.count(), index => {
    judge(winding.numbers(block_at(grid, blocks.cell(index)), packed, tolerance))
  })

  Field {
    is_solid: unpack(cells, blocks, index => verdicts[index].solid),
    is_uncertain: unpack(cells, blocks, index => verdicts[index].uncertain),
    is_inside_out: unpack(cells, blocks, index => verdicts[index].inside_out),
  }
}

// Blocks begin after the margin. One that would run past the last cell repeats that cell's point.
fn block_at(grid: Grid, place: Cell) -> Block {
  var points = Block { xs: [0.0; side], ys: [0.0; side], zs: [0.0; side] }
  for step in 0..side {
    var cell = [0; 3]
    for axis in 0..3 {
      cell[axis] = min(1 + place[axis] * side + step, grid.lattice.sides[axis] - 2)
    }

    point = grid.sample(cell)
    (points.xs[step], points.ys[step], points.zs[step]) = (point.x, point.y, point.z)
  }

  points
}

fn judge(numbers: Layers<F64>) -> Verdicts {
  var verdicts = Verdicts {}
  for layer in 0..side {
    for lane, number in numbers[layer] {
      if not number.is_finite() { panic("the kernels keep their numbers in range") }
      bit = u64(1) << (layer * lanes + lane)
      if number.abs() >= threshold { verdicts.solid |= bit }
      if number.abs().is_near(threshold, band) { verdicts.uncertain |= bit }
      if number <= -threshold { verdicts.inside_out |= bit }
    }
  }

  verdicts
}

// Spreads each block's bits over its cells.
fn unpack(cells: Lattice, blocks: Lattice, bits_of: fn(Int) -> u64) -> List<Bool> {
  var flags = List.filled(cells.count(), false)
  for z in 0..cells.sides[2] - 2 {
    for y in 0..cells.sides[1] - 2 {
      for x in 0..cells.sides[0] - 2 {
        bits = bits_of(blocks.index([x / side, y / side, z / side]))
        bit = z % side * lanes + y % side * side + x % side
        flags[cells.index([x + 1, y + 1, z + 1])] = (bits >> bit) & 1 == 1
      }
    }
  }

  flags
}

// How many cells the plain version decides otherwise.
pub data Differences { in_band: Int = 0, outside_band: Int = 0 }

pub fn Field.compare_with_plain(self, triangles: [Triangle], grid: Grid) -> Differences {
  expected = parallel.filled_by(grid.lattice.count(), index => {
    cell = grid.lattice.cell(index)
    grid.lattice.is_within_margin(cell) and plain.is_inside(triangles, grid.sample(cell))
  })

  var differences = Differences {}
  for index, is_solid in expected {
    if is_solid == @is_solid[index] { continue }
    if @is_uncertain[index] { differences.in_band += 1 } else { differences.outside_band += 1 }
  }

  differences
}
