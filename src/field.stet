// Decides every cell of a grid by its winding number, on all cores. Every cell is estimated, and
// those that the estimate leaves in doubt are measured precisely.
import parallel
import ./arrangement
import ./brick { Brick, largest_side }
import ./bundles
import ./estimate { Model }
import ./geometry { Triangle }
import ./grid { Grid }
import ./lattice { Lattice }
import ./marks { Marks, each_bit }
import ./mesh { Mesh }
import ./plain
import ./winding

// A cell is solid if the magnitude of its winding number reaches this.
pub const threshold = 0.5

// Within this much of the threshold, the plain version might decide otherwise.
pub const band = 0.01

// Single precision may use this much of the band. Double precision needs far less than the rest.
const tolerance = 0.9 * band

pub data Field { is_solid: Marks, is_uncertain: Marks, is_inside_out: Marks }

// Each cell that's being measured takes 50 bytes.
const cells_at_once = 1 << 16

const bricks_at_once = 512

// For a row of a brick's cells along x, each has a bit for each cell.
data Verdicts { solid: u16 = 0, inside_out: u16 = 0, in_doubt: u16 = 0 }

pub fn sample(mesh: Mesh, grid: Grid) -> Field {
  order = arrangement.of(mesh, grid.bounds())
  packed = bundles.pack(mesh, order, grid)
  model = Model { mesh, order, bundles: packed, grid }
  blank = Marks(grid.lattice.count())
  var field = Field { is_solid: blank, is_uncertain: blank, is_inside_out: blank }
  var in_doubt = List<u32>()
  count = bricks_in(grid.lattice).count()
  for first in 0..count by bricks_at_once {
    batch =
      List.filled_by(min(count - first, bricks_at_once), n => brick_at(grid.lattice, first + n))
    for n, rows in parallel.map(batch, points => judge(points, model)) {
      field.record(batch[n], rows, grid.lattice, edit in_doubt)
      if in_doubt.size >= cells_at_once {
        field.measure(replace(edit in_doubt, []), mesh, order, grid)
      }
    }
  }

  field.measure(in_doubt, mesh, order, grid)
  field
}

// Bricks cover all but the margin.
fn bricks_in(cells: Lattice) -> Lattice {
  var bricks = cells
  for edit side in bricks.sides { side = (side - 2).ceil_div(largest_side) }
  bricks
}

fn brick_at(cells: Lattice, number: Int) -> Brick {
  var points = Brick { low: [0; 3], sizes: [0; 3], side: largest_side }
  for axis, place in bricks_in(cells).cell(number) {
    points.low[axis] = 1 + place * largest_side
    points.sizes[axis] = min(cells.sides[axis] - 1 - points.low[axis], largest_side)
  }

  points
}

// The rows are by z and then y.
fn judge(points: Brick, model: Model) -> [Verdicts; largest_side * largest_side] {
  found = estimate.of(points, model)
  var rows = [Verdicts {}; largest_side * largest_side]
  for z in 0..points.sizes[2] {
    for y in 0..points.sizes[1] {
      edit row = rows[z * largest_side + y]
      for x in 0..points.sizes[0] {
        slot = brick.slot_step(x, y, z)
        (number, bit) = (found.numbers[slot], u16(1) << x)
        if (number.abs() - threshold).abs() > band + found.error_limits[slot] {
          if number.abs() >= threshold { row.solid |= bit }
          if number <= -threshold { row.inside_out |= bit }
        } else {
          row.in_doubt |= bit
        }
      }
    }
  }

  rows
}

fn Field.record(
  edit self,
  points: Brick,
  rows: [Verdicts],
  cells: Lattice,
  edit in_doubt: List<u32>,
) {
  for n, row in rows {
    if row.solid | row.in_doubt == 0 { continue }
    first = cells.index(points.low) + cells.index([0, n % largest_side, n / largest_side])
    each_bit(row.solid, first, cell => @is_solid.add(cell))
    each_bit(row.inside_out, first, cell => @is_inside_out.add(cell))
    each_bit(row.in_doubt, first, cell => in_doubt.push(u32(cell)))
  }
}

fn Field.measure(edit self, cells: [u32], mesh: Mesh, order: [u32], grid: Grid) {
  if cells.is_empty() { return }
  points = cells.map(cell => grid.sample(grid.lattice.cell(cell)))
  for n, number in winding.numbers(points, mesh, order, grid.bounds(), tolerance) {
    if not number.is_finite() { panic("the kernels keep their numbers in range") }
    if number.abs() >= threshold { @is_solid.add(cells[n]) }
    if number.abs().is_near(threshold, band) { @is_uncertain.add(cells[n]) }
    if number <= -threshold { @is_inside_out.add(cells[n]) }
  }
}

// How many cells the plain version decides otherwise.
pub data Differences { in_band: Int = 0, outside_band: Int = 0 }

pub fn Field.compare_with_plain(self, triangles: [Triangle], grid: Grid) -> Differences {
  expected = parallel.filled_by(grid.lattice.count(), index => {
    cell = grid.lattice.cell(index)
    grid.lattice.is_within_margin(cell) and plain.is_inside(triangles, grid.sample(cell))
  })

  var differences = Differences {}
  for index, is_solid in expected {
    if is_solid == @is_solid.has(index) { continue }
    if @is_uncertain.has(index) { differences.in_band += 1 } else { differences.outside_band += 1 }
  }

  differences
}
