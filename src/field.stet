// Decides every cell of a grid by its winding number, on all cores.
import parallel
import ./arrangement
import ./geometry { Triangle }
import ./grid { Grid }
import ./mesh { Mesh }
import ./plain
import ./winding

// A cell is solid if the magnitude of its winding number reaches this.
pub const threshold = 0.5

// Within this much of the threshold, the plain version might decide otherwise.
pub const band = 0.01

// Single precision may use this much of the band. Double precision needs far less than the rest.
const tolerance = 0.9 * band

pub data Field { is_solid: List<Bool>, is_uncertain: List<Bool>, is_inside_out: List<Bool> }

// Each cell that's being measured takes 50 bytes.
const cells_at_once = 1 << 16

pub fn sample(mesh: Mesh, grid: Grid) -> Field {
  blank = List.filled(grid.lattice.count(), false)
  var field = Field { is_solid: blank, is_uncertain: blank, is_inside_out: blank }
  order = arrangement.of(mesh, grid.bounds())
  var undecided = List<u32>()
  for cell in 0..grid.lattice.count() {
    if grid.lattice.is_within_margin(grid.lattice.cell(cell)) { undecided.push(u32(cell)) }
  }

  for cells in undecided.chunks(cells_at_once) { field.measure(cells, mesh, order, grid) }
  field
}

fn Field.measure(edit self, cells: [u32], mesh: Mesh, order: [u32], grid: Grid) {
  points = cells.map(cell => grid.sample(grid.lattice.cell(cell)))
  for n, number in winding.numbers(points, mesh, order, grid.bounds(), tolerance) {
    if not number.is_finite() { panic("the kernels keep their numbers in range") }
    @is_solid[cells[n]] = number.abs() >= threshold
    @is_uncertain[cells[n]] = number.abs().is_near(threshold, band)
    @is_inside_out[cells[n]] = number <= -threshold
  }
}

// How many cells the plain version decides otherwise.
pub data Differences { in_band: Int = 0, outside_band: Int = 0 }

pub fn Field.compare_with_plain(self, triangles: [Triangle], grid: Grid) -> Differences {
  expected = parallel.filled_by(grid.lattice.count(), index => {
    cell = grid.lattice.cell(index)
    grid.lattice.is_within_margin(cell) and plain.is_inside(triangles, grid.sample(cell))
  })

  var differences = Differences {}
  for index, is_solid in expected {
    if is_solid == @is_solid[index] { continue }
    if @is_uncertain[index] { differences.in_band += 1 } else { differences.outside_band += 1 }
  }

  differences
}
