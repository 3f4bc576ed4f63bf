// Decides every cell of a grid by its winding number, on all cores. Every cell is estimated, and
// those that the estimate leaves in doubt are measured precisely.
part proofs/field

import parallel
import ./arrangement
import ./brick { Brick, largest_side }
import ./bundles
import ./estimate { Estimates, Model }
import ./geometry { Triangle }
import ./grid { Grid }
import ./lattice { Lattice }
import ./marks { Marks }
import ./mesh { Mesh }
import ./plain
import ./verdict { Verdict }
import ./winding

pub data Field { is_solid: Marks, is_uncertain: Marks, is_inside_out: Marks }

spec fn Field.verdict(self, cell: Int) -> Verdict {
  Verdict {
    is_solid: @is_solid.contains(cell),
    is_inside_out: @is_inside_out.contains(cell),
    is_uncertain: @is_uncertain.contains(cell),
  }
}

// The plain version's winding number for a cell.
spec fn plain_number(mesh: Mesh, grid: Grid, cell: Int) -> F64 {
  opaque

  if 0 <= cell < 1 << 56 { plain_number_of(mesh, grid, cell) else 0.0 } else { 0.0 }
}

// To a proof, this is none if the plain version would panic.
fn plain_number_of(mesh: Mesh, grid: Grid, cell: Int) -> F64? {
  plain.winding_number(mesh.triangles(), grid.sample(grid.lattice.cell(cell)))
}

pub spec fn Field.matches_plain(self, mesh: Mesh, grid: Grid) -> Bool {
  every cell in 0..grid.lattice.size() {
    if grid.lattice.is_inner(cell) { @verdict(cell).agrees_with(plain_number(mesh, grid, cell)) }
  }
}

// Each estimate is within its limit of the plain version's number, and each precise number is
// within the band. The proof supposes this of the kernels' arithmetic, which is only tested.
pub spec fn kernels_are_accurate(mesh: Mesh, grid: Grid) -> Bool {
  order = arrangement.of(mesh, grid.bounds())
  is_accurate(Model { mesh, order, bundles: bundles.pack(mesh, order, grid), grid })
}

spec fn is_accurate(model: Model) -> Bool {
  opaque

  if not model.is_whole() { return true }
  lattice = model.grid.lattice
  (every points: Brick {
    if points.tiles(lattice) and estimate.of(points, model) returns found {
      are_within_limits(found, points, model)
    }
  })
    and every cells: List<u32> {
      if are_inner(cells, lattice) and precise_numbers(cells, model) returns found {
        are_precise(found, cells, model)
      }
    }
}

spec fn are_inner(cells: [u32], lattice: Lattice) -> Bool {
  every cell in cells { lattice.is_inner(cell) }
}

spec fn are_within_limits(found: Estimates, points: Brick, model: Model) -> Bool {
  every row in 0..rows_in_brick {
    every x in 0..points.row_size(row) {
      slot = brick.slot_step(x, row % largest_side, row / largest_side)
      cell = points.row_start(row, model.grid.lattice) + x
      slot < found.numbers.size
        and verdict.is_within_limit(
          found.numbers[slot],
          found.error_limits[slot],
          plain_number(model.mesh, model.grid, cell),
        )
    }
  }
}

spec fn are_precise(numbers: [F64], cells: [u32], model: Model) -> Bool {
  numbers.size == cells.size and every n, cell in cells {
    verdict.is_precise(numbers[n], plain_number(model.mesh, model.grid, cell))
  }
}

// Each cell that's being measured takes 50 bytes.
const cells_at_once = 1 << 16

const bricks_at_once = 512
const rows_in_brick = largest_side * largest_side

// For a row of a brick's cells along x, each has a bit for each cell.
data Verdicts { solid: u16 = 0, inside_out: u16 = 0, in_doubt: u16 = 0 }

pub fn sample(mesh: Mesh, grid: Grid) -> Field {
  claim grid.lattice.surrounds(result.is_solid), grid.lattice.surrounds(result.is_uncertain)

  // No cell is passed over: each is decided by its estimate, or else is measured.
  claim if kernels_are_accurate(mesh, grid) { result.matches_plain(mesh, grid) }

  order = arrangement.of(mesh, grid.bounds())
  packed = bundles.pack(mesh, order, grid)
  decide(Model { mesh, order, bundles: packed, grid })
}

fn decide(model: Model) -> Field {
  proved require model.is_whole()
  claim model.grid.lattice.surrounds(result.is_solid),
    model.grid.lattice.surrounds(result.is_uncertain)
  claim if is_accurate(model) { result.matches_plain(model.mesh, model.grid) }

  cells = model.grid.lattice
  blank = Marks(cells.count())
  var field = Field { is_solid: blank, is_uncertain: blank, is_inside_out: blank }
  var in_doubt = List<u32>()
  count = brick.lattice_in(cells).count()
  proof field.starts_blank(model)
  for first in 0..count by bricks_at_once {
    // No mark is wrong, and each cell of the earlier bricks is decided or is listed as in doubt.
    invariant field.has_reached(min(first, count), in_doubt, model)

    batch =
      List.filled_by(min(count - first, bricks_at_once), n => Brick.numbered(first + n, cells))
    judged = parallel.map(batch, points => judge(points, model))
    for n, rows in judged {
      field.record(batch[n], rows, model, edit in_doubt, proof_only(first + n))
      if in_doubt.size >= cells_at_once {
        field.measure(replace(edit in_doubt, []), model, proof_only(first + n + 1))
      }
    }
  }

  field.measure(in_doubt, model, proof_only(count))
  proof field.is_finished(count, model)
  field
}

// The rows are by z and then y.
fn judge(points: Brick, model: Model) -> [Verdicts; rows_in_brick] {
  proved require points.tiles(model.grid.lattice), model.is_whole()
  claim are_right(result, points, model)

  found = estimate.of(points, model)
  prove if is_accurate(model) { are_within_limits(found, points, model) }
  var rows = [Verdicts {}; rows_in_brick]
  for n in 0..rows_in_brick { rows[n] = judge_row(found, points, n, proof_only(model)) }

  rows
}

inline fn judge_row(found: Estimates, points: Brick, n: Int, model: ProofOnly<Model>) -> Verdicts {
  proved require 0 <= n < rows_in_brick, points.tiles(model.grid.lattice)
  proved require if is_accurate(model) { are_within_limits(found, points, model) }
  claim result.are_right(points, n, points.row_size(n), model)

  var row = Verdicts {}
  for x in 0..points.row_size(n) {
    invariant row.are_right(points, n, x, model)

    slot = brick.slot_step(x, n % largest_side, n / largest_side)
    if verdict.of_estimate(found.numbers[slot], found.error_limits[slot]) is some(decided) {
      if decided.is_solid { row.solid = with_bit(row.solid, x) }
      if decided.is_inside_out { row.inside_out = with_bit(row.inside_out, x) }
    } else {
      row.in_doubt = with_bit(row.in_doubt, x)
    }
  }

  row
}

inline fn with_bit(bits: u16, at: Int) -> u16 {
  claim every k in 0..64 { has_bit(result, k) == (k == at or has_bit(bits, k)) }

  bits | u16(1) << at
}

// Takes in the verdicts on the brick with this number.
fn Field.record(
  edit self,
  points: Brick,
  rows: [Verdicts; rows_in_brick],
  model: Model,
  edit in_doubt: List<u32>,
  number: ProofOnly<Int>,
) {
  proved require points.is_numbered(number, model.grid.lattice), are_right(rows, points, model)
  proved require @has_reached(number, in_doubt, model)
  claim @has_reached(number + 1, in_doubt, model)

  cells = model.grid.lattice
  for n, row in rows {
    spec was = self
    spec was_in_doubt = in_doubt
    if row.solid | row.inside_out | row.in_doubt != 0 {
      first = cells.index(points.low) + cells.index([0, n % largest_side, n / largest_side])
      @is_solid.add_word(row.solid, first)
      @is_inside_out.add_word(row.inside_out, first)
      marks.push_cells(edit in_doubt, row.in_doubt, first)
    } else {
      prove row.solid == 0 and row.inside_out == 0 and row.in_doubt == 0
    }

    proof @takes_row(in_doubt, was, was_in_doubt, row, points, number, n, model)
  }
}

fn precise_numbers(cells: [u32], model: Model) -> List<F64> {
  proved require model.is_whole()
  claim result.size == cells.size

  // It asks for the precision that `verdict.is_precise` supposes.
  claim before winding.numbers(_, _, _, _, tolerance) { tolerance <= 0.0091 }

  grid = model.grid
  points = cells.map(cell => grid.sample(grid.lattice.cell(cell)))
  winding.numbers(points, model.mesh, model.order, grid.bounds(), verdict.tolerance)
}

// Decides the cells that were left in doubt by this many bricks.
fn Field.measure(edit self, cells: [u32], model: Model, bricks: ProofOnly<Int>) {
  proved require model.is_whole(), @has_reached(bricks, cells, model)
  claim @has_reached(bricks, [], model)

  if cells.is_empty() { return }
  numbers = precise_numbers(cells, model)
  for n, number in numbers {
    spec was = self
    decided = verdict.of_precise(number)
    @add(cells[n], decided)
    proof @takes_measure(was, cells[n..], decided, bricks, model)
  }
}

fn Field.add(edit self, cell: Int, decided: Verdict) {
  claim @adds_to(old self, cell, decided)

  if decided.is_solid { @is_solid.add(cell) }
  if decided.is_uncertain { @is_uncertain.add(cell) }
  if decided.is_inside_out { @is_inside_out.add(cell) }
}

// How many cells the plain version decides otherwise.
pub data Differences { in_band: Int = 0, outside_band: Int = 0 }

pub fn Field.compare_with_plain(self, triangles: [Triangle], grid: Grid) -> Differences {
  expected = parallel.filled_by(grid.lattice.count(), index => {
    cell = grid.lattice.cell(index)
    grid.lattice.is_within_margin(cell) and plain.is_inside(triangles, grid.sample(cell))
  })

  var differences = Differences {}
  for index, is_solid in expected {
    if is_solid == @is_solid.has(index) { continue }
    if @is_uncertain.has(index) { differences.in_band += 1 } else { differences.outside_band += 1 }
  }

  differences
}
