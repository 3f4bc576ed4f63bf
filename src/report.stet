// The words that the sculptor reads. Places are in the model's own coordinates.
import ./extent { Extent }
import ./field { Field }
import ./geometry { Point }
import ./grid { Grid }
import ./marks { Marks }
import ./pieces { Permission, Pieces }
import ./verdict

// An F32 is what the mesh holds, and it prints 3 * 0.2 as 0.6.
fn place(point: Point) -> Text { "({F32(point.x)}, {F32(point.y)}, {F32(point.z)})" }

fn describe(cells: Extent, grid: Grid) -> Text {
  claim (decimal_with_commas(cells.cells) + " cell".bytes).is_prefix_of(result.bytes)

  count = "{cells.cells.with_commas()} {if cells.cells == 1 { "cell" } else { "cells" }}"
  if cells.cells == 0 { return count }
  volume = F32(F64(cells.cells) * grid.cell_size.powi(3))
  [x, y, z] = cells.high
  (from, to) = (grid.corner(cells.low), grid.corner([x + 1, y + 1, z + 1]))
  "{count}, {volume} mm3, from {place(from)} to {place(to)}"
}

// What `describe` gives, for claims.
spec fn description(cells: Extent, grid: Grid) -> [u8] {
  opaque

  if try_describe(cells, grid) is some(text) { text.bytes } else { [] }
}

// To a proof, this is none if `describe` would panic.
fn try_describe(cells: Extent, grid: Grid) -> Text? { describe(cells, grid) }

// This is printed before the work, so that a model in the wrong units is noticed at once.
pub fn plan(triangle_count: Int, grid: Grid) -> Text {
  [x, y, z] = grid.lattice.sides
  "Triangles: {triangle_count.with_commas()}\nGrid: {x - 2} x {y - 2} x {z - 2} cells of {grid.cell_size} mm\n"
}

// The text states the band, and how many cells are in it.
pub spec fn states_band(text: [u8], is_uncertain: Marks) -> Bool {
  opaque

  any at in 0..text.size { appears_at(text, band_lines(is_uncertain), at) }
}

spec fn band_lines(is_uncertain: Marks) -> [u8] {
  "Band of uncertainty: winding numbers within 0.01 of 0.5 or -0.5\nIn the band: ".bytes
    + decimal_with_commas(is_uncertain.count_before(is_uncertain.size))
    + " cell".bytes
}

const band_line: Text = "Band of uncertainty: winding numbers within {verdict.band} of {verdict.threshold} or -{verdict.threshold}\n"

pub fn sampling(sampled: Field, grid: Grid) -> Text {
  claim states_band(result, sampled.is_uncertain)

  solid = extent.of_marked(sampled.is_solid, grid.lattice)
  (first, rest) = ("Solid: {describe(solid, grid)}\n", band(sampled.is_uncertain, grid))
  prove appears_at(first.bytes + rest.bytes, band_lines(sampled.is_uncertain), first.size)
  first + rest
}

fn band(is_uncertain: Marks, grid: Grid) -> Text {
  claim band_lines(is_uncertain).is_prefix_of(result.bytes)

  "{band_line}In the band: {describe(extent.of_marked(is_uncertain, grid.lattice), grid)}\n"
}

pub fn comparison(differences: field.Differences) -> Text {
  "Cells that differ from the plain version: {differences.in_band.with_commas()} in the band, "
    + "{differences.outside_band.with_commas()} outside it\n"
}

// The text has a line for each piece, under the number that --remove takes.
pub spec fn lists_pieces(text: [u8], found: Pieces, permission: Permission, grid: Grid) -> Bool {
  opaque

  text == piece_lines(found, found.list.size, permission, grid)
}

spec fn piece_lines(found: Pieces, count: Int, permission: Permission, grid: Grid) -> [u8] {
  decreases count

  if not 1 <= count <= found.list.size { return "Pieces: {found.list.size}\n".bytes }
  role = if found.is_removed(count, permission) {
    "floating, removed"
  } else if count == found.main() {
    "main"
  } else {
    "floating, kept"
  }

  piece_lines(found, count - 1, permission, grid)
    + "  {count}. {role}: ".bytes
    + description(found.list[count - 1], grid)
    + "\n".bytes
}

pub fn piece_list(found: Pieces, permission: Permission, grid: Grid) -> Text {
  claim lists_pieces(result, found, permission, grid)

  main = found.main()
  var text = "Pieces: {found.list.size}\n"
  for index, piece in found.list {
    invariant text.bytes == piece_lines(found, index, permission, grid)

    number = index + 1
    role = if number == main {
      "main"
    } else if permission.removes(number, main) {
      "floating, removed"
    } else {
      "floating, kept"
    }

    text.add("  {number}. {role}: {describe(piece, grid)}\n")
  }

  text
}

// The text has a line for each finding.
pub spec fn lists_findings(text: [u8], title: [u8], found: [Extent], grid: Grid) -> Bool {
  opaque

  any sorted: List<Extent> {
    is_permutation(sorted, found)
      and text == title + ": {found.size}\n".bytes + finding_lines(sorted, grid)
  }
}

spec fn finding_lines(found: [Extent], grid: Grid) -> [u8] {
  found.flat_map(cells => "  - ".bytes + description(cells, grid) + "\n".bytes)
}

// The largest come first, since a crevice between two parts can leave many of a single cell.
pub fn findings(title: Str, found: [Extent], grid: Grid) -> Text {
  claim lists_findings(result, title, found, grid)

  sorted = found.sorted_by(finding => -finding.cells)
  var text = "{title}: {found.size}\n"
  for done, cells in sorted {
    invariant text.bytes == "{title}: {found.size}\n".bytes + finding_lines(sorted[..done], grid)

    text.add("  - {describe(cells, grid)}\n")
  }

  text
}

// The text has a line for each group of the cells that touch.
pub spec fn lists_cells(text: [u8], title: [u8], is_marked: Marks, grid: Grid) -> Bool {
  opaque

  any found: List<Extent> {
    extent.lists_touching(found, is_marked, grid.lattice)
      and lists_findings(text, title, found, grid)
  }
}

pub fn touching(title: Str, is_marked: Marks, grid: Grid) -> Text {
  claim if grid.lattice.surrounds(is_marked) { lists_cells(result, title, is_marked, grid) }

  findings(title, extent.of_touching(is_marked, grid.lattice), grid)
}

// The file that --out names has no number.
pub fn written(number: Int?, triangle_count: Int) -> Text {
  title = if number is some(n) { "Wrote piece {n}" } else { "Wrote" }
  "{title}: {triangle_count.with_commas()} triangles\n"
}
