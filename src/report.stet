// The words that the sculptor reads. Places are in the model's own coordinates.
import ./extent { Extent }
import ./field { Field }
import ./geometry { Point }
import ./grid { Grid }
import ./pieces { Permission, Pieces }
import ./verdict

// An F32 is what the mesh holds, and it prints 3 * 0.2 as 0.6.
fn place(point: Point) -> Text { "({F32(point.x)}, {F32(point.y)}, {F32(point.z)})" }

fn describe(cells: Extent, grid: Grid) -> Text {
  count = "{cells.cells.with_commas()} {if cells.cells == 1 { "cell" } else { "cells" }}"
  if cells.cells == 0 { return count }
  volume = F32(F64(cells.cells) * grid.cell_size.powi(3))
  [x, y, z] = cells.high
  (from, to) = (grid.corner(cells.low), grid.corner([x + 1, y + 1, z + 1]))
  "{count}, {volume} mm3, from {place(from)} to {place(to)}"
}

// This is printed before the work, so that a model in the wrong units is noticed at once.
pub fn plan(triangle_count: Int, grid: Grid) -> Text {
  [x, y, z] = grid.lattice.sides
  "Triangles: {triangle_count.with_commas()}\nGrid: {x - 2} x {y - 2} x {z - 2} cells of {grid.cell_size} mm\n"
}

pub fn sampling(sampled: Field, grid: Grid) -> Text {
  solid = extent.of_marked(sampled.is_solid, grid.lattice)
  uncertain = extent.of_marked(sampled.is_uncertain, grid.lattice)
  "Solid: {describe(solid, grid)}\n"
    + "Band of uncertainty: winding numbers within {verdict.band} of {verdict.threshold} or -{verdict.threshold}\n"
    + "In the band: {describe(uncertain, grid)}\n"
}

pub fn comparison(differences: field.Differences) -> Text {
  "Cells that differ from the plain version: {differences.in_band.with_commas()} in the band, "
    + "{differences.outside_band.with_commas()} outside it\n"
}

pub fn piece_list(found: Pieces, permission: Permission, grid: Grid) -> Text {
  main = found.main()
  var text = "Pieces: {found.list.size}\n"
  for index, piece in found.list {
    number = index + 1
    role = if number == main {
      "main"
    } else if permission.removes(number, main) {
      "floating, removed"
    } else {
      "floating, kept"
    }

    text.add("  {number}. {role}: {describe(piece, grid)}\n")
  }

  text
}

// The largest come first, since a crevice between two parts can leave many of a single cell.
pub fn findings(title: Str, found: [Extent], grid: Grid) -> Text {
  var text = "{title}: {found.size}\n"
  for cells in found.sorted_by(finding => -finding.cells) {
    text.add("  - {describe(cells, grid)}\n")
  }

  text
}
