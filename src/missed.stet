// Finds surface that left no solid behind, such as a blade or a speck that lies between the sample
// points, or a flat sheet. Without this, the very thinnest parts would vanish unreported.
//
// Each point of the surface has an anchor, which is the solid cell that stands for it in the mesh.
// A point is missed if:
// - it has none, because its cell touches no solid cell.
// - the next point's anchor isn't joined to its own. There the surface crosses a gap in the solid,
//   as a neck or a wall does that's too short to get clear of both sides.
//
// A plain corner can poke out that far too, so a surface that could be one is left out.
import parallel
import ./geometry { Point }
import ./grid { Grid }
import ./hatching
import ./lattice { Cell, Lattice }
import ./marks { Marks, each_bit }
import ./mesh { Mesh }
import ./regions

const faces_for_a_core = 256

// The anchors on the two sides of a gap can be this many cells apart. With no more moves than that,
// only a join that's right beside a neck hides it.
const moves_to_join = 3

// The surface goes from a point with this anchor straight into a cell where it's missed.
data Lead { cell: u32, anchor: Cell }
data Missed { cells: Set<u32> = Set(), leads: Set<Lead> = Set() }

// Marks the empty cells in which surface is missed. Those that touch are one surface.
pub fn find(mesh: Mesh, is_solid: Marks, grid: Grid) -> Marks {
  found = parallel.filled_by(mesh.faces.size.ceil_div(faces_for_a_core), part => {
    var missed = Missed {}
    for face in part * faces_for_a_core..min((part + 1) * faces_for_a_core, mesh.faces.size) {
      hatching.cover_face(mesh, face, spacing_in(grid), (from, to) => {
        missed.add_along(from, to, is_solid, grid)
      })
    }

    (missed.cells.keys(), missed.leads.keys())
  })

  var is_missed = Marks(is_solid.size)
  for (cells, _) in found {
    for cell in cells {
      if not is_solid.has(cell) { is_missed.add(cell) }
    }
  }

  remove_corners(edit is_missed, found.flat_map(((_, leads)) => leads), is_solid, grid.lattice)
  is_missed
}

// Cells can't tell a corner from a tiny spike. Either is a surface of one or two cells that are
// close to the solid, and that crosses no gap in it.
fn remove_corners(edit is_missed: Marks, leads: [Lead], is_solid: Marks, lattice: Lattice) {
  surfaces = regions.find(is_missed, lattice.touching_steps())

  // Three cells are enough to show that a surface is too large.
  var cells_of = List.filled(Int(surfaces.count), List<Int>())
  for n, run in surfaces.runs {
    edit cells = cells_of[surfaces.labels[n] - 1]
    for cell in run.start..run.end {
      if cells.size < 3 { cells.push(cell) }
    }
  }

  leads_of = leads.group_by(lead => surfaces.label_of(lead.cell))
  for n, cells in cells_of {
    if cells.size <= 2
        and cells.all(cell => is_within_two_of_solid(lattice.cell(cell), is_solid, lattice))
        and not (leads_of.get(u32(n + 1)) is some(own) and spans_gap(own, is_solid, lattice)) {
      for cell in cells { is_missed.remove(cell) }
    }
  }
}

fn is_within_two_of_solid(cell: Cell, is_solid: Marks, lattice: Lattice) -> Bool {
  for z in cell[2] - 2..=cell[2] + 2 {
    for y in cell[1] - 2..=cell[1] + 2 {
      if is_solid.word_from(lattice.index([cell[0] - 2, y, z])) & 0b11111 != 0 { return true }
    }
  }

  false
}

// The leads may be from different triangles, since a neck can have corners in its middle.
fn spans_gap(leads: [Lead], is_solid: Marks, lattice: Lattice) -> Bool {
  anchors = Set.of(leads.map(lead => lead.anchor))
  anchors.any(a => anchors.any(b => not are_joined(a, b, moves_to_join, is_solid, lattice)))
}

fn spacing_in(grid: Grid) -> F64 { grid.cell_size / 2.0 }

fn Missed.add_along(edit self, from: Point, to: Point, is_solid: Marks, grid: Grid) {
  var last: (u32, Cell?)? = none
  hatching.each_fraction((to - from).length(), spacing_in(grid), along => {
    point = from.mix(to, along)
    place = grid.cell_at(point)
    (cell, anchor) = (u32(grid.lattice.index(place)), anchor_of(point, place, is_solid, grid))
    if anchor is none { @cells.add(cell) }
    if last is some((last_cell, last_anchor)) {
      match (last_anchor, anchor) {
        (some(a), none) => @add(cell, [a])
        (none, some(b)) => @add(last_cell, [b])
        (some(a), some(b)) if not are_joined(a, b, moves_to_join, is_solid, grid.lattice) => {
          @add(last_cell, [a, b])
          @add(cell, [a, b])
        }
        else => {}
      }
    }

    last = (cell, anchor)
  })
}

fn Missed.add(edit self, cell: u32, anchors: [Cell]) {
  @cells.add(cell)
  for anchor in anchors { @leads.add(Lead { cell, anchor }) }
}

// The solid cell with the nearest sample, of those that touch the point's own. The longest of the
// three ways counts first, so that a box's corner keeps to its box, whatever is across from it.
fn anchor_of(point: Point, place: Cell, is_solid: Marks, grid: Grid) -> Cell? {
  if is_solid.has(grid.lattice.index(place)) { return place }
  var anchor: Cell? = none, least = (F64.infinity(), 0.0)
  each_solid_around(place, is_solid, grid.lattice, cell => {
    way = grid.sample(cell) - point
    remoteness = (way.max_abs_component(), way.length_squared())
    if remoteness < least { (anchor, least) = (cell, remoteness) }
  })

  anchor
}

// Whether that many moves between solid cells that touch can lead from one to the other.
fn are_joined(from: Cell, to: Cell, moves: Int, is_solid: Marks, lattice: Lattice) -> Bool {
  fewest = max((from[0] - to[0]).abs(), max((from[1] - to[1]).abs(), (from[2] - to[2]).abs()))
  if fewest <= 1 { return true }
  if fewest > moves { return false }
  var is_joined = false
  each_solid_around(from, is_solid, lattice, next => {
    is_joined = is_joined or are_joined(next, to, moves - 1, is_solid, lattice)
  })

  is_joined
}

inline fn each_solid_around(cell: Cell, is_solid: Marks, lattice: Lattice, visit: fn(Cell)) {
  for z in cell[2] - 1..=cell[2] + 1 {
    for y in cell[1] - 1..=cell[1] + 1 {
      row = is_solid.word_from(lattice.index([cell[0] - 1, y, z])) & 0b111
      each_bit(row, cell[0] - 1, x => visit([x, y, z]))
    }
  }
}
