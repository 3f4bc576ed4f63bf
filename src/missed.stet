// Finds surface that left no solid behind, such as a blade or a speck that lies between the sample
// points, or a flat sheet. Without this, the very thinnest parts would vanish unreported.
//
// Each point of the surface has an anchor, which is the solid cell that stands for it in the mesh.
// A point is missed if:
// - it has none, because its cell touches no solid cell.
// - the next point's anchor isn't joined to its own. There the surface crosses a gap in the solid,
//   as a neck or a wall does that's too short to get clear of both sides.
//
// A plain corner can poke out that far too, so a surface that could be one is left out.
import parallel
import ./geometry { Point }
import ./grid { Grid }
import ./hatching
import ./lattice { Cell, Lattice }
import ./marks { Marks, Run }
import ./mesh { Mesh }
import ./regions

const faces_for_a_core = 256

// The anchors on the two sides of a gap can be this many cells apart. With no more moves than that,
// only a join that's right beside a neck hides it.
const moves_to_join = 3

// Marks the empty cells in which surface is missed. Those that touch are one surface.
pub fn find(mesh: Mesh, is_solid: Marks, grid: Grid) -> Marks {
  // This is made first, so that it gets fresh memory, which takes no room until a cell is marked.
  var is_missed = Marks(is_solid.size)
  for surface in surfaces_from(trace_faces(mesh, is_solid, grid), is_solid, grid.lattice) {
    if surface.could_be_corner(is_solid, grid.lattice) { continue }
    for run in surface.runs { is_missed.add_run(run) }
  }

  is_missed
}

// Missed cells that touch, and the anchors from which the mesh leads into them. Those may be from
// different triangles, since a neck can have corners in its middle.
data Surface { runs: List<Run> = [], anchors: List<Cell> = [] }

// Only empty cells count, since a solid one is in the mesh anyway.
fn surfaces_from(traces: [Trace], is_solid: Marks, lattice: Lattice) -> List<Surface> {
  var is_traced = Marks(is_solid.size)
  for found in traces {
    for cell in found.cells {
      if not is_solid.has(cell) { is_traced.add(cell) }
    }
  }

  groups = regions.find(is_traced, lattice.touching_steps())
  var surfaces = List.filled(Int(groups.count), Surface {})
  for n, run in groups.runs { surfaces[groups.labels[n] - 1].runs.push(run) }
  for found in traces {
    for Lead { cell, anchor } in found.leads {
      if is_traced.has(cell) { surfaces[groups.label_of(cell) - 1].anchors.push(anchor) }
    }
  }

  surfaces
}

// Cells can't tell a corner from a tiny spike. Either is a surface of one or two cells that are
// close to the solid, and that crosses no gap in it.
fn Surface.could_be_corner(self, is_solid: Marks, lattice: Lattice) -> Bool {
  if @runs.sum(run => Int(run.end - run.start)) > 2 { return false }
  for run in @runs {
    for cell in run.start..run.end {
      if not is_within_two_of_solid(lattice.cell(cell), is_solid, lattice) { return false }
    }
  }

  not @crosses_gap(is_solid, lattice)
}

fn Surface.crosses_gap(self, is_solid: Marks, lattice: Lattice) -> Bool {
  anchors = Set.of(@anchors)
  anchors.any(a => anchors.any(b => not are_joined(a, b, moves_to_join, is_solid, lattice)))
}

fn is_within_two_of_solid(cell: Cell, is_solid: Marks, lattice: Lattice) -> Bool {
  for z in cell[2] - 2..=cell[2] + 2 {
    for y in cell[1] - 2..=cell[1] + 2 {
      if is_solid.row_from(lattice.index([cell[0] - 2, y, z]), count: 5) != 0 { return true }
    }
  }

  false
}

// What one core finds along its share of the faces: the cells of missed points, and the ways into
// them.
data Trace { cells: Set<u32> = Set(), leads: Set<Lead> = Set() }

// The surface goes from a point with this anchor straight into a cell where it's missed.
data Lead { cell: u32, anchor: Cell }

fn trace_faces(mesh: Mesh, is_solid: Marks, grid: Grid) -> List<Trace> {
  parallel.filled_by(mesh.faces.size.ceil_div(faces_for_a_core), share => {
    var found = Trace {}
    for face in share * faces_for_a_core..min((share + 1) * faces_for_a_core, mesh.faces.size) {
      hatching.cover_face(mesh, face, spacing_in(grid), (from, to) => {
        found.add_along(from, to, is_solid, grid)
      })
    }

    found
  })
}

fn spacing_in(grid: Grid) -> F64 { grid.cell_size / 2.0 }

fn Trace.add_along(edit self, from: Point, to: Point, is_solid: Marks, grid: Grid) {
  var last: (u32, Cell?)? = none
  hatching.each_fraction((to - from).length(), spacing_in(grid), along => {
    point = from.mix(to, along)
    place = grid.cell_at(point)
    (cell, anchor) = (u32(grid.lattice.index(place)), anchor_of(point, place, is_solid, grid))
    if anchor is none { @cells.add(cell) }
    if last is some((last_cell, last_anchor)) {
      match (last_anchor, anchor) {
        (some(a), none) => @add(cell, [a])
        (none, some(b)) => @add(last_cell, [b])
        (some(a), some(b)) if not are_joined(a, b, moves_to_join, is_solid, grid.lattice) => {
          @add(last_cell, [a, b])
          @add(cell, [a, b])
        }
        else => {}
      }
    }

    last = (cell, anchor)
  })
}

fn Trace.add(edit self, cell: u32, anchors: [Cell]) {
  @cells.add(cell)
  for anchor in anchors { @leads.add(Lead { cell, anchor }) }
}

// The solid cell with the nearest sample, of those that touch the point's own. The longest of the
// three ways counts first, so that a box's corner keeps to its box, whatever is across from it.
fn anchor_of(point: Point, place: Cell, is_solid: Marks, grid: Grid) -> Cell? {
  if is_solid.has(grid.lattice.index(place)) { return place }
  var anchor: Cell? = none, least = (F64.infinity(), 0.0)
  grid.lattice.each_touching(place, is_solid, cell => {
    way = grid.sample(cell) - point
    remoteness = (way.max_abs_component(), way.length_squared())
    if remoteness < least { (anchor, least) = (cell, remoteness) }
  })

  anchor
}

// Whether that many moves between solid cells that touch can lead from one to the other.
fn are_joined(from: Cell, to: Cell, moves: Int, is_solid: Marks, lattice: Lattice) -> Bool {
  fewest = max((from[0] - to[0]).abs(), max((from[1] - to[1]).abs(), (from[2] - to[2]).abs()))
  if fewest <= 1 { return true }
  if fewest > moves { return false }
  var is_joined = false
  lattice.each_touching(from, is_solid, next => {
    is_joined = is_joined or are_joined(next, to, moves - 1, is_solid, lattice)
  })

  is_joined
}
