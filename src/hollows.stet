// Pockets of empty cells that resin can't drain from. Nothing drains past an edge or a corner.
part proofs/hollows

import ./extent { Extent }
import ./lattice { Lattice }
import ./marks { Marks }
import ./regions { Regions }

// Whether a path leads from the cell to the margin, through the faces of empty cells.
pub spec fn drains(cell: Int, is_empty: Marks, lattice: Lattice) -> Bool {
  any out in 0..lattice.size() {
    not lattice.is_inner(out) and lattice.by_faces(is_empty).connects(cell, out)
  }
}

// The empty cells fall into connected spaces, of which the first is all that drains. Each of the
// others is listed, with its box and the count of its cells.
pub spec fn are_listed(listed: [Extent], is_solid: Marks, lattice: Lattice) -> Bool {
  opaque

  any is_empty: Marks {
    any spaces: Regions { lists_spaces(listed, is_solid, lattice, is_empty, spaces) }
  }
}

spec fn lists_spaces(
  listed: [Extent],
  is_solid: Marks,
  lattice: Lattice,
  is_empty: Marks,
  spaces: Regions,
) -> Bool {
  opaque

  is_empty.is_opposite_of(is_solid)
    and spaces.are_those_of(lattice.by_faces(is_empty))
    and (every cell in 0..is_empty.size {
      if is_empty.contains(cell) { (spaces.label(cell) == 1) == drains(cell, is_empty, lattice) }
    })
    and listed.size == spaces.count - 1
    and every i, hollow in listed {
      hollow.is_around(spaces, i + 2, lattice)
        and hollow.cells == spaces.cells_in(i + 2, spaces.size)
    }
}

pub fn find(is_solid: Marks, lattice: Lattice) -> List<Extent> {
  claim if lattice.surrounds(is_solid) { are_listed(result, is_solid, lattice) }

  is_empty = is_solid.opposite()
  spaces = regions.find(is_empty, lattice.face_steps())

  // The first space is the open air, since the first cell is in the margin. A step that wraps
  // around to another row does no harm, as it leads from the margin to the margin.
  sealed = copy extent.of_each(spaces, lattice)[1..]
  proof if lattice.surrounds(is_solid) {
    first_space_drains(spaces, is_empty, lattice)
    prove lists_spaces(sealed, is_solid, lattice, is_empty, spaces)
  }

  sealed
}

// The cells are just the empty ones that don't drain, and whose space has no more than this many.
spec fn are_small_hollows(
  cells: Marks,
  most_cells: Int,
  is_solid: Marks,
  lattice: Lattice,
) -> Bool {
  opaque

  any is_empty: Marks {
    any spaces: Regions {
      is_empty.is_opposite_of(is_solid)
        and spaces.are_those_of(lattice.by_faces(is_empty))
        and every cell in 0..is_empty.size {
          cells.contains(cell)
            == (is_empty.contains(cell)
              and not drains(cell, is_empty, lattice)
              and spaces.cells_in(spaces.label(cell), spaces.size) <= most_cells)
        }
    }
  }
}

// Marks each hollow that has no more than this many cells.
pub fn up_to(most_cells: Int, is_solid: Marks, lattice: Lattice) -> Marks {
  claim if lattice.surrounds(is_solid) { are_small_hollows(result, most_cells, is_solid, lattice) }

  is_empty = is_solid.opposite()
  spaces = regions.find(is_empty, lattice.face_steps())
  extents = extent.of_each(spaces, lattice)
  var cells = Marks(is_solid.size)
  for index, space in spaces.labels {
    invariant cells.size == is_solid.size and every cell in 0..cells.size {
      cells.contains(cell)
        == ((any i in 0..index { spaces.runs[i].start <= cell < spaces.runs[i].end })
          and spaces.label(cell) > 1
          and extents[spaces.label(cell) - 1].cells <= most_cells)
    }

    if space > 1 and extents[space - 1].cells <= most_cells { cells.add_run(spaces.runs[index]) }
  }

  proof if lattice.surrounds(is_solid) { first_space_drains(spaces, is_empty, lattice) }
  cells
}
