// Pockets of empty cells that resin can't drain from. Nothing drains past an edge or a corner.
import ./extent { Extent }
import ./lattice { Lattice }
import ./marks { Marks }
import ./regions { Regions }

// Whether a path leads from the cell to the margin, through the faces of empty cells.
pub spec fn drains(cell: Int, is_empty: Marks, lattice: Lattice) -> Bool {
  any out in 0..lattice.size() {
    not lattice.is_inner(out) and lattice.by_faces(is_empty).connects(cell, out)
  }
}

// The empty cells fall into connected spaces, of which the first is all that drains. Each of the
// others is listed, with its box and the count of its cells.
pub spec fn are_listed(listed: [Extent], is_solid: Marks, lattice: Lattice) -> Bool {
  opaque

  any is_empty: Marks {
    any spaces: Regions { lists_spaces(listed, is_solid, lattice, is_empty, spaces) }
  }
}

spec fn lists_spaces(
  listed: [Extent],
  is_solid: Marks,
  lattice: Lattice,
  is_empty: Marks,
  spaces: Regions,
) -> Bool {
  opaque

  is_empty.is_opposite_of(is_solid)
    and spaces.are_those_of(lattice.by_faces(is_empty))
    and (every cell in 0..is_empty.size {
      if is_empty.contains(cell) { (spaces.label(cell) == 1) == drains(cell, is_empty, lattice) }
    })
    and listed.size == spaces.count - 1
    and every i, hollow in listed {
      hollow.is_around(spaces, i + 2, lattice)
        and hollow.cells == spaces.cells_in(i + 2, spaces.size)
    }
}

pub fn find(is_solid: Marks, lattice: Lattice) -> List<Extent> {
  claim if lattice.surrounds(is_solid) { are_listed(result, is_solid, lattice) }

  is_empty = is_solid.opposite()
  spaces = regions.find(is_empty, lattice.face_steps())

  // The first space is the open air, since the first cell is in the margin. A step that wraps
  // around to another row does no harm, as it leads from the margin to the margin.
  sealed = copy extent.of_each(spaces, lattice)[1..]
  proof if lattice.surrounds(is_solid) {
    first_space_drains(spaces, is_empty, lattice)
    prove every number in 2..Int(spaces.count) + 1 { spaces.is_inner(number, lattice) }
    prove lists_spaces(sealed, is_solid, lattice, is_empty, spaces)
  }

  sealed
}

spec fn has_margin(is_empty: Marks, lattice: Lattice) -> Bool {
  is_empty.size == lattice.size()
    and every cell in 0..is_empty.size { is_empty.contains(cell) or lattice.is_inner(cell) }
}

proof fn first_space_drains(spaces: Regions, is_empty: Marks, lattice: Lattice) {
  require has_margin(is_empty, lattice), spaces.are_those_of(lattice.by_faces(is_empty))
  require if is_empty.contains(0) { spaces.label(0) == 1 }
  claim every cell in 0..is_empty.size { spaces.label(cell) == 1 or lattice.is_inner(cell) }
  claim every cell in 0..is_empty.size {
    if is_empty.contains(cell) { (spaces.label(cell) == 1) == drains(cell, is_empty, lattice) }
  }

  lattice.places_number(0, 0, 0)
  lattice.numbers_places(0)
  prove not lattice.is_inner(0) and is_empty.contains(0)
  prove every out in 0..is_empty.size {
    if not lattice.is_inner(out) { spaces.label(out) == 1 }
  } by {
    margin_is_connected(is_empty, lattice, out)
  }
}

proof fn margin_is_connected(is_empty: Marks, lattice: Lattice, cell: Int) {
  require has_margin(is_empty, lattice), 0 <= cell < is_empty.size, not lattice.is_inner(cell)
  decreases cell
  claim lattice.by_faces(is_empty).connects(0, cell)

  air = lattice.by_faces(is_empty)
  lattice.numbers_places(cell)
  (x, y, z) = (lattice.place(cell, 0), lattice.place(cell, 1), lattice.place(cell, 2))
  if cell == 0 {
    air.connects_itself(0)
    return
  }

  // Go back along an axis on which the cell isn't in the margin, or else along any.
  back = if 0 < x < lattice.sides[0] - 1 or (y == 0 and z == 0) {
    0
  } else if 0 < y < lattice.sides[1] - 1 or z == 0 {
    1
  } else {
    2
  }

  if back == 0 { lattice.moves(cell, -1, 0, 0) }
  if back == 1 { lattice.moves(cell, 0, -1, 0) }
  if back == 2 { lattice.moves(cell, 0, 0, -1) }
  earlier = cell - lattice.stride(back)
  margin_is_connected(is_empty, lattice, earlier)
  air.connects_neighbors(earlier, cell)
  air.connects_through(0, earlier, cell)
}
