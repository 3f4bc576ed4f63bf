// The margin is all one space, so the first space is all that drains.
part of hollows

spec fn has_margin(is_empty: Marks, lattice: Lattice) -> Bool {
  is_empty.size == lattice.size()
    and every cell in 0..is_empty.size { is_empty.contains(cell) or lattice.is_inner(cell) }
}

proof fn first_space_drains(spaces: Regions, is_empty: Marks, lattice: Lattice) {
  require has_margin(is_empty, lattice), spaces.are_those_of(lattice.by_faces(is_empty))
  require if is_empty.contains(0) { spaces.label(0) == 1 }
  claim every cell in 0..is_empty.size { spaces.label(cell) == 1 or lattice.is_inner(cell) }
  claim every cell in 0..is_empty.size {
    if is_empty.contains(cell) { (spaces.label(cell) == 1) == drains(cell, is_empty, lattice) }
  }

  lattice.places_number(0, 0, 0)
  prove every out in 0..is_empty.size {
    if not lattice.is_inner(out) { spaces.label(out) == 1 }
  } by {
    margin_is_connected(is_empty, lattice, out)
  }
}

proof fn margin_is_connected(is_empty: Marks, lattice: Lattice, cell: Int) {
  require has_margin(is_empty, lattice), 0 <= cell < is_empty.size, not lattice.is_inner(cell)
  decreases cell
  claim lattice.by_faces(is_empty).connects(0, cell)

  air = lattice.by_faces(is_empty)
  (x, y, z) = (lattice.place(cell, 0), lattice.place(cell, 1), lattice.place(cell, 2))
  if cell == 0 {
    air.connects_itself(0)
    return
  }

  // Go back along an axis on which the cell isn't in the margin, or else along any.
  back = if 0 < x < lattice.sides[0] - 1 or (y == 0 and z == 0) {
    0
  } else if 0 < y < lattice.sides[1] - 1 or z == 0 {
    1
  } else {
    2
  }

  // That leads to another cell of the margin.
  if back == 0 { lattice.moves(cell, -1, 0, 0) }
  if back == 1 { lattice.moves(cell, 0, -1, 0) }
  if back == 2 { lattice.moves(cell, 0, 0, -1) }
  earlier = cell - lattice.stride(back)
  margin_is_connected(is_empty, lattice, earlier)
  air.connects_neighbors(earlier, cell)
  air.connects_through(0, earlier, cell)
}
