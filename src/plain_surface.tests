// The plain version of surface.stet, which works out each face by itself.
import vectors { Axis }
import ./geometry { Triangle }
import ./grid { Grid }
import ./lattice { Cell, Lattice }

pub data Face { cell: u32, axis: Axis, is_upper: Bool }

pub fn faces(is_solid: [Bool], lattice: Lattice) -> List<Face> {
  var found = List<Face>()
  for cell in 0..is_solid.size {
    if not is_solid[cell] { continue }
    for axis in 0..3 {
      step = lattice.stride(axis)
      if not is_solid[cell - step] { found.push(Face { cell: u32(cell), axis, is_upper: false }) }
      if not is_solid[cell + step] { found.push(Face { cell: u32(cell), axis, is_upper: true }) }
    }
  }

  found
}

fn moved_along(take cell: Cell, axis: Axis) -> Cell {
  cell[axis] += 1
  cell
}

pub fn Face.triangles(self, grid: Grid) -> [Triangle; 2] {
  cell = grid.lattice.cell(@cell)
  start = if @is_upper { moved_along(cell, @axis) } else { cell }

  // Going along `first` and then `second` turns counterclockwise, seen from outside.
  (next, last) = ((@axis + 1) % 3, (@axis + 2) % 3)
  (first, second) = if @is_upper { (next, last) } else { (last, next) }
  a = grid.corner(start)
  b = grid.corner(moved_along(start, first))
  c = grid.corner(moved_along(moved_along(start, first), second))
  d = grid.corner(moved_along(start, second))
  [Triangle { a, b, c }, Triangle { a, b: c, c: d }]
}
