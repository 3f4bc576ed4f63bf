// The rows of the largest bricks have all the cells within the margin, and no others.
part of brick

pub proof fn has_number(cell: Int, cells: Lattice) {
  require cells.is_inner(cell)
  claim 0 <= number_of(cell, cells) < count_in(cells)

  bricks = Lattice { sides: [along(cells, 0), along(cells, 1), along(cells, 2)] }
  bricks.places_number(
    (cells.place(cell, 0) - 1) / largest_side,
    (cells.place(cell, 1) - 1) / largest_side,
    (cells.place(cell, 2) - 1) / largest_side,
  )
}

pub proof fn Brick.row_is_inner(self, row: Int, x: Int, cells: Lattice) {
  require @tiles(cells), 0 <= row < largest_side * largest_side, 0 <= x < @row_size(row)
  claim cells.is_inner(@row_start(row, cells) + x)

  cells.places_number(@low[0] + x, @low[1] + row % largest_side, @low[2] + row / largest_side)
}

pub proof fn Brick.has_in_row(self, cell: Int, cells: Lattice) {
  require cells.is_inner(cell), @is_numbered(number_of(cell, cells), cells)
  claim 0 <= cell - @row_start(row_of(cell, cells), cells) < @row_size(row_of(cell, cells))

  bricks = Lattice { sides: [along(cells, 0), along(cells, 1), along(cells, 2)] }
  bricks.places_number(
    (cells.place(cell, 0) - 1) / largest_side,
    (cells.place(cell, 1) - 1) / largest_side,
    (cells.place(cell, 2) - 1) / largest_side,
  )
  bricks.places_number(
    (@low[0] - 1) / largest_side,
    (@low[1] - 1) / largest_side,
    (@low[2] - 1) / largest_side,
  )
  prove every axis in 0..3 {
    (@low[axis] - 1) / largest_side == (cells.place(cell, axis) - 1) / largest_side
  }

  prove cells.place(cell, 1) == @low[1] + row_of(cell, cells) % largest_side
  prove cells.place(cell, 2) == @low[2] + row_of(cell, cells) / largest_side
}
