// How a cell's number and its places determine each other.
part of lattice

pub proof fn Lattice.numbers_places(self, cell: Int) {
  require cell >= 0
  claim 0 <= @place(cell, 0) < @sides[0], 0 <= @place(cell, 1) < @sides[1], 0 <= @place(cell, 2)
  claim cell == @place(cell, 0) + @sides[0] * (@place(cell, 1) + @sides[1] * @place(cell, 2))
  claim (cell < @size()) == (@place(cell, 2) < @sides[2])
}

pub proof fn Lattice.places_number(self, x: Int, y: Int, z: Int) {
  require 0 <= x < @sides[0], 0 <= y < @sides[1], 0 <= z

  spec cell = x + @sides[0] * (y + @sides[1] * z)
  claim cell >= 0, @place(cell, 0) == x, @place(cell, 1) == y, @place(cell, 2) == z
}

// A move that stays in the lattice adds the same to any cell's number.
pub proof fn Lattice.moves(self, cell: Int, x: Int, y: Int, z: Int) {
  require cell >= 0, 0 <= @place(cell, 0) + x < @sides[0], 0 <= @place(cell, 1) + y < @sides[1]
  require 0 <= @place(cell, 2) + z

  spec next = cell + x + @sides[0] * y + @sides[0] * @sides[1] * z
  claim next >= 0, @place(next, 0) == @place(cell, 0) + x
  claim @place(next, 1) == @place(cell, 1) + y, @place(next, 2) == @place(cell, 2) + z

  @places_number(@place(cell, 0) + x, @place(cell, 1) + y, @place(cell, 2) + z)
}

pub proof fn Lattice.keeps_to_row(self, first: Int, last: Int) {
  require 0 <= first <= last, every cell in first..last { @is_inner(cell) }
  decreases last - first
  claim @place(last, 0) == @place(first, 0) + last - first
  claim @place(last, 1) == @place(first, 1), @place(last, 2) == @place(first, 2)

  if first < last { @keeps_to_row(first, last - 1) }
}
