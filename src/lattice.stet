// A box of cells, numbered along x, then y, then z. Each list about cells is in that order.
import vectors { Axis }

// This lets a u32 number the cells, and the regions that they form.
pub const max_cells = 1 << 31

// A cell's place along x, y and z.
pub type Cell = [Int; 3]
pub type Side = Int where 1 <= it <= max_cells
pub data Lattice { sides: [Side; 3] }

// In a straight line, in cells.
pub fn distance(a: Cell, b: Cell) -> F64 {
  F64((a[0] - b[0]).pow(2) + (a[1] - b[1]).pow(2) + (a[2] - b[2]).pow(2)).sqrt()
}

pub fn Lattice.count(self) -> Int { @sides[0] * @sides[1] * @sides[2] }

// How much one step along an axis adds to a cell's number.
pub fn Lattice.stride(self, axis: Axis) -> Int { [1, @sides[0], @sides[0] * @sides[1]][axis] }

pub fn Lattice.index(self, cell: Cell) -> Int {
  cell[0] + @sides[0] * (cell[1] + @sides[1] * cell[2])
}

pub fn Lattice.cell(self, index: Int) -> Cell {
  row = index / @sides[0]
  [index % @sides[0], row % @sides[1], row / @sides[1]]
}

// What a move to each of the six cells that share a face adds to a cell's number.
pub fn Lattice.face_steps(self) -> [Int; 6] {
  [-@stride(0), @stride(0), -@stride(1), @stride(1), -@stride(2), @stride(2)]
}

// The same for all 27 cells that share at least a corner with a cell, including itself.
pub fn Lattice.touching_steps(self) -> List<Int> {
  List.filled_by(27, n => @index([n % 3 - 1, n / 3 % 3 - 1, n / 9 - 1]))
}

// The outermost cells are a margin that's never solid. So a solid cell always has neighbors, and a
// step from it never wraps around to another row.
pub fn Lattice.is_within_margin(self, cell: Cell) -> Bool {
  0 < cell[0] < @sides[0] - 1 and 0 < cell[1] < @sides[1] - 1 and 0 < cell[2] < @sides[2] - 1
}

test "a cell's number leads back to the cell" {
  lattice = Lattice { sides: [3, 4, 5] }
  for index in 0..lattice.count() { expect lattice.index(lattice.cell(index)) == index }
  expect lattice.cell(lattice.stride(0) + 2 * lattice.stride(1) + 3 * lattice.stride(2))
    == [1, 2, 3]
}
