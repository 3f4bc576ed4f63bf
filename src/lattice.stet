// A box of cells, numbered along x, then y, then z. Each list about cells is in that order.
part proofs/lattice

import vectors { Axis }
import ./graph { Graph }
import ./marks { Marks, each_bit }

// This lets a u32 number the cells, and the regions that they form.
pub const max_cells = 1 << 31

// A cell's place along x, y and z.
pub type Cell = [Int; 3]
pub type Side = Int where 1 <= it <= max_cells
pub data Lattice { sides: [Side; 3] }

// In a straight line, in cells.
pub fn distance(a: Cell, b: Cell) -> F64 {
  F64((a[0] - b[0]).pow(2) + (a[1] - b[1]).pow(2) + (a[2] - b[2]).pow(2)).sqrt()
}

pub fn Lattice.count(self) -> Int { @sides[0] * @sides[1] * @sides[2] }

// How much one step along an axis adds to a cell's number.
pub fn Lattice.stride(self, axis: Axis) -> Int { [1, @sides[0], @sides[0] * @sides[1]][axis] }

pub fn Lattice.index(self, cell: Cell) -> Int {
  cell[0] + @sides[0] * (cell[1] + @sides[1] * cell[2])
}

pub fn Lattice.cell(self, index: Int) -> Cell {
  claim every axis in 0..3 { result[axis] == @place(index, axis) }

  row = index / @sides[0]
  [index % @sides[0], row % @sides[1], row / @sides[1]]
}

// What a move to each of the six cells that share a face adds to a cell's number.
pub fn Lattice.face_steps(self) -> [Int; 6] {
  [-@stride(0), @stride(0), -@stride(1), @stride(1), -@stride(2), @stride(2)]
}

// The same for all 27 cells that share at least a corner with a cell, including itself.
pub fn Lattice.touching_steps(self) -> List<Int> {
  List.filled_by(27, n => @index([n % 3 - 1, n / 3 % 3 - 1, n / 9 - 1]))
}

// Visits those of the 27 that are marked, in order. It reads each row of three at once.
pub inline fn Lattice.each_touching(self, cell: Cell, is_marked: Marks, visit: fn(Cell)) {
  for z in cell[2] - 1..=cell[2] + 1 {
    for y in cell[1] - 1..=cell[1] + 1 {
      row = is_marked.row_from(@index([cell[0] - 1, y, z]), count: 3)
      each_bit(row, cell[0] - 1, x => visit([x, y, z]))
    }
  }
}

// The outermost cells are a margin that's never solid. So a solid cell always has neighbors, and a
// step from it never wraps around to another row.
pub fn Lattice.is_within_margin(self, cell: Cell) -> Bool {
  0 < cell[0] < @sides[0] - 1 and 0 < cell[1] < @sides[1] - 1 and 0 < cell[2] < @sides[2] - 1
}

pub spec fn Lattice.size(self) -> Int { @sides[0] * @sides[1] * @sides[2] }

// Where the cell with this number is, along one axis.
pub spec fn Lattice.place(self, cell: Int, axis: Int) -> Int {
  opaque

  row = cell / @sides[0]
  if axis == 0 { cell % @sides[0] } else if axis == 1 { row % @sides[1] } else { row / @sides[1] }
}

// Whether the cell is within the margin.
pub spec fn Lattice.is_inner(self, cell: Int) -> Bool {
  cell >= 0
    and 0 < @place(cell, 0) < @sides[0] - 1
    and 0 < @place(cell, 1) < @sides[1] - 1
    and 0 < @place(cell, 2) < @sides[2] - 1
}

// The marks are for this lattice, and none is in its margin.
pub spec fn Lattice.surrounds(self, cells: Marks) -> Bool {
  cells.size == @size() and every cell in 0..cells.size {
    if cells.contains(cell) { @is_inner(cell) }
  }
}

pub spec fn Lattice.share_face(self, a: Int, b: Int) -> Bool {
  (@place(a, 0) - @place(b, 0)).abs()
      + (@place(a, 1) - @place(b, 1)).abs()
      + (@place(a, 2) - @place(b, 2)).abs()
    == 1
}

// The marked cells, as neighbors across their faces.
pub spec fn Lattice.by_faces(self, cells: Marks) -> Graph { Graph { cells, steps: @face_steps() } }

// The neighbors of a cell within the margin are just the cells that share a face with it.
pub proof fn Lattice.neighbors_share_faces(self, cells: Marks, a: Int, b: Int) {
  require @is_inner(a), cells.contains(a), cells.contains(b)
  claim @by_faces(cells).are_neighbors(a, b) == @share_face(a, b)

  @numbers_places(a)
  @moves(a, 1, 0, 0)
  @moves(a, -1, 0, 0)
  @moves(a, 0, 1, 0)
  @moves(a, 0, -1, 0)
  @moves(a, 0, 0, 1)
  @moves(a, 0, 0, -1)
}

test "a cell's number leads back to the cell" {
  lattice = Lattice { sides: [3, 4, 5] }
  for index in 0..lattice.count() { expect lattice.index(lattice.cell(index)) == index }
  expect lattice.cell(lattice.stride(0) + 2 * lattice.stride(1) + 3 * lattice.stride(2))
    == [1, 2, 3]
}
