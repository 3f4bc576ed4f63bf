// The separate pieces of the solid. Cells hold together only where they share a face.
import ./extent { Extent }
import ./lattice { Lattice }
import ./regions

// Piece n is `list[n - 1]`. `numbers` has each cell's piece, or 0 for an empty cell.
pub type Pieces { pub readonly numbers: List<u32>, pub readonly list: List<Extent> }
  claim every number in @numbers { number <= @list.size }

pub fn find(is_solid: [Bool], lattice: Lattice) -> Pieces {
  // Every solid cell belongs to exactly one listed piece, and no other cell belongs to any.
  claim result.numbers.size == is_solid.size
  claim every cell, number in result.numbers { is_solid[cell] == (1 <= number <= result.list.size) }
  claim every i, piece in result.list {
    piece.cells == result.numbers.count(number => number == i + 1)
  }

  // Nothing that's attached is listed as a separate piece.
  claim regions.joins_neighbors(result.numbers, lattice.face_steps())

  found = regions.find(is_solid, lattice.face_steps())
  Pieces { list: extent.of_each(found, lattice), numbers: found.labels }
}

// The number of the largest piece, or of the first if there's a tie. All the others are floating.
pub fn Pieces.main(self) -> Int? {
  claim (result is none) == @list.is_empty()
  claim if result is some(main) {
    1 <= main <= @list.size and every piece in @list { piece.cells <= @list[main - 1].cells }
  }

  (try @list.find_max_by(piece => piece.cells)) + 1
}

// Which floating pieces the sculptor has said may go.
pub data Permission { all_floating: Bool = false, named: List<Int> = [] }

pub fn Permission.removes(self, number: Int, main: Int?) -> Bool {
  number != main and (@all_floating or @named.has(number))
}

// Says of each cell whether it goes into the mesh.
pub fn Pieces.kept_cells(self, permission: Permission) -> List<Bool> {
  claim result.size == @numbers.size

  // A cell is lost only by permission, and never from the main piece.
  claim every cell, number in @numbers {
    if number != 0 and not result[cell] {
      (permission.all_floating or permission.named.has(number)) and Int(number) != @main()
    }
  }

  // Nothing is added, and what was meant to go has gone.
  claim every cell, number in @numbers {
    if result[cell] {
      number != 0
        and (Int(number) == @main()
          or not (permission.all_floating or permission.named.has(number)))
    }
  }

  main = @main()
  @numbers.map(number => number != 0 and not permission.removes(number, main))
}
