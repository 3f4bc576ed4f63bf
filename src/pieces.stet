// The separate pieces of the solid. Cells hold together only where they share a face.
import ./extent { Extent }
import ./lattice { Lattice }
import ./marks { Marks }
import ./regions { Regions }

// Piece n is `list[n - 1]`, and region n.
pub type Pieces { pub readonly regions: Regions, pub readonly list: List<Extent> }
  // Each piece is listed with the count of its cells.
  claim extent.counts_cells(@list, @regions)

// A cell's piece, or 0 for an empty cell.
pub spec fn Pieces.number(self, cell: Int) -> Int { @regions.label(cell) }

pub fn find(is_solid: Marks, lattice: Lattice) -> Pieces {
  // Every solid cell belongs to exactly one listed piece, and no other cell belongs to any.
  claim every cell in 0..is_solid.size {
    is_solid.contains(cell) == (1 <= result.number(cell) <= result.list.size)
  }

  // No listed piece is empty.
  claim every number in 1..result.list.size + 1 { result.regions.has_cell_in(number) }

  // Each piece holds together, and nothing that's attached is listed as a separate piece.
  claim result.regions.are_those_of(lattice.by_faces(is_solid))

  // Each is listed with the smallest box that holds it.
  claim if lattice.surrounds(is_solid) {
    every i, piece in result.list { piece.is_around(result.regions, i + 1, lattice) }
  }

  found = regions.find(is_solid, lattice.face_steps())
  Pieces { list: extent.of_each(found, lattice), regions: found }
}

// The number of the largest piece, or of the first if there's a tie. All the others are floating.
pub fn Pieces.main(self) -> Int? {
  claim (result is none) == @list.is_empty()
  claim if result is some(main) {
    1 <= main <= @list.size and every piece in @list { piece.cells <= @list[main - 1].cells }
  }

  (try @list.find_max_by(piece => piece.cells)) + 1
}

// The first cell of the main piece.
pub fn Pieces.main_cell(self) -> Int {
  claim @number(result) == @main()

  main = @main() else panic("there's a piece")
  @regions.runs[@regions.labels.find(u32(main)) else panic("no piece is empty")].start
}

// Which floating pieces the sculptor has said may go.
pub data Permission { all_floating: Bool = false, named: List<Int> = [] }

pub fn Permission.removes(self, number: Int, main: Int?) -> Bool {
  number != main and (@all_floating or @named.has(number))
}

// The same rule for claims, which mustn't share a slip in `removes`.
pub spec fn Pieces.is_removed(self, number: Int, permission: Permission) -> Bool {
  (permission.all_floating or permission.named.has(number)) and number != @main()
}

// The first cell of each piece in the list, or none for one that's removed.
pub fn Pieces.first_cells(self, permission: Permission) -> List<Int?> {
  main = @main()
  var cells: List<Int?> = List.filled(@list.size, none)
  for index, number in @regions.labels {
    if cells[number - 1] is none and not permission.removes(number, main) {
      cells[number - 1] = Int(@regions.runs[index].start)
    }
  }

  cells
}

// Marks the cells that go into the mesh.
pub fn Pieces.kept_cells(self, permission: Permission) -> Marks {
  claim result.size == @regions.size

  // A cell is lost only by permission, and never from the main piece.
  claim every cell in 0..@regions.size {
    number = @number(cell)
    if number != 0 and not result.contains(cell) {
      (permission.all_floating or permission.named.has(number)) and number != @main()
    }
  }

  // Nothing is added, and what was meant to go has gone.
  claim every cell in 0..@regions.size {
    number = @number(cell)
    if result.contains(cell) {
      number != 0
        and (number == @main() or not (permission.all_floating or permission.named.has(number)))
    }
  }

  main = @main()
  var kept = Marks(@regions.size)
  for index, run in @regions.runs {
    invariant kept.size == @regions.size and every cell in 0..kept.size {
      kept.contains(cell)
        == ((any i in 0..index { @regions.runs[i].start <= cell < @regions.runs[i].end })
          and not permission.removes(@number(cell), main))
    }

    if not permission.removes(@regions.labels[index], main) { kept.add_run(run) }
  }

  kept
}
