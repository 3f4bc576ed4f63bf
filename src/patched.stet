// A solid that repairs add to, and the record of which repair added each cell.
import ./lattice { Lattice }
import ./marks { Marks, Run }

pub type Patched {
  pub readonly lattice: Lattice,
  pub readonly floor: Int,  // The layer of the lowest kept cell.
  pub readonly kept: ProofOnly<Marks>,
  pub readonly is_solid: Marks,
  pub readonly is_open: Marks,      // The cells that may still be added.
  pub readonly added: List<Marks>,  // One for each repair.
}
  claim @lattice.surrounds(@is_solid), @kept.size == @is_solid.size, @is_open.size == @is_solid.size
  claim every cells in @added { cells.size == @is_solid.size }

  // No kept cell is lost, and each other solid cell was added by exactly one repair.
  claim every cell in 0..@is_solid.size {
    @is_solid.contains(cell)
      == (@kept.contains(cell) or any n in 0..@added.size { @added[n].contains(cell) })
  }

  claim every cell in 0..@is_solid.size {
    every n in 0..@added.size {
      if @added[n].contains(cell) {
        not @kept.contains(cell) and every m in 0..n { not @added[m].contains(cell) }
      }
    }
  }

  // The model stands on the same layer as it did.
  claim any cell in 0..@kept.size { @kept.contains(cell) and @lattice.place(cell, 2) == @floor }
  claim every cell in 0..@is_solid.size {
    if @is_solid.contains(cell) { @lattice.place(cell, 2) >= @floor }
  }

  // Nothing else keeps a cell from being added.
  claim every cell in 0..@is_solid.size {
    @is_open.contains(cell)
      == (@lattice.is_inner(cell)
        and @lattice.place(cell, 2) >= @floor
        and not @is_solid.contains(cell))
  }

pub fn Patched.new(kept: Marks, lattice: Lattice, repair_count: Size) -> Patched {
  proved require lattice.surrounds(kept)
  claim identical(result.kept, kept), result.lattice == lattice, result.added.size == repair_count

  floor = lattice.cell(kept.runs()[0].start)[2]
  var is_open = inner_cells_from(floor, lattice)
  is_open.remove_all(kept)
  added = List.filled(repair_count, Marks(kept.size))
  Patched { lattice, floor, kept: proof_only(kept), is_solid: kept, is_open, added }
}

// The cells within the margin, from this layer up.
fn inner_cells_from(floor: Int, lattice: Lattice) -> Marks {
  claim result.size == lattice.size(),
    every cell in 0..result.size {
      result.contains(cell) == (lattice.is_inner(cell) and lattice.place(cell, 2) >= floor)
    }

  [width, depth, height] = lattice.sides
  var cells = Marks(lattice.count())
  for row in 0..depth * height {
    invariant cells.size == lattice.size() and every cell in 0..cells.size {
      cells.contains(cell)
        == (cell < row * width and lattice.is_inner(cell) and lattice.place(cell, 2) >= floor)
    }

    if lattice.is_within_margin([1, row % depth, row / depth]) and row / depth >= floor {
      cells.add_run(Run { start: u32(row * width + 1), end: u32(row * width + width - 1) })
    }
  }

  cells
}

pub spec fn Patched.has_room_for(self, cells: Marks) -> Bool {
  any cell in 0..cells.size { cells.contains(cell) and @is_open.contains(cell) }
}

pub spec fn Patched.room_left(self) -> Int { @is_open.count_before(@is_open.size) }

// Adds those of the cells that are open, as this repair's. Returns whether there were any.
pub fn Patched.add(edit self, repair: Int, cells: Marks) -> Bool {
  claim identical(@kept, old @kept), @lattice == old @lattice, @added.size == old @added.size
  claim result == (old self).has_room_for(cells)
  claim if result { @room_left() < (old self).room_left() } else { identical(self, old self) }

  fresh = cells.shared_with(@is_open)
  if fresh.is_empty() { return false }
  @is_open.remove_all(fresh)
  @is_solid.add_all(fresh)
  @added[repair].add_all(fresh)
  true
}
