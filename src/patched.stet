// A solid that repairs add to, and the record of which repair added each cell.
import ./extent
import ./lattice { Lattice }
import ./marks { Marks, Run }

pub type Patched {
  pub readonly lattice: Lattice,
  pub readonly floor: Int,  // The layer of the lowest kept cell.
  pub readonly is_solid: Marks,
  pub readonly is_open: Marks,      // The cells that may still be added.
  pub readonly added: List<Marks>,  // One for each repair.
}

pub fn Patched.new(kept: Marks, lattice: Lattice, repair_count: Size) -> Patched {
  floor = extent.of_marked(kept, lattice).low[2]
  var is_open = inner_cells_from(floor, lattice)
  is_open.remove_all(kept)
  added = List.filled(repair_count, Marks(kept.size))
  Patched { lattice, floor, is_solid: kept, is_open, added }
}

// The cells within the margin, from this layer up.
fn inner_cells_from(floor: Int, lattice: Lattice) -> Marks {
  [width, depth, height] = lattice.sides
  var cells = Marks(lattice.count())
  for row in 0..depth * height {
    if lattice.is_within_margin([1, row % depth, row / depth]) and row / depth >= floor {
      cells.add_run(Run { start: u32(row * width + 1), end: u32(row * width + width - 1) })
    }
  }

  cells
}

// Adds those of the cells that are open, as this repair's. Returns whether there were any.
pub fn Patched.add(edit self, repair: Int, cells: Marks) -> Bool {
  fresh = cells.shared_with(@is_open)
  if fresh.is_empty() { return false }
  @is_open.remove_all(fresh)
  @is_solid.add_all(fresh)
  @added[repair].add_all(fresh)
  true
}
