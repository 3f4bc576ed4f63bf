// Makes the repairs that the sculptor asked for, in rounds, since one can call for another.
import ./extent { Extent }
import ./hollows
import ./joins
import ./lattice { Lattice, max_cells }
import ./marks { Marks }
import ./patched { Patched }
import ./pieces

// Sizes are in cells.
pub type Repair = fill(largest_hollow: Int) | join(longest_gap: Int)

pub fn Repair.title(self) -> Str {
  match self {
    :fill(_) => "Filled"
    :join(_) => "Joined"
  }
}

// How many whole cells fit in a limit that's given in cells.
pub fn whole_cells(limit: F64) -> Int {
  // Without the allowance for rounding, 0.6 / 0.2 would come to 2 cells.
  (limit * (1.0 + 1e-14)).to_int_clamped(0, max_cells)
}

// What's left after removals. `main_cell` is any cell of the listed main piece.
pub data Figure { lattice: Lattice, kept: Marks, main_cell: Int }

// The cells that the repair would make solid, everywhere at once.
fn Repair.cells_for(self, solid: Patched, main_cell: Int) -> Marks {
  match self {
    :fill(largest_hollow) => hollows.up_to(largest_hollow, solid.is_solid, solid.lattice)
    :join(longest_gap) =>
      joins.find(solid.is_solid, solid.is_open, solid.lattice, main_cell, longest_gap)
  }
}

pub fn make(repairs: [Repair], figure: Figure) -> Patched {
  var solid = Patched(figure.kept, figure.lattice, repairs.size)
  while make_round(edit solid, repairs, figure.main_cell) {}
  solid
}

// Makes the first repair that adds a cell, and returns whether there was one.
fn make_round(edit solid: Patched, repairs: [Repair], main_cell: Int) -> Bool {
  for n, repair in repairs {
    cells = repair.cells_for(solid, main_cell)
    if solid.add(n, cells) { return true }
  }

  false
}

// Every piece but the one that holds `main_cell`.
pub fn floating(is_solid: Marks, lattice: Lattice, main_cell: Int) -> List<Extent> {
  found = pieces.find(is_solid, lattice)
  main = Int(found.regions.label_of(main_cell))
  found.list[..main - 1] + found.list[main..]
}
