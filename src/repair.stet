// Makes the repairs that the sculptor asked for, in rounds, since one can call for another.
import ./extent { Extent }
import ./grid { Grid }
import ./hollows
import ./joins
import ./lattice { Lattice, max_cells }
import ./marks { Marks }
import ./patched { Patched }
import ./recovery
import ./regions { Regions }
import ./selection { Selection }
import ./thickening { Width }
import ./thin

// Sizes are in cells.
pub type Repair =
  | fill(largest_hollow: Int)
  | join(longest_gap: Int)
  | thicken(thickness: F64, width: Width)

pub fn Repair.title(self) -> Str {
  match self {
    :fill(_) => "Filled"
    :join(_) => "Joined"
    :thicken(_, _) => "Thickened"
  }
}

// It's none if the ball would be too wide.
pub fn thickening_to(thickness: F64) -> Repair? {
  :thicken(thickness, try Width.of(max(thin.whole_width(thickness), 2)))
}

// How many cells the repairs may reach beyond the grid that was sampled.
pub fn reach(repairs: [Repair]) -> Size {
  for repair in repairs {
    if repair is :thicken(_, width) { return width }
  }

  0
}

// How many whole cells fit in a limit that's given in cells.
pub fn whole_cells(limit: F64) -> Int {
  // Without the allowance for rounding, 0.6 / 0.2 would come to 2 cells.
  (limit * (1.0 + 1e-14)).to_int_clamped(0, max_cells)
}

// What's left after removals. `main_cell` is any cell of the listed main piece.
pub data Figure { grid: Grid, kept: Marks, main_cell: Int, is_missed: Marks }

// The marks are on the selection's grid, and the figure is on `room`.
pub fn Figure.new(
  selection: Selection,
  take kept: Marks,
  take is_missed: Marks,
  room: Grid,
) -> Figure {
  Figure {
    grid: room,
    kept: selection.grid.marks_in(room, kept),
    main_cell: selection.main_cell_in(room),
    is_missed: selection.grid.marks_in(room, is_missed),
  }
}

// The cells that the repair would make solid, everywhere at once.
fn Repair.cells_for(self, solid: Patched, main_cell: Int) -> Marks {
  match self {
    :fill(largest_hollow) => hollows.up_to(largest_hollow, solid.is_solid, solid.lattice)
    :join(longest_gap) =>
      joins.find(solid.is_solid, solid.is_open, solid.lattice, main_cell, longest_gap)
    :thicken(thickness, width) => {
      is_thin = thin.find(solid.is_solid, solid.lattice, thickness)
      thickening.find(is_thin, solid.is_solid, solid.lattice, solid.floor, width)
    }
  }
}

// The figure's grid has to have room for the repairs' reach.
pub fn make(repairs: [Repair], figure: Figure) -> Patched {
  proved require figure.grid.lattice.surrounds(figure.kept)
  claim identical(result.kept, figure.kept), result.lattice == figure.grid.lattice
  claim result.added.size == repairs.size

  // None of the repairs could add another cell.
  claim every repair in repairs {
    not result.has_room_for(repair.cells_for(result, figure.main_cell))
  }

  var solid = Patched(figure.kept, figure.grid.lattice, repairs.size)
  if repairs.find_where(repair => repair is :thicken(_, _)) is some(n) {
    _ = solid.add(n, recovery.find(figure.is_missed, figure.kept, solid.lattice))
  }

  while make_round(edit solid, repairs, figure.main_cell) {}
  solid
}

// Makes the first repair that adds a cell, and returns whether there was one.
fn make_round(edit solid: Patched, repairs: [Repair], main_cell: Int) -> Bool {
  claim identical(solid.kept, old solid.kept), solid.lattice == old solid.lattice
  claim solid.added.size == old solid.added.size

  // Each round but the last uses up some of the lattice, so there's a last one.
  claim if result {
    solid.room_left() < (old solid).room_left()
  } else {
    every repair in repairs { not solid.has_room_for(repair.cells_for(solid, main_cell)) }
  }

  for n, repair in repairs {
    cells = repair.cells_for(solid, main_cell)
    if solid.add(n, cells) { return true }
  }

  false
}

// Every piece but the one that holds `main_cell` is listed, with its box and the count of its
// cells.
pub spec fn lists_floating(
  listed: [Extent],
  is_solid: Marks,
  lattice: Lattice,
  main_cell: Int,
) -> Bool {
  opaque

  any pieces: Regions {
    pieces.are_those_of(lattice.by_faces(is_solid))
      and is_solid.contains(main_cell)
      and listed.size == pieces.count - 1
      and every i, piece in listed {
        number = if i + 1 < pieces.label(main_cell) { i + 1 } else { i + 2 }
        piece.is_around(pieces, number, lattice)
          and piece.cells == pieces.cells_in(number, pieces.size)
      }
  }
}

pub fn floating(is_solid: Marks, lattice: Lattice, main_cell: Int) -> List<Extent> {
  claim if lattice.surrounds(is_solid) { lists_floating(result, is_solid, lattice, main_cell) }

  pieces = regions.find(is_solid, lattice.face_steps())
  var listed = extent.of_each(pieces, lattice)
  _ = listed.remove(Int(pieces.label_of(main_cell)) - 1)
  listed
}
