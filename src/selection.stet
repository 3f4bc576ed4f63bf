// The pieces that the report lists, and which of them may go. They're found on the grid that was
// sampled, but the finished solid may be on a wider one. Repairs only add cells, so one cell of a
// piece is enough to find it again there.
import ./grid { Grid }
import ./pieces { Permission, Pieces }

pub data Selection { pieces: read Pieces, permission: Permission, grid: Grid }

pub fn Selection.main_cell_in(self, room: Grid) -> Int {
  @grid.number_in(room, @pieces.main_cell())
}

// Piece n's is at n - 1, and is none if it was removed.
pub fn Selection.first_cells_in(self, room: Grid) -> List<Int?> {
  @pieces.first_cells(@permission).map(first => first.map(cell => @grid.number_in(room, cell)))
}
