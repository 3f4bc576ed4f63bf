// Takes the finished solid apart, so that each piece can have a file of its own.
import ./grid { Grid }
import ./marks { Marks, Run }
import ./pieces { Permission, Pieces }

// These pieces are numbered afresh, from the bottom up, so the code calls them regions.
pub type Split {
  pub readonly grid: Grid,
  pub readonly pieces: Pieces,
  runs: List<List<Run>>,  // Those of region n are at n - 1.
}

pub fn Split.new(is_solid: Marks, grid: Grid) -> Split {
  found = pieces.find(is_solid, grid.lattice)
  var runs = List.filled(found.list.size, List<Run>())
  for index, run in found.regions.runs { runs[found.regions.labels[index] - 1].push(run) }
  Split { grid, pieces: found, runs }
}

// The region's cells, on a grid that just fits them, so that a speck costs little in a large model.
pub fn Split.cut_out(self, region: Int) -> (Marks, Grid) {
  box = @pieces.list[region - 1]
  snug = @grid.narrowed(box.low, box.high)
  (@grid.runs_in(snug, @runs[region - 1]), snug)
}

// Where the report's pieces are in the finished solid. Repairs only add, so one cell tells.
pub data Listed {
  main_cell: Int,
  cells: List<Int?>,  // Piece n's is at n - 1, and is none if it was removed.
}

// The pieces were found on the grid that was sampled, and the solid is on `room`.
pub fn Listed.new(found: Pieces, permission: Permission, sampled: Grid, room: Grid) -> Listed {
  Listed {
    main_cell: sampled.number_in(room, found.main_cell()),
    cells: found.first_cells(permission)
      .map(first => first.map(cell => sampled.number_in(room, cell))),
  }
}

// The main piece's file has no number.
pub data Part { region: Int, number: Int? }

// A part for each region: the main one, and then the others by rising number.
pub fn Split.parts(self, listed: Listed) -> List<Part> {
  regions = @pieces.regions
  main = Int(regions.label_of(listed.main_cell))
  var parts: List<Part> = [Part { region: main, number: none }]
  var has_part = List.filled_by(@pieces.list.size, index => index + 1 == main)
  for index, kept in listed.cells {
    region = Int(regions.label_of(kept else continue))
    if not has_part[region - 1] {
      has_part[region - 1] = true
      parts.push(Part { region, number: index + 1 })
    }
  }

  // What's left is made only of added cells.
  var number = listed.cells.size
  for index, is_done in has_part {
    if not is_done {
      number += 1
      parts.push(Part { region: index + 1, number })
    }
  }

  parts
}

// A file's own name, with the number before its last dot, or at the end if it has none.
pub fn numbered_name(name: Str, number: Int) -> Text {
  (stem, extension) = name.cut_last('.')
  if extension is some(ending) { "{stem}-{number}.{ending}" } else { "{name}-{number}" }
}
