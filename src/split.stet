// Takes the finished solid apart, so that each piece can have a file of its own.
import ./grid { Grid }
import ./marks { Marks, Run }
import ./pieces { Pieces }

// These pieces are numbered afresh, from the bottom up, so the code calls them regions.
pub type Split {
  pub readonly grid: Grid,
  pub readonly pieces: Pieces,
  runs: List<List<Run>>,  // Those of region n are at n - 1.
}

pub fn Split.new(is_solid: Marks, grid: Grid) -> Split {
  found = pieces.find(is_solid, grid.lattice)
  var runs = List.filled(found.list.size, List<Run>())
  for index, run in found.regions.runs { runs[found.regions.labels[index] - 1].push(run) }
  Split { grid, pieces: found, runs }
}

// The region's cells, on a grid that just fits them, so that a speck costs little in a large model.
pub fn Split.cut_out(self, region: Int) -> (Marks, Grid) {
  box = @pieces.list[region - 1]
  snug = @grid.narrowed(box.low, box.high)
  (@grid.runs_in(snug, @runs[region - 1]), snug)
}
