// Groups marked cells into connected regions, such as pieces, hollows or thin parts. It works on
// runs of cells, of which there are far fewer.
import ./marks { Marks, Run }

// Regions are numbered from 1, in the order of their first cells. `labels` has each run's region.
pub type Regions {
  pub readonly size: Size,  // The lattice's count of cells.
  pub readonly runs: List<Run>,
  pub readonly labels: List<u32>,
  pub readonly count: u32,
}
  tested claim @labels.size == @runs.size, every label in @labels { 1 <= label <= @count }
  tested claim every i, run in @runs {
    run.start < run.end <= @size and (i == 0 or @runs[i - 1].end < run.start)
  }

// It's 0 for a cell that's in no region.
pub fn Regions.label_of(self, cell: Int) -> u32 {
  at = @runs.partition_point(run => run.end <= cell)
  if at < @runs.size and @runs[at].start <= cell { @labels[at] } else { 0 }
}

pub spec fn Regions.cell_labels(self) -> List<u32> {
  List.filled_by(@size, cell => @label_of(cell))
}

// Two marked cells are in the same region if a step leads from each to the other.
pub spec fn joins_neighbors(labels: [u32], steps: [Int]) -> Bool {
  every cell, label in labels {
    label == 0 or every step in steps {
      if 0 <= cell + step < labels.size and labels[cell + step] != 0 {
        labels[cell + step] == label or not steps.has(-step)
      }
    }
  }
}

// `steps` has what each move to a neighbor adds to a cell's number, and the opposite of each.
pub fn find(is_marked: Marks, steps: [Int]) -> Regions {
  require steps.has(1)
  tested claim every cell, label in result.cell_labels() { (label != 0) == is_marked.has(cell) }

  tested claim joins_neighbors(result.cell_labels(), steps)

  runs = is_marked.runs()

  // Each run leads to an earlier one of its region, or to itself if it's the first.
  var leads = List.filled_by(runs.size, run => u32(run))
  for step in steps {
    if step > 1 { join_neighbors(edit leads, runs, step) }
  }

  // Labels take the place of leads, and a run's lead has its label by the time that it's needed.
  var count: u32 = 0
  for run in 0..leads.size {
    if leads[run] == run { count += 1 }
    leads[run] = if leads[run] == run { count } else { leads[leads[run]] }
  }

  Regions { size: is_marked.size, runs, labels: leads, count }
}

// Joins each run to those that it overlaps when it's moved by `step`.
fn join_neighbors(edit leads: [u32], runs: [Run], step: Int) {
  var moved = 0, other = 0
  while moved < runs.size and other < runs.size {
    (start, end) = (runs[moved].start + step, runs[moved].end + step)
    if start < runs[other].end and runs[other].start < end {
      (a, b) = (first_of(edit leads, moved), first_of(edit leads, other))
      leads[max(a, b)] = u32(min(a, b))
    }

    if end < runs[other].end { moved += 1 } else { other += 1 }
  }
}

// Follows the leads, and halves the way for next time.
fn first_of(edit leads: [u32], run: Int) -> Int {
  var at = run
  while leads[at] < at {
    lead = Int(leads[at])
    leads[at] = leads[lead]
    at = lead
  }

  at
}
