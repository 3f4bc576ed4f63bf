// Groups marked cells into connected regions, such as pieces, hollows or thin parts. It works on
// runs of cells, of which there are far fewer.
part proofs/regions

import ./forest { Forest }
import ./graph { Graph }
import ./lattice { Lattice }
import ./marks { Marks, Run }

// Regions are numbered from 1, in the order of their first cells. `labels` has each run's region.
pub type Regions {
  pub readonly size: Size,  // The lattice's count of cells.
  pub readonly runs: List<Run>,
  pub readonly labels: List<u32>,
  pub readonly count: u32,
}
  claim @labels.size == @runs.size, every label in @labels { 1 <= label <= @count }
  claim marks.are_apart(@runs), every run in @runs { run.end <= @size }

// It's 0 for a cell that's in no region.
pub spec fn Regions.label(self, cell: Int) -> Int {
  opaque

  claim 0 <= result <= @count, (result != 0) == marks.cover(@runs, cell)

  if @runs.find_where(run => run.start <= cell < run.end) is some(at) { @labels[at] } else { 0 }
}

pub proof fn Regions.labels_run(self, at: Int) {
  require 0 <= at < @runs.size
  claim every cell in Int(@runs[at].start)..Int(@runs[at].end) { @label(cell) == @labels[at] }
}

pub fn Regions.label_of(self, cell: Int) -> u32 {
  claim result == @label(cell)

  at = @runs.partition_point(run => run.end <= cell)
  if at < @runs.size and @runs[at].start <= cell { @labels[at] } else { 0 }
}

// How many of the cells before `end` have this label.
pub spec fn Regions.cells_in(self, number: Int, end: Int) -> Int {
  range_list(0, end).count(cell => @label(cell) == number)
}

pub spec fn Regions.has_cell_in(self, number: Int) -> Bool {
  any cell in 0..@size { @label(cell) == number }
}

// The region keeps within the lattice's margin.
pub spec fn Regions.is_inner(self, number: Int, lattice: Lattice) -> Bool {
  every cell in 0..@size {
    if @label(cell) == number { lattice.is_inner(cell) }
  }
}

// Just the marked cells have labels, and two have the same one exactly if they're connected.
pub spec fn Regions.are_those_of(self, graph: Graph) -> Bool {
  @size == graph.cells.size
    and (every cell in 0..@size { (@label(cell) != 0) == graph.cells.contains(cell) })
    and (every a in 0..@size {
      every b in 0..@size {
        if graph.cells.contains(a) { (@label(a) == @label(b)) == graph.connects(a, b) }
      }
    })
}

// `steps` has what each move to a neighbor adds to a cell's number, and the opposite of each.
pub fn find(is_marked: Marks, steps: [Int]) -> Regions {
  require steps.has(1)
  claim result.are_those_of(Graph { cells: is_marked, steps })
  claim every number in 1..Int(result.count) + 1 { result.has_cell_in(number) }
  claim if is_marked.contains(0) { result.label(0) == 1 }

  spec graph = Graph { cells: is_marked, steps }
  runs = is_marked.runs()
  var groups = Forest(runs.size)

  for step in steps {
    if step > 1 { join_neighbors(edit groups, runs, step, proof_only(graph)) }
  }

  spec joined = groups
  (labels, count) = groups.into_labels()
  found = Regions { size: is_marked.size, runs, labels, count }
  proof found.match_graph(joined, graph)
  prove every at, run in found.runs {
    found.label(run.start) == found.labels[at] and found.has_cell_in(found.labels[at])
  }

  found
}

// Joins each run to those that it overlaps when it's moved by `step`.
fn join_neighbors(edit groups: Forest, runs: [Run], step: Int, graph: ProofOnly<Graph>) {
  proved require groups.size() == runs.size,
    are_runs_of(runs, graph),
    step > 0,
    graph.steps.has(step)
  proved require holds_together(groups, runs, graph)
  claim groups.keeps_joined(old groups),
    holds_together(groups, runs, graph),
    joins_all(groups, runs, step)

  var moved = 0, other = 0
  while moved < runs.size and other < runs.size {
    // No group is split, and only connected runs are joined.
    invariant groups.keeps_joined(old groups) and holds_together(groups, runs, graph)
    invariant every i in 0..runs.size {
      every j in 0..runs.size {
        if (i < moved or j < other) and meet(runs[i], step, runs[j]) {
          groups.first(i) == groups.first(j)
        }
      }
    }

    (start, end) = (runs[moved].start + step, runs[moved].end + step)
    if start < runs[other].end and runs[other].start < end {
      proof meeting_connects(groups, runs, graph, moved, step, other)
      groups.join(moved, other)
    }

    if end < runs[other].end { moved += 1 } else { other += 1 }
  }
}
