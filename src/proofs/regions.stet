// Why joining the runs that meet gives the regions of the cells.
part of regions

spec fn meet(moved: Run, step: Int, other: Run) -> Bool {
  moved.start + step < other.end and other.start < moved.end + step
}

spec fn are_runs_of(runs: [Run], graph: Graph) -> Bool {
  graph.steps.has(1)
    and marks.are_apart(runs)
    and (every run in runs { run.end <= graph.cells.size })
    and every cell in 0..graph.cells.size { marks.cover(runs, cell) == graph.cells.contains(cell) }
}

// Each run is connected to the first of its group.
spec fn holds_together(groups: Forest, runs: [Run], graph: Graph) -> Bool {
  every i in 0..runs.size { graph.connects(runs[groups.first(i)].start, runs[i].start) }
}

spec fn joins_all(groups: Forest, runs: [Run], step: Int) -> Bool {
  every i in 0..runs.size {
    every j in 0..runs.size {
      if meet(runs[i], step, runs[j]) { groups.first(i) == groups.first(j) }
    }
  }
}

proof fn connects_to_first(groups: Forest, runs: [Run], graph: Graph, at: Int, cell: Int) {
  require are_runs_of(runs, graph), holds_together(groups, runs, graph)
  require 0 <= at < runs.size, runs[at].start <= cell < runs[at].end
  claim graph.connects(runs[groups.first(at)].start, cell)
  claim graph.connects(cell, runs[groups.first(at)].start)

  graph.connects_row(runs[at].start, cell)
  graph.connects_through(runs[groups.first(at)].start, runs[at].start, cell)
  graph.connects_back(runs[groups.first(at)].start, cell)
}

// If two runs meet, the first run of each one's group is connected to all of the other's.
proof fn meeting_connects(
  groups: Forest,
  runs: [Run],
  graph: Graph,
  moved: Int,
  step: Int,
  other: Int,
) {
  require are_runs_of(runs, graph),
    holds_together(groups, runs, graph),
    step > 0,
    graph.steps.has(step)
  require 0 <= moved < runs.size, 0 <= other < runs.size, meet(runs[moved], step, runs[other])

  spec a = groups.first(moved)
  spec b = groups.first(other)
  claim every i in 0..runs.size {
    if groups.first(i) == a or groups.first(i) == b {
      graph.connects(runs[min(a, b)].start, runs[i].start)
    }
  } by {
    cell = max(Int(runs[moved].start), runs[other].start - step)
    connects_to_first(groups, runs, graph, moved, cell)
    connects_to_first(groups, runs, graph, other, cell + step)
    graph.connects_neighbors(cell, cell + step)
    graph.connects_through(runs[a].start, cell, cell + step)
    graph.connects_back(runs[a].start, runs[b].start)
  }
}

// The labels are those of groups that hold together, and that have every two runs that meet.
spec fn Regions.follow(self, groups: Forest, graph: Graph) -> Bool {
  @size == graph.cells.size
    and are_runs_of(@runs, graph)
    and holds_together(groups, @runs, graph)
    and (every step in graph.steps {
      if step > 1 { joins_all(groups, @runs, step) }
    })
    and groups.is_labeled_by(@labels)
}

spec fn Regions.run_of(self, cell: Int) -> Int {
  opaque

  claim if @label(cell) != 0 {
    0 <= result < @runs.size
      and @runs[result].start <= cell < @runs[result].end
      and @label(cell) == @labels[result]
  }

  @runs.find_where(run => run.start <= cell < run.end) else 0
}

proof fn Regions.hold_together(self, groups: Forest, graph: Graph, a: Int, b: Int) {
  require @follow(groups, graph), @label(a) == @label(b), @label(a) != 0
  claim graph.connects(a, b)

  connects_to_first(groups, @runs, graph, @run_of(a), a)
  connects_to_first(groups, @runs, graph, @run_of(b), b)
  graph.connects_through(a, @runs[groups.first(@run_of(a))].start, b)
}

proof fn Regions.match_graph(self, groups: Forest, graph: Graph) {
  require @follow(groups, graph)
  claim @are_those_of(graph)

  prove every a in 0..@size {
    every b in 0..@size {
      if graph.are_neighbors(a, b) { @label(a) == @label(b) }
    }
  }

  prove every a in 0..@size {
    every b in 0..@size {
      if graph.cells.contains(a) { (@label(a) == @label(b)) == graph.connects(a, b) }
    }
  } by {
    if graph.connects(a, b) { graph.carries_label(a, b, cell => @label(cell)) }
    if @label(a) == @label(b) { @hold_together(groups, graph, a, b) }
  }
}
