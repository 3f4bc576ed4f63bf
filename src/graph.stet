// What it means for cells to be connected. Only claims use this.
import ./marks { Marks }

// `steps` has what each move to a neighbor adds to a cell's number.
pub spec data Graph { cells: Marks, steps: List<Int> }

pub spec fn Graph.are_neighbors(self, a: Int, b: Int) -> Bool {
  @cells.contains(a) and @cells.contains(b) and @steps.has((b - a).abs())
}

// Whether one cell can be reached from the other, by going from neighbor to neighbor.
pub spec fn Graph.connects(self, from: Int, to: Int) -> Bool {
  opaque

  any walk: Walk { @is_path(walk, from, to) }
}

spec data Walk { cells: List<Int> }

spec fn Graph.is_path(self, walk: Walk, from: Int, to: Int) -> Bool {
  opaque

  cells = walk.cells
  cells.size > 0
    and cells[0] == from
    and cells[cells.size - 1] == to
    and every i in 1..cells.size { @are_neighbors(cells[i - 1], cells[i]) }
}

pub proof fn Graph.connects_itself(self, cell: Int) {
  claim @connects(cell, cell)

  prove @is_path(Walk { cells: [cell] }, cell, cell)
}

pub proof fn Graph.connects_neighbors(self, a: Int, b: Int) {
  require @are_neighbors(a, b)
  claim @connects(a, b)

  prove @is_path(Walk { cells: [a, b] }, a, b)
}

pub proof fn Graph.connects_back(self, a: Int, b: Int) {
  require @connects(a, b)
  claim @connects(b, a)

  prove every walk: Walk {
    if @is_path(walk, a, b) { @connects(b, a) }
  } by {
    prove @is_path(Walk { cells: walk.cells.reversed() }, b, a)
  }
}

pub proof fn Graph.connects_through(self, a: Int, b: Int, c: Int) {
  require @connects(a, b), @connects(b, c)
  claim @connects(a, c)

  prove every first: Walk {
    if @is_path(first, a, b) { @connects(a, c) }
  } by {
    prove every second: Walk {
      if @is_path(second, b, c) { @connects(a, c) }
    } by {
      prove @is_path(Walk { cells: first.cells + second.cells[1..] }, a, c)
    }
  }
}

pub proof fn Graph.connects_row(self, first: Int, last: Int) {
  require @steps.has(1), first <= last, every cell in first..last + 1 { @cells.contains(cell) }
  decreases last - first
  claim @connects(first, last)

  if first == last {
    @connects_itself(first)
  } else {
    @connects_row(first, last - 1)
    @connects_neighbors(last - 1, last)
    @connects_through(first, last - 1, last)
  }
}

// A label that never changes between neighbors is the same at both ends of a path.
pub proof fn Graph.carries_label(self, from: Int, to: Int, label: fn(Int) -> Int) {
  require @connects(from, to)
  require every a in 0..@cells.size {
    every b in 0..@cells.size {
      if @are_neighbors(a, b) { label(a) == label(b) }
    }
  }

  claim label(from) == label(to)

  prove every walk: Walk {
    if @is_path(walk, from, to) { label(from) == label(to) }
  } by {
    prove every i in 0..walk.cells.size { label(walk.cells[i]) == label(from) }
  }
}
