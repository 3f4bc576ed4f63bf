// What one more run does to a count and to a box.
part of extent

proof fn counts_stretch(found: Regions, from: Int, to: Int, label: Int) {
  require 0 <= from <= to, every cell in from..to { found.label(cell) == label }
  decreases to - from
  claim every number in 1..Int(found.count) + 1 {
    found.cells_in(number, to)
      == found.cells_in(number, from) + if number == label { to - from } else { 0 }
  }

  if from < to { counts_stretch(found, from, to - 1, label) }
}

proof fn counts_marked(is_marked: Marks, from: Int, to: Int, are_marked: Bool) {
  require 0 <= from <= to, every cell in from..to { is_marked.contains(cell) == are_marked }
  decreases to - from
  claim is_marked.count_before(to)
    == is_marked.count_before(from) + if are_marked { to - from } else { 0 }

  if from < to { counts_marked(is_marked, from, to - 1, are_marked) }
}

spec fn Extent.is_grown(self, was: Extent, run: Run, lattice: Lattice) -> Bool {
  every axis in 0..3 {
    (first, last) = (
      lattice.place(run.start, axis),
      lattice.place(run.start, axis) + if axis == 0 { run.end - run.start - 1 } else { 0 },
    )
    @low[axis] == (if was.cells == 0 { first } else { min(was.low[axis], first) })
      and @high[axis] == if was.cells == 0 { last } else { max(was.high[axis], last) }
  }
}

// The extent is right for the region's cells before `end`.
spec fn Extent.spans_before(self, found: Regions, number: Int, end: Int, lattice: Lattice) -> Bool {
  opaque

  if not found.is_inner(number, lattice) { return true }
  if @cells == 0 {
    return every cell in 0..end { found.label(cell) != number }
  }

  @cells > 0 and every axis in 0..3 {
    spans(@low[axis], @high[axis], found, number, end, lattice, axis)
  }
}

proof fn passes_over(
  box: Extent,
  found: Regions,
  number: Int,
  from: Int,
  to: Int,
  lattice: Lattice,
) {
  require 0 <= from <= to, every cell in from..to { found.label(cell) != number }
  require box.spans_before(found, number, from, lattice)
  claim box.spans_before(found, number, to, lattice)
}

proof fn takes_in(
  was: Extent,
  box: Extent,
  found: Regions,
  number: Int,
  run: Run,
  lattice: Lattice,
) {
  require run.start < run.end <= found.size,
    every cell in Int(run.start)..Int(run.end) { found.label(cell) == number }
  require was.spans_before(found, number, run.start, lattice), box.is_grown(was, run, lattice)
  require box.cells > was.cells
  claim box.spans_before(found, number, run.end, lattice)

  if not found.is_inner(number, lattice) { return }
  lattice.keeps_to_row(run.start, run.end - 1)
}
