// A run within the margin keeps to one row, so it's still a run in another grid.
part of grid

spec fn Grid.place_in(self, other: Grid, cell: Int, axis: Axis) -> Int {
  @lattice.place(cell, axis) + @start[axis] - other.start[axis]
}

spec fn Grid.image_in(self, other: Grid, cell: Int) -> Int {
  opaque

  sides = other.lattice.sides
  @place_in(other, cell, 0)
    + sides[0] * (@place_in(other, cell, 1) + sides[1] * @place_in(other, cell, 2))
}

spec fn Grid.moves_run_over(self, other: Grid, run: Run, cell: Int) -> Bool {
  0 <= cell - @image_in(other, run.start) < Int(run.end) - run.start
}

proof fn Grid.keeps_place(self, other: Grid, cell: Int) {
  require @shares(cell, other)

  spec image = @image_in(other, cell)
  claim @is_same_cell(cell, other, image),
    other.lattice.is_inner(image),
    image < other.lattice.size()

  other.lattice.places_number(
    @place_in(other, cell, 0),
    @place_in(other, cell, 1),
    @place_in(other, cell, 2),
  )
}

proof fn Grid.keeps_run(self, other: Grid, first: Int, last: Int) {
  require 0 <= first <= last, every cell in first..last { @lattice.is_inner(cell) }
  claim @image_in(other, last) == @image_in(other, first) + last - first

  @lattice.keeps_to_row(first, last)
}

proof fn Grid.moves_runs(self, other: Grid, runs: [Run], moved: Marks) {
  require @shares_runs(runs, other), moved.size == other.lattice.size()
  require every cell in 0..moved.size {
    moved.contains(cell) == any i in 0..runs.size { @moves_run_over(other, runs[i], cell) }
  }

  claim other.lattice.surrounds(moved), @has_same_runs(runs, other, moved)

  prove every run in runs {
    every cell in Int(run.start)..Int(run.end) {
      marks.cover(runs, cell)
        and @image_in(other, cell) == @image_in(other, run.start) + cell - run.start
    }
  } by {
    @keeps_run(other, run.start, cell)
  }

  prove every cell in 0..@lattice.size() {
    if marks.cover(runs, cell) {
      moved.contains(@image_in(other, cell)) and @is_same_cell(cell, other, @image_in(other, cell))
    }
  } by {
    @keeps_place(other, cell)
  }

  prove every image in 0..moved.size {
    if moved.contains(image) {
      other.lattice.is_inner(image) and any cell in 0..@lattice.size() {
        marks.cover(runs, cell) and @is_same_cell(cell, other, image)
      }
    }
  } by {
    run = runs[runs.find_where(each_run => @moves_run_over(other, each_run, image)) else 0]
    cell = run.start + image - @image_in(other, run.start)
    prove marks.cover(runs, cell) and @image_in(other, cell) == image
  }
}
