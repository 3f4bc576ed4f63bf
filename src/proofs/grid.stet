// A run within the margin keeps to one row, so it's still a run in a wider grid.
part of grid

spec fn Grid.place_in(self, wider: Grid, cell: Int, axis: Axis) -> Int {
  @lattice.place(cell, axis) + @start[axis] - wider.start[axis]
}

spec fn Grid.image_in(self, wider: Grid, cell: Int) -> Int {
  opaque

  sides = wider.lattice.sides
  @place_in(wider, cell, 0)
    + sides[0] * (@place_in(wider, cell, 1) + sides[1] * @place_in(wider, cell, 2))
}

spec fn Grid.moves_run_over(self, wider: Grid, run: Run, cell: Int) -> Bool {
  0 <= cell - @image_in(wider, run.start) < Int(run.end) - run.start
}

proof fn Grid.keeps_place(self, wider: Grid, cell: Int) {
  require wider.includes(self), @lattice.is_inner(cell)

  spec image = @image_in(wider, cell)
  claim @is_same_cell(cell, wider, image),
    wider.lattice.is_inner(image),
    image < wider.lattice.size()

  wider.lattice.places_number(
    @place_in(wider, cell, 0),
    @place_in(wider, cell, 1),
    @place_in(wider, cell, 2),
  )
}

proof fn Grid.keeps_run(self, wider: Grid, first: Int, last: Int) {
  require 0 <= first <= last, every cell in first..last { @lattice.is_inner(cell) }
  claim @image_in(wider, last) == @image_in(wider, first) + last - first

  @lattice.keeps_to_row(first, last)
}

proof fn Grid.moves_runs(self, wider: Grid, cells: Marks, runs: [Run], moved: Marks) {
  require wider.includes(self), @lattice.surrounds(cells), moved.size == wider.lattice.size()
  require every run in runs { run.end <= cells.size }
  require every cell in 0..cells.size { marks.cover(runs, cell) == cells.contains(cell) }
  require every cell in 0..moved.size {
    moved.contains(cell) == any i in 0..runs.size { @moves_run_over(wider, runs[i], cell) }
  }

  claim wider.lattice.surrounds(moved), @has_same_marks(cells, wider, moved)

  prove every run in runs {
    every cell in Int(run.start)..Int(run.end) {
      cells.contains(cell)
        and @image_in(wider, cell) == @image_in(wider, run.start) + cell - run.start
    }
  } by {
    @keeps_run(wider, run.start, cell)
  }

  prove every cell in 0..cells.size {
    if cells.contains(cell) {
      moved.contains(@image_in(wider, cell)) and @is_same_cell(cell, wider, @image_in(wider, cell))
    }
  } by {
    @keeps_place(wider, cell)
  }

  prove every image in 0..moved.size {
    if moved.contains(image) {
      wider.lattice.is_inner(image)
        and any cell in 0..cells.size { cells.contains(cell) and @is_same_cell(cell, wider, image) }
    }
  } by {
    run = runs[runs.find_where(each_run => @moves_run_over(wider, each_run, image)) else 0]
    cell = run.start + image - @image_in(wider, run.start)
    prove cells.contains(cell) and @image_in(wider, cell) == image
  }
}
