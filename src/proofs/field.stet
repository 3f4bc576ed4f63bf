// How far the work has got: no mark is wrong, and each cell so far has its marks or is in doubt.
part of field

// The verdicts are for just the first `size` cells of the brick's row.
spec fn Verdicts.are_right(self, points: Brick, row: Int, size: Int, model: Model) -> Bool {
  opaque

  every x in 0..64 {
    (is_solid, is_inside_out) = (has_bit(@solid, x), has_bit(@inside_out, x))
    number = plain_number(model.mesh, model.grid, points.row_start(row, model.grid.lattice) + x)
    if x >= size {
      not (is_solid or is_inside_out or has_bit(@in_doubt, x))
    } else if has_bit(@in_doubt, x) {
      not (is_solid or is_inside_out)
    } else if is_accurate(model) {
      Verdict { is_solid, is_inside_out, is_uncertain: false }.agrees_with(number)
    }
  }
}

spec fn are_right(rows: [Verdicts; rows_in_brick], points: Brick, model: Model) -> Bool {
  every n in 0..rows_in_brick { rows[n].are_right(points, n, points.row_size(n), model) }
}

spec fn Field.has_no_wrong_mark(self, cell: Int, model: Model) -> Bool {
  (marked, number) = (@verdict(cell), plain_number(model.mesh, model.grid, cell))
  if not model.grid.lattice.is_inner(cell) { return not (marked.is_solid or marked.is_uncertain) }
  if not is_accurate(model) { return true }
  if marked.is_uncertain { return marked.agrees_with(number) }
  (not marked.is_solid or number.abs() >= 0.5) and (not marked.is_inside_out or number <= -0.5)
}

spec fn Field.is_decided(self, cell: Int, model: Model) -> Bool {
  if is_accurate(model) {
    @verdict(cell).agrees_with(plain_number(model.mesh, model.grid, cell))
  }
}

spec fn Field.has_size(self, size: Int) -> Bool {
  @is_solid.size == size and @is_uncertain.size == size and @is_inside_out.size == size
}

// This many bricks are done, and this many rows of the next.
spec fn Field.has_reached_row(self, bricks: Int, rows: Int, in_doubt: [u32], model: Model) -> Bool {
  opaque

  cells = model.grid.lattice
  @has_size(cells.size())
    and are_inner(in_doubt, cells)
    and (every cell in 0..cells.size() { @has_no_wrong_mark(cell, model) })
    and every cell in 0..cells.size() {
      if is_before(cell, bricks, rows, cells) {
        @is_decided(cell, model) or marks.lists(in_doubt, cell)
      }
    }
}

spec fn is_before(cell: Int, bricks: Int, rows: Int, cells: Lattice) -> Bool {
  cells.is_inner(cell)
    and brick.number_of(cell, cells) * rows_in_brick + brick.row_of(cell, cells)
      < bricks * rows_in_brick + rows
}

spec fn Field.has_reached(self, bricks: Int, in_doubt: [u32], model: Model) -> Bool {
  @has_reached_row(bricks, 0, in_doubt, model)
}

proof fn Field.starts_blank(self, model: Model) {
  spec cells = model.grid.lattice

  require @has_size(cells.size()),
    every cell in 0..cells.size() {
      not (@is_solid.contains(cell)
        or @is_uncertain.contains(cell)
        or @is_inside_out.contains(cell))
    }

  claim @has_reached(0, [], model)
}

proof fn Field.is_finished(self, count: Int, model: Model) {
  spec cells = model.grid.lattice

  require count == brick.count_in(cells), @has_reached(count, [], model)

  claim cells.surrounds(@is_solid), cells.surrounds(@is_uncertain)
  claim if is_accurate(model) { @matches_plain(model.mesh, model.grid) }

  prove every cell in 0..cells.size() {
    if cells.is_inner(cell) { is_before(cell, count, 0, cells) }
  } by {
    brick.has_number(cell, cells)
  }
}

proof fn Field.takes_row(
  self,
  in_doubt: [u32],
  was: Field,
  was_in_doubt: [u32],
  row: Verdicts,
  points: Brick,
  number: Int,
  n: Int,
  model: Model,
) {
  spec cells = model.grid.lattice
  spec first = points.row_start(n, cells)

  require 0 <= n < rows_in_brick, points.is_numbered(number, cells)
  require was.has_reached_row(number, n, was_in_doubt, model),
    row.are_right(points, n, points.row_size(n), model)
  require @is_solid.adds_word(was.is_solid, row.solid, first),
    @is_inside_out.adds_word(was.is_inside_out, row.inside_out, first)
  require identical(@is_uncertain, was.is_uncertain),
    marks.pushes_cells(in_doubt, was_in_doubt, row.in_doubt, first)

  claim @has_reached_row(number, n + 1, in_doubt, model)

  prove every cell in first..first + points.row_size(n) { cells.is_inner(cell) } by {
    points.row_is_inner(n, cell - first, cells)
  }

  prove every cell in in_doubt { marks.lists(in_doubt, cell) and cells.is_inner(cell) }
  prove every cell in 0..cells.size() { @has_no_wrong_mark(cell, model) }
  prove every cell in 0..cells.size() {
    if is_before(cell, number, n + 1, cells) {
      @is_decided(cell, model) or marks.lists(in_doubt, cell)
    }
  } by {
    if not is_before(cell, number, n, cells) {
      prove brick.number_of(cell, cells) == number and brick.row_of(cell, cells) == n
      points.has_in_row(cell, cells)
    }
  }
}

spec fn Field.adds_to(self, was: Field, cell: Int, decided: Verdict) -> Bool {
  @is_solid.adds(was.is_solid, cell, decided.is_solid)
    and @is_uncertain.adds(was.is_uncertain, cell, decided.is_uncertain)
    and @is_inside_out.adds(was.is_inside_out, cell, decided.is_inside_out)
}

proof fn Field.takes_measure(
  self,
  was: Field,
  in_doubt: [u32],
  decided: Verdict,
  bricks: Int,
  model: Model,
) {
  require in_doubt.size > 0,
    was.has_reached(bricks, in_doubt, model),
    @adds_to(was, in_doubt[0], decided)
  require if is_accurate(model) {
    decided.agrees_with(plain_number(model.mesh, model.grid, in_doubt[0]))
  }

  claim @has_reached(bricks, in_doubt[1..], model)

  prove every cell in 0..model.grid.lattice.size() { @has_no_wrong_mark(cell, model) }
}
