// A square between two solid cells would be there twice, facing both ways. So anything that changes
// sign with the facing has the same total over the mesh as over a whole cube for each solid cell.
part of skin

spec type Measure = edge(from: Spot, to: Spot) | ray(low: Spot)

spec fn Measure.of(self, facet: Facet) -> Int {
  opaque

  match self {
    :edge(from, to) => flow(facet.a, facet.b, from, to)
      + flow(facet.b, facet.c, from, to)
      + flow(facet.c, facet.a, from, to)
    :ray(low) => facet.crossings(low)
  }
}

spec fn flow(start: Spot, end: Spot, from: Spot, to: Spot) -> Int {
  runs_along(start, end, from, to) - runs_along(end, start, from, to)
}

spec fn runs_along(start: Spot, end: Spot, from: Spot, to: Spot) -> Int {
  opaque

  is_edge(start, end, from, to)
}

spec fn Measure.total(self, facets: [Facet]) -> Int { facets.sum(facet => @of(facet)) }

proof fn totals_edges(facets: [Facet], from: Spot, to: Spot) {
  decreases facets.size
  claim Measure.edge(from, to).total(facets)
    == facets.sum(facet => facet.edges(from, to)) - facets.sum(facet => facet.edges(to, from))

  if facets.last() is some(facet) { totals_edges(facets[..facets.size - 1], from, to) }
}

proof fn totals_crossings(facets: [Facet], low: Spot) {
  claim Measure.ray(low).total(facets) == facets.sum(facet => facet.crossings(low))
}

spec fn Measure.side(self, low: Spot, side: Int) -> Int {
  opaque

  require 0 <= side < 6
  claim result == @total(square(low, side))

  @of(square(low, side)[0]) + @of(square(low, side)[1])
}

spec fn Measure.cube(self, low: Spot) -> Int {
  @side(low, 0) + @side(low, 1) + @side(low, 2) + @side(low, 3) + @side(low, 4) + @side(low, 5)
}

proof fn ray_meets_side(start: Spot, low: Spot, side: Int) {
  require 0 <= side < 6

  spec is_met = start.y == low.y and start.z == low.z and start.x < low.x + side
  claim Measure.ray(start).side(low, side) == if is_met { outward(side).x } else { 0 } by {
    cases side
  }
}

proof fn Measure.cancels(self, low: Spot, axis: Int) {
  require 0 <= axis < 3

  spec next = low.plus(Int(axis == 0), Int(axis == 1), Int(axis == 2))
  claim @side(low, 2 * axis + 1) + @side(next, 2 * axis) == 0 by { cases axis }

  if self is :ray(start) {
    ray_meets_side(start, low, 2 * axis + 1)
    ray_meets_side(start, next, 2 * axis)
  }
}

// The total over whole cubes, for the solid cells before `end`.
spec fn Solid.cubes(self, measure: Measure, end: Int) -> Int {
  decreases end

  if end <= 0 { return 0 }
  @cubes(measure, end - 1)
    + if @cells.contains(end - 1) { measure.cube(@corner(end - 1)) } else { 0 }
}

// What the mesh leaves out on one side of a cell.
spec fn Solid.hidden(self, measure: Measure, cell: Int, side: Int) -> Int {
  opaque

  require 0 <= side < 6

  if @cells.contains(cell) and not @is_open(cell, side) {
    measure.side(@corner(cell), side)
  } else {
    0
  }
}

spec fn Solid.all_hidden(self, measure: Measure, end: Int, side: Int) -> Int {
  require 0 <= side < 6
  decreases end

  if end <= 0 {
    0
  } else {
    @all_hidden(measure, end - 1, side) + @hidden(measure, end - 1, side)
  }
}

proof fn Solid.splits_side(self, measure: Measure, cell: Int, side: Int) {
  require 0 <= side < 6
  claim measure.total(@squares(cell, side + 1)) + @hidden(measure, cell, side)
    == measure.total(@squares(cell, side))
      + if @cells.contains(cell) { measure.side(@corner(cell), side) } else { 0 }
}

proof fn Solid.splits_cubes(self, measure: Measure, end: Int) {
  decreases end
  claim @cubes(measure, end)
    == measure.total(@mesh_before(end))
      + @all_hidden(measure, end, 0)
      + @all_hidden(measure, end, 1)
      + @all_hidden(measure, end, 2)
      + @all_hidden(measure, end, 3)
      + @all_hidden(measure, end, 4)
      + @all_hidden(measure, end, 5)

  if end > 0 {
    @splits_cubes(measure, end - 1)
    @splits_side(measure, end - 1, 0)
    @splits_side(measure, end - 1, 1)
    @splits_side(measure, end - 1, 2)
    @splits_side(measure, end - 1, 3)
    @splits_side(measure, end - 1, 4)
    @splits_side(measure, end - 1, 5)
  }
}

proof fn Solid.pair_cancels(self, measure: Measure, cell: Int, axis: Int) {
  require @lattice.surrounds(@cells), 0 <= axis < 3
  claim @hidden(measure, cell, 2 * axis + 1)
      + @hidden(measure, cell + @lattice.stride(axis), 2 * axis)
    == 0

  if @cells.contains(cell) {
    @lattice.moves(cell, 1, 0, 0)
    @lattice.moves(cell, 0, 1, 0)
    @lattice.moves(cell, 0, 0, 1)
    measure.cancels(@corner(cell), axis)
  }
}

proof fn Solid.hidden_cancel(self, measure: Measure, end: Int, axis: Int) {
  require @lattice.surrounds(@cells), 0 <= axis < 3
  decreases end
  claim @all_hidden(measure, end - @lattice.stride(axis), 2 * axis + 1)
      + @all_hidden(measure, end, 2 * axis)
    == 0

  if end > 0 {
    @hidden_cancel(measure, end - 1, axis)
    @pair_cancels(measure, end - 1 - @lattice.stride(axis), axis)
  }
}

// The last cells have no neighbor after them.
proof fn Solid.all_cancel(self, measure: Measure, axis: Int) {
  require @lattice.surrounds(@cells), 0 <= axis < 3
  claim @all_hidden(measure, @cells.size, 2 * axis + 1)
      + @all_hidden(measure, @cells.size, 2 * axis)
    == 0

  @hidden_cancel(measure, @cells.size, axis)
  start = @cells.size - @lattice.stride(axis)
  prove every end in start..@cells.size + 1 {
    @all_hidden(measure, end, 2 * axis + 1) == @all_hidden(measure, start, 2 * axis + 1)
  }
}

proof fn Solid.totals_cubes(self, measure: Measure) {
  require @lattice.surrounds(@cells)
  claim measure.total(@mesh()) == @cubes(measure, @cells.size)

  @splits_cubes(measure, @cells.size)
  @all_cancel(measure, 0)
  @all_cancel(measure, 1)
  @all_cancel(measure, 2)
}

proof fn Solid.cubes_are_closed(self, from: Spot, to: Spot, end: Int) {
  decreases end
  claim @cubes(:edge(from, to), end) == 0

  if end > 0 { @cubes_are_closed(from, to, end - 1) }
}

proof fn Solid.cubes_enclose(self, cell: Int, end: Int) {
  require cell >= 0
  decreases end
  claim @cubes(:ray(@corner(cell)), end) == Int(cell < end and @cells.contains(cell))

  if end > 0 {
    @cubes_enclose(cell, end - 1)
    cube_encloses(@corner(cell), @corner(end - 1))
    @lattice.numbers_places(end - 1)
  }
}

proof fn cube_encloses(start: Spot, low: Spot) {
  claim Measure.ray(start).cube(low) == Int(start == low)

  ray_meets_side(start, low, 0)
}
