// How the bits of a word of cells stand for their part of the mesh.
part of surface

spec fn are_open(open: [u64; 6], first: Int, solid: Solid) -> Bool {
  every side in 0..6 {
    every k in 0..64 { has_bit(open[side], k) == solid.is_open(first + k, side) }
  }
}

spec fn has_open_side(solid: Solid, cell: Int) -> Bool {
  opaque

  any side in 0..6 { solid.is_open(cell, side) }
}

// The part of the mesh that these cells have.
spec fn between(solid: Solid, from: Int, to: Int) -> [Facet] {
  decreases to - from
  claim if 0 <= from <= to { solid.mesh_before(to) == solid.mesh_before(from) + result }

  if to <= from { [] } else { between(solid, from, to - 1) + solid.squares(to - 1, 6) }
}

proof fn passes_over(solid: Solid, from: Int, to: Int) {
  require solid.cells.size <= from <= to
  decreases to - from
  claim solid.mesh_before(to) == solid.mesh_before(from)

  if from < to { passes_over(solid, from, to - 1) }
}

proof fn skips_bits(solid: Solid, rest: u64, first: Int, from: Int, to: Int) {
  require 0 <= from <= to,
    every k in from..to { not has_bit(rest, k) and not has_open_side(solid, first + k) }
  decreases to - from
  claim between(solid, first, first + to) == between(solid, first, first + from)

  if from < to { skips_bits(solid, rest, first, from, to - 1) }
}

proof fn encodes_pair(facets: [Facet], grid: Grid) {
  require facets.size == 2
  claim encoded(facets, grid) == record(facets[0], grid) + record(facets[1], grid)

  prove facets == [facets[0]] + [facets[1]]
}

spec fn ones_before(word: u64, end: Int) -> Int {
  decreases end

  if end <= 0 { 0 } else { ones_before(word, end - 1) + Int(has_bit(word, end - 1)) }
}

proof fn counts_ones(word: u64) { claim word.count_ones() == ones_before(word, 64) }

proof fn counts_cells(open: [u64; 6], first: Int, solid: Solid, end: Int) {
  require first >= 0, are_open(open, first, solid), 0 <= end <= 64
  decreases end
  claim solid.mesh_before(first + end).size
    == solid.mesh_before(first).size + 2 * (
      ones_before(open[0], end) + ones_before(open[1], end) + ones_before(open[2], end)
        + ones_before(open[3], end) + ones_before(open[4], end) + ones_before(open[5], end)
    )

  if end > 0 {
    counts_cells(open, first, solid, end - 1)
    counts_squares(solid, first + end - 1)
  }
}

spec fn open_count(solid: Solid, cell: Int, side: Int) -> Int {
  opaque

  Int(solid.is_open(cell, side))
}

proof fn counts_squares(solid: Solid, cell: Int) {
  claim solid.squares(cell, 6).size
    == 2 * (
      open_count(solid, cell, 0) + open_count(solid, cell, 1) + open_count(solid, cell, 2)
        + open_count(solid, cell, 3) + open_count(solid, cell, 4) + open_count(solid, cell, 5)
    )
}

proof fn counts_word(open: [u64; 6], first: Int, solid: Solid) {
  require first >= 0, are_open(open, first, solid)
  claim solid.mesh_before(first + 64).size
    == solid.mesh_before(first).size + 2 * open.sum(cells => cells.count_ones())

  counts_cells(open, first, solid, 64)
  prove every side in 0..6 { open[side].count_ones() == ones_before(open[side], 64) } by {
    counts_ones(open[side])
  }
}
