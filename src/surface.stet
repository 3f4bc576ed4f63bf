// The blocky mesh: a square wherever a solid cell meets an empty one. Squares are never merged,
// since a corner in the middle of another square's edge looks like a crack to a slicer.
part proofs/surface

import masks
import vectors { Axis }
import ./grid { Grid }
import ./lattice { Cell, Lattice }
import ./marks { Marks }
import ./skin { Facet, Solid, Spot }
import ./stl { Triple }

// The triangles of a binary STL file.
pub spec fn encoded(facets: [Facet], grid: Grid) -> [u8] {
  facets.flat_map(facet => record(facet, grid))
}

spec fn record(facet: Facet, grid: Grid) -> [u8] {
  opaque

  stl.encode(
    signs(facet.normal()),
    position(facet.a, grid),
    position(facet.b, grid),
    position(facet.c, grid),
  )
}

spec fn position(spot: Spot, grid: Grid) -> Triple {
  [grid.coordinate(0, spot.x), grid.coordinate(1, spot.y), grid.coordinate(2, spot.z)]
}

spec fn signs(way: Spot) -> Triple { [sign(way.x), sign(way.y), sign(way.z)] }

spec fn sign(length: Int) -> F32 {
  if length > 0 { 1.0 } else if length < 0 { -1.0 } else { 0.0 }
}

// For each of the lattice's face steps, the cells of word `n` from which it leads to an empty cell.
inline fn open_sides(is_solid: Marks, lattice: Lattice, n: Int) -> [u64; 6] {
  claim are_open(result, 64 * n, Solid { cells: is_solid, lattice })

  word = is_solid.word(n)
  var open = [u64(0); 6]
  if word == 0 { return open }
  for side, step in lattice.face_steps() {
    open[side] = without(word, is_solid.word_from(64 * n + step))
  }

  open
}

inline fn without(word: u64, other: u64) -> u64 {
  claim every k in 0..64 {
    has_bit(result, k) == (has_bit(word, k) and not has_bit(other, k))
  }

  word & ~other
}

pub fn triangle_count(is_solid: Marks, lattice: Lattice) -> Int {
  spec solid = Solid { cells: is_solid, lattice }
  claim result == solid.mesh().size

  var count = 0
  for n in 0..is_solid.words.size {
    open = open_sides(is_solid, lattice, n)
    proof counts_word(open, 64 * n, solid)
    count += 2 * open.sum(cells => cells.count_ones())
  }

  proof passes_over(solid, is_solid.size, 64 * is_solid.words.size)
  count
}

const bytes_at_once = 1 << 17

// Passes on a binary STL file, in pieces. For proofs, it returns all that it passed on.
pub fn write<E>(
  is_solid: Marks,
  grid: Grid,
  count: u32,
  add: fn([u8]) fails E,
) -> ProofOnly<List<u8>> {
  spec solid = Solid { cells: is_solid, lattice: grid.lattice }
  claim if succeeds { result == stl.header(count) + encoded(solid.mesh(), grid) }

  var bytes = stl.header(count), sent: ProofOnly<List<u8>> = proof_only([])
  spec header = bytes
  for n in 0..is_solid.words.size {
    invariant sent + bytes == header + encoded(solid.mesh_before(64 * n), grid)

    add_word(edit bytes, is_solid, grid, n)
    if bytes.size >= bytes_at_once {
      send(bytes, add, edit sent)
      bytes.clear()
    }
  }

  proof passes_over(solid, is_solid.size, 64 * is_solid.words.size)
  send(bytes, add, edit sent)
  sent
}

inline fn send<E>(bytes: [u8], add: fn([u8]) fails E, edit sent: ProofOnly<List<u8>>) {
  add(bytes)
  sent = proof_only(sent + bytes)
}

inline fn add_word(edit bytes: List<u8>, is_solid: Marks, grid: Grid, n: Size) {
  spec solid = Solid { cells: is_solid, lattice: grid.lattice }
  claim bytes == old bytes + encoded(between(solid, 64 * n, 64 * n + 64), grid)

  open = open_sides(is_solid, grid.lattice, n)
  var rest = open[0] | open[1] | open[2] | open[3] | open[4] | open[5]
  spec var done = 0
  while rest != 0 {
    invariant 0 <= done <= 64
      and bytes == old bytes + encoded(between(solid, 64 * n, 64 * n + done), grid)
    invariant every k in 0..64 {
      has_bit(rest, k) == (k >= done and has_open_side(solid, 64 * n + k))
    }

    bit = masks.first_set_bit(rest)
    proof skips_bits(solid, rest, 64 * n, done, bit)
    add_cell(edit bytes, open, 64 * n, bit, grid, proof_only(solid))
    rest = masks.clear_first_set_bit(rest)
    spec done = bit + 1
  }

  proof skips_bits(solid, rest, 64 * n, done, 64)
}

inline fn add_cell(
  edit bytes: List<u8>,
  open: [u64; 6],
  first: Int,
  bit: Int,
  grid: Grid,
  solid: ProofOnly<Solid>,
) {
  proved require 0 <= bit < 64, are_open(open, first, solid), solid.lattice == grid.lattice
  claim bytes == old bytes + encoded(solid.squares(first + bit, 6), grid)

  [x, y, z] = grid.lattice.cell(first + bit)
  (low, high) = (corner(grid, [x, y, z]), corner(grid, [x + 1, y + 1, z + 1]))
  for side in 0..6 {
    invariant bytes == old bytes + encoded(solid.squares(first + bit, side), grid)

    if (open[side] >> bit) & 1 == 1 {
      add_square(
        edit bytes,
        low,
        high,
        side,
        proof_only(solid.corner(first + bit)),
        proof_only(grid),
      )
    }
  }
}

fn corner(grid: Grid, cell: Cell) -> Triple {
  claim identical(result, position(Spot { x: cell[0], y: cell[1], z: cell[2] }, grid))

  point = grid.corner(cell).to_f32()
  [point.x, point.y, point.z]
}

// `low` and `high` are opposite corners of the cell.
inline fn add_square(
  edit bytes: List<u8>,
  low: Triple,
  high: Triple,
  side: Int,
  spot: ProofOnly<Spot>,
  grid: ProofOnly<Grid>,
) {
  proved require 0 <= side < 6,
    identical(low, position(spot, grid)),
    identical(high, position(spot.plus(1, 1, 1), grid))
  claim bytes == old bytes + encoded(skin.square(spot, side), grid)

  // Going along `first` and then `second` turns counterclockwise, seen from outside.
  (axis, is_upper) = (side / 2, side % 2 == 1)
  (next, last) = ((axis + 1) % 3, (axis + 2) % 3)
  (first, second) = if is_upper { (next, last) } else { (last, next) }
  a = if is_upper { moved(low, axis, high[axis]) } else { low }
  (b, d) = (moved(a, first, high[first]), moved(a, second, high[second]))
  c = moved(b, second, high[second])
  normal = moved([0.0; 3], axis, if is_upper { 1.0 } else { -1.0 })
  spec facets = skin.square(spot, side)
  prove identical(normal, signs(skin.outward(side))) by { cases side }
  prove identical(a, position(facets[0].a, grid))
      and identical(b, position(facets[0].b, grid))
      and identical(c, position(facets[0].c, grid)) by {
    cases side
  }

  prove identical(a, position(facets[1].a, grid))
      and identical(c, position(facets[1].b, grid))
      and identical(d, position(facets[1].c, grid)) by {
    cases side
  }

  proof encodes_pair(facets, grid)
  bytes.extend(stl.encode(normal, a, b, c))
  bytes.extend(stl.encode(normal, a, c, d))
}

fn moved(take point: Triple, axis: Axis, to: F32) -> Triple {
  point[axis] = to
  point
}
