// The blocky mesh: a square wherever a solid cell meets an empty one. Squares are never merged,
// since a corner in the middle of another square's edge looks like a crack to a slicer.
import vectors { Axis }
import ./grid { Grid }
import ./lattice { Cell, Lattice }
import ./marks { Marks, each_bit }
import ./stl { Triple }

// Visits each word of cells that has solid ones. For each of the lattice's face steps, `open` has
// those of them from which that step leads to an empty cell.
inline fn each_word<E>(is_solid: Marks, lattice: Lattice, visit: fn(Int, [u64; 6]) fails E) {
  steps = lattice.face_steps()
  for n, word in is_solid.words {
    if word == 0 { continue }
    var open = [word; 6]
    for side, step in steps { open[side] &= ~is_solid.word_from(64 * n + step) }
    visit(64 * n, open)
  }
}

pub fn triangle_count(is_solid: Marks, lattice: Lattice) -> Int {
  var count = 0
  each_word(is_solid, lattice, (_, open) => { count += 2 * open.sum(cells => cells.count_ones()) })
  count
}

const bytes_at_once = 1 << 17

// Passes on the triangles of a binary STL file, in pieces.
pub fn write<E>(is_solid: Marks, grid: Grid, add: fn([u8]) fails E) {
  var bytes = List<u8>()
  each_word(is_solid, grid.lattice, (first, open) => {
    each_bit(open[0] | open[1] | open[2] | open[3] | open[4] | open[5], 0, bit => {
      [x, y, z] = grid.lattice.cell(first + bit)
      (low, high) = (corner(grid, [x, y, z]), corner(grid, [x + 1, y + 1, z + 1]))
      for side in 0..6 {
        if (open[side] >> bit) & 1 == 1 {
          add_square(edit bytes, low, high, side / 2, side % 2 == 1)
        }
      }
    })

    if bytes.size >= bytes_at_once {
      add(bytes)
      bytes.clear()
    }
  })

  add(bytes)
}

fn corner(grid: Grid, cell: Cell) -> Triple {
  point = grid.corner(cell).to_f32()
  [point.x, point.y, point.z]
}

// `low` and `high` are opposite corners of the cell.
inline fn add_square(edit bytes: List<u8>, low: Triple, high: Triple, axis: Axis, is_upper: Bool) {
  // Going along `first` and then `second` turns counterclockwise, seen from outside.
  (next, last) = ((axis + 1) % 3, (axis + 2) % 3)
  (first, second) = if is_upper { (next, last) } else { (last, next) }
  a = if is_upper { moved(low, axis, high[axis]) } else { low }
  (b, d) = (moved(a, first, high[first]), moved(a, second, high[second]))
  c = moved(b, second, high[second])
  normal = moved([0.0; 3], axis, if is_upper { 1.0 } else { -1.0 })
  bytes.extend(stl.encode(normal, a, b, c))
  bytes.extend(stl.encode(normal, a, c, d))
}

fn moved(take point: Triple, axis: Axis, to: F32) -> Triple {
  point[axis] = to
  point
}
