// The triangles that a solid's mesh has to have, in whole cells, and why that mesh is sound. Only
// claims use this, and surface.stet is proved to write just these.
part proofs/skin

import ./lattice { Lattice }
import ./marks { Marks }

// A corner of a cell, or a move between two.
pub spec data Spot { x: Int, y: Int, z: Int }

pub spec fn Spot.plus(self, x: Int, y: Int, z: Int) -> Spot {
  Spot { x: @x + x, y: @y + y, z: @z + z }
}

pub spec data Facet { a: Spot, b: Spot, c: Spot }

// Points to the side from which the corners run counterclockwise.
pub spec fn Facet.normal(self) -> Spot {
  (u, v) = (@b.plus(-@a.x, -@a.y, -@a.z), @c.plus(-@a.x, -@a.y, -@a.z))
  Spot { x: u.y * v.z - u.z * v.y, y: u.z * v.x - u.x * v.z, z: u.x * v.y - u.y * v.x }
}

// A cell's sides are numbered as the lattice's face steps are.
pub spec fn outward(side: Int) -> Spot {
  Spot {
    x: Int(side == 1) - Int(side == 0),
    y: Int(side == 3) - Int(side == 2),
    z: Int(side == 5) - Int(side == 4),
  }
}

spec fn quad(a: Spot, b: Spot, c: Spot, d: Spot) -> [Facet] {
  [Facet { a, b, c }, Facet { a, b: c, c: d }]
}

// One side of the cell whose lowest corner is `low`.
pub spec fn square(low: Spot, side: Int) -> [Facet] {
  require 0 <= side < 6
  claim result.size == 2

  // Each triangle faces out of its cell.
  claim result[0].normal() == outward(side), result[1].normal() == outward(side) by { cases side }

  match side {
    0 => quad(low, low.plus(0, 0, 1), low.plus(0, 1, 1), low.plus(0, 1, 0))
    1 => quad(low.plus(1, 0, 0), low.plus(1, 1, 0), low.plus(1, 1, 1), low.plus(1, 0, 1))
    2 => quad(low, low.plus(1, 0, 0), low.plus(1, 0, 1), low.plus(0, 0, 1))
    3 => quad(low.plus(0, 1, 0), low.plus(0, 1, 1), low.plus(1, 1, 1), low.plus(1, 1, 0))
    4 => quad(low, low.plus(0, 1, 0), low.plus(1, 1, 0), low.plus(1, 0, 0))
    else => quad(low.plus(0, 0, 1), low.plus(1, 0, 1), low.plus(1, 1, 1), low.plus(0, 1, 1))
  }
}

pub spec data Solid { cells: Marks, lattice: Lattice }

pub spec fn Solid.corner(self, cell: Int) -> Spot {
  Spot { x: @lattice.place(cell, 0), y: @lattice.place(cell, 1), z: @lattice.place(cell, 2) }
}

// Whether the cell is solid, and has an empty one on that side.
pub spec fn Solid.is_open(self, cell: Int, side: Int) -> Bool {
  0 <= side < 6
    and @cells.contains(cell)
    and not @cells.contains(cell + @lattice.face_steps()[side])
}

// The squares on those of the cell's first `count` sides that are open.
pub spec fn Solid.squares(self, cell: Int, count: Int) -> [Facet] {
  decreases count

  if count <= 0 { return [] }
  earlier = @squares(cell, count - 1)
  if @is_open(cell, count - 1) { earlier + square(@corner(cell), count - 1) } else { earlier }
}

pub spec fn Solid.mesh_before(self, end: Int) -> [Facet] {
  decreases end

  if end <= 0 { [] } else { @mesh_before(end - 1) + @squares(end - 1, 6) }
}

pub spec fn Solid.mesh(self) -> [Facet] { @mesh_before(@cells.size) }

// How many of the triangle's edges run from one spot to the other.
spec fn Facet.edges(self, from: Spot, to: Spot) -> Int {
  is_edge(@a, @b, from, to) + is_edge(@b, @c, from, to) + is_edge(@c, @a, from, to)
}

spec fn is_edge(start: Spot, end: Spot, from: Spot, to: Spot) -> Int {
  Int(start == from and end == to)
}

// A ray runs along x from inside the cell at `low`. This is 1 if it passes through the triangle
// from behind, and -1 if it does from in front.
spec fn Facet.crossings(self, low: Spot) -> Int {
  if @a.x <= low.x { return 0 }
  (one, two, three) = (turn(@a, @b, low), turn(@b, @c, low), turn(@c, @a, low))
  Int(one > 0 and two > 0 and three > 0) - Int(one < 0 and two < 0 and three < 0)
}

// It's positive if the ray passes to the left of the edge. The ray is a third of the way across its
// cell along y, and two thirds along z, so it meets no edge.
spec fn turn(from: Spot, to: Spot, low: Spot) -> Int {
  (to.y - from.y) * (3 * (low.z - from.z) + 2) - (to.z - from.z) * (3 * (low.y - from.y) + 1)
}

// The mesh is closed: each edge is met by as many that run the other way.
pub proof fn Solid.is_closed(self, from: Spot, to: Spot) {
  require @lattice.surrounds(@cells)
  claim @mesh().sum(facet => facet.edges(from, to)) == @mesh().sum(facet => facet.edges(to, from))

  @totals_cubes(:edge(from, to))
  @cubes_are_closed(from, to, @cells.size)
  totals_edges(@mesh(), from, to)
}

// The mesh winds once around each solid cell, and around no other.
pub proof fn Solid.is_enclosed(self, cell: Int) {
  require @lattice.surrounds(@cells), cell >= 0
  claim @mesh().sum(facet => facet.crossings(@corner(cell))) == Int(@cells.contains(cell))

  @totals_cubes(:ray(@corner(cell)))
  @cubes_enclose(cell, @cells.size)
  totals_crossings(@mesh(), @corner(cell))
}
