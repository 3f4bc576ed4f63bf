// Lattices of solid cells for the tests to share.
import random
import ./geometry { Point }
import ./grid { Grid }
import ./lattice { Cell, Lattice }

// Marks the cells within the margin that pass a test.
pub fn marked(lattice: Lattice, is_marked: fn(Cell) -> Bool) -> List<Bool> {
  List.filled_by(lattice.count(), index => {
    cell = lattice.cell(index)
    lattice.is_within_margin(cell) and is_marked(cell)
  })
}

pub fn is_in_box(cell: Cell, low: Cell, high: Cell) -> Bool {
  [0, 1, 2].all(axis => low[axis] <= cell[axis] <= high[axis])
}

pub fn places_of(is_marked: [Bool], lattice: Lattice) -> Set<Cell> {
  var places = Set<Cell>()
  for index, marked in is_marked {
    if marked { places.add(lattice.cell(index)) }
  }

  places
}

// Where the marked cells are in the model, by their lowest corners.
pub fn points_of(is_marked: [Bool], grid: Grid) -> List<Point> {
  places_of(is_marked, grid.lattice).map(cell => grid.corner(cell))
}

// Anything from a few scattered cells to a sponge.
pub fn speckled(lattice: Lattice, seed: u64) -> List<Bool> {
  var rng = random.new(seed)
  density = rng.float()
  marked(lattice, _ => rng.chance(density))
}

// A slow model of a flood: the marked cells that can be reached from `start` through faces.
pub fn reachable(lattice: Lattice, is_marked: [Bool], start: Int) -> Set<Int> {
  var found = Set.of([start]), waiting: List<Int> = [start]
  while waiting.pop() is some(index) {
    [x, y, z] = lattice.cell(index)
    for next in [
      [x - 1, y, z],
      [x + 1, y, z],
      [x, y - 1, z],
      [x, y + 1, z],
      [x, y, z - 1],
      [x, y, z + 1],
    ] {
      if not [0, 1, 2].all(axis => 0 <= next[axis] < lattice.sides[axis]) { continue }
      at = lattice.index(next)
      if is_marked[at] and not found.has(at) {
        found.add(at)
        waiting.push(at)
      }
    }
  }

  found
}
