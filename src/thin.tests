import random
import ./extent
import ./lattice { Cell }
import ./solids { is_in_box, marked }

const space = Lattice { sides: [24, 14, 13] }

fn thin_cells(boxes: [(Cell, Cell)], width: Int) -> extent.Extent {
  is_solid = marked(space, cell => boxes.any(((low, high)) => is_in_box(cell, low, high)))
  extent.of_marked(find(is_solid, space, width), space)
}

test "a wall is thin exactly when it has too few cells, whichever way it faces" {
  (width, axis) = (each(2..=5), each(0..3))
  var high = [7, 7, 7]
  high[axis] = width
  expect thin_cells([([1, 1, 1], high)], width).cells == 0
  high[axis] = width - 1
  expect thin_cells([([1, 1, 1], high)], width).cells == 49 * (width - 1)
}

test "a spike is thin where it sticks out by more than the thickness, on either side" {
  width = each(3, 4)
  found = thin_cells([([9, 1, 1], [14, 7, 7]), ([1, 4, 4], [22, 4, 4])], width)
  expect found == extent.Extent { cells: 2 * (8 - width), low: [1, 4, 4], high: [22, 4, 4] }
}

test "two thick parts that barely touch have a thin neck" {
  found = thin_cells([([1, 1, 1], [5, 5, 5]), ([6, 5, 5], [10, 9, 9])], each(2..=5))
  expect found.cells > 0 and is_in_box([5, 5, 5], found.low, found.high)
}

test "a thin cloak isn't excused by the body beside it" {
  expect thin_cells([([1, 1, 1], [8, 8, 8]), ([10, 1, 1], [10, 8, 8])], 4).cells == 64
}

test "the steps on a round surface aren't thin" {
  is_solid = marked(space, cell => cell.sum(place => (place - 6).pow(2)) <= 27)
  expect not find(is_solid, space, each(1..=8)).has(true)
}

test "a slanted wall is measured straight through" {
  wall = marked(space, cell => 0 <= cell[0] - cell[1] < 4)  // It's 2.8 cells thick.
  expect find(wall, space, 4) == wall
}

test "the ball fits just where all the cells within its radius are solid" (seed: u64) {
  var rng = random.new(seed)
  small = Lattice { sides: [7, 8, 7] }
  width = rng.between(1, 5)
  is_solid = marked(small, _ => rng.chance(0.98))
  air = List
    .filled_by(small.count(), index => small.cell(index))
    .filter(cell => not is_solid[small.index(cell)])
  offset = if width % 2 == 0 { 0.5 } else { 0.0 }
  expected = marked(small, center => air.all(cell => {
    x = F64(center[0] - cell[0]) + offset
    y = F64(center[1] - cell[1]) + offset
    z = F64(center[2] - cell[2]) + offset
    (x * x + y * y + z * z).sqrt() > F64(width) / 2.0
  }))

  expect ball_centers(is_solid, small, width) == expected
}

test "a thickness is rounded up to whole cells" {
  expect [0.07, 0.071, 1e-30].map(thickness => ball_width(thickness, 0.01, space)) == [7, 8, 1]
  everything = marked(space, _ => true)
  expect find(everything, space, ball_width(1e300, 0.01, space)) == everything
}
