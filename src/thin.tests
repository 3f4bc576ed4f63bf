import random
import ./extent
import ./lattice { Cell }
import ./solids { is_in_box, marked }

const space = Lattice { sides: [24, 14, 13] }

fn thin_cells(boxes: [(Cell, Cell)], width: Int) -> extent.Extent {
  is_solid = marked(space, cell => boxes.any(((low, high)) => is_in_box(cell, low, high)))
  extent.of_marked(find(is_solid, space, width), space)
}

test "a wall is thin exactly when it has too few cells, whichever way it faces" {
  (width, axis) = (each(2..=5), each(0..3))
  var high = [7, 7, 7]
  high[axis] = width
  expect thin_cells([([1, 1, 1], high)], width).cells == 0
  high[axis] = width - 1
  expect thin_cells([([1, 1, 1], high)], width).cells == 49 * (width - 1)
}

test "a spike is thin where it sticks out by more than the thickness, on either side" {
  width = each(3, 4)
  found = thin_cells([([9, 1, 1], [14, 7, 7]), ([1, 4, 4], [22, 4, 4])], width)
  expect found == extent.Extent { cells: 2 * (8 - width), low: [1, 4, 4], high: [22, 4, 4] }
}

test "two thick parts that barely touch have a thin neck" {
  found = thin_cells([([1, 1, 1], [5, 5, 5]), ([6, 5, 5], [10, 9, 9])], each(2..=5))
  expect found.cells > 0 and is_in_box([5, 5, 5], found.low, found.high)
}

// Whether a cell is within an upright cylinder.
fn is_in_column(cell: Cell, x: F64, y: F64, diameter: F64) -> Bool {
  (F64(cell[0]) - x).hypot(F64(cell[1]) - y) < diameter / 2.0
}

fn thin_parts(is_solid: [Bool], lattice: Lattice, width: Int) -> List<extent.Extent> {
  extent.of_touching(find(is_solid, lattice, width), lattice)
}

test "a staff on the base changes nothing about two round ankles" {
  room = Lattice { sides: [36, 11, 19] }
  figure = marked(room, cell => {
    not 6 <= cell[2] <= 12 or [4.5, 10.5].any(x => is_in_column(cell, x, 5.5, 2.2))
  })

  with_staff = marked(room, cell => figure[room.index(cell)] or is_in_column(cell, 30.0, 5.0, 7.0))
  expect thin_parts(figure, room, 4).size == 2
  expect thin_parts(with_staff, room, 4) == thin_parts(figure, room, 4)
}

test "a narrow web in a closed frame is thin along its middle" {
  room = Lattice { sides: [122, 30, 12] }
  frame = marked(room, cell => cell[2] == 5 or not is_in_box(cell, [11, 11, 1], [110, 18, 10]))
  found = thin_parts(frame, room, 4)
  expect found.size == 1
  expect is_in_box(found[0].low, [11, 14, 5], [23, 14, 5])
  expect is_in_box(found[0].high, [98, 15, 5], [110, 15, 5])
}

test "the skin over a round bore is thin along its length" {
  room = Lattice { sides: [22, 16, 102] }
  x = each(10.0, 10.5)
  block = marked(room, cell => not (6 <= cell[2] <= 95 and is_in_column(cell, x, 10.5, 6.0)))
  found = thin_parts(block, room, 4)
  expect found.size == 1
  expect is_in_box(found[0].low, [8, 13, 6], [10, 14, 18])
  expect is_in_box(found[0].high, [10, 14, 83], [13, 14, 95])
}

test "a thin cloak isn't excused by the body beside it" {
  expect thin_cells([([1, 1, 1], [8, 8, 8]), ([10, 1, 1], [10, 8, 8])], 4).cells == 64
}

test "the steps on a round surface aren't thin" {
  is_solid = marked(space, cell => cell.sum(place => (place - 6).pow(2)) <= 27)
  expect not find(is_solid, space, each(1..=8)).has(true)
}

test "a slanted wall is measured straight through" {
  wall = marked(space, cell => 0 <= cell[0] - cell[1] < 4)  // It's 2.8 cells thick.
  expect find(wall, space, 4) == wall
}

test "the ball fits just where all the cells within its radius are solid" (seed: u64) {
  var rng = random.new(seed)
  small = Lattice { sides: [7, 8, 7] }
  width = rng.between(1, 5)
  is_solid = marked(small, _ => rng.chance(0.98))
  air = List
    .filled_by(small.count(), index => small.cell(index))
    .filter(cell => not is_solid[small.index(cell)])
  offset = if width % 2 == 0 { 0.5 } else { 0.0 }
  expected = marked(small, center => air.all(cell => {
    x = F64(center[0] - cell[0]) + offset
    y = F64(center[1] - cell[1]) + offset
    z = F64(center[2] - cell[2]) + offset
    (x * x + y * y + z * z).sqrt() > F64(width) / 2.0
  }))

  expect ball_centers(is_solid, small, width) == expected
}

test "a thickness is rounded up to whole cells" {
  expect [0.07, 0.071, 1e-30].map(thickness => ball_width(thickness, 0.01, space)) == [7, 8, 1]
  everything = marked(space, _ => true)
  expect find(everything, space, ball_width(1e300, 0.01, space)) == everything
}
