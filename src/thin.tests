import random
import vectors { vec3 }
import ./lattice { Cell, distance }
import ./plain_regions
import ./plain_thin
import ./solids { is_in_box, marked }

const space = Lattice { sides: [24, 14, 13] }

fn thin_flags(is_solid: [Bool], lattice: Lattice, width: Int) -> List<Bool> {
  find(Marks.of(is_solid), lattice, F64(width)).flags()
}

fn thin_cells(boxes: [(Cell, Cell)], width: Int) -> extent.Extent {
  is_solid = marked(space, cell => boxes.any(((low, high)) => is_in_box(cell, low, high)))
  extent.of_marked(find(Marks.of(is_solid), space, F64(width)), space)
}

test "a wall is thin exactly when it has too few cells, whichever way it faces" {
  (width, axis) = (each(2..=5), each(0..3))
  var high = [7, 7, 7]
  high[axis] = width
  expect thin_cells([([1, 1, 1], high)], width).cells == 0
  high[axis] = width - 1
  expect thin_cells([([1, 1, 1], high)], width).cells == 49 * (width - 1)
}

test "a spike is thin where it sticks out by more than the thickness, on either side" {
  width = each(3, 4)
  found = thin_cells([([9, 1, 1], [14, 7, 7]), ([1, 4, 4], [22, 4, 4])], width)
  expect found == extent.Extent { cells: 2 * (8 - width), low: [1, 4, 4], high: [22, 4, 4] }
}

test "two thick parts that barely touch have a thin neck" {
  found = thin_cells([([1, 1, 1], [5, 5, 5]), ([6, 5, 5], [10, 9, 9])], each(2..=5))
  expect found.cells > 0 and is_in_box([5, 5, 5], found.low, found.high)
}

// Whether a cell is within an upright cylinder.
fn is_in_column(cell: Cell, x: F64, y: F64, diameter: F64) -> Bool {
  (F64(cell[0]) - x).hypot(F64(cell[1]) - y) < diameter / 2.0
}

fn thin_parts(is_solid: [Bool], lattice: Lattice, width: Int) -> List<extent.Extent> {
  parts(Marks.of(is_solid), lattice, F64(width))
}

test "a staff on the base changes nothing about two round ankles" {
  room = Lattice { sides: [36, 11, 19] }
  figure = marked(room, cell => {
    not 6 <= cell[2] <= 12 or [4.5, 10.5].any(x => is_in_column(cell, x, 5.5, 2.2))
  })

  with_staff = marked(room, cell => figure[room.index(cell)] or is_in_column(cell, 30.0, 5.0, 7.0))
  expect thin_parts(figure, room, 4).size == 2
  expect thin_parts(with_staff, room, 4) == thin_parts(figure, room, 4)
}

test "a narrow web in a closed frame is thin along its middle" {
  room = Lattice { sides: [122, 30, 12] }
  frame = marked(room, cell => cell[2] == 5 or not is_in_box(cell, [11, 11, 1], [110, 18, 10]))
  found = thin_parts(frame, room, 4)
  expect found.size == 1
  expect is_in_box(found[0].low, [11, 14, 5], [23, 14, 5])
  expect is_in_box(found[0].high, [98, 15, 5], [110, 15, 5])
}

test "the skin over a round bore is thin along its length" {
  room = Lattice { sides: [22, 16, 102] }
  x = each(10.0, 10.5)
  block = marked(room, cell => not (6 <= cell[2] <= 95 and is_in_column(cell, x, 10.5, 6.0)))
  found = thin_parts(block, room, 4)
  expect found.size == 1
  expect is_in_box(found[0].low, [8, 13, 6], [10, 14, 18])
  expect is_in_box(found[0].high, [10, 14, 83], [13, 14, 95])
}

test "the skin over a bore is thin even at a slant, where its cells only meet at an edge" {
  room = Lattice { sides: [24, 24, 42] }
  block = marked(room, cell => {
    cell[0] + cell[1] <= 25 and not (6 <= cell[2] <= 35 and is_in_column(cell, 10.0, 10.0, 6.0))
  })

  expect thin_parts(block, room, 4).size == 1
}

test "two pieces that only share an edge have a neck all along it" {
  expect thin_cells([([1, 1, 1], [5, 5, 5]), ([6, 6, 1], [10, 10, 5])], each(1..=5))
    == Extent { cells: 10, low: [5, 5, 1], high: [6, 6, 5] }
}

test "two thick steps that brush each other are a neck, except near their join" {
  (width, hidden) = each((1, 1), (2, 2), (3, 4))
  steps = [([1, 1, 1], [20, 4, 4]), ([1, 5, 5], [20, 8, 8]), ([1, 1, 1], [3, 8, 8])]
  expect thin_cells(steps, width)
    == Extent { cells: 2 * (17 - hidden), low: [4 + hidden, 4, 4], high: [20, 5, 5] }
}

test "a join hides a short neck from five cells away, but not from six" {
  gap = each(0..=12)
  figure = floor_and_roof(Lattice { sides: [24, 14, 12] }, 4) + [([4, 6, 1], [4, 6, 10])]
  found = thin_cells(figure + [([5 + gap, 1, 1], [22, 12, 10])], 4)
  expect found.cells == if gap <= 5 { 0 } else { 2 }
}

test "a join one cell away hides a neck only if that's within three thicknesses" {
  (thickness, cells) = each((1.0, 0), (0.34, 0), (0.33, 2), (1e-9, 2))
  ring = marked(space, cell => {
    is_in_box(cell, [1, 1, 1], [3, 3, 1]) and cell != [2, 2, 1] and cell != [3, 3, 1]
  })

  expect parts(Marks.of(ring), space, thickness).sum(part => part.cells) == cells
}

test "a join that touches a neck hides it, however small the thickness" {
  steps = marked(space, cell => cell[0] == 1 or (cell[1] <= 4) == (cell[2] <= 4))
  expect parts(Marks.of(steps), space, each(1.0, 1e-9))
    == [Extent { cells: 40, low: [3, 4, 4], high: [22, 5, 5] }]
}

test "a neck of no length is found, despite a distant join" {
  width = each(2..=4)
  touching: List<(Cell, Cell)> = [([1, 1, 1], [5, 6, 5]), ([1, 6, 6], [5, 12, 10])]
  arms: List<(Cell, Cell)> = [([1, 1, 1], [22, 4, 4]), ([1, 9, 7], [22, 12, 10])]
  found = thin_cells(touching + arms + [([19, 1, 1], [22, 12, 10])], width)
  expect found.cells > 0 and found == thin_cells(touching + arms, width)
}

// One of the 48 ways to turn or mirror a lattice, since ties are broken by the cells' order.
data Symmetry { axes: [Int; 3], is_flipped: [Bool; 3] }

fn Symmetry.drawn(edit rng: random.Rng) -> Symmetry {
  var axes = [0, 1, 2]
  rng.shuffle(edit axes)
  Symmetry { axes, is_flipped: [rng.chance(0.5), rng.chance(0.5), rng.chance(0.5)] }
}

// The thin cells of these boxes under this symmetry, each turned back to where it was in `room`.
fn Symmetry.thin_cells(self, boxes: [(Cell, Cell)], room: Lattice, width: Int) -> List<Cell> {
  turned = Lattice { sides: [room.sides[@axes[0]], room.sides[@axes[1]], room.sides[@axes[2]]] }
  originals = List.filled_by(turned.count(), index => {
    var cell = [0; 3]
    for n, place in turned.cell(index) {
      cell[@axes[n]] = if @is_flipped[n] { turned.sides[n] - 1 - place } else { place }
    }

    cell
  })

  is_solid = originals.map(cell => boxes.any(((low, high)) => is_in_box(cell, low, high)))
  var found = List<Cell>()
  for index, is_thin in thin_flags(is_solid, turned, width) {
    if is_thin { found.push(originals[index]) }
  }

  found
}

// Two slabs that the ball just fits in, at the bottom and the top of the room.
fn floor_and_roof(room: Lattice, width: Int) -> List<(Cell, Cell)> {
  [x, y, z] = room.sides
  [([1, 1, 1], [x - 2, y - 2, width]), ([1, 1, z - 1 - width], [x - 2, y - 2, z - 2])]
}

test "any neck or wall is found, and a join over three thicknesses away changes nothing" (
  seed: u64,
) {
  var rng = random.new(seed)
  (symmetry, width) = (Symmetry.drawn(edit rng), rng.between(2, 5))
  var sides = [rng.between(1, width - 1), rng.between(1, 2 * width)]
  rng.shuffle(edit sides)
  top = 2 * width + rng.between(1, 3 * width)

  // The thickness may be barely more than `width - 1` cells, since it's rounded up.
  staff_x = sides[0] + 1 + 3 * (width - 1) + rng.between(1, 2)
  room = Lattice { sides: [staff_x + width + 1, 2 * width + 2, top + 2] }
  figure = floor_and_roof(room, width) + [([1, 1, 1], [sides[0], sides[1], top])]
  staff = ([staff_x, 1, 1], [staff_x + width - 1, rng.between(width, 2 * width), top])

  found = symmetry.thin_cells(figure + [staff], room, width)
  expect found.any(cell => is_in_box(cell, [1, 1, width + 1], [sides[0], sides[1], top - width]))
  expect found == symmetry.thin_cells(figure, room, width)
}

// One block stands on the floor and the other hangs from the roof. Either may be thick or thin.
test "both sides of an edge or corner contact are found at any thickness, despite a far join" (
  seed: u64,
) {
  var rng = random.new(seed)
  (symmetry, width) = (Symmetry.drawn(edit rng), rng.between(1, 5))
  (lower, upper) = (any_sides(edit rng, width), any_sides(edit rng, width))
  [x, y, z] = [lower[0], lower[1], width + lower[2]]

  // The blocks have this many cells of an edge in common, or else a corner.
  shared = if rng.chance(0.3) { 0 } else { rng.between(1, min(lower[0], upper[0])) }
  far = [x - shared + upper[0], y + upper[1], z + upper[2] + width]
  staff_x = max(x, far[0]) + 1 + 3 * (width - 1) + rng.between(1, 2)
  room = Lattice { sides: [staff_x + width + 1, max(far[1], width) + 2, far[2] + 2] }
  blocks: List<(Cell, Cell)> = [([1, 1, 1], [x, y, z]), ([x - shared + 1, y + 1, z + 1], far)]
  staff = ([staff_x, 1, 1], [staff_x + width - 1, room.sides[1] - 2, far[2]])

  var contact: List<Cell> = [[x, y, z], [x - shared + 1, y + 1, z + 1]]
  for along in x - shared + 1..=x { contact.extend([[along, y, z], [along, y + 1, z + 1]]) }
  found = symmetry.thin_cells(floor_and_roof(room, width) + blocks + [staff], room, width)
  expect contact.filter(cell => not found.has(cell)) == []
}

// missed.stet sees no gap between cells that touch, so it relies on this.
test "wherever two pieces touch, each has a thin cell there" (seed: u64) {
  var rng = random.new(seed)
  (room, width) = (Lattice { sides: [14, 11, 11] }, rng.between(1, 3))

  // Blocks that the ball fits in, on a grid of their own, so that many share an edge or a corner.
  is_block = List.filled_by(room.count(), _ => rng.chance(0.3))
  is_solid = marked(room, ([x, y, z]) => {
    is_block[room.index([(x - 1) / width, (y - 1) / width, (z - 1) / width])]
  })

  (pieces, is_thin) =
    (plain_regions.labels(is_solid, room.face_steps()), thin_flags(is_solid, room, width))
  steps = room.touching_steps()
  for cell, solid in is_solid {
    if solid and steps.any(step => is_solid[cell + step] and pieces[cell + step] != pieces[cell]) {
      expect steps.any(step => is_thin[cell + step] and pieces[cell + step] == pieces[cell])
    }
  }
}

fn any_sides(edit rng: random.Rng, width: Int) -> Cell {
  [rng.between(1, 2 * width), rng.between(1, 2 * width), rng.between(1, 2 * width)]
}

test "a wall one cell thick is found at any slant, despite a distant join" (seed: u64) {
  var rng = random.new(seed)
  room = Lattice { sides: [44, 44, 8] }
  width = rng.between(4, 5)
  slant = F64(15 * rng.below(24)).to_radians()
  (x, y, length) = (21.0 + rng.float(), 21.0 + rng.float(), 2.0 + 6.0 * rng.float())
  is_solid = marked(room, cell => {
    across = (F64(cell[0]) - x) * slant.cos() + (F64(cell[1]) - y) * slant.sin()
    along = (F64(cell[1]) - y) * slant.cos() - (F64(cell[0]) - x) * slant.sin()
    along.abs() > length / 2.0 or across.abs() <= 0.5 or across > 0.5 + F64(3 * width)
  })

  is_thin = thin_flags(is_solid, room, width)
  expect marked(room, cell => is_thin[room.index(cell)] and is_in_column(cell, x, y, length + 1.0))
    .has(true)
}

test "whatever is thin stays so when a thick part is added far away" (seed: u64) {
  var rng = random.new(seed)
  (symmetry, width) = (Symmetry.drawn(edit rng), rng.between(2, 4))
  top = 2 * width + rng.between(1, 2 * width)
  room = Lattice { sides: [9 * width + 2, top + 2, top + 2] }
  var clutter = floor_and_roof(room, width)
  for _ in 0..rng.between(1, 8) {
    var low = [0; 3], high = [0; 3]
    for axis, longest in [width, width, top] {
      low[axis] = rng.between(1, top)
      high[axis] = min(low[axis] + rng.below(longest), top)
    }

    clutter.push((low, high))
  }

  far_part = ([8 * width + 1, 1, 1], [9 * width, top, top])
  after = symmetry.thin_cells(clutter + [far_part], room, width)
  expect symmetry.thin_cells(clutter, room, width).filter(cell => not after.has(cell)) == []
}

test "a thin cloak isn't excused by the body beside it" {
  expect thin_cells([([1, 1, 1], [8, 8, 8]), ([10, 1, 1], [10, 8, 8])], 4).cells == 64
}

test "the steps on a round surface aren't thin" {
  is_solid = marked(space, cell => cell.sum(place => (place - 6).pow(2)) <= 27)
  expect not thin_flags(is_solid, space, each(1..=8)).has(true)
}

test "a thick ring with rivets isn't thin, at any tilt" (seed: u64) {
  var rng = random.new(seed)
  room = Lattice { sides: [27, 27, 27] }
  width = rng.between(2, 5)
  middle = vec3(rng.float(), rng.float(), rng.float()) + vec3(12.5, 12.5, 12.5)
  axis = vec3(rng.normal(), rng.normal(), rng.normal())
  (radius, tube) = (3.0 + 4.0 * rng.float(), F64(width) / 2.0 + 1.0 + rng.float())
  ring = marked(room, cell => {
    offset = vec3(F64(cell[0]), F64(cell[1]), F64(cell[2])) - middle
    (offset.cross(axis).length() / axis.length() - radius).hypot(offset.dot(axis) / axis.length())
      < tube
  })

  riveted = marked(room, cell => {
    index = room.index(cell)
    ring[index]
      or (cell.all(place => place % 3 == 0)
        and room.face_steps().count(step => ring[index + step]) == 1)
  })

  expect not thin_flags(riveted, room, width).has(true)
}

test "a slanted wall is measured straight through" {
  wall = marked(space, cell => 0 <= cell[0] - cell[1] < 4)  // It's 2.8 cells thick.
  expect thin_flags(wall, space, 4) == wall
}

test "the ball fits just where all the cells within its radius are solid" (seed: u64) {
  var rng = random.new(seed)
  small = Lattice { sides: [7, 8, 7] }
  width = rng.between(1, 5)
  is_solid = marked(small, _ => rng.chance(0.98))
  air = List
    .filled_by(small.count(), index => small.cell(index))
    .filter(cell => not is_solid[small.index(cell)])
  offset = if width % 2 == 0 { 0.5 } else { 0.0 }
  expected = marked(small, center => air.all(cell => {
    x = F64(center[0] - cell[0]) + offset
    y = F64(center[1] - cell[1]) + offset
    z = F64(center[2] - cell[2]) + offset
    (x * x + y * y + z * z).sqrt() > F64(width) / 2.0
  }))

  expect balls.centers(Marks.of(is_solid), small, width).flags() == expected
}

test "a thickness is rounded up to whole cells" {
  expect [0.07, 0.071, 1e-30].map(thickness => ball_width(thickness / 0.01, space)) == [7, 8, 1]
  everything = marked(space, _ => true)
  expect thin_flags(everything, space, ball_width(1e300 / 0.01, space)) == everything
}

test "lumps, bores and crumbs have the same thin cells as in the plain version" (seed: u64) {
  var rng = random.new(seed)
  room = Lattice { sides: [rng.between(3, 30), rng.between(3, 18), rng.between(3, 14)] }
  lumps = List.filled_by(
    rng.between(2, 12),
    _ => (room.cell(rng.below(room.count())), 1.5 + 4.0 * rng.float()),
  )
  (are_bores, crumbs) = (rng.chance(0.5), [0.0, 0.02, 0.2][rng.below(3)])
  is_solid = marked(room, cell => {
    (lumps.any(((center, radius)) => distance(cell, center) < radius) != are_bores)
      != rng.chance(crumbs)
  })

  width = ball_width(F64(rng.between(1, 7)), room)
  expect thin_flags(is_solid, room, width) == plain_thin.find(is_solid, room, width)
}

// The ways around run from short to endless, and those of neighboring cells are much alike.
test "walls between thick joins have the same thin cells as in the plain version" (seed: u64) {
  set_time_limit(120s)
  var rng = random.new(seed)
  width = rng.between(3, 8)
  room = Lattice { sides: [6 * width, 3 * width, 2 * width + rng.between(3, 6)] }
  (slant, across) = (rng.float() / 3.0, 1.0 + F64(width - 3) * rng.float())
  (post_x, post_y) = (F64(6 * width) * rng.float(), F64(3 * width) * rng.float())
  is_solid = marked(room, cell => {
    not width < cell[2] < room.sides[2] - 1 - width
      or (F64(cell[1] - width) - slant * F64(cell[0])).abs() < across / 2.0
      or is_in_column(cell, post_x, post_y, F64(width + 2))
  })

  expect thin_flags(is_solid, room, width) == plain_thin.find(is_solid, room, width)
}

// Each layer is one word of cells.
test "a neck is found wherever it falls among the cores' shares of a large lattice" {
  neck = each(seams.cells_for_a_core / 64, 4096) + each(-2..=1)
  room = Lattice { sides: [8, 8, neck + 6] }
  var is_solid = Marks(room.count())
  for index in room.index([0, 0, neck - 3])..room.count() {
    [x, y, z] = room.cell(index)
    if room.is_within_margin([x, y, z]) and (not neck <= z <= neck + 1 or [x, y] == [3, 3]) {
      is_solid.add(index)
    }
  }

  expect parts(is_solid, room, 3.0)
    == [Extent { cells: 2, low: [3, 3, neck], high: [3, 3, neck + 1] }]
}

test "a stub that meets a block at one corner is a neck, in all eight directions" {
  symmetry = Symmetry {
    axes: [0, 1, 2],
    is_flipped: [each(false, true), each(false, true), each(false, true)],
  }

  room = Lattice { sides: [17, 6, 9] }
  block = ([1, 1, 3], [2, 2, 4])
  stub = ([3, 3, 5], [3, 3, 5])
  staff = ([14, 1, 1], [15, 4, 7])
  found = symmetry.thin_cells(floor_and_roof(room, 2) + [block, stub, staff], room, 2)
  expect Set.of(found) == Set.of([[2, 2, 4], [3, 3, 5]])
}
