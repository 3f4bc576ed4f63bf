import random
import ./lattice { Lattice }
import ./pieces { Permission }
import ./plain_regions
import ./solids { marked, places_of, points_of, speckled }

const space = Grid { lattice: Lattice { sides: [7, 5, 6] }, cell_size: 0.3, start: [-4, 0, 7] }

test "each piece of a sponge is cut out whole and alone, and stays in its place" (seed: u64) {
  is_solid = speckled(space.lattice, seed)
  labels = plain_regions.labels(is_solid, space.lattice.face_steps())
  solid = Split(Marks.of(is_solid), space)
  for region in 1..=Int(labels.max() else 0) {
    (cells, grid) = solid.cut_out(region)
    expect points_of(cells.flags(), grid) == points_of(labels.map(n => n == region), space)
  }
}

test "a speck's grid is just the speck and a margin" {
  is_solid = marked(space.lattice, cell => cell[2] == 1 or cell == [4, 2, 3])
  (cells, grid) = Split(Marks.of(is_solid), space).cut_out(2)
  expect grid.lattice.sides == [3; 3] and cells.runs() == [Run { start: 13, end: 14 }]
}

test "a number goes before the last dot, or at the end" {
  (name, expected) = each(
    ("knight.stl", "knight-1200.stl"),
    ("knight.v2.stl", "knight.v2-1200.stl"),
    ("knight", "knight-1200"),
    ("knight.", "knight-1200."),
    (".stl", "-1200.stl"),
  )
  expect numbered_name(name, 1200) == expected
}

// Each letter is a cell of a row: `#` is listed as solid, `+` is added, and `x` is both, since its
// piece was removed. Returns each output's number and the place of its first cell.
fn outputs_of_row(row: Str) -> List<(Int?, Int)> {
  grid = Grid { ..space, lattice: Lattice { sides: [row.size + 2, 3, 3] } }
  found =
    pieces.find(Marks.of(marked(grid.lattice, cell => row[cell[0] - 1] is '#' | 'x')), grid.lattice)
  named = found.list
    .filter(piece => row[piece.low[0] - 1] == 'x')
    .map(piece => Int(found.regions.label_of(grid.lattice.index(piece.low))))
  solid = Split(Marks.of(marked(grid.lattice, cell => row[cell[0] - 1] != ' ')), grid)
  solid.outputs(Selection { pieces: found, permission: Permission { named }, grid })
    .map(output => (output.number, solid.boxes[output.region - 1].low[0] - 1))
}

test "what's joined to the main piece goes with it, even if another has outgrown it" {
  expect outputs_of_row("#+## #+++#") == [(none, 0), (3, 5)]
}

test "a removed piece's number isn't used, even where cells were added in its place" {
  expect outputs_of_row("## x+#+# x") == [(none, 0), (3, 3), (6, 9)]
}

test "pieces of added cells are numbered after the list's last, in their order" {
  expect outputs_of_row("+ # ++ ##") == [(none, 7), (1, 2), (3, 0), (4, 4)]
}

test "a grown sponge's pieces have the numbers that a plain version gives" (seed: u64) {
  var rng = random.new(seed)
  (room, steps) = (space.widened(1), space.lattice.face_steps())
  was_solid = marked(space.lattice, cell => cell == [3, 2, 2] or rng.chance(0.25))
  numbers = plain_regions.labels(was_solid, steps)
  found = pieces.find(Marks.of(was_solid), space.lattice)
  permission = Permission { named: List.filled_by(3, _ => rng.between(1, found.list.size)) }
  kept = space.marks_in(room, found.kept_cells(permission))
  is_solid = marked(room.lattice, cell => kept.has(room.lattice.index(cell)) or rng.chance(0.12))
  labels = plain_regions.labels(is_solid, room.lattice.face_steps())

  var expected = List<Output>(), last = found.list.size
  for region in 1..=Int(labels.max() else 0) {
    held = places_of(labels.map(label => label == region), room.lattice)
      .filter(cell => kept.has(room.lattice.index(cell)))
      .map(cell => Int(numbers[space.lattice.index([cell[0] - 1, cell[1] - 1, cell[2] - 1])]))
    if held.is_empty() { last += 1 }
    is_main = held.any(number => number == found.main())
    expected.push(Output { region, number: if is_main { none } else { held.min() else last } })
  }

  expect Split(Marks.of(is_solid), room)
      .outputs(Selection { pieces: found, permission, grid: space })
    == expected.sorted_by(output => output.number else 0)
}
