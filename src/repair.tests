import random
import ./lattice { Cell }
import ./pieces { Permission }
import ./plain_repair { Request, Room }
import ./solids { marked, places_of }

test "exactly at the limit counts, however the division rounds" {
  (cell, micrometers) = each((0.2, 200), (0.1, 100), (0.07, 70), (0.035, 35), (1.3, 1300))
  for count in [1, 2, 3, 7, 29, 2644, 1_000_003, 2_000_000_000] {
    (length, volume) = (F64(count * micrometers) / 1e3, F64(count * micrometers.pow(3)) / 1e9)
    expect (whole_cells(length / cell), whole_cells(volume / cell.powi(3))) == (count, count)
    expect whole_cells(length * (1.0 - 1e-12) / cell) == count - 1
  }
}

expect whole_cells(each(1e300, F64.infinity())) == max_cells

test "the ball that thickens is from 2 to 32 cells wide" {
  (thickness, width) = each((0.01, 2), (1.0, 2), (2.01, 3), (6.4 / 0.2, 32), (2.24 / 0.07, 32))
  expect thickening_to(thickness) == :thicken(thickness, width)
  expect thickening_to(32.001) is none
}

// Its cells' places are their distances from the origin.
const sampled = Grid { lattice: Lattice { sides: [10, 7, 8] }, cell_size: 1.0, start: [0; 3] }

fn places_in(room: Grid, cells: Marks) -> Set<Cell> {
  [x, y, z] = room.start
  Set.of(places_of(cells.flags(), room.lattice)
    .map(cell => [cell[0] + x, cell[1] + y, cell[2] + z]))
}

// Any piece can be the main one here, and not just the largest.
fn figure_in(room: Grid, is_kept: [Bool], is_missed: [Bool], main_cell: Cell) -> Figure {
  kept = Marks.of(is_kept)
  found = pieces.find(kept, sampled.lattice)
  selection = Selection { pieces: found, permission: Permission {}, grid: sampled }
  Figure {
    ..Figure(selection, kept, Marks.of(is_missed), room),
    main_cell: sampled.number_in(room, sampled.lattice.index(main_cell)),
  }
}

fn maybe(edit rng: random.Rng, low: Int, high: Int) -> Int? {
  if rng.chance(0.7) { rng.between(low, high) } else { none }
}

test "each repair adds just the cells that the plain version's rounds do" (seed: u64) {
  set_time_limit(120s)
  var rng = random.new(seed)
  request = Request {
    fill: maybe(edit rng, 0, 4),
    join: maybe(edit rng, 0, 4),
    thickness: maybe(edit rng, 1, 4),
  }

  (space, floor, density, main_cell) =
    (sampled.lattice, rng.between(1, 3), rng.float().powi(3), [3, 3, 3])
  is_kept = marked(space, cell => cell == main_cell or cell[2] >= floor and rng.chance(density))
  is_missed = marked(space, cell => not is_kept[space.index(cell)] and rng.chance(0.02))
  expected = plain_repair.all(
    request,
    places_of(is_kept, space),
    places_of(is_missed, space),
    main_cell,
    Room { low: [1; 3], high: [8, 5, 6] },
  )

  var repairs = List<Repair>()
  if request.fill is some(limit) { repairs.push(:fill(limit)) }
  if request.join is some(limit) { repairs.push(:join(limit)) }
  if request.thickness is some(least) {
    repairs.push(thickening_to(F64(least)) else panic("it's narrow"))
  }

  room = sampled.widened(reach(repairs))
  solid = make(repairs, figure_in(room, is_kept, is_missed, main_cell))
  var everything = places_of(is_kept, space)
  for n, repair in repairs {
    cells =
      expected[["Filled", "Joined", "Thickened"].find(repair.title()) else panic("it's known")]
    expect places_in(room, solid.added[n]) == cells
    everything.add_all(cells)
  }

  expect places_in(room, solid.is_solid) == everything
}

test "a ball may reach its whole width beyond the grid, and has no more room than that" {
  (space, repairs) = (sampled.lattice, [Repair.thicken(2.0, 2)])
  specks: List<Cell> = [[6, 5, 2], [3, 3, 3], [5, 3, 5], [3, 5, 5], [6, 5, 6]]
  (is_kept, is_missed) = (marked(space, cell => specks.has(cell)), marked(space, _ => false))
  room = sampled.widened(reach(repairs))
  expect room.start == [-2; 3] and room.lattice.sides == [14, 11, 12]
  expect places_in(room, make(repairs, figure_in(room, is_kept, is_missed, specks[0])).is_solid)
    .any(cell => cell[1] == 5 + 2 or cell[2] == 6 + 2)
}
