import random
import ./lattice { Cell }
import ./plain_repair { Room }
import ./solids { marked, places_of, speckled }

fn added_by(
  is_thin: [Bool],
  is_solid: [Bool],
  space: Lattice,
  floor: Int,
  width: Width,
) -> Set<Cell> {
  var added = find(Marks.of(is_thin), Marks.of(is_solid), space, floor, width)
  added.remove_all(Marks.of(is_solid))
  places_of(added.flags(), space)
}

test "a lone cell gets every ball that covers it and has room" {
  space = Lattice { sides: [7, 7, 7] }
  (cell, floor, count) =
    each(([3, 3, 3], 1, 26), ([3, 3, 3], 3, 17), ([5, 1, 5], 1, 7), ([5, 5, 5], 5, 0))
  speck = marked(space, place => place == cell)
  expect added_by(speck, speck, space, floor, 2).size == count
}

test "a place that adds nothing doesn't count, so the next best is taken" {
  space = Lattice { sides: [5, 4, 4] }
  (is_thin, is_solid) =
    (marked(space, cell => cell == [2, 1, 1]), marked(space, cell => cell[0] < 3))
  expect added_by(is_thin, is_solid, space, 1, 2)
    == places_of(marked(space, cell => cell[0] == 3), space)
}

test "the widest ball is the plain version's" {
  space = Lattice { sides: [34, 34, 34] }
  speck = marked(space, cell => cell == [16, 16, 16])
  ball = plain_repair.ball(32).map(cell => [cell[0] + 1, cell[1] + 1, cell[2] + 1])
  expect added_by(speck, speck, space, 1, 32) == Set.of(ball.filter(cell => cell != [16, 16, 16]))
}

test "the balls are those of the plain version, whichever cells are thin" (seed: u64) {
  var rng = random.new(seed)
  space = Lattice { sides: [rng.between(7, 12), 9, 10] }
  (width, floor, is_solid) = (rng.between(2, 6), rng.between(1, 3), speckled(space, seed))
  is_thin = is_solid.map(solid => solid and rng.chance(0.02))
  room = Room { low: [1, 1, floor], high: [space.sides[0] - 2, 7, 8] }
  expect added_by(is_thin, is_solid, space, floor, width)
    == plain_repair.thickened(places_of(is_solid, space), places_of(is_thin, space), room, width)
}
