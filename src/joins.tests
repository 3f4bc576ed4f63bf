import random
import ./lattice { Cell }
import ./plain_repair
import ./solids { is_in_box, marked, places_of }

const space = Lattice { sides: [11, 8, 7] }

fn joins_of(is_solid: [Bool], main: Cell, longest_gap: Int) -> Set<Cell> {
  is_open = Marks.of(marked(space, cell => not is_solid[space.index(cell)]))
  places_of(find(Marks.of(is_solid), is_open, space, space.index(main), longest_gap).flags(), space)
}

// The first speck is the main piece.
fn between_specks(specks: [Cell], longest_gap: Int) -> Set<Cell> {
  joins_of(marked(space, cell => specks.has(cell)), specks[0], longest_gap)
}

test "every shortest way is taken, if the gap is no more than the limit" {
  specks: List<Cell> = [[1, 1, 1], [9, 6, 5]]
  box = places_of(marked(space, cell => not specks.has(cell)), space)
  expect between_specks(specks, each(16, 1 << 31)) == box
  expect between_specks(specks, each(0, 15)).is_empty()
}

test "a piece joins all that tie, and the main piece looks for none" {
  expect between_specks([[1, 1, 1], [3, 1, 1], [5, 1, 1], [5, 1, 3]], 9)
    == Set.of([[2, 1, 1], [4, 1, 1], [5, 1, 2]])
  expect between_specks([[1, 1, 1], [4, 1, 1], [6, 1, 1]], 9) == Set.of([[5, 1, 1]])
}

test "the joins are those of the plain version" (seed: u64) {
  var rng = random.new(seed)
  (density, longest_gap, side) = (rng.float().powi(4) / 2.0, rng.below(7), rng.between(1, 4))
  is_solid = marked(space, cell => is_in_box(cell, [1, 1, 1], [side; 3]) or rng.chance(density))
  expect joins_of(is_solid, [1, 1, 1], longest_gap)
    == plain_repair.joined(places_of(is_solid, space), [1, 1, 1], longest_gap)
}
