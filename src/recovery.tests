import random
import ./plain_repair
import ./solids { is_in_box, marked, places_of }

test "the surfaces with links are those of the plain version" (seed: u64) {
  var rng = random.new(seed)
  space = Lattice { sides: [14, 9, 8] }
  (few, many) = (rng.float() / 30.0, rng.float() / 8.0)
  is_kept = marked(space, cell => is_in_box(cell, [2; 3], [11, 6, 5]) and rng.chance(few))
  is_missed = marked(space, cell => {
    is_in_box(cell, [2; 3], [11, 6, 5]) and not is_kept[space.index(cell)] and rng.chance(many)
  })

  expect places_of(find(Marks.of(is_missed), Marks.of(is_kept), space).flags(), space)
    == plain_repair.brought_back(places_of(is_missed, space), places_of(is_kept, space))
}
