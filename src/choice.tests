import random
import ./scenes { any_brick, any_triangle, any_way, bundled }

test "the errors of the bundles that are taken add up, and fit in the room" (seed: u64) {
  var rng = random.new(seed), all = List<Bundle>()
  for _ in 0..8 {
    triangle = any_triangle(edit rng, any_way(edit rng, 60.0), 2.0)
    all.grow_by(3, bundled([triangle])[0])  // Copies have the same grade.
  }

  (from, room) = (Viewpoints(any_brick(edit rng, 16)), F32(4).powi(rng.between(-8, 0)))
  chosen = make(from, all, List.filled_by(all.size, n => u32(n)), room, 0.2)
  for k, error in chosen.errors {
    var total = 0.0
    for offer in chosen.offers {
      expect offer.view == from.view(all[offer.bundle])
      total += F64(from.errors(all[offer.bundle], offer.view)[k])
    }

    expect F64(error).is_near(total, 1e-5 * total) and error <= room
  }
}
