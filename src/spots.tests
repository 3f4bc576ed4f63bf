import random

test "the tree finds just the spots in a triangle, or on its edge" (seed: u64) {
  var rng = random.new(seed)
  side = rng.between(2, 20)
  spots = List.filled_by(rng.between(3, 100), _ => [rng.below(side), rng.below(side)])
  [a, b, c, ..] = spots else return
  if turn(a, b, c) == 0 { return }
  triangle = if turn(a, b, c) > 0 { [a, b, c] } else { [a, c, b] }
  tree = SpotTree(spots)
  for place, spot in spots {
    areas = turn(a, b, spot).abs() + turn(b, c, spot).abs() + turn(c, a, spot).abs()
    expect tree.any_in(triangle, found => found == place) == (areas == turn(a, b, c).abs())
  }
}
