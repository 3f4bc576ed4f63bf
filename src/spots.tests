import random

test "the tree finds just the spots in a triangle, or on its edge" (seed: u64) {
  var rng = random.new(seed)
  side = rng.between(2, 20)
  spots = List.filled_by(rng.between(3, 100), _ => [rng.below(side), rng.below(side)])
  [a, b, c, ..] = spots else return
  if turn(a, b, c) == 0 { return }
  triangle = if turn(a, b, c) > 0 { [a, b, c] } else { [a, c, b] }
  tree = SpotTree(spots)
  for place, spot in spots {
    areas = turn(a, b, spot).abs() + turn(b, c, spot).abs() + turn(c, a, spot).abs()
    expect tree.any_in(triangle, found => found == place) == (areas == turn(a, b, c).abs())
  }
}

test "the tree finds just the spots along a way, in order" (seed: u64) {
  var rng = random.new(seed)
  (side, width) = (rng.between(2, 60), rng.below(4))
  spots = List.filled_by(rng.between(2, 100), _ => [rng.below(side), rng.below(side)])
  (from, to) = (spots[0], spots[1])
  (x, y) = (to[0] - from[0], to[1] - from[1])
  progress = spots.map(spot => (spot[0] - from[0]) * x + (spot[1] - from[1]) * y)
  expect SpotTree(spots).along(from, to, width)
    == List
      .filled_by(spots.size, place => place)
      .filter(place => 0 < progress[place] < progress[1])
      .filter(place => Int(turn(from, to, spots[place])).pow(2) <= width.pow(2) * progress[1])
      .sorted_by(place => progress[place])
}
