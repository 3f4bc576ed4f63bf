// Points on a plane, and a search for those in a triangle. With whole numbers, the tests of which
// side a point is on never disagree, as rounded ones could where points line up.
pub type Spot = [Int; 2]

// It's positive if the way from `a` through `b` to `c` turns left.
pub fn turn(a: Spot, b: Spot, c: Spot) -> i128 {
  i128(b[0] - a[0]) * (c[1] - a[1]) - i128(b[1] - a[1]) * (c[0] - a[0])
}

pub fn distance(a: Spot, b: Spot) -> F64 { F64(a[0] - b[0]).hypot(F64(a[1] - b[1])) }

data Rectangle { low: Spot, high: Spot }

fn Rectangle.around(spots: [Spot]) -> Rectangle {
  var box = Rectangle { low: spots[0], high: spots[0] }
  for spot in spots {
    for axis in 0..2 {
      box.low[axis] = min(box.low[axis], spot[axis])
      box.high[axis] = max(box.high[axis], spot[axis])
    }
  }

  box
}

// Whether the box shares a point with a counterclockwise triangle.
fn Rectangle.meets(self, triangle: [Spot; 3]) -> Bool {
  around = Rectangle.around(triangle)
  [0, 1].all(axis => @low[axis] <= around.high[axis] and around.low[axis] <= @high[axis])
    and [0, 1, 2].all(n => {
      // This corner of the box is the furthest to the left of the edge.
      (from, to) = (triangle[n], triangle[(n + 1) % 3])
      x = if to[1] > from[1] { @low[0] } else { @high[0] }
      y = if to[0] > from[0] { @high[1] } else { @low[1] }
      turn(from, to, [x, y]) >= 0
    })
}

// A spot, its place in the list that it came from, and the box around all the spots that it splits.
data Node { spot: Spot, place: Int, box: Rectangle }

// A k-d tree. The middle node splits the rest across the longer side of their box, and each half is
// a tree too.
pub type SpotTree { nodes: List<Node> }

pub fn SpotTree.new(spots: [Spot]) -> SpotTree {
  var nodes = List.filled_by(spots.size, place => {
    Node { spot: spots[place], place, box: Rectangle.around([spots[place]]) }
  })

  arrange(edit nodes)
  SpotTree { nodes }
}

fn arrange(edit nodes: [Node]) {
  if nodes.size < 2 { return }
  box = Rectangle.around(nodes.map(node => node.spot))
  axis = if box.high[0] - box.low[0] >= box.high[1] - box.low[1] { 0 } else { 1 }
  nodes.sort_by_int(node => node.spot[axis])
  middle = nodes.size / 2
  nodes[middle].box = box
  arrange(edit nodes[..middle])
  arrange(edit nodes[middle + 1..])
}

// Whether `counts` is true of the place of any spot that's in a counterclockwise triangle, or on
// its edge.
pub fn SpotTree.any_in(self, triangle: [Spot; 3], counts: fn(Int) -> Bool) -> Bool {
  search(@nodes, triangle, node => counts(node.place))
}

// The places of the spots that lie between two others, within `width` of the straight way, in
// order.
pub fn SpotTree.along(self, from: Spot, to: Spot, width: Int) -> List<Int> {
  if from == to { return [] }
  (x, y, length) = (to[0] - from[0], to[1] - from[1], distance(from, to))

  // This triangle is twice as long as the way, and is still wide enough where that ends.
  aside = [-y, x].map(n => {
    (F64(n) / length * F64(2 * width + 4)).to_int() else panic("it's about twice the width")
  })

  around = [
    [from[0] + aside[0], from[1] + aside[1]],
    [from[0] - aside[0], from[1] - aside[1]],
    [to[0] + x, to[1] + y],
  ]

  var found = List<(i128, Int)>()
  _ = search(@nodes, around, node => {
    progress = i128(node.spot[0] - from[0]) * x + i128(node.spot[1] - from[1]) * y
    if 0 < progress < i128(x) * x + i128(y) * y
        and F64(turn(from, to, node.spot).abs()) <= F64(width) * length {
      found.push((progress, node.place))
    }

    false
  })

  found.sorted().map(((_, place)) => place)
}

fn search(nodes: [Node], triangle: [Spot; 3], counts: fn(Node) -> Bool) -> Bool {
  if nodes.is_empty() { return false }
  middle = nodes.size / 2
  node = nodes[middle]
  node.box.meets(triangle)
    and (Rectangle.around([node.spot]).meets(triangle) and counts(node)
      or search(nodes[..middle], triangle, counts)
      or search(nodes[middle + 1..], triangle, counts))
}
