// Points on a plane, and a search for those in a triangle. With whole numbers, the tests of which
// side a point is on never disagree, as rounded ones could where points line up.
pub type Spot = [Int; 2]

// It's positive if the way from `a` through `b` to `c` turns left.
pub fn turn(a: Spot, b: Spot, c: Spot) -> i128 {
  i128(b[0] - a[0]) * (c[1] - a[1]) - i128(b[1] - a[1]) * (c[0] - a[0])
}

data Rectangle { low: Spot, high: Spot }

fn Rectangle.around(spots: [Spot]) -> Rectangle {
  var box = Rectangle { low: spots[0], high: spots[0] }
  for spot in spots {
    for axis in 0..2 {
      box.low[axis] = min(box.low[axis], spot[axis])
      box.high[axis] = max(box.high[axis], spot[axis])
    }
  }

  box
}

// Whether the box shares a point with a counterclockwise triangle.
fn Rectangle.meets(self, triangle: [Spot; 3]) -> Bool {
  around = Rectangle.around(triangle)
  [0, 1].all(axis => @low[axis] <= around.high[axis] and around.low[axis] <= @high[axis])
    and [0, 1, 2].all(n => {
      // This corner of the box is the furthest to the left of the edge.
      (from, to) = (triangle[n], triangle[(n + 1) % 3])
      x = if to[1] > from[1] { @low[0] } else { @high[0] }
      y = if to[0] > from[0] { @high[1] } else { @low[1] }
      turn(from, to, [x, y]) >= 0
    })
}

// A spot, its place in the list that it came from, and the box around all the spots that it splits.
data Node { spot: Spot, place: Int, box: Rectangle }

// A k-d tree. The middle node splits the rest across the longer side of their box, and each half is
// a tree too.
pub type SpotTree { nodes: List<Node> }

pub fn SpotTree.new(spots: [Spot]) -> SpotTree {
  var nodes = List.filled_by(spots.size, place => {
    Node { spot: spots[place], place, box: Rectangle.around([spots[place]]) }
  })

  arrange(edit nodes)
  SpotTree { nodes }
}

fn arrange(edit nodes: [Node]) {
  if nodes.size < 2 { return }
  box = Rectangle.around(nodes.map(node => node.spot))
  axis = if box.high[0] - box.low[0] >= box.high[1] - box.low[1] { 0 } else { 1 }
  nodes.sort_by_int(node => node.spot[axis])
  middle = nodes.size / 2
  nodes[middle].box = box
  arrange(edit nodes[..middle])
  arrange(edit nodes[middle + 1..])
}

// Whether `counts` is true of the place of any spot that's in a counterclockwise triangle, or on
// its edge.
pub fn SpotTree.any_in(self, triangle: [Spot; 3], counts: fn(Int) -> Bool) -> Bool {
  search(@nodes, triangle, counts)
}

fn search(nodes: [Node], triangle: [Spot; 3], counts: fn(Int) -> Bool) -> Bool {
  if nodes.is_empty() { return false }
  middle = nodes.size / 2
  node = nodes[middle]
  node.box.meets(triangle)
    and (Rectangle.around([node.spot]).meets(triangle) and counts(node.place)
      or search(nodes[..middle], triangle, counts)
      or search(nodes[middle + 1..], triangle, counts))
}
