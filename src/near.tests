import ./geometry { Point }
import ./plain
import ./shapes { point }

test "the angle matches atan2 all the way around" {
  for step in -999..=999 {
    turn = pi * F64(step) / 1000.0
    expect angle(3.0 * turn.sin(), 3.0 * turn.cos()).is_near(turn, 2e-11)
  }
}

// With so few places, the block's points are often on a triangle's face, edge or corner.
type Place = Int where 0 <= it <= 3
type Corner = (Place, Place, Place)

fn position(corner: Corner) -> Point { point(F64(corner.0), F64(corner.1), F64(corner.2)) * 0.1 }

test "it matches the plain version, even on the triangle" (a: Corner, b: Corner, c: Corner) {
  triangles = [Triangle { a: position(a), b: position(b), c: position(c) }]
  places = [0.0, 0.1, 2.0 * 0.1, F64(3) * 0.1]
  block = Block.of(n => point(places[n % 4], places[n / 4 % 4], places[n / 16]))
  var totals = [[0.0; lanes]; layers]
  add_half_angles(edit totals, block, triangles)
  for layer in 0..layers {
    for lane in 0..lanes {
      expected = plain.winding_number(triangles, block.point(layer, lane))
      expect (totals[layer][lane] / (2.0 * pi)).is_near(expected, 1e-11)
    }
  }
}
