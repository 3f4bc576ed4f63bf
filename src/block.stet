// A tile of 4 x 4 x 4 sample points. Each layer of it is one vector, with a point in each lane.
import vectors { vec3 }
import ./geometry { Bounds, Point }

pub const side = 4
pub const lanes = side * side

// The points are every combination of these coordinates, each of which is in rising order.
pub data Block { xs: [F64; side], ys: [F64; side], zs: [F64; side] }

// A number for each of a block's points, by layer and then by lane.
pub type Layers<T> = [[T; lanes]; side]

pub fn Block.point(self, layer: Int, lane: Int) -> Point {
  vec3(@xs[lane % side], @ys[lane / side], @zs[layer])
}

pub fn Block.bounds(self) -> Bounds {
  Bounds { low: @point(0, 0), high: @point(side - 1, lanes - 1) }
}
