// Any 64 sample points, for the precise kernels. Each layer is one vector, with a point in each
// lane.
import vectors { vec3 }
import ./geometry { Point }

pub const layers = 4
pub const lanes = 16
pub const block_size = layers * lanes

// A number for each of a block's points, by layer and then by lane.
pub type Layers<T> = [[T; lanes]; layers]

pub data Block { xs: Layers<F64>, ys: Layers<F64>, zs: Layers<F64> }

pub fn Block.of(point_at: fn(Int) -> Point) -> Block {
  blank = [[0.0; lanes]; layers]
  var block = Block { xs: blank, ys: blank, zs: blank }
  for n in 0..block_size {
    (point, layer, lane) = (point_at(n), n / lanes, n % lanes)
    block.xs[layer][lane] = point.x
    block.ys[layer][lane] = point.y
    block.zs[layer][lane] = point.z
  }

  block
}

pub inline fn Block.point(self, layer: Int, lane: Int) -> Point {
  vec3(@xs[layer][lane], @ys[layer][lane], @zs[layer][lane])
}
