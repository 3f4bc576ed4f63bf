// Tiles of 64 triangles for the estimating kernels, with a triangle in each lane. Lengths are in
// cells, as in brick.stet.
//
// From a distance, a triangle adds `rise / distance^3` to a point's winding number, where the
// distance is to its middle, and the rise is the dot product of its area and the way to there.
import math { pi }
import parallel
import vectors { Vec3, vec3 }
import ./geometry { Bounds, Point, Triangle }
import ./grid { Grid }
import ./mesh { Mesh }

pub const bundle_size = 64

// A number from -1 to 1 for each triangle, in units of 1 / `whole`. Spare lanes hold 0.
pub type Fractions = [i16; bundle_size]
pub const whole = 32_767.0

pub data Bundle {
  offsets: [Fractions; 3],  // From `center` to each triangle's middle, as a part of `spread`.
  areas: [Fractions; 3],  // Each area over 4 pi, pointing outward, as a part of `area_scale`.
  radii: Fractions,  // From each middle to the farthest corner, as a part of `largest_radius`.
  count: Int,
  center: Point,
  spread: Vec3<F32>,
  area_scale: Vec3<F32>,
  largest_radius: F32,
  // The rest sum up the triangles, for the byte kernel's units and its limits on error.
  largest_area: F32 = 0.0,
  reach: Vec3<F32> = vec3(0.0, 0.0, 0.0),  // From `center` to the farthest corner along each axis.
  total_areas: Vec3<F32> = vec3(0.0, 0.0, 0.0),  // The magnitudes of the areas along each axis.
  total_rise: F32 = 0.0,  // The magnitudes of the rises at `center`.
  // A move by (x, y, z) adds no more to those than the root of a quadratic, by the Cauchy-Schwarz
  // inequality. These are its factors of xx, yy and zz, and of xy, yz and zx.
  tilt_squares: Vec3<F32> = vec3(0.0, 0.0, 0.0),
  tilt_products: Vec3<F32> = vec3(0.0, 0.0, 0.0),
  // Measuring from the middles is off by less than this over the fourth power of the distance.
  coarseness: F32 = 0.0,
}

// Asks for what the byte kernel will read. A large model's bundles don't fit in a core's own cache.
pub inline fn Bundle.prefetch(self) {
  for lane in [0, bundle_size / 2] {
    for axis in 0..3 {
      @offsets[axis].prefetch(lane)
      @areas[axis].prefetch(lane)
    }
  }
}

// Every bundle but the last is full.
pub spec fn have_lanes_for(all: [Bundle], faces: Int) -> Bool {
  all.size == faces.ceil_div(bundle_size)
    and every n, bundle in all { bundle.count == min(faces - n * bundle_size, bundle_size) }
}

// Bundle n has the faces at `order[n * bundle_size..]`.
pub fn pack(mesh: Mesh, order: [u32], grid: Grid) -> List<Bundle> {
  claim have_lanes_for(result, order.size)

  origin = grid.sample([0, 0, 0])
  parallel.filled_by(order.size.ceil_div(bundle_size), number => {
    faces = order[number * bundle_size..].first_items(bundle_size)
    Bundle(
      faces.map(
        face => shrunk_if_flat(mesh.triangle(face)).relative_to(origin, 1.0 / grid.cell_size)
      )
    )
  })
}

// A triangle with no area adds nothing anywhere, however long it is, as at the middle of a fan.
fn shrunk_if_flat(triangle: Triangle) -> Triangle {
  middle = triangle.middle()
  if triangle.normal() == vec3(0.0, 0.0, 0.0) {
    Triangle { a: middle, b: middle, c: middle }
  } else {
    triangle
  }
}

fn area_of(triangle: Triangle) -> Point { triangle.normal() * (1.0 / (8.0 * pi)) }

fn radius_of(triangle: Triangle) -> F64 {
  var most = 0.0
  for corner in triangle.corners() {
    most = max(most, (corner - triangle.middle()).length_squared())
  }

  most.sqrt()
}

fn fraction(part: F64, all: F64) -> i16 {
  if all == 0.0 { return 0 }
  i16((part / all * whole + 0.5).floor().to_int() else panic("a part is within its whole"))
}

fn Bundle.new(triangles: [Triangle]) -> Bundle {
  claim result.count == triangles.size

  (middles, areas, radii) =
    (triangles.map(triangle => triangle.middle()), triangles.map(area_of), triangles.map(radius_of))
  var around = Bounds.at(middles[0]), spread = vec3(0.0, 0.0, 0.0), area_scale = vec3(0.0, 0.0, 0.0)
  for middle in middles { around = around.union(Bounds.at(middle)) }
  center = around.center()
  for middle in [around.low, around.high] { spread = spread.max((middle - center).abs()) }
  for area in areas { area_scale = area_scale.max(area.abs()) }
  var largest_radius = 0.0
  for radius in radii { largest_radius = max(largest_radius, radius) }

  blank = [i16(0); bundle_size]
  var bundle = Bundle {
    offsets: [blank; 3],
    areas: [blank; 3],
    radii: blank,
    count: triangles.size,
    center,
    spread: spread.to_f32(),
    area_scale: area_scale.to_f32(),
    largest_radius: F32(largest_radius),
  }

  for lane in 0..triangles.size {
    bundle.radii[lane] = fraction(radii[lane], largest_radius)
    for axis in 0..3 {
      bundle.offsets[axis][lane] =
        fraction((middles[lane] - center).component(axis), spread.component(axis))
      bundle.areas[axis][lane] = fraction(areas[lane].component(axis), area_scale.component(axis))
    }
  }

  bundle.sum_up(triangles)
  bundle
}

fn Bundle.sum_up(edit self, triangles: [Triangle]) {
  zero = vec3(0.0, 0.0, 0.0)
  var reach = zero, total_areas = zero, squares = zero, products = zero
  var largest_area = 0.0, total_area = 0.0, total_rise = 0.0, coarseness = 0.0
  for triangle in triangles {
    (middle, area) = (triangle.middle(), area_of(triangle))
    size = area.length()
    for corner in triangle.corners() { reach = reach.max((corner - @center).abs()) }
    if size == 0.0 { continue }
    largest_area = max(largest_area, size)
    total_area += size
    total_areas += area.abs()
    total_rise += area.dot(middle - @center).abs()
    squares += area.times(area) * (1.0 / size)
    products += area.times(vec3(area.y, area.z, area.x)) * (2.0 / size)
    for corner in triangle.corners() {
      // Taylor's remainder is 3 times the mean squared distance from the middle, which is a twelfth
      // of the sum of these.
      coarseness += size * (corner - middle).length_squared() / 4.0
    }
  }

  (@largest_area, @total_rise, @coarseness) = (F32(largest_area), F32(total_rise), F32(coarseness))
  (@reach, @total_areas) = (reach.to_f32(), total_areas.to_f32())

  // The extra keeps the quadratic from being rounded to below 0.
  @tilt_squares = (squares.map(square => square + 1e-5 * total_area) * total_area).to_f32()
  @tilt_products = (products * total_area).to_f32()
}
