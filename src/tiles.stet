// Packs triangles into tiles for the single-precision kernel. A tile's triangles are close
// together, so they share most of their corners, and the kernel finds each corner's distance only
// once.
import vectors { Vec3 }
import ./geometry { Bounds, Point, Triangle }

// A tile's table of distances has to stay in the processor's first cache.
pub const max_corners = 96
pub const group_size = 4
const max_triangles = 256

// A tile's lengths are scaled to put the farthest point this far away, and no point is nearer than
// `min_reach`. The kernel multiplies twelve distances, and these keep that in an F32's range.
const max_distance = 256.0
const min_reach = 1.0 / 128.0

pub type Slot = u8 where it < max_corners

// All that the kernel needs of a triangle, in its tile's coordinates.
pub data Facet {
  slots: [Slot; 3],
  opposite_squared: [F32; 3],  // The squared length of the edge across from each corner.
  rise_at_center: F32,         // The rise is 12 times the volume between the triangle and a point.
  rise_slope: Vec3<F32>,
}

pub type Group = [Facet; group_size]

// Sums up some triangles. Single precision is good enough for points that are at least `reach` from
// their bounds.
pub data Patch { bounds: Bounds, area: F64, reach: F64 }

pub type Tile {
  pub readonly center: Point,
  pub readonly scale: F64,
  pub readonly patch: Patch,
  pub readonly corners: List<Vec3<F32>>,
  pub readonly groups: List<Group>,
  // These are apart from the groups, since most points don't need them.
  pub readonly group_patches: List<Patch>,
  pub readonly triangles: List<Triangle>,
}
  // Each triangle is in a group, and a u64 has a bit for each group.
  claim @groups.size == @triangles.size.ceil_div(group_size), @groups.size <= 64
  claim @group_patches.size == @groups.size

pub fn Tile.triangles_of(self, group: Int) -> [Triangle] {
  claim identical(result, @in_groups(group, group + 1))

  @triangles[group * group_size..].first_items(group_size)
}

pub spec fn Tile.in_groups(self, from: Int, to: Int) -> [Triangle] {
  if not 0 <= from <= to { return [] }
  @triangles[min(from * group_size, @triangles.size)..min(to * group_size, @triangles.size)]
}

pub spec fn triangles_in(all: [Tile]) -> [Triangle] { all.flat_map(tile => tile.triangles) }

// The triangles should have been arranged. `space` has to hold them, and every point that the tiles
// will be seen from.
pub fn pack(triangles: [Triangle], space: Bounds) -> List<Tile> {
  claim identical(triangles_in(result), triangles)

  var tiles = List<Tile>()
  if triangles.size > 0 {
    add_tiles(edit tiles, triangles, max_distance / space.diagonal())
  }

  tiles
}

// Where to cut a run of triangles in two, without cutting a group.
fn halfway(count: Size) -> Size { (count / 2).round_up(group_size) }

fn add_tiles(edit tiles: List<Tile>, triangles: [Triangle], scale: F64) {
  claim identical(triangles_in(tiles), triangles_in(old tiles) + triangles)

  if tile_of(triangles, scale) is some(tile) {
    tiles.push(tile)
  } else {
    half = halfway(triangles.size)
    add_tiles(edit tiles, triangles[..half], scale)
    add_tiles(edit tiles, triangles[half..], scale)
  }
}

// Returns none if the triangles don't fit in one tile.
fn tile_of(triangles: [Triangle], scale: F64) -> Tile? {
  claim if result is some(tile) { identical(tile.triangles, triangles) }

  if triangles.size > max_triangles { return none }
  bounds = Bounds.around(triangles)
  center = bounds.center()

  // Coordinates are rounded in proportion to the tile's size, which would show from too close.
  least_reach = max(bounds.diagonal() / 16.0, min_reach / scale)

  var corners = List<Point>(), groups = List<Group>(), group_patches = List<Patch>()
  for number in 0..triangles.size.ceil_div(group_size) {
    members = triangles[number * group_size..].first_items(group_size)

    // A short group is filled up with triangles that have no area.
    spot = members[0].a
    var group = [try facet_of(
      Triangle { a: spot, b: spot, c: spot },
      edit corners,
      center,
      scale,
    ); group_size]
    for i, triangle in members {
      group[i] = try facet_of(triangle, edit corners, center, scale)
    }

    groups.push(group)
    group_patches.push(patch_of(members, least_reach))
  }

  Tile {
    center,
    scale,
    patch: patch_of(triangles, least_reach),
    corners: corners.map(corner => ((corner - center) * scale).to_f32()),
    groups,
    group_patches,
    triangles,
  }
}

// Adds the triangle's new corners to the tile's, and returns none if there's no room for them.
fn facet_of(triangle: Triangle, edit corners: List<Point>, center: Point, scale: F64) -> Facet? {
  var slots: [Slot; 3] = [0; 3]
  for i, corner in triangle.corners() {
    at = corners.find(corner) else corners.size
    if at == corners.size { corners.push(corner) }
    slots[i] = try Slot.of(at)
  }

  var opposite_squared = [F32(0); 3]
  for i, edge in triangle.opposite_edges() {
    opposite_squared[i] = F32((edge * scale).length_squared())
  }

  rise_slope = triangle.normal() * (-2.0 * scale * scale)
  Facet {
    slots,
    opposite_squared,
    rise_at_center: F32(rise_slope.dot((center - triangle.a) * scale)),
    rise_slope: rise_slope.to_f32(),
  }
}

// From beyond the reach, no edge spans over 60 degrees, so little is lost to cancellation. And the
// triangles cover at most half a steradian, so a short series can stand in for the arctangent.
fn patch_of(triangles: [Triangle], least_reach: F64) -> Patch {
  var area = 0.0, reach = least_reach
  for triangle in triangles {
    area += triangle.normal().length() / 2.0
    reach = max(reach, triangle.longest_edge())
  }

  Patch { bounds: Bounds.around(triangles), area, reach: max(reach, (2.0 * area).sqrt()) }
}
