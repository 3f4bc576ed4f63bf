// Measures a face's outline, and lays it on a plane in whole numbers.
import ./geometry { Point }
import ./spots { Spot }

pub type Outline {
  pub readonly corners: [Point],
  pub readonly reach: F64,     // No corner is further than this from the first.
  pub readonly rounding: F64,  // Arithmetic moves no corner by more than this.
}

pub fn Outline.new(corners: [Point]) -> Outline {
  claim result.corners.size == corners.size

  var squared = 0.0
  for corner in corners {
    squared = max(squared, (corner - corners[0]).length_squared())
  }

  reach = squared.sqrt()
  Outline { corners, reach, rounding: 16.0 * F64.epsilon() * (corners[0].length() + reach) }
}

// With this many, a whole number of units is as fine as an F64's share of the reach.
const units_in_reach = F64(1 << 52)

// The length of one unit on the plane, in millimeters.
pub fn Outline.unit(self) -> F64 { @reach / units_in_reach }

pub fn Outline.in_units(self, length: F64) -> Int { share_in_units(length / @reach) }

fn share_in_units(share: F64) -> Int {
  (share * units_in_reach).to_int() else panic("each corner is within reach")
}

// An outline that's counterclockwise around the normal stays so.
pub fn Outline.seen_along(self, normal: Point) -> List<Spot> {
  claim result.size == @corners.size

  across = normal.unit_perpendicular() else panic("the normal is a unit vector")
  up = normal.cross(across)
  @corners.map(corner => {
    offset = (corner - @corners[0]) / @reach
    [share_in_units(offset.dot(across)), share_in_units(offset.dot(up))]
  })
}
