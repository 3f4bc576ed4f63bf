// Models that the tests of several features share.
import ../shapes { box_lines, cuboid }

pub const torso = box_lines([0, 0, 0], [4, 4, 4])

// The body is 0.4 mm above the base.
pub const base_and_body =
  cuboid([0.0, 0.0, 0.0], [12.0, 4.0, 2.0]) + cuboid([0.0, 0.0, 2.4], [12.0, 4.0, 5.0])

// This is a thick join between the two.
pub const staff = cuboid([9.0, 1.0, 1.0], [11.0, 3.0, 3.0])
