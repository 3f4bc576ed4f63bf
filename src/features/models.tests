// Models that the tests of several features share.
import ../shapes { box_lines, cuboid }
import ./outcomes { Report }

pub const torso = box_lines([0, 0, 0], [4, 4, 4])

// The body is 0.4 mm above the base.
pub const base_and_body =
  cuboid([0.0, 0.0, 0.0], [12.0, 4.0, 2.0]) + cuboid([0.0, 0.0, 2.4], [12.0, 4.0, 5.0])

// This is a thick join between the two.
pub const staff = cuboid([9.0, 1.0, 1.0], [11.0, 3.0, 3.0])

// This floats 1 mm above the torso.
pub const crest = box_lines([1, 1, 5], [3, 3, 7])

pub const report_with_crest = Report {
  triangles: 24,
  grid: "21 x 21 x 36 cells of 0.2 mm",
  solid: "9,000 cells, 72 mm3, from (0, 0, 0) to (4, 4, 7)",
  pieces: [
    "main: 8,000 cells, 64 mm3, from (0, 0, 0) to (4, 4, 4)",
    "floating, kept: 1,000 cells, 8 mm3, from (1, 1, 5) to (3, 3, 7)",
  ],
}
