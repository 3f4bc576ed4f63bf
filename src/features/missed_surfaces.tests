// Surface that fills no cell, and the corners and open slots that mustn't be taken for it.
import server/scenarios { run_command, write_file }
import ../main { with_tool }
import ../shapes { as_obj, box_faces, box_lines, cube, cuboid }
import ./models { base_and_body, staff, torso }
import ./outcomes { Report, expect_report }

test "a speck that's too small to become a piece is reported" with scenarios {
  with_tool(() => {
    write_file("speck", as_obj(cube(5.1, 5.2)))
    expect run_command("body speck --cell 1").stdout
      .contains("to fill a cell: 1\n  - 1 cell, 1 mm3, from (5, 5, 5) to (6, 6, 6)\n")
  })
}

test "an ankle or a web that lies between the samples is reported, despite a staff" with scenarios {
  (end, expected) = each(
    (2.08, "8 cells, 0.064 mm3, from (1.8, 1.8, 2) to (2.2, 2.2, 2.4)"),
    (4.08, "48 cells, 0.384 mm3, from (1.8, 1.8, 2) to (4.2, 2.2, 2.4)"),
  )
  with_tool(() => {
    write_file("model", as_obj(base_and_body + cuboid([1.92, 1.92, 1.0], [end, 2.08, 3.0]) + staff))
    expect run_command("model").stdout.contains("to fill a cell: 1\n  - {expected}\n")
  })
}

test "a hair across a gap is missed, though that's just one cell near the solid" with scenarios {
  hair = box_lines([0, 0, 0], [4, 4, 2])
    + box_lines([0, 0, 2.6], [4, 4, 4])
    + box_lines([2.02, 2.02, 1], [2.08, 2.08, 3])
  expected = Report {
    triangles: 36,
    grid: "21 x 21 x 21 cells of 0.2 mm",
    solid: "6,800 cells, 54.4 mm3, from (0, 0, 0) to (4, 4, 4)",
    missed: ["1 cell, 0.008 mm3, from (2, 2, 2.2) to (2.2, 2.2, 2.4)"],
    pieces: [
      "main: 4,000 cells, 32 mm3, from (0, 0, 0) to (4, 4, 2)",
      "floating, kept: 2,800 cells, 22.4 mm3, from (0, 0, 2.6) to (4, 4, 4)",
    ],
  }

  with_tool(() => {
    write_file("hair.obj", hair)
    expect_report("hair.obj", expected)
  })
}

test "a turned cube's corner isn't missed, so --thicken doesn't weld it to a block" with scenarios {
  turned = "v 3.15 3 2.4\nv 5.15 1 3.4\nv 4.15 5 4.4\nv 6.15 3 5.4\n"
    + "v 1.15 2 4.4\nv 3.15 0 5.4\nv 2.15 4 6.4\nv 4.15 2 7.4\n{box_faces}"
  loose = "3,375 cells, 27 mm3, from (1.2, 0.2, 2.6) to (6, 5, 7.4)"
  expected = Report {
    triangles: 24,
    grid: "31 x 31 x 38 cells of 0.2 mm",
    solid: "12,375 cells, 99 mm3, from (0, 0, 0) to (6, 6, 7.4)",
    pieces: ["main: 9,000 cells, 72 mm3, from (0, 0, 0) to (6, 6, 2)", "floating, kept: {loose}"],
    thickened: [],
    floating: [loose],
    wrote: ["Wrote: 10,340 triangles"],
  }

  with_tool(() => {
    write_file("corner.obj", box_lines([0, 0, 0], [6, 6, 2]) + turned)
    expect_report("corner.obj --thicken -o corner.stl", expected)
  })
}

test "of two fine spikes, only the one that reaches a third cell is missed" with scenarios {
  spikes = box_lines([3, 0.1, 0.1], [5.9, 0.2, 0.2]) + box_lines([3, 3.1, 3.1], [6.1, 3.2, 3.2])
  expected = Report {
    triangles: 36,
    grid: "7 x 5 x 5 cells of 1 mm",
    solid: "64 cells, 64 mm3, from (0, 0, 0) to (4, 4, 4)",
    missed: ["2 cells, 2 mm3, from (5, 3, 3) to (7, 4, 4)"],
  }

  with_tool(() => {
    write_file("spikes.obj", torso + spikes)
    expect_report("spikes.obj --cell 1", expected)
  })
}

test "both loops of a flat bow are missed, though they wind opposite ways" with scenarios {
  outline = ["0.5 0.5", "2.5 0.5", "2.5 4.5", "4.5 4.5", "4.5 2.5", "0.5 2.5"]
  bow = outline.map(xy => "v {xy} 7.2\n").join("") + "f -6 -5 -4 -3 -2 -1\n"
  expected = Report {
    triangles: 16,
    grid: "5 x 5 x 8 cells of 1 mm",
    solid: "64 cells, 64 mm3, from (0, 0, 0) to (4, 4, 4)",
    missed: ["17 cells, 17 mm3, from (0, 0, 7) to (5, 5, 8)"],
  }

  with_tool(() => {
    write_file("bow.obj", torso + bow)
    expect_report("bow.obj --cell 1", expected)
  })
}

// Joins two outlines of eight vertices each.
const plate_faces = "f 8 7 6 5 4 3 2 1\nf 9 10 11 12 13 14 15 16\n"
  + "f 1 2 10 9\nf 2 3 11 10\nf 3 4 12 11\nf 4 5 13 12\n"
  + "f 5 6 14 13\nf 6 7 15 14\nf 7 8 16 15\nf 8 1 9 16\n"

test "nothing is missed in the notch of a U-shaped plate" with scenarios {
  outline = ["0 0", "6 0", "6 6", "4 6", "4 2", "2 2", "2 6", "0 6"]
  vertices = [0, 2].flat_map(z => outline.map(xy => "v {xy} {z}\n")).join("")
  expected = Report {
    triangles: 28,
    grid: "31 x 31 x 11 cells of 0.2 mm",
    solid: "7,000 cells, 56 mm3, from (0, 0, 0) to (6, 6, 2)",
  }

  with_tool(() => {
    write_file("model", vertices + plate_faces)
    expect_report("model", expected)
  })
}

test "nothing is missed in the slot of an upright fork, and its curve is passed over"
    with scenarios {
  outline = ["0 6", "0 0", "4.4 0", "4.4 6", "2.4 6", "2.4 2", "2 2", "2 6"]
  vertices = [0, 2].flat_map(x => outline.map(yz => "v {x} {yz}\n")).join("")
  expected = Report {
    triangles: 28,
    grid: "11 x 23 x 31 cells of 0.2 mm",
    solid: "6,200 cells, 49.6 mm3, from (0, 0, 0) to (2, 4.4, 6)",
  }

  with_tool(() => {
    write_file(
      "model",
      vertices + plate_faces + "cstype bspline\ndeg 1\ncurv 0 1 1 2\nparm u 0 0 1 1\nend\n",
    )
    expect_report("model", expected)
  })
}

// A U-shaped plate, 2 mm thick, whose outline goes astray at a corner that's far from its slot.
fn slotted_plate(left: F64, stray_y: F64) -> Text {
  xs = [0.0, 12.01, 12.0, 12.0, 9.0, 9.0, 3.0, 3.0, 0.0]
  ys = [0.0, 0.0, stray_y, 12.0, 12.0, 3.0, 3.0, 12.0, 12.0]
  vertices = [0, 2].flat_map(z => List.filled_by(9, n => "v {left + xs[n]} {ys[n]} {z}\n"))
  walls = List.filled_by(9, n => "f {n + 1} {(n + 1) % 9 + 1} {(n + 1) % 9 + 10} {n + 10}\n")
  vertices.join("") + "f 10 11 12 13 14 15 16 17 18\nf 9 8 7 6 5 4 3 2 1\n" + walls.join("")
}

test "a slot stays open, though its plate's outline overshoots or crosses itself" with scenarios {
  expected = Report {
    triangles: 64,
    grid: "131 x 62 x 11 cells of 0.2 mm",
    solid: "45,000 cells, 360 mm3, from (0, 0, 0) to (26, 12, 2)",
    pieces: [
      "main: 22,500 cells, 180 mm3, from (0, 0, 0) to (12, 12, 2)",
      "floating, kept: 22,500 cells, 180 mm3, from (14, 0, 0) to (26, 12, 2)",
    ],
    thickened: [],
    floating: ["22,500 cells, 180 mm3, from (14, 0, 0) to (26, 12, 2)"],
    wrote: ["Wrote: 31,200 triangles"],
  }

  with_tool(() => {
    write_file("overshoot.obj", slotted_plate(0.0, 0.0))
    write_file("crossing.obj", slotted_plate(14.0, -0.01))
    expect_report("overshoot.obj crossing.obj --thicken -o plates.stl", expected)
  })
}
