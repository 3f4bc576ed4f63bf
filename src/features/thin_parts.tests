// Parts, necks and walls that are too thin to print.
import server/scenarios { run_command, write_file }
import ../main { with_tool }
import ../shapes { as_obj, box_faces, box_lines, cube, cuboid }
import ./models { base_and_body, staff }
import ./outcomes { Report, expect_report }

test "a wall is thin just when --thickness is more than its own" with scenarios {
  (thickness, count) = each((0.7, 0), (0.8, 0), (0.81, 1), (1.0, 1))
  with_tool(() => {
    write_file("wall", as_obj(cuboid([0.0, 0.0, 0.0], [2.0, 0.8, 2.0])))
    expect run_command("wall --thickness {thickness}").stdout
      .contains("Parts thinner than {thickness} mm: {count}\n")
  })
}

test "thin parts are reported, unless they were removed" with scenarios {
  with_tool(() => {
    command = "body gem --cell 1 --thickness 1.5"
    expect run_command(command).stdout
      .contains("Parts thinner than 1.5 mm: 1\n  - 2 cells, 2 mm3, from (0, 0, 4) to (1, 2, 5)\n")
    expect run_command("{command} --remove 2").stdout.contains("Parts thinner than 1.5 mm: 0\n")
  })
}

test "a loose part that touches the body has a neck, unless it was removed" with scenarios {
  with_tool(() => {
    write_file("bead", as_obj(cube(3.0, 5.0)))
    expect run_command("body bead --cell 1").stdout
      .ends_with("0.8 mm: 1\n  - 2 cells, 2 mm3, from (2, 2, 2) to (4, 4, 4)\n")
    expect run_command("body bead --cell 1 --remove 2").stdout.ends_with("0.8 mm: 0\n")
  })
}

test "a short, thin ankle is listed, with or without a staff on the base" with scenarios {
  ankle = cuboid([2.0, 2.0, 1.0], [2.2, 2.2, 3.0])
  has_staff = each(true, false)
  size = if has_staff { "27,802 cells, 222.416 mm3" } else { "27,602 cells, 220.816 mm3" }
  model = if has_staff { base_and_body + ankle + staff } else { base_and_body + ankle }
  expected = Report {
    triangles: model.size,
    grid: "61 x 21 x 26 cells of 0.2 mm",
    solid: "{size}, from (0, 0, 0) to (12, 4, 5)",
    thin_parts: ["2 cells, 0.016 mm3, from (2, 2, 2) to (2.2, 2.2, 2.4)"],
  }

  with_tool(() => {
    write_file("model", as_obj(model))
    expect_report("model", expected)
  })
}

test "a low, thin web is listed despite a staff" with scenarios {
  model = base_and_body + cuboid([1.0, 2.0, 1.0], [5.0, 2.2, 3.0]) + staff
  expected = Report {
    triangles: model.size,
    grid: "61 x 21 x 26 cells of 0.2 mm",
    solid: "27,840 cells, 222.72 mm3, from (0, 0, 0) to (12, 4, 5)",
    thin_parts: ["40 cells, 0.32 mm3, from (1, 2, 2) to (5, 2.2, 2.4)"],
  }

  with_tool(() => {
    write_file("model", as_obj(model))
    expect_report("model", expected)
  })
}

test "a thick ankle, a staff and a rivet aren't listed" with scenarios {
  thick_ankle = cuboid([2.0, 1.4, 1.0], [3.2, 2.6, 3.0])
  rivet = cuboid([6.0, 2.0, 4.0], [6.4, 2.4, 5.4])
  model = base_and_body + thick_ankle + staff + rivet
  expected = Report {
    triangles: model.size,
    grid: "61 x 21 x 28 cells of 0.2 mm",
    solid: "27,880 cells, 223.04 mm3, from (0, 0, 0) to (12, 4, 5.4)",
  }

  with_tool(() => {
    write_file("model", as_obj(model))
    expect_report("model", expected)
  })
}

test "a pin and a strap are both listed, though a grip joins the same two parts" with scenarios {
  left = cuboid([-5.0, 0.0, 0.0], [-1.0, 6.0, 24.0])
  right = cuboid([0.0, 0.0, 0.0], [4.0, 6.0, 24.0])
  grip = cuboid([-2.0, 1.0, 19.0], [1.0, 5.0, 23.0])
  pin = cuboid([-2.0, 3.0, 2.0], [1.0, 3.5, 2.5])
  strap = cuboid([-2.0, 2.0, 9.0], [1.0, 4.0, 9.5])
  model = left + right + grip + pin + strap
  expected = Report {
    triangles: model.size,
    grid: "19 x 13 x 49 cells of 0.5 mm",
    solid: "9,354 cells, 1169.25 mm3, from (-5, 0, 0) to (4, 6, 24)",
    thickness: 1.5,
    thin_parts: [
      "8 cells, 1 mm3, from (-1, 2, 9) to (0, 4, 9.5)",
      "2 cells, 0.25 mm3, from (-1, 3, 2) to (0, 3.5, 2.5)",
    ],
  }

  with_tool(() => {
    write_file("model", as_obj(model))
    expect_report("model --cell 0.5 --thickness 1.5", expected)
  })
}

test "each rib of a plate is listed under a thick limit" with scenarios {
  set_time_limit(120s)
  var plate =
    cuboid([0.0, 0.0, 0.0], [30.0, 30.0, 3.0]) + cuboid([0.0, 0.0, 4.0], [30.0, 30.0, 7.0])
  lefts = List.filled_by(8, n => F64(1 + 4 * n))
  for x in lefts { plate.append(cuboid([x, 0.0, 1.0], [x + 1.0, 30.0, 6.0])) }
  ribs = lefts.map(x => "960 cells, 15 mm3, from ({x}, 0, 3.25) to ({x + 1.0}, 30, 3.75)")
  expected = Report {
    triangles: plate.size,
    grid: "121 x 121 x 29 cells of 0.25 mm",
    solid: "360,960 cells, 5640 mm3, from (0, 0, 0) to (30, 30, 7)",
    thickness: 2.0,
    thin_parts: ribs,
  }

  with_tool(() => {
    write_file("model", as_obj(plate))
    expect_report("model --cell 0.25 --thickness 2", expected)
  })
}

// The first two overlap by 0.1 mm along an edge, and the others join them 8 mm away.
const bars = cuboid([0.0, 0.0, 0.0], [12.0, 2.05, 2.05])
  + cuboid([0.0, 1.95, 1.95], [2.0, 4.0, 4.0])
  + cuboid([0.0, 3.2, 1.95], [12.0, 6.0, 4.0])
  + cuboid([10.0, 0.0, 0.0], [12.0, 6.0, 4.0])

test "a neck along an edge is listed with a small --thickness" with scenarios {
  expected = Report {
    triangles: bars.size,
    grid: "61 x 31 x 21 cells of 0.2 mm",
    solid: "18,600 cells, 148.8 mm3, from (0, 0, 0) to (12, 6, 4)",
    thickness: 0.4,
    thin_parts: ["20 cells, 0.16 mm3, from (0, 1.8, 1.8) to (2, 2.2, 2.2)"],
  }

  with_tool(() => {
    write_file("model", as_obj(bars))
    expect_report("model --thickness 0.4", expected)
  })
}

test "a neck along an edge is listed with a large --cell" with scenarios {
  expected = Report {
    triangles: bars.size,
    grid: "31 x 16 x 11 cells of 0.4 mm",
    solid: "2,325 cells, 148.8 mm3, from (0, 0, 0) to (12, 6, 4)",
    thin_parts: ["10 cells, 0.64 mm3, from (0, 1.6, 1.6) to (2, 2.4, 2.4)"],
  }

  with_tool(() => {
    write_file("model", as_obj(bars))
    expect_report("model --cell 0.4", expected)
  })
}

test "a neck at a corner is listed with a --thickness of one cell or less" with scenarios {
  blocks = cube(0.0, 2.05) + cube(1.95, 4.0)
  arms = cuboid([0.0, -2.0, 0.0], [12.0, 1.0, 2.0]) + cuboid([2.0, 3.0, 2.0], [12.0, 6.0, 4.0])
  model = blocks + arms + cuboid([10.0, -2.0, 0.0], [12.0, 6.0, 4.0])
  thickness = each(0.5, 0.01)
  expected = Report {
    triangles: model.size,
    grid: "25 x 17 x 9 cells of 0.5 mm",
    solid: "1,440 cells, 180 mm3, from (0, -2, 0) to (12, 6, 4)",
    thickness,
    thin_parts: ["2 cells, 0.25 mm3, from (1.5, 1.5, 1.5) to (2.5, 2.5, 2.5)"],
  }

  with_tool(() => {
    write_file("model", as_obj(model))
    expect_report("model --cell 0.5 --thickness {thickness}", expected)
  })
}

test "a slanted pin that's a block's only join is listed, and --thicken builds it up"
    with scenarios {
  pin = "v 2.05 2.95 3\nv 2.35 2.95 3\nv 2.05 3.25 3\nv 2.35 3.25 3\n"
    + "v 4.05 2.95 5\nv 4.35 2.95 5\nv 4.05 3.25 5\nv 4.35 3.25 5\n{box_faces}"
  as_modeled = Report {
    triangles: 36,
    grid: "31 x 31 x 36 cells of 0.2 mm",
    solid: "29,702 cells, 237.616 mm3, from (0, 0, 0) to (6, 6, 7)",
    pieces: [
      "main: 18,001 cells, 144.008 mm3, from (0, 0, 0) to (6, 6, 4.2)",
      "floating, kept: 11,701 cells, 93.608 mm3, from (0, 0, 4.2) to (6, 6, 7)",
    ],
    thin_parts: ["2 cells, 0.016 mm3, from (3.2, 3, 4) to (3.6, 3.2, 4.4)"],
  }

  built_up = Report {
    ..as_modeled,
    thickened: ["34 cells, 0.272 mm3, from (3, 2.6, 4) to (3.8, 3.6, 4.4)"],
    thin_parts: [],
    wrote: ["Wrote: 15,128 triangles"],
  }

  (command, expected) = each(("pin.obj", as_modeled), ("pin.obj --thicken -o pin.stl", built_up))
  with_tool(() => {
    write_file("pin.obj", box_lines([0, 0, 0], [6, 6, 4]) + box_lines([0, 0, 4.4], [6, 6, 7]) + pin)
    expect_report(command, expected)
  })
}
