// --fill, --join and --thicken.
import server/scenarios { CommandResult, run_command, write_file }
import ../main { with_tool }
import ../shapes { as_obj, box_lines, cube, inside_out }
import ./models { torso }
import ./outcomes { Report, expect_report, volume_of }

// Its three hollows have one, two and three cells.
const pockets = box_lines([0, 0, 0], [8, 4, 4])
  + box_lines([2.2, 2, 2], [2, 2.2, 2.2])
  + box_lines([4.2, 2, 2], [4, 2.4, 2.2])
  + box_lines([6.2, 2, 2], [6, 2.6, 2.2])

test "--fill fills the hollows up to its limit, and a larger one stays" with scenarios {
  solid = "15,994 cells, 127.952 mm3, from (0, 0, 0) to (8, 4, 4)"
  expected = Report {
    triangles: 48,
    grid: "41 x 21 x 21 cells of 0.2 mm",
    solid,
    filled: [
      "2 cells, 0.016 mm3, from (4, 2, 2) to (4.2, 2.4, 2.2)",
      "1 cell, 0.008 mm3, from (2, 2, 2) to (2.2, 2.2, 2.2)",
    ],
    hollows: ["3 cells, 0.024 mm3, from (6, 2, 2) to (6.2, 2.6, 2.2)"],
  }

  with_tool(() => {
    write_file("pockets.obj", pockets)
    expect_report("pockets.obj --fill 0.016", expected)
  })
}

test "--fill measures a hollow after removals, and the mesh is filled too" with scenarios {
  (options, floating, volume) = each(
    ("--fill 25.9", 1, 99.0),
    ("--fill 26", 0, 125.0),
    ("--fill 26 --remove 2", 0, 98.0),
    ("--fill 27 --remove 2", 0, 125.0),
  )
  with_tool(() => {
    write_file("rattle", as_obj(cube(0.0, 5.0) + inside_out(cube(1.0, 4.0)) + cube(2.0, 3.0)))
    expect run_command("rattle --cell 1 -o out {options}").stdout
      .contains("Floating after repairs: {floating}\n")
    expect volume_of("out") == volume
  })
}

test "--join bridges the gaps up to its limit, but not by way of a removed piece" with scenarios {
  loose = torso
    + box_lines([4.6, 1, 1], [6.6, 3, 3])
    + box_lines([6.8, 1.4, 1.4], [9, 2.6, 2.6])
    + box_lines([-2.2, -2.2, 0], [-0.2, -0.2, 2])
    + box_lines([1, 1, 4.2], [3, 3, 4.6])
    + box_lines([1, 1, 4.8], [3, 3, 6.8])
  expected = Report {
    triangles: 72,
    grid: "57 x 32 x 35 cells of 0.2 mm",
    solid: "11,596 cells, 92.768 mm3, from (-2.2, -2.2, 0) to (9, 4, 6.8)",
    pieces: [
      "floating, kept: 1,000 cells, 8 mm3, from (-2.2, -2.2, 0) to (-0.2, -0.2, 2)",
      "main: 8,000 cells, 64 mm3, from (0, 0, 0) to (4, 4, 4)",
      "floating, kept: 1,000 cells, 8 mm3, from (4.6, 1, 1) to (6.6, 3, 3)",
      "floating, kept: 396 cells, 3.168 mm3, from (6.8, 1.4, 1.4) to (9, 2.6, 2.6)",
      "floating, removed: 200 cells, 1.6 mm3, from (1, 1, 4.2) to (3, 3, 4.6)",
      "floating, kept: 1,000 cells, 8 mm3, from (1, 1, 4.8) to (3, 3, 6.8)",
    ],
    joined: [
      "300 cells, 2.4 mm3, from (4, 1, 1) to (4.6, 3, 3)",
      "70 cells, 0.56 mm3, from (-0.4, -0.4, 0) to (0.2, 0.2, 2)",
      "36 cells, 0.288 mm3, from (6.6, 1.4, 1.4) to (6.8, 2.6, 2.6)",
    ],
    floating: ["1,000 cells, 8 mm3, from (1, 1, 4.8) to (3, 3, 6.8)"],
    thin_parts: ["50 cells, 0.4 mm3, from (-0.4, -0.4, 0) to (0.2, 0.2, 2)"],
  }

  with_tool(() => {
    write_file("loose.obj", loose)
    expect_report("loose.obj --join 0.6 --remove 5", expected)
  })
}

test "the main piece stays the main one, though two others are joined into a larger one"
    with scenarios {
  with_tool(() => {
    write_file("pair", box_lines([6, 0, 0], [8, 3, 3]) + box_lines([9, 0, 0], [11, 3, 3]))
    expect run_command("body pair --cell 1 --join 2.9").stdout
      .contains("Floating after repairs: 1\n  - 45 cells, 45 mm3, from (6, 0, 0) to (11, 3, 3)\n")
    expect run_command("body pair --cell 1 --join 3").stdout.contains("Floating after repairs: 0\n")
  })
}

test "--thicken builds up a lance beyond the grid, and its mesh needs no more repairs"
    with scenarios {
  (before, after) = (
    "8,100 cells, 64.8 mm3, from (0, 0, 0) to (4, 4, 9)",
    "8,304 cells, 66.432 mm3, from (0, 0, 0) to (4.2, 4, 9)",
  )
  grid = "21 x 21 x 46 cells of 0.2 mm"
  first = Report {
    triangles: 24,
    grid,
    solid: before,
    thickened: ["204 cells, 1.632 mm3, from (3.2, 1.6, 3.6) to (4.2, 2.4, 8.8)"],
    wrote: ["Wrote: 5,612 triangles"],
  }

  second = Report { triangles: 5612, grid, solid: after, filled: [], joined: [], thickened: [] }

  with_tool(() => {
    write_file("lance.obj", torso + box_lines([3.6, 1.8, 3], [4, 2.2, 9]))
    expect_report("lance.obj --thicken -o lance.stl", first)
    expect_report("lance.stl --thicken --join 1 --fill 1", second)
  })
}

test "--thicken brings back a missed blade, but not a distant speck" with scenarios {
  blade = torso
    + box_lines([3, 2.02, 0.05], [6.9, 2.06, 2.9])
    + box_lines([1.02, 1.02, 6.02], [1.06, 1.06, 6.06])
  solid = "8,000 cells, 64 mm3, from (0, 0, 0) to (4, 4, 4)"
  expected = Report {
    triangles: 36,
    grid: "35 x 21 x 31 cells of 0.2 mm",
    solid,
    missed: [
      "210 cells, 1.68 mm3, from (4.2, 2, 0) to (7, 2.2, 3)",
      "1 cell, 0.008 mm3, from (1, 1, 6) to (1.2, 1.2, 6.2)",
    ],
    thickened: ["1,062 cells, 8.496 mm3, from (4, 1.6, 0) to (7.2, 2.6, 3.2)"],
  }

  with_tool(() => {
    write_file("blade.obj", blade)
    expect_report("blade.obj --thicken", expected)
    expect run_command("blade.obj --fill 9 --join 9").stdout.contains("Filled: 0\nJoined: 0\n")
  })
}

test "a removed piece brings back no blade, and doesn't lower the floor" with scenarios {
  stand = box_lines([0, 0, -6], [2, 2, -4]) + box_lines([1, 1.1, -5.9], [6.9, 1.2, -4.1])
  with_tool(() => {
    write_file("stand", stand + box_lines([2, 1.1, -0.9], [6.9, 1.2, 0.9]))
    expect run_command("body stand --cell 1 --thicken --remove 1").stdout
      .contains("Thickened: 1\n  - 9 cells, 9 mm3, from (3, 0, 0) to (7, 3, 2)\n")
  })
}

test "a pocket that thickening seals is listed" with scenarios {
  pot = box_lines([0, 0, 0], [6, 6, 2])
    + box_lines([0, 0, 0], [2, 6, 4])
    + box_lines([4, 0, 0], [6, 6, 4])
    + box_lines([0, 0, 0], [6, 2, 4])
    + box_lines([0, 4, 0], [6, 6, 4])
  expected = Report {
    triangles: 72,
    grid: "31 x 31 x 23 cells of 0.2 mm",
    solid: "17,400 cells, 139.2 mm3, from (0, 0, 0) to (6, 6, 4.4)",
    pieces: [
      "main: 17,000 cells, 136 mm3, from (0, 0, 0) to (6, 6, 4)",
      "floating, kept: 400 cells, 3.2 mm3, from (1, 1, 4.2) to (5, 5, 4.4)",
    ],
    thickened: [
      "584 cells, 4.672 mm3, from (0.8, 0.8, 3.6) to (5.2, 5.2, 4.2)",
      "288 cells, 2.304 mm3, from (1.6, 1.6, 4.4) to (4.4, 4.4, 4.8)",
    ],
    hollows: ["896 cells, 7.168 mm3, from (2, 2, 2) to (4, 4, 3.8)"],
  }

  with_tool(() => {
    write_file("lid.obj", pot + box_lines([1, 1, 4.2], [5, 5, 4.4]))
    expect_report("lid.obj --thicken", expected)
  })
}

test "rounds fill, then join, then thicken, whatever the order of the options" with scenarios {
  chest = box_lines([0, 0, 0], [8, 4, 4])
    + box_lines([7.5, 0.5, 0.5], [4, 3.5, 3.5])
    + box_lines([-3, 1, 4.5], [0, 3, 7])
  expected = Report {
    triangles: 36,
    grid: "23 x 9 x 15 cells of 0.5 mm",
    solid: "892 cells, 111.5 mm3, from (-3, 0, 0) to (8, 4, 7)",
    pieces: [
      "main: 772 cells, 96.5 mm3, from (0, 0, 0) to (8, 4, 4)",
      "floating, kept: 120 cells, 15 mm3, from (-3, 1, 4.5) to (0, 3, 7)",
    ],
    filled: ["252 cells, 31.5 mm3, from (4, 0.5, 0.5) to (7.5, 3.5, 3.5)"],
    joined: ["16 cells, 2 mm3, from (-0.5, 1, 3.5) to (0.5, 3, 5)"],
    thickened: [
      "14 cells, 1.75 mm3, from (-1.5, 1, 2.5) to (0, 3, 4.5)",
      "14 cells, 1.75 mm3, from (0, 1, 4) to (1.5, 3, 6)",
    ],
    thickness: 1.5,
  }

  with_tool(() => {
    write_file("chest.obj", chest)
    expect_report("chest.obj --cell 0.5 --thickness 1.5 --thicken --join 1 --fill 40", expected)
  })
}

test "a repair's limit has to be more than 0" with scenarios {
  (option, limit) = (each("--fill", "--join"), each("0", "-1", "nan"))
  with_tool(() => {
    outcome = run_command("body {option} {limit}")
    expect (outcome.exit_code, outcome.stdout) == (2, "") and outcome.stderr.contains(option)
  })
}

test "a ball of over 32 cells is refused before any output, but only with --thicken"
    with scenarios {
  command = "cube.obj --thickness {each("6.6", "6.41", "1e308")}"
  with_tool(() => {
    write_file("cube.obj", torso)
    expect run_command("{command} --thicken") == CommandResult {
      exit_code: 2,
      stderr: "onesolid: --thickness can't be over 32 times --cell with --thicken\n",
    }

    expect run_command("{command} --fill 1 --join 1").exit_code == 0
  })
}

test "a grid with no room for the ball is refused before any output" with scenarios {
  with_tool(() => {
    write_file("vast", as_obj(cube(0.0, 1280.0)))
    expect run_command("vast --cell 1 --thickness 4 --thicken") == CommandResult {
      exit_code: 2,
      stderr: "onesolid: that would take over 2 billion cells, so choose a larger --cell\n",
    }
  })
}
