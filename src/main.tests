// These tests run the real main on a simulated machine.
import server/scenarios {
  CommandResult, check_all_or_nothing, check_concurrent, read_file, read_file_bytes, run_command,
  write_file,
}
import ./features/models { base_and_body, staff, torso }
import ./features/outcomes { Report, expect_refusal, expect_report, saved_triangles, volume_of }
import ./geometry { Triangle }
import ./lattice { Cell, Lattice }
import ./plain
import ./shapes { as_obj, as_text_stl, box, box_faces, box_lines, cube, cuboid, inside_out, point }
import ./solids { reachable, speckled }

// The arm has a hole and overlaps the body, and the gem floats above them.
fn with_tool(scene: fn()) {
  files = [
    ("body", as_obj(cube(0.0, 3.0))),
    ("arm", as_obj(box(point(2.0, 1.0, 1.0), point(5.0, 2.0, 2.0))[..11])),
    ("gem", as_obj(box(point(0.0, 0.0, 4.0), point(1.0, 2.0, 5.0)))),
  ]
  scenarios.run(main, autostart: false, files: files.map(file => (file.0, file.1.bytes)), scene)
}

test "parts are joined into one mesh, and a floating one is reported and kept" with scenarios {
  expected = """
    Triangles: 35
    Grid: 6 x 4 x 6 cells of 1 mm
    Solid: 31 cells, 31 mm3, from (0, 0, 0) to (5, 3, 5)
    Band of uncertainty: winding numbers within 0.01 of 0.5 or -0.5
    In the band: 0 cells
    Inside-out parts: 0
    Missed surfaces, too thin to fill a cell: 0
    Pieces: 2
      1. main: 29 cells, 29 mm3, from (0, 0, 0) to (5, 3, 3)
      2. floating, kept: 2 cells, 2 mm3, from (0, 0, 4) to (1, 2, 5)
    Sealed hollows: 0
    Parts thinner than 0.8 mm: 0
    Wrote: 144 triangles

    """
  with_tool(() => {
    expect run_command("body arm gem --cell 1 -o out") == CommandResult { stdout: expected }
    expect volume_of("out") == 31.0
  })
}

test "a floating piece is removed by permission, and is still listed" with scenarios {
  with_tool(() => {
    outcome = run_command("body arm gem --cell 1 -o out {each("--remove 2", "--remove-floating")}")
    expect outcome.stdout.contains("2. floating, removed: 2 cells")
    expect volume_of("out") == 29.0
  })
}

test "nothing is written if --remove names anything but a floating piece" with scenarios {
  number = each(-1, 0, 1, 3)
  with_tool(() => {
    expect_refusal(
      "body gem --cell 1 -o out --remove 2 --remove {number}",
      2,
      "--remove {number} doesn't name a floating piece",
    )
  })
}

test "a sealed hollow is measured after the bead inside it is removed" with scenarios {
  with_tool(() => {
    write_file("rattle", as_obj(cube(0.0, 5.0) + inside_out(cube(1.0, 4.0)) + cube(2.0, 3.0)))
    expect run_command("rattle --cell 1").stdout
      .contains("Sealed hollows: 1\n  - 26 cells, 26 mm3, from (1, 1, 1) to (4, 4, 4)\n")
    expect run_command("rattle --cell 1 --remove 2").stdout
      .contains("Sealed hollows: 1\n  - 27 cells")
  })
}

test "thin parts are reported, unless they were removed" with scenarios {
  with_tool(() => {
    command = "body gem --cell 1 --thickness 1.5"
    expect run_command(command).stdout
      .contains("Parts thinner than 1.5 mm: 1\n  - 2 cells, 2 mm3, from (0, 0, 4) to (1, 2, 5)\n")
    expect run_command("{command} --remove 2").stdout.contains("Parts thinner than 1.5 mm: 0\n")
  })
}

test "a loose part that touches the body has a neck, unless it was removed" with scenarios {
  with_tool(() => {
    write_file("bead", as_obj(cube(3.0, 5.0)))
    expect run_command("body bead --cell 1").stdout
      .ends_with("0.8 mm: 1\n  - 2 cells, 2 mm3, from (2, 2, 2) to (4, 4, 4)\n")
    expect run_command("body bead --cell 1 --remove 2").stdout.ends_with("0.8 mm: 0\n")
  })
}

test "a short, thin ankle is listed, with or without a staff on the base" with scenarios {
  ankle = cuboid([2.0, 2.0, 1.0], [2.2, 2.2, 3.0])
  has_staff = each(true, false)
  size = if has_staff { "27,802 cells, 222.416 mm3" } else { "27,602 cells, 220.816 mm3" }
  model = if has_staff { base_and_body + ankle + staff } else { base_and_body + ankle }
  expected = Report {
    triangles: model.size,
    grid: "61 x 21 x 26 cells of 0.2 mm",
    solid: "{size}, from (0, 0, 0) to (12, 4, 5)",
    thin_parts: ["2 cells, 0.016 mm3, from (2, 2, 2) to (2.2, 2.2, 2.4)"],
  }

  with_tool(() => {
    write_file("model", as_obj(model))
    expect_report("model", expected)
  })
}

test "a low, thin web is listed despite a staff" with scenarios {
  model = base_and_body + cuboid([1.0, 2.0, 1.0], [5.0, 2.2, 3.0]) + staff
  expected = Report {
    triangles: model.size,
    grid: "61 x 21 x 26 cells of 0.2 mm",
    solid: "27,840 cells, 222.72 mm3, from (0, 0, 0) to (12, 4, 5)",
    thin_parts: ["40 cells, 0.32 mm3, from (1, 2, 2) to (5, 2.2, 2.4)"],
  }

  with_tool(() => {
    write_file("model", as_obj(model))
    expect_report("model", expected)
  })
}

test "a thick ankle, a staff and a rivet aren't listed" with scenarios {
  thick_ankle = cuboid([2.0, 1.4, 1.0], [3.2, 2.6, 3.0])
  rivet = cuboid([6.0, 2.0, 4.0], [6.4, 2.4, 5.4])
  model = base_and_body + thick_ankle + staff + rivet
  expected = Report {
    triangles: model.size,
    grid: "61 x 21 x 28 cells of 0.2 mm",
    solid: "27,880 cells, 223.04 mm3, from (0, 0, 0) to (12, 4, 5.4)",
  }

  with_tool(() => {
    write_file("model", as_obj(model))
    expect_report("model", expected)
  })
}

test "a pin and a strap are both listed, though a grip joins the same two parts" with scenarios {
  left = cuboid([-5.0, 0.0, 0.0], [-1.0, 6.0, 24.0])
  right = cuboid([0.0, 0.0, 0.0], [4.0, 6.0, 24.0])
  grip = cuboid([-2.0, 1.0, 19.0], [1.0, 5.0, 23.0])
  pin = cuboid([-2.0, 3.0, 2.0], [1.0, 3.5, 2.5])
  strap = cuboid([-2.0, 2.0, 9.0], [1.0, 4.0, 9.5])
  model = left + right + grip + pin + strap
  expected = Report {
    triangles: model.size,
    grid: "19 x 13 x 49 cells of 0.5 mm",
    solid: "9,354 cells, 1169.25 mm3, from (-5, 0, 0) to (4, 6, 24)",
    thickness: 1.5,
    thin_parts: [
      "8 cells, 1 mm3, from (-1, 2, 9) to (0, 4, 9.5)",
      "2 cells, 0.25 mm3, from (-1, 3, 2) to (0, 3.5, 2.5)",
    ],
  }

  with_tool(() => {
    write_file("model", as_obj(model))
    expect_report("model --cell 0.5 --thickness 1.5", expected)
  })
}

test "each rib of a plate is listed under a thick limit" with scenarios {
  set_time_limit(120s)
  var plate =
    cuboid([0.0, 0.0, 0.0], [30.0, 30.0, 3.0]) + cuboid([0.0, 0.0, 4.0], [30.0, 30.0, 7.0])
  lefts = List.filled_by(8, n => F64(1 + 4 * n))
  for x in lefts { plate.append(cuboid([x, 0.0, 1.0], [x + 1.0, 30.0, 6.0])) }
  ribs = lefts.map(x => "960 cells, 15 mm3, from ({x}, 0, 3.25) to ({x + 1.0}, 30, 3.75)")
  expected = Report {
    triangles: plate.size,
    grid: "121 x 121 x 29 cells of 0.25 mm",
    solid: "360,960 cells, 5640 mm3, from (0, 0, 0) to (30, 30, 7)",
    thickness: 2.0,
    thin_parts: ribs,
  }

  with_tool(() => {
    write_file("model", as_obj(plate))
    expect_report("model --cell 0.25 --thickness 2", expected)
  })
}

// The first two overlap by 0.1 mm along an edge, and the others join them 8 mm away.
const bars = cuboid([0.0, 0.0, 0.0], [12.0, 2.05, 2.05])
  + cuboid([0.0, 1.95, 1.95], [2.0, 4.0, 4.0])
  + cuboid([0.0, 3.2, 1.95], [12.0, 6.0, 4.0])
  + cuboid([10.0, 0.0, 0.0], [12.0, 6.0, 4.0])

test "a neck along an edge is listed with a small --thickness" with scenarios {
  expected = Report {
    triangles: bars.size,
    grid: "61 x 31 x 21 cells of 0.2 mm",
    solid: "18,600 cells, 148.8 mm3, from (0, 0, 0) to (12, 6, 4)",
    thickness: 0.4,
    thin_parts: ["20 cells, 0.16 mm3, from (0, 1.8, 1.8) to (2, 2.2, 2.2)"],
  }

  with_tool(() => {
    write_file("model", as_obj(bars))
    expect_report("model --thickness 0.4", expected)
  })
}

test "a neck along an edge is listed with a large --cell" with scenarios {
  expected = Report {
    triangles: bars.size,
    grid: "31 x 16 x 11 cells of 0.4 mm",
    solid: "2,325 cells, 148.8 mm3, from (0, 0, 0) to (12, 6, 4)",
    thin_parts: ["10 cells, 0.64 mm3, from (0, 1.6, 1.6) to (2, 2.4, 2.4)"],
  }

  with_tool(() => {
    write_file("model", as_obj(bars))
    expect_report("model --cell 0.4", expected)
  })
}

test "a neck at a corner is listed with a --thickness of one cell or less" with scenarios {
  blocks = cube(0.0, 2.05) + cube(1.95, 4.0)
  arms = cuboid([0.0, -2.0, 0.0], [12.0, 1.0, 2.0]) + cuboid([2.0, 3.0, 2.0], [12.0, 6.0, 4.0])
  model = blocks + arms + cuboid([10.0, -2.0, 0.0], [12.0, 6.0, 4.0])
  thickness = each(0.5, 0.01)
  expected = Report {
    triangles: model.size,
    grid: "25 x 17 x 9 cells of 0.5 mm",
    solid: "1,440 cells, 180 mm3, from (0, -2, 0) to (12, 6, 4)",
    thickness,
    thin_parts: ["2 cells, 0.25 mm3, from (1.5, 1.5, 1.5) to (2.5, 2.5, 2.5)"],
  }

  with_tool(() => {
    write_file("model", as_obj(model))
    expect_report("model --cell 0.5 --thickness {thickness}", expected)
  })
}

test "a speck that's too small to become a piece is reported" with scenarios {
  with_tool(() => {
    write_file("speck", as_obj(cube(5.1, 5.2)))
    expect run_command("body speck --cell 1").stdout
      .contains("to fill a cell: 1\n  - 1 cell, 1 mm3, from (5, 5, 5) to (6, 6, 6)\n")
  })
}

test "an ankle or a web that lies between the samples is reported, despite a staff" with scenarios {
  (end, expected) = each(
    (2.08, "8 cells, 0.064 mm3, from (1.8, 1.8, 2) to (2.2, 2.2, 2.4)"),
    (4.08, "48 cells, 0.384 mm3, from (1.8, 1.8, 2) to (4.2, 2.2, 2.4)"),
  )
  with_tool(() => {
    write_file("model", as_obj(base_and_body + cuboid([1.92, 1.92, 1.0], [end, 2.08, 3.0]) + staff))
    expect run_command("model").stdout.contains("to fill a cell: 1\n  - {expected}\n")
  })
}

// Joins two outlines of eight vertices each.
const plate_faces = "f 8 7 6 5 4 3 2 1\nf 9 10 11 12 13 14 15 16\n"
  + "f 1 2 10 9\nf 2 3 11 10\nf 3 4 12 11\nf 4 5 13 12\n"
  + "f 5 6 14 13\nf 6 7 15 14\nf 7 8 16 15\nf 8 1 9 16\n"

test "nothing is missed in the notch of a U-shaped plate" with scenarios {
  outline = ["0 0", "6 0", "6 6", "4 6", "4 2", "2 2", "2 6", "0 6"]
  vertices = [0, 2].flat_map(z => outline.map(xy => "v {xy} {z}\n")).join("")
  expected = Report {
    triangles: 28,
    grid: "31 x 31 x 11 cells of 0.2 mm",
    solid: "7,000 cells, 56 mm3, from (0, 0, 0) to (6, 6, 2)",
  }

  with_tool(() => {
    write_file("model", vertices + plate_faces)
    expect_report("model", expected)
  })
}

test "nothing is missed in the slot of an upright fork, and its curve is passed over"
    with scenarios {
  outline = ["0 6", "0 0", "4.4 0", "4.4 6", "2.4 6", "2.4 2", "2 2", "2 6"]
  vertices = [0, 2].flat_map(x => outline.map(yz => "v {x} {yz}\n")).join("")
  expected = Report {
    triangles: 28,
    grid: "11 x 23 x 31 cells of 0.2 mm",
    solid: "6,200 cells, 49.6 mm3, from (0, 0, 0) to (2, 4.4, 6)",
  }

  with_tool(() => {
    write_file(
      "model",
      vertices + plate_faces + "cstype bspline\ndeg 1\ncurv 0 1 1 2\nparm u 0 0 1 1\nend\n",
    )
    expect_report("model", expected)
  })
}

test "an OBJ with a curved surface is refused" with scenarios {
  cloak = "v 0 0 6\nv 4 0 6\nv 0 4 6\nv 4 4 6\ncstype bspline\ndeg 1 1\n"
    + "surf 0 1 0 1 9 10 11 12\nparm u 0 0 1 1\nparm v 0 0 1 1\nend\n"
  with_tool(() => {
    write_file("cloak.obj", torso + cloak)
    expect_refusal(
      "cloak.obj -o out",
      1,
      "\"cloak.obj\": line 21: a curved surface can't be read, so export it as a mesh",
    )
  })
}

test "an OBJ that calls another file is refused" with scenarios {
  with_tool(() => {
    write_file("whole.obj", torso + each("call arm\n", "  call arm.obj 1 2 # its parts"))
    expect_refusal(
      "whole.obj -o out",
      1,
      "\"whole.obj\": line 15: a call of another file can't be read, "
        + "so name that file on the command line",
    )
  })
}

test "an OBJ with a text STL after it is refused" with scenarios {
  with_tool(() => {
    write_file("joined.obj", torso + as_text_stl(cuboid([3.0, 1.0, 1.0], [8.0, 3.0, 3.0])))
    expect_refusal(
      "joined.obj -o out",
      1,
      "\"joined.obj\": line 16: the file mixes OBJ and STL, so give each part its own file",
    )
  })
}

test "a text STL on one line is refused, if it's joined to another or to an OBJ" with scenarios {
  small = as_text_stl(cuboid([8.0, 0.0, 0.0], [10.0, 2.0, 2.0])).replace("\n", " ") + "\n"
  (name, contents, line) = each(
    ("both.stl", small + as_text_stl(cube(0.0, 6.0)), 1),
    ("both.obj", box_lines([0, 0, 0], [6, 6, 6]) + small, 15),
  )
  with_tool(() => {
    write_file(name, contents)
    expect_refusal(
      "{name} -o out",
      1,
      "\"{name}\": line {line}: a facet is run together, so give each of its statements its own line",
    )
  })
}

test "an OBJ's later lines are read if they end in a carriage return, or follow a byte-order mark"
    with scenarios {
  arm = box_lines([3, 1, 1], [8, 3, 3])
  contents = torso.replace("\n", "\r\n") + each("# arm\n{arm}".replace("\n", "\r"), "\u{feff}{arm}")
  expected = Report {
    triangles: 24,
    grid: "41 x 21 x 21 cells of 0.2 mm",
    solid: "10,000 cells, 80 mm3, from (0, 0, 0) to (8, 4, 4)",
  }

  with_tool(() => {
    write_file("model", contents)
    expect_report("model", expected)
  })
}

test "a mirrored part is kept, and reported as inside out" with scenarios {
  with_tool(() => {
    write_file("mirrored", as_obj(inside_out(cube(4.0, 6.0))))
    expect run_command("body mirrored --cell 1 -o out").stdout
      .contains("Inside-out parts: 1\n  - 8 cells")
    expect volume_of("out") == 35.0
  })
}

test "the cells in the band are counted and located" with scenarios {
  with_tool(() => {
    write_file("cup", as_obj(box(point(0.0, 0.0, 0.5), point(3.0, 3.0, 3.0))[2..]))
    expect run_command("cup --cell 1").stdout
      .contains("In the band: 9 cells, 9 mm3, from (0, 0, 0) to (3, 3, 1)\n")
  })
}

test "--check compares with the plain version" with scenarios {
  with_tool(() => {
    outcome = run_command("body arm --cell 1 --check")
    expect outcome.exit_code == 0
    expect outcome.stdout.contains("plain version: 0 in the band, 0 outside it\n")
  })
}

test "only a difference outside the band fails the check" with Stdout = system.FakeStdout.new() {
  report_check(field.Differences { in_band: 3 })
  expect report_check(field.Differences { outside_band: 1 }) fails Failure {
    trouble: :wrong_cells,
    ..,
  }
}

test "an input is never overwritten" with scenarios {
  with_tool(() => {
    before = read_file("arm")
    expect_refusal("body arm --cell 1 -o ./arm", 2, "--out is one of the inputs")
    expect read_file("arm") == before
  })
}

test "each kind of trouble has its message and exit code" with scenarios {
  with_tool(() => {
    write_file("bad", "v 1 2")
    write_file("flat", "v 0 0 0\nv 2 0 0\nv 0 2 0\nf 1 2 3")
    write_file("distant", as_obj(cube(1e8, 1e8 + 2.0)))
    expect_refusal("body bad -o out", 1, "\"bad\": line 1: a vertex needs three finite numbers")
    expect_refusal(
      "flat --cell 1 -o out",
      1,
      "no cell is solid: the model is flat, or thinner than --cell",
    )
    expect_refusal("leg -o out", 2, "\"leg\": no such file or folder")
    expect_refusal(
      "body --cell 0.0001 -o out",
      2,
      "that would take over 2 billion cells, so choose a larger --cell",
    )
    expect_refusal(
      "distant -o out",
      2,
      "an STL file can't hold cells of this size so far from the origin",
    )
    expect_refusal("body --cell 1 -o nowhere/out", 3, "\"nowhere/out\": no such file or folder")
    for command in ["", "body --cell 0", "body --cell -1", "body --cell nan"] {
      expect run_command(command).exit_code == 2
    }
  })
}

test "whatever fails, the output is the old file or the whole new one" with scenarios {
  with_tool(() => {
    write_file("out", "an earlier mesh")
    check_all_or_nothing("gem --cell 1 -o out")
  })
}

test "two runs that write one file act as if one ran after the other" with scenarios {
  with_tool(() => check_concurrent("gem --cell 1 -o out", "arm --cell 1 -o out"))
}

test "a wall is thin just when --thickness is more than its own" with scenarios {
  (thickness, count) = each((0.7, 0), (0.8, 0), (0.81, 1), (1.0, 1))
  with_tool(() => {
    write_file("wall", as_obj(cuboid([0.0, 0.0, 0.0], [2.0, 0.8, 2.0])))
    expect run_command("wall --thickness {thickness}").stdout
      .contains("Parts thinner than {thickness} mm: {count}\n")
  })
}

// A plain model of a sponge's report. Its cells are 0.5 mm wide, and begin at (-1, -1, -1).
const sponge = Lattice { sides: [5, 5, 7] }

fn corner_of(cell: Cell, further: F64) -> [F64; 3] {
  var corner = [0.0; 3]
  for axis, place in cell { corner[axis] = (F64(place) + further) / 2.0 - 1.0 }
  corner
}

// At least one of its cells is solid.
fn any_sponge(seed: u64) -> List<Bool> {
  var is_solid = speckled(sponge, seed)
  is_solid[sponge.index([1, 1, 1])] = true
  is_solid
}

// A box for each solid cell, which reaches this much of a cell beyond it on every side.
fn boxes_for(is_solid: [Bool], overlap: F64) -> List<Triangle> {
  var model = List<Triangle>()
  for index, solid in is_solid {
    cell = sponge.cell(index)
    if solid {
      model.append(cuboid(corner_of(cell, -overlap), corner_of(cell, 1.0 + overlap)))
    }
  }

  model
}

fn groups_of(is_marked: [Bool]) -> List<Set<Int>> {
  var groups = List<Set<Int>>()
  for cell, is_member in is_marked {
    if is_member and not groups.any(group => group.has(cell)) {
      groups.push(reachable(sponge, is_marked, cell))
    }
  }

  groups
}

fn described(group: Set<Int>) -> Text {
  var low = [9; 3], high = [0; 3]
  for cell in group {
    for axis, place in sponge.cell(cell) {
      (low[axis], high[axis]) = (min(low[axis], place), max(high[axis], place))
    }
  }

  (from, to) = (corner_of(low, 0.0), corner_of(high, 1.0))
  "{group.size.with_noun("cell", "cells")}, {F64(group.size) / 8.0} mm3, "
    + "from ({from[0]}, {from[1]}, {from[2]}) to ({to[0]}, {to[1]}, {to[2]})"
}

test "a sponge's pieces, hollows and mesh are those of a plain model" (seed: u64, to_remove: u8)
    with scenarios {
  var is_kept = any_sponge(seed)
  model = boxes_for(is_kept, overlap: 0.1)
  groups = groups_of(is_kept)
  largest = groups.find_where(group => groups.all(other => other.size <= group.size))
  var command = "model --cell 0.5 -o out", expected = "Pieces: {groups.size}\n"
  for n, group in groups {
    is_removed = n != largest and (to_remove >> (n % 8)) & 1 == 1
    role = if n == largest {
      "main"
    } else if is_removed {
      "floating, removed"
    } else {
      "floating, kept"
    }

    expected.add("  {n + 1}. {role}: {described(group)}\n")
    if is_removed {
      command.add(" --remove {n + 1}")
      for cell in group { is_kept[cell] = false }
    }
  }

  sealed = groups_of(is_kept.map(kept => not kept)).filter(group => not group.has(0))
  expected.add("Sealed hollows: {sealed.size}\n")
  for group in sealed.sorted_by(group => -group.size) { expected.add("  - {described(group)}\n") }

  with_tool(() => {
    write_file("model", as_obj(model))
    outcome = run_command(command)
    expect outcome.exit_code == 0 and outcome.stdout.contains("\n{expected}Parts thinner")
    saved = saved_triangles("out")
    for cell, kept in is_kept {
      [x, y, z] = corner_of(sponge.cell(cell), 0.5)
      expect plain.winding_number(saved, point(x, y, z)).is_near(F64(Int(kept)), 1e-9)
    }
  })
}

// Its three hollows have one, two and three cells.
const pockets = box_lines([0, 0, 0], [8, 4, 4])
  + box_lines([2.2, 2, 2], [2, 2.2, 2.2])
  + box_lines([4.2, 2, 2], [4, 2.4, 2.2])
  + box_lines([6.2, 2, 2], [6, 2.6, 2.2])

test "--fill fills the hollows up to its limit, and a larger one stays" with scenarios {
  solid = "15,994 cells, 127.952 mm3, from (0, 0, 0) to (8, 4, 4)"
  expected = Report {
    triangles: 48,
    grid: "41 x 21 x 21 cells of 0.2 mm",
    solid,
    filled: [
      "2 cells, 0.016 mm3, from (4, 2, 2) to (4.2, 2.4, 2.2)",
      "1 cell, 0.008 mm3, from (2, 2, 2) to (2.2, 2.2, 2.2)",
    ],
    hollows: ["3 cells, 0.024 mm3, from (6, 2, 2) to (6.2, 2.6, 2.2)"],
  }

  with_tool(() => {
    write_file("pockets.obj", pockets)
    expect_report("pockets.obj --fill 0.016", expected)
  })
}

test "--fill measures a hollow after removals, and the mesh is filled too" with scenarios {
  (options, floating, volume) = each(
    ("--fill 25.9", 1, 99.0),
    ("--fill 26", 0, 125.0),
    ("--fill 26 --remove 2", 0, 98.0),
    ("--fill 27 --remove 2", 0, 125.0),
  )
  with_tool(() => {
    write_file("rattle", as_obj(cube(0.0, 5.0) + inside_out(cube(1.0, 4.0)) + cube(2.0, 3.0)))
    expect run_command("rattle --cell 1 -o out {options}").stdout
      .contains("Floating after repairs: {floating}\n")
    expect volume_of("out") == volume
  })
}

test "a repair's limit has to be more than 0" with scenarios {
  (option, limit) = (each("--fill", "--join"), each("0", "-1", "nan"))
  with_tool(() => {
    outcome = run_command("body {option} {limit}")
    expect (outcome.exit_code, outcome.stdout) == (2, "") and outcome.stderr.contains(option)
  })
}

test "--join bridges the gaps up to its limit, but not by way of a removed piece" with scenarios {
  loose = torso
    + box_lines([4.6, 1, 1], [6.6, 3, 3])
    + box_lines([6.8, 1.4, 1.4], [9, 2.6, 2.6])
    + box_lines([-2.2, -2.2, 0], [-0.2, -0.2, 2])
    + box_lines([1, 1, 4.2], [3, 3, 4.6])
    + box_lines([1, 1, 4.8], [3, 3, 6.8])
  expected = Report {
    triangles: 72,
    grid: "57 x 32 x 35 cells of 0.2 mm",
    solid: "11,596 cells, 92.768 mm3, from (-2.2, -2.2, 0) to (9, 4, 6.8)",
    pieces: [
      "floating, kept: 1,000 cells, 8 mm3, from (-2.2, -2.2, 0) to (-0.2, -0.2, 2)",
      "main: 8,000 cells, 64 mm3, from (0, 0, 0) to (4, 4, 4)",
      "floating, kept: 1,000 cells, 8 mm3, from (4.6, 1, 1) to (6.6, 3, 3)",
      "floating, kept: 396 cells, 3.168 mm3, from (6.8, 1.4, 1.4) to (9, 2.6, 2.6)",
      "floating, removed: 200 cells, 1.6 mm3, from (1, 1, 4.2) to (3, 3, 4.6)",
      "floating, kept: 1,000 cells, 8 mm3, from (1, 1, 4.8) to (3, 3, 6.8)",
    ],
    joined: [
      "300 cells, 2.4 mm3, from (4, 1, 1) to (4.6, 3, 3)",
      "70 cells, 0.56 mm3, from (-0.4, -0.4, 0) to (0.2, 0.2, 2)",
      "36 cells, 0.288 mm3, from (6.6, 1.4, 1.4) to (6.8, 2.6, 2.6)",
    ],
    floating: ["1,000 cells, 8 mm3, from (1, 1, 4.8) to (3, 3, 6.8)"],
    thin_parts: ["50 cells, 0.4 mm3, from (-0.4, -0.4, 0) to (0.2, 0.2, 2)"],
  }

  with_tool(() => {
    write_file("loose.obj", loose)
    expect_report("loose.obj --join 0.6 --remove 5", expected)
  })
}

test "the main piece stays the main one, though two others are joined into a larger one"
    with scenarios {
  with_tool(() => {
    write_file("pair", box_lines([6, 0, 0], [8, 3, 3]) + box_lines([9, 0, 0], [11, 3, 3]))
    expect run_command("body pair --cell 1 --join 2.9").stdout
      .contains("Floating after repairs: 1\n  - 45 cells, 45 mm3, from (6, 0, 0) to (11, 3, 3)\n")
    expect run_command("body pair --cell 1 --join 3").stdout.contains("Floating after repairs: 0\n")
  })
}

test "--thicken builds up a lance beyond the grid, and its mesh needs no more repairs"
    with scenarios {
  (before, after) = (
    "8,100 cells, 64.8 mm3, from (0, 0, 0) to (4, 4, 9)",
    "8,304 cells, 66.432 mm3, from (0, 0, 0) to (4.2, 4, 9)",
  )
  grid = "21 x 21 x 46 cells of 0.2 mm"
  first = Report {
    triangles: 24,
    grid,
    solid: before,
    thickened: ["204 cells, 1.632 mm3, from (3.2, 1.6, 3.6) to (4.2, 2.4, 8.8)"],
    wrote: ["Wrote: 5,612 triangles"],
  }

  second = Report { triangles: 5612, grid, solid: after, filled: [], joined: [], thickened: [] }

  with_tool(() => {
    write_file("lance.obj", torso + box_lines([3.6, 1.8, 3], [4, 2.2, 9]))
    expect_report("lance.obj --thicken -o lance.stl", first)
    expect_report("lance.stl --thicken --join 1 --fill 1", second)
  })
}

test "a slanted pin that's a block's only join is listed, and --thicken builds it up"
    with scenarios {
  pin = "v 2.05 2.95 3\nv 2.35 2.95 3\nv 2.05 3.25 3\nv 2.35 3.25 3\n"
    + "v 4.05 2.95 5\nv 4.35 2.95 5\nv 4.05 3.25 5\nv 4.35 3.25 5\n{box_faces}"
  as_modeled = Report {
    triangles: 36,
    grid: "31 x 31 x 36 cells of 0.2 mm",
    solid: "29,702 cells, 237.616 mm3, from (0, 0, 0) to (6, 6, 7)",
    pieces: [
      "main: 18,001 cells, 144.008 mm3, from (0, 0, 0) to (6, 6, 4.2)",
      "floating, kept: 11,701 cells, 93.608 mm3, from (0, 0, 4.2) to (6, 6, 7)",
    ],
    thin_parts: ["2 cells, 0.016 mm3, from (3.2, 3, 4) to (3.6, 3.2, 4.4)"],
  }

  built_up = Report {
    ..as_modeled,
    thickened: ["34 cells, 0.272 mm3, from (3, 2.6, 4) to (3.8, 3.6, 4.4)"],
    thin_parts: [],
    wrote: ["Wrote: 15,128 triangles"],
  }

  (command, expected) = each(("pin.obj", as_modeled), ("pin.obj --thicken -o pin.stl", built_up))
  with_tool(() => {
    write_file("pin.obj", box_lines([0, 0, 0], [6, 6, 4]) + box_lines([0, 0, 4.4], [6, 6, 7]) + pin)
    expect_report(command, expected)
  })
}

// A U-shaped plate, 2 mm thick, whose outline goes astray at a corner that's far from its slot.
fn slotted_plate(left: F64, stray_y: F64) -> Text {
  xs = [0.0, 12.01, 12.0, 12.0, 9.0, 9.0, 3.0, 3.0, 0.0]
  ys = [0.0, 0.0, stray_y, 12.0, 12.0, 3.0, 3.0, 12.0, 12.0]
  vertices = [0, 2].flat_map(z => List.filled_by(9, n => "v {left + xs[n]} {ys[n]} {z}\n"))
  walls = List.filled_by(9, n => "f {n + 1} {(n + 1) % 9 + 1} {(n + 1) % 9 + 10} {n + 10}\n")
  vertices.join("") + "f 10 11 12 13 14 15 16 17 18\nf 9 8 7 6 5 4 3 2 1\n" + walls.join("")
}

test "a slot stays open, though its plate's outline overshoots or crosses itself" with scenarios {
  expected = Report {
    triangles: 64,
    grid: "131 x 62 x 11 cells of 0.2 mm",
    solid: "45,000 cells, 360 mm3, from (0, 0, 0) to (26, 12, 2)",
    pieces: [
      "main: 22,500 cells, 180 mm3, from (0, 0, 0) to (12, 12, 2)",
      "floating, kept: 22,500 cells, 180 mm3, from (14, 0, 0) to (26, 12, 2)",
    ],
    thickened: [],
    floating: ["22,500 cells, 180 mm3, from (14, 0, 0) to (26, 12, 2)"],
    wrote: ["Wrote: 31,200 triangles"],
  }

  with_tool(() => {
    write_file("overshoot.obj", slotted_plate(0.0, 0.0))
    write_file("crossing.obj", slotted_plate(14.0, -0.01))
    expect_report("overshoot.obj crossing.obj --thicken -o plates.stl", expected)
  })
}

test "a pocket that thickening seals is listed" with scenarios {
  pot = box_lines([0, 0, 0], [6, 6, 2])
    + box_lines([0, 0, 0], [2, 6, 4])
    + box_lines([4, 0, 0], [6, 6, 4])
    + box_lines([0, 0, 0], [6, 2, 4])
    + box_lines([0, 4, 0], [6, 6, 4])
  expected = Report {
    triangles: 72,
    grid: "31 x 31 x 23 cells of 0.2 mm",
    solid: "17,400 cells, 139.2 mm3, from (0, 0, 0) to (6, 6, 4.4)",
    pieces: [
      "main: 17,000 cells, 136 mm3, from (0, 0, 0) to (6, 6, 4)",
      "floating, kept: 400 cells, 3.2 mm3, from (1, 1, 4.2) to (5, 5, 4.4)",
    ],
    thickened: [
      "584 cells, 4.672 mm3, from (0.8, 0.8, 3.6) to (5.2, 5.2, 4.2)",
      "288 cells, 2.304 mm3, from (1.6, 1.6, 4.4) to (4.4, 4.4, 4.8)",
    ],
    hollows: ["896 cells, 7.168 mm3, from (2, 2, 2) to (4, 4, 3.8)"],
  }

  with_tool(() => {
    write_file("lid.obj", pot + box_lines([1, 1, 4.2], [5, 5, 4.4]))
    expect_report("lid.obj --thicken", expected)
  })
}

test "rounds fill, then join, then thicken, whatever the order of the options" with scenarios {
  chest = box_lines([0, 0, 0], [8, 4, 4])
    + box_lines([7.5, 0.5, 0.5], [4, 3.5, 3.5])
    + box_lines([-3, 1, 4.5], [0, 3, 7])
  expected = Report {
    triangles: 36,
    grid: "23 x 9 x 15 cells of 0.5 mm",
    solid: "892 cells, 111.5 mm3, from (-3, 0, 0) to (8, 4, 7)",
    pieces: [
      "main: 772 cells, 96.5 mm3, from (0, 0, 0) to (8, 4, 4)",
      "floating, kept: 120 cells, 15 mm3, from (-3, 1, 4.5) to (0, 3, 7)",
    ],
    filled: ["252 cells, 31.5 mm3, from (4, 0.5, 0.5) to (7.5, 3.5, 3.5)"],
    joined: ["16 cells, 2 mm3, from (-0.5, 1, 3.5) to (0.5, 3, 5)"],
    thickened: [
      "14 cells, 1.75 mm3, from (-1.5, 1, 2.5) to (0, 3, 4.5)",
      "14 cells, 1.75 mm3, from (0, 1, 4) to (1.5, 3, 6)",
    ],
    thickness: 1.5,
  }

  with_tool(() => {
    write_file("chest.obj", chest)
    expect_report("chest.obj --cell 0.5 --thickness 1.5 --thicken --join 1 --fill 40", expected)
  })
}

test "a ball of over 32 cells is refused before any output, but only with --thicken"
    with scenarios {
  command = "cube.obj --thickness {each("6.6", "6.41", "1e308")}"
  with_tool(() => {
    write_file("cube.obj", torso)
    expect run_command("{command} --thicken") == CommandResult {
      exit_code: 2,
      stderr: "onesolid: --thickness can't be over 32 times --cell with --thicken\n",
    }

    expect run_command("{command} --fill 1 --join 1").exit_code == 0
  })
}

test "a grid with no room for the ball is refused before any output" with scenarios {
  with_tool(() => {
    write_file("vast", as_obj(cube(0.0, 1280.0)))
    expect run_command("vast --cell 1 --thickness 4 --thicken") == CommandResult {
      exit_code: 2,
      stderr: "onesolid: that would take over 2 billion cells, so choose a larger --cell\n",
    }
  })
}

test "--thicken brings back a missed blade, but not a distant speck" with scenarios {
  blade = torso
    + box_lines([3, 2.02, 0.05], [6.9, 2.06, 2.9])
    + box_lines([1.02, 1.02, 6.02], [1.06, 1.06, 6.06])
  solid = "8,000 cells, 64 mm3, from (0, 0, 0) to (4, 4, 4)"
  expected = Report {
    triangles: 36,
    grid: "35 x 21 x 31 cells of 0.2 mm",
    solid,
    missed: [
      "210 cells, 1.68 mm3, from (4.2, 2, 0) to (7, 2.2, 3)",
      "1 cell, 0.008 mm3, from (1, 1, 6) to (1.2, 1.2, 6.2)",
    ],
    thickened: ["1,062 cells, 8.496 mm3, from (4, 1.6, 0) to (7.2, 2.6, 3.2)"],
  }

  with_tool(() => {
    write_file("blade.obj", blade)
    expect_report("blade.obj --thicken", expected)
    expect run_command("blade.obj --fill 9 --join 9").stdout.contains("Filled: 0\nJoined: 0\n")
  })
}

test "a turned cube's corner isn't missed, so --thicken doesn't weld it to a block" with scenarios {
  turned = "v 3.15 3 2.4\nv 5.15 1 3.4\nv 4.15 5 4.4\nv 6.15 3 5.4\n"
    + "v 1.15 2 4.4\nv 3.15 0 5.4\nv 2.15 4 6.4\nv 4.15 2 7.4\n{box_faces}"
  loose = "3,375 cells, 27 mm3, from (1.2, 0.2, 2.6) to (6, 5, 7.4)"
  expected = Report {
    triangles: 24,
    grid: "31 x 31 x 38 cells of 0.2 mm",
    solid: "12,375 cells, 99 mm3, from (0, 0, 0) to (6, 6, 7.4)",
    pieces: ["main: 9,000 cells, 72 mm3, from (0, 0, 0) to (6, 6, 2)", "floating, kept: {loose}"],
    thickened: [],
    floating: [loose],
    wrote: ["Wrote: 10,340 triangles"],
  }

  with_tool(() => {
    write_file("corner.obj", box_lines([0, 0, 0], [6, 6, 2]) + turned)
    expect_report("corner.obj --thicken -o corner.stl", expected)
  })
}

test "a hair across a gap is missed, though that's just one cell near the solid" with scenarios {
  hair = box_lines([0, 0, 0], [4, 4, 2])
    + box_lines([0, 0, 2.6], [4, 4, 4])
    + box_lines([2.02, 2.02, 1], [2.08, 2.08, 3])
  expected = Report {
    triangles: 36,
    grid: "21 x 21 x 21 cells of 0.2 mm",
    solid: "6,800 cells, 54.4 mm3, from (0, 0, 0) to (4, 4, 4)",
    missed: ["1 cell, 0.008 mm3, from (2, 2, 2.2) to (2.2, 2.2, 2.4)"],
    pieces: [
      "main: 4,000 cells, 32 mm3, from (0, 0, 0) to (4, 4, 2)",
      "floating, kept: 2,800 cells, 22.4 mm3, from (0, 0, 2.6) to (4, 4, 4)",
    ],
  }

  with_tool(() => {
    write_file("hair.obj", hair)
    expect_report("hair.obj", expected)
  })
}

test "a removed piece brings back no blade, and doesn't lower the floor" with scenarios {
  stand = box_lines([0, 0, -6], [2, 2, -4]) + box_lines([1, 1.1, -5.9], [6.9, 1.2, -4.1])
  with_tool(() => {
    write_file("stand", stand + box_lines([2, 1.1, -0.9], [6.9, 1.2, 0.9]))
    expect run_command("body stand --cell 1 --thicken --remove 1").stdout
      .contains("Thickened: 1\n  - 9 cells, 9 mm3, from (3, 0, 0) to (7, 3, 2)\n")
  })
}

// The lines under a heading of the report, each from its count of cells on.
fn listed_under(heading: Str, stdout: Str) -> List<Text> {
  var listed = List<Text>(), is_under = false
  for line in stdout.lines() {
    if not line.starts_with(" ") {
      is_under = line.starts_with(heading)
    } else if is_under and not line.contains("removed") {
      listed.push(line.cut(':').1?.trim() else line.trim_prefix("  - "))
    }
  }

  listed
}

fn cells_under(heading: Str, stdout: Str) -> Int {
  listed_under(heading, stdout).sum(line => {
    line.cut(' ').0.replace(",", "").to_int() else panic("it begins with a count")
  })
}

test "a repaired sponge's mesh has just the listed cells and troubles, and stands as before" (
  seed: u64,
  asked: [Bool; 4],
) with scenarios {
  model = boxes_for(any_sponge(seed), overlap: -0.1)
  sizes = "--cell 0.5 --thickness {["0.5", "1", "1.5"][Int(seed % 3)]}"
  var command = "model {sizes} -o out"
  for n, option in ["--fill 0.25", "--join 1", "--thicken", "--remove-floating"] {
    if asked[n] or n == 0 and not asked[1] and not asked[2] { command.add(" {option}") }
  }

  with_tool(() => {
    write_file("model", as_obj(model))
    (first, second) = (run_command(command).stdout, run_command("out {sizes}").stdout)
    expect cells_under("Pieces", second)
      == ["Pieces", "Filled", "Joined", "Thickened"].sum(heading => cells_under(heading, first))
    for heading in ["Sealed hollows", "Parts thinner"] {
      expect listed_under(heading, second) == listed_under(heading, first)
    }

    (floating, all) = (listed_under("Floating after", first), listed_under("Pieces", second))
    expect all.size == floating.size + 1 and floating.all(piece => all.has(piece))
    expect lowest(all) == lowest(listed_under("Pieces", first))
  })
}

fn lowest(listed: [Text]) -> F64? {
  listed.filter_map(line => line.cut(')').0.cut_last(' ').1?.to_float()).min()
}

test "--split gives each floating piece its own file, at its own coordinates" with scenarios {
  parts = box_lines([0, 0, 1], [4, 4, 5])
    + box_lines([5, 0, 0], [7, 1, 3])
    + box_lines([1, 1, 6], [3, 3, 7])
  (body, plume) = (
    "8,000 cells, 64 mm3, from (0, 0, 1) to (4, 4, 5)",
    "500 cells, 4 mm3, from (1, 1, 6) to (3, 3, 7)",
  )
  expected = Report {
    triangles: 36,
    grid: "36 x 21 x 36 cells of 0.2 mm",
    solid: "9,250 cells, 74 mm3, from (0, 0, 0) to (7, 4, 7)",
    pieces: [
      "floating, kept: 750 cells, 6 mm3, from (5, 0, 0) to (7, 1, 3)",
      "main: {body}",
      "floating, kept: {plume}",
    ],
    wrote: [
      "Wrote: 4,800 triangles",
      "Wrote piece 1: 1,100 triangles",
      "Wrote piece 3: 800 triangles",
    ],
  }

  plume_alone = Report { triangles: 800, grid: "11 x 11 x 6 cells of 0.2 mm", solid: plume }

  body_alone = Report {
    triangles: 4800,
    grid: "21 x 21 x 21 cells of 0.2 mm",
    solid: body,
    wrote: ["Wrote: 4,800 triangles"],
  }

  with_tool(() => {
    write_file("parts.obj", parts)
    expect_report("parts.obj -o knight.v2.stl --split", expected)
    expect_report("knight.v2-3.stl", plume_alone)
    expect_report("knight.v2.stl -o again.stl --split", body_alone)
    expect read_file_bytes("again.stl") == read_file_bytes("knight.v2.stl")
  })
}

test "a removed piece gets no file, and a folder's dots don't count" with scenarios {
  shield = "64 cells, 8 mm3, from (4, 1, 4) to (6, 3, 6)"
  expected = Report {
    triangles: 36,
    grid: "19 x 9 x 13 cells of 0.5 mm",
    solid: "640 cells, 80 mm3, from (-3, 0, 0) to (6, 4, 6)",
    pieces: [
      "main: 512 cells, 64 mm3, from (0, 0, 0) to (4, 4, 4)",
      "floating, removed: 64 cells, 8 mm3, from (-3, 0, 1) to (-1, 2, 3)",
      "floating, kept: {shield}",
    ],
    thickness: 1.0,
    thin_parts: ["8 cells, 1 mm3, from (3.5, 1, 3.5) to (4.5, 3, 4.5)"],
    wrote: ["Wrote: 768 triangles", "Wrote piece 3: 192 triangles"],
  }

  shield_alone = Report {
    triangles: 192,
    grid: "5 x 5 x 5 cells of 0.5 mm",
    solid: shield,
    thickness: 1.0,
  }

  with_tool(() => {
    write_file(
      "v1.2/parts.obj",
      torso + box_lines([-3, 0, 1], [-1, 2, 3]) + box_lines([4, 1, 4], [6, 3, 6]),
    )
    expect_report(
      "v1.2/parts.obj --cell 0.5 --thickness 1 --remove 2 -o v1.2/figure --split",
      expected,
    )
    expect read_file_bytes("v1.2/figure-2") is none
    expect_report("v1.2/figure-3 --cell 0.5 --thickness 1", shield_alone)
  })
}

test "it's the repaired solid that's split, and joined pieces take their lowest number"
    with scenarios {
  loose = torso
    + box_lines([-2.2, 1, 1], [-0.2, 3, 3])
    + box_lines([6, 1, 2], [7, 3, 3])
    + box_lines([1, 1, 6], [3, 3, 6.4])
    + box_lines([6, 1, 3.4], [8, 3, 5.4])
  pair = "1,350 cells, 10.8 mm3, from (6, 1, 2) to (8, 3, 5.4)"
  expected = Report {
    triangles: 60,
    grid: "52 x 21 x 33 cells of 0.2 mm",
    solid: "10,450 cells, 83.6 mm3, from (-2.2, 0, 0) to (8, 4, 6.4)",
    pieces: [
      "main: 8,000 cells, 64 mm3, from (0, 0, 0) to (4, 4, 4)",
      "floating, kept: 1,000 cells, 8 mm3, from (-2.2, 1, 1) to (-0.2, 3, 3)",
      "floating, kept: 250 cells, 2 mm3, from (6, 1, 2) to (7, 3, 3)",
      "floating, kept: 1,000 cells, 8 mm3, from (6, 1, 3.4) to (8, 3, 5.4)",
      "floating, kept: 200 cells, 1.6 mm3, from (1, 1, 6) to (3, 3, 6.4)",
    ],
    joined: [
      "100 cells, 0.8 mm3, from (-0.2, 1, 1) to (0, 3, 3)",
      "100 cells, 0.8 mm3, from (6, 1, 3) to (7, 3, 3.4)",
    ],
    thickened: ["192 cells, 1.536 mm3, from (0.8, 0.8, 5.8) to (3.2, 3.2, 6.6)"],
    floating: [pair, "392 cells, 3.136 mm3, from (0.8, 0.8, 5.8) to (3.2, 3.2, 6.6)"],
    wrote: [
      "Wrote: 5,680 triangles",
      "Wrote piece 3: 1,620 triangles",
      "Wrote piece 5: 880 triangles",
    ],
  }

  pair_alone = Report { triangles: 1620, grid: "11 x 11 x 18 cells of 0.2 mm", solid: pair }

  with_tool(() => {
    write_file("loose.obj", loose)
    expect_report("loose.obj --join 0.4 --thicken -o mended.stl --split", expected)
    expect_report("mended-3.stl", pair_alone)
  })
}

test "a blade that comes back floating gets the number after a removed piece's" with scenarios {
  with_tool(() => {
    write_file(
      "blade",
      box_lines([1, 1.1, -1.4], [8.9, 1.2, -1.3]) + box_lines([7.1, 1.1, -1.4], [8.9, 1.2, 2.9]),
    )
    expect run_command("body gem blade --cell 1 --thicken --remove 2 -o out --split").stdout
      .ends_with("Wrote: 108 triangles\nWrote piece 3: 44 triangles\n")
    expect volume_of("out-3") == 6.0 and read_file_bytes("out-2") is none
  })
}

test "--split without -o is refused before any output" with scenarios {
  with_tool(() => {
    write_file("cube.obj", torso)
    expect run_command("cube.obj --split")
      == CommandResult { exit_code: 2, stderr: "onesolid: --split needs -o, to name the files\n" }
  })
}

test "nothing is written if a piece's file would be an input" with scenarios {
  with_tool(() => {
    write_file("out-2", as_obj(cube(0.0, 3.0)))
    expect_refusal(
      "out-2 gem --cell 1 -o out --split",
      2,
      "--split would replace \"./out-2\", which is one of the inputs",
    )
    expect read_file("out-2") == as_obj(cube(0.0, 3.0))
  })
}

test "a piece's file replaces an older one, and other files are left alone" with scenarios {
  with_tool(() => {
    for name in ["out", "out-1", "out-2", "out-3"] { write_file(name, "older") }
    expect run_command("body gem --cell 1 -o out --split").exit_code == 0
    expect (volume_of("out"), volume_of("out-2")) == (27.0, 2.0)
    expect read_file("out-1") == "older" and read_file("out-3") == "older"
  })
}

test "a split stops at a file that can't be written, and lists only those that were"
    with scenarios {
  with_tool(() => {
    write_file("bead", as_obj(cube(6.0, 7.0)))
    write_file("out-2/notes", "This makes it a folder.")
    outcome = run_command("body gem bead --cell 1 -o out --split")
    expect outcome.exit_code == 3 and outcome.stderr.contains("out-2")
    expect outcome.stdout.ends_with("Wrote: 108 triangles\n")
    expect volume_of("out") == 27.0 and read_file_bytes("out-3") is none
  })
}

test "whatever fails, each file of a split is the old one or the whole new one" with scenarios {
  set_time_limit(120s)
  (shown, other) = each(("out", "out-2"), ("out-2", "out"))
  with_tool(() => {
    for name in [shown, other] { write_file(name, "an earlier mesh") }
    check_all_or_nothing("body gem --cell 1 -o out --split", ignored_files: [other])
  })
}

test "two splits of one model at once don't get in each other's way" with scenarios {
  command = "body gem --cell 1 -o out --split"
  with_tool(() => check_concurrent(command, command))
}

test "a split sponge's files are one piece each, and share out the one mesh's cells" (
  seed: u64,
  asked: [Bool; 4],
) with scenarios {
  model = boxes_for(any_sponge(seed), overlap: -0.1)
  var command = "model --cell 0.5 --thickness 1"
  for n, option in ["--fill 0.25", "--join 0.5", "--thicken", "--remove-floating"] {
    if asked[n] { command.add(" {option}") }
  }

  with_tool(() => {
    write_file("model", as_obj(model))
    (whole, apart) = (run_command("{command} -o whole"), run_command("{command} -o out --split"))
    (before, some(wrote)) = apart.stdout.cut_text("Wrote") else panic("a mesh was saved")
    expect apart.exit_code == 0 and before == whole.stdout.cut_text("Wrote").0

    var together = List<Triangle>(), volume = 0.0
    for line in "Wrote{wrote}".lines() {
      name = line.cut(':').0.replace("Wrote", "out").replace(" piece ", "-")
      expect line.ends_with(": {saved_triangles(name).size.with_commas()} triangles")
      alone = run_command("{name} --cell 0.5").stdout
      expect alone.contains("Inside-out parts: 0\n") and alone.contains("Pieces: 1\n")
      together.append(saved_triangles(name))
      volume += F64(cells_under("Pieces", alone)) / 8.0
    }

    expect in_order(together) == in_order(saved_triangles("whole"))
      and volume.is_near(volume_of("whole"), 1e-9)
  })
}

fn in_order(triangles: [Triangle]) -> List<Text> {
  triangles.map(triangle => as_obj([triangle])).sorted()
}
