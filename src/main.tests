// These tests run the real main on a simulated machine.
import server/scenarios {
  CommandResult, check_all_or_nothing, check_concurrent, read_file, read_file_bytes, run_command,
  write_file,
}
import ./features/models { torso }
import ./features/outcomes { Report, expect_refusal, expect_report, saved_triangles, volume_of }
import ./geometry { Triangle }
import ./lattice { Cell, Lattice }
import ./plain
import ./shapes { as_obj, box, box_lines, cube, cuboid, inside_out, point }
import ./solids { reachable, speckled }

// The arm has a hole and overlaps the body, and the gem floats above them.
pub fn with_tool(scene: fn()) {
  files = [
    ("body", as_obj(cube(0.0, 3.0))),
    ("arm", as_obj(box(point(2.0, 1.0, 1.0), point(5.0, 2.0, 2.0))[..11])),
    ("gem", as_obj(box(point(0.0, 0.0, 4.0), point(1.0, 2.0, 5.0)))),
  ]
  scenarios.run(main, autostart: false, files: files.map(file => (file.0, file.1.bytes)), scene)
}

test "only a difference outside the band fails the check" with Stdout = system.FakeStdout.new() {
  report_check(field.Differences { in_band: 3 })
  expect report_check(field.Differences { outside_band: 1 }) fails Failure {
    trouble: :wrong_cells,
    ..,
  }
}

test "an input is never overwritten" with scenarios {
  with_tool(() => {
    before = read_file("arm")
    expect_refusal("body arm --cell 1 -o ./arm", 2, "--out is one of the inputs")
    expect read_file("arm") == before
  })
}

test "each kind of trouble has its message and exit code" with scenarios {
  with_tool(() => {
    write_file("bad", "v 1 2")
    write_file("flat", "v 0 0 0\nv 2 0 0\nv 0 2 0\nf 1 2 3")
    write_file("distant", as_obj(cube(1e8, 1e8 + 2.0)))
    expect_refusal("body bad -o out", 1, "\"bad\": line 1: a vertex needs three finite numbers")
    expect_refusal(
      "flat --cell 1 -o out",
      1,
      "no cell is solid: the model is flat, or thinner than --cell",
    )
    expect_refusal("leg -o out", 2, "\"leg\": no such file or folder")
    expect_refusal(
      "body --cell 0.0001 -o out",
      2,
      "that would take over 2 billion cells, so choose a larger --cell",
    )
    expect_refusal(
      "distant -o out",
      2,
      "an STL file can't hold cells of this size so far from the origin",
    )
    expect_refusal("body --cell 1 -o nowhere/out", 3, "\"nowhere/out\": no such file or folder")
    for command in ["", "body --cell 0", "body --cell -1", "body --cell nan"] {
      expect run_command(command).exit_code == 2
    }
  })
}

test "whatever fails, the output is the old file or the whole new one" with scenarios {
  with_tool(() => {
    write_file("out", "an earlier mesh")
    check_all_or_nothing("gem --cell 1 -o out")
  })
}

test "two runs that write one file act as if one ran after the other" with scenarios {
  with_tool(() => check_concurrent("gem --cell 1 -o out", "arm --cell 1 -o out"))
}

// A plain model of a sponge's report. Its cells are 0.5 mm wide, and begin at (-1, -1, -1).
const sponge = Lattice { sides: [5, 5, 7] }

fn corner_of(cell: Cell, further: F64) -> [F64; 3] {
  var corner = [0.0; 3]
  for axis, place in cell { corner[axis] = (F64(place) + further) / 2.0 - 1.0 }
  corner
}

// At least one of its cells is solid.
fn any_sponge(seed: u64) -> List<Bool> {
  var is_solid = speckled(sponge, seed)
  is_solid[sponge.index([1, 1, 1])] = true
  is_solid
}

// A box for each solid cell, which reaches this much of a cell beyond it on every side.
fn boxes_for(is_solid: [Bool], overlap: F64) -> List<Triangle> {
  var model = List<Triangle>()
  for index, solid in is_solid {
    cell = sponge.cell(index)
    if solid {
      model.append(cuboid(corner_of(cell, -overlap), corner_of(cell, 1.0 + overlap)))
    }
  }

  model
}

fn groups_of(is_marked: [Bool]) -> List<Set<Int>> {
  var groups = List<Set<Int>>()
  for cell, is_member in is_marked {
    if is_member and not groups.any(group => group.has(cell)) {
      groups.push(reachable(sponge, is_marked, cell))
    }
  }

  groups
}

fn described(group: Set<Int>) -> Text {
  var low = [9; 3], high = [0; 3]
  for cell in group {
    for axis, place in sponge.cell(cell) {
      (low[axis], high[axis]) = (min(low[axis], place), max(high[axis], place))
    }
  }

  (from, to) = (corner_of(low, 0.0), corner_of(high, 1.0))
  "{group.size.with_noun("cell", "cells")}, {F64(group.size) / 8.0} mm3, "
    + "from ({from[0]}, {from[1]}, {from[2]}) to ({to[0]}, {to[1]}, {to[2]})"
}

test "a sponge's pieces, hollows and mesh are those of a plain model" (seed: u64, to_remove: u8)
    with scenarios {
  var is_kept = any_sponge(seed)
  model = boxes_for(is_kept, overlap: 0.1)
  groups = groups_of(is_kept)
  largest = groups.find_where(group => groups.all(other => other.size <= group.size))
  var command = "model --cell 0.5 -o out", expected = "Pieces: {groups.size}\n"
  for n, group in groups {
    is_removed = n != largest and (to_remove >> (n % 8)) & 1 == 1
    role = if n == largest {
      "main"
    } else if is_removed {
      "floating, removed"
    } else {
      "floating, kept"
    }

    expected.add("  {n + 1}. {role}: {described(group)}\n")
    if is_removed {
      command.add(" --remove {n + 1}")
      for cell in group { is_kept[cell] = false }
    }
  }

  sealed = groups_of(is_kept.map(kept => not kept)).filter(group => not group.has(0))
  expected.add("Sealed hollows: {sealed.size}\n")
  for group in sealed.sorted_by(group => -group.size) { expected.add("  - {described(group)}\n") }

  with_tool(() => {
    write_file("model", as_obj(model))
    outcome = run_command(command)
    expect outcome.exit_code == 0 and outcome.stdout.contains("\n{expected}Parts thinner")
    saved = saved_triangles("out")
    for cell, kept in is_kept {
      [x, y, z] = corner_of(sponge.cell(cell), 0.5)
      expect plain.winding_number(saved, point(x, y, z)).is_near(F64(Int(kept)), 1e-9)
    }
  })
}

// Its three hollows have one, two and three cells.
const pockets = box_lines([0, 0, 0], [8, 4, 4])
  + box_lines([2.2, 2, 2], [2, 2.2, 2.2])
  + box_lines([4.2, 2, 2], [4, 2.4, 2.2])
  + box_lines([6.2, 2, 2], [6, 2.6, 2.2])

test "--fill fills the hollows up to its limit, and a larger one stays" with scenarios {
  solid = "15,994 cells, 127.952 mm3, from (0, 0, 0) to (8, 4, 4)"
  expected = Report {
    triangles: 48,
    grid: "41 x 21 x 21 cells of 0.2 mm",
    solid,
    filled: [
      "2 cells, 0.016 mm3, from (4, 2, 2) to (4.2, 2.4, 2.2)",
      "1 cell, 0.008 mm3, from (2, 2, 2) to (2.2, 2.2, 2.2)",
    ],
    hollows: ["3 cells, 0.024 mm3, from (6, 2, 2) to (6.2, 2.6, 2.2)"],
  }

  with_tool(() => {
    write_file("pockets.obj", pockets)
    expect_report("pockets.obj --fill 0.016", expected)
  })
}

test "--fill measures a hollow after removals, and the mesh is filled too" with scenarios {
  (options, floating, volume) = each(
    ("--fill 25.9", 1, 99.0),
    ("--fill 26", 0, 125.0),
    ("--fill 26 --remove 2", 0, 98.0),
    ("--fill 27 --remove 2", 0, 125.0),
  )
  with_tool(() => {
    write_file("rattle", as_obj(cube(0.0, 5.0) + inside_out(cube(1.0, 4.0)) + cube(2.0, 3.0)))
    expect run_command("rattle --cell 1 -o out {options}").stdout
      .contains("Floating after repairs: {floating}\n")
    expect volume_of("out") == volume
  })
}

test "a repair's limit has to be more than 0" with scenarios {
  (option, limit) = (each("--fill", "--join"), each("0", "-1", "nan"))
  with_tool(() => {
    outcome = run_command("body {option} {limit}")
    expect (outcome.exit_code, outcome.stdout) == (2, "") and outcome.stderr.contains(option)
  })
}

test "--join bridges the gaps up to its limit, but not by way of a removed piece" with scenarios {
  loose = torso
    + box_lines([4.6, 1, 1], [6.6, 3, 3])
    + box_lines([6.8, 1.4, 1.4], [9, 2.6, 2.6])
    + box_lines([-2.2, -2.2, 0], [-0.2, -0.2, 2])
    + box_lines([1, 1, 4.2], [3, 3, 4.6])
    + box_lines([1, 1, 4.8], [3, 3, 6.8])
  expected = Report {
    triangles: 72,
    grid: "57 x 32 x 35 cells of 0.2 mm",
    solid: "11,596 cells, 92.768 mm3, from (-2.2, -2.2, 0) to (9, 4, 6.8)",
    pieces: [
      "floating, kept: 1,000 cells, 8 mm3, from (-2.2, -2.2, 0) to (-0.2, -0.2, 2)",
      "main: 8,000 cells, 64 mm3, from (0, 0, 0) to (4, 4, 4)",
      "floating, kept: 1,000 cells, 8 mm3, from (4.6, 1, 1) to (6.6, 3, 3)",
      "floating, kept: 396 cells, 3.168 mm3, from (6.8, 1.4, 1.4) to (9, 2.6, 2.6)",
      "floating, removed: 200 cells, 1.6 mm3, from (1, 1, 4.2) to (3, 3, 4.6)",
      "floating, kept: 1,000 cells, 8 mm3, from (1, 1, 4.8) to (3, 3, 6.8)",
    ],
    joined: [
      "300 cells, 2.4 mm3, from (4, 1, 1) to (4.6, 3, 3)",
      "70 cells, 0.56 mm3, from (-0.4, -0.4, 0) to (0.2, 0.2, 2)",
      "36 cells, 0.288 mm3, from (6.6, 1.4, 1.4) to (6.8, 2.6, 2.6)",
    ],
    floating: ["1,000 cells, 8 mm3, from (1, 1, 4.8) to (3, 3, 6.8)"],
    thin_parts: ["50 cells, 0.4 mm3, from (-0.4, -0.4, 0) to (0.2, 0.2, 2)"],
  }

  with_tool(() => {
    write_file("loose.obj", loose)
    expect_report("loose.obj --join 0.6 --remove 5", expected)
  })
}

test "the main piece stays the main one, though two others are joined into a larger one"
    with scenarios {
  with_tool(() => {
    write_file("pair", box_lines([6, 0, 0], [8, 3, 3]) + box_lines([9, 0, 0], [11, 3, 3]))
    expect run_command("body pair --cell 1 --join 2.9").stdout
      .contains("Floating after repairs: 1\n  - 45 cells, 45 mm3, from (6, 0, 0) to (11, 3, 3)\n")
    expect run_command("body pair --cell 1 --join 3").stdout.contains("Floating after repairs: 0\n")
  })
}

test "--thicken builds up a lance beyond the grid, and its mesh needs no more repairs"
    with scenarios {
  (before, after) = (
    "8,100 cells, 64.8 mm3, from (0, 0, 0) to (4, 4, 9)",
    "8,304 cells, 66.432 mm3, from (0, 0, 0) to (4.2, 4, 9)",
  )
  grid = "21 x 21 x 46 cells of 0.2 mm"
  first = Report {
    triangles: 24,
    grid,
    solid: before,
    thickened: ["204 cells, 1.632 mm3, from (3.2, 1.6, 3.6) to (4.2, 2.4, 8.8)"],
    wrote: ["Wrote: 5,612 triangles"],
  }

  second = Report { triangles: 5612, grid, solid: after, filled: [], joined: [], thickened: [] }

  with_tool(() => {
    write_file("lance.obj", torso + box_lines([3.6, 1.8, 3], [4, 2.2, 9]))
    expect_report("lance.obj --thicken -o lance.stl", first)
    expect_report("lance.stl --thicken --join 1 --fill 1", second)
  })
}

test "a pocket that thickening seals is listed" with scenarios {
  pot = box_lines([0, 0, 0], [6, 6, 2])
    + box_lines([0, 0, 0], [2, 6, 4])
    + box_lines([4, 0, 0], [6, 6, 4])
    + box_lines([0, 0, 0], [6, 2, 4])
    + box_lines([0, 4, 0], [6, 6, 4])
  expected = Report {
    triangles: 72,
    grid: "31 x 31 x 23 cells of 0.2 mm",
    solid: "17,400 cells, 139.2 mm3, from (0, 0, 0) to (6, 6, 4.4)",
    pieces: [
      "main: 17,000 cells, 136 mm3, from (0, 0, 0) to (6, 6, 4)",
      "floating, kept: 400 cells, 3.2 mm3, from (1, 1, 4.2) to (5, 5, 4.4)",
    ],
    thickened: [
      "584 cells, 4.672 mm3, from (0.8, 0.8, 3.6) to (5.2, 5.2, 4.2)",
      "288 cells, 2.304 mm3, from (1.6, 1.6, 4.4) to (4.4, 4.4, 4.8)",
    ],
    hollows: ["896 cells, 7.168 mm3, from (2, 2, 2) to (4, 4, 3.8)"],
  }

  with_tool(() => {
    write_file("lid.obj", pot + box_lines([1, 1, 4.2], [5, 5, 4.4]))
    expect_report("lid.obj --thicken", expected)
  })
}

test "rounds fill, then join, then thicken, whatever the order of the options" with scenarios {
  chest = box_lines([0, 0, 0], [8, 4, 4])
    + box_lines([7.5, 0.5, 0.5], [4, 3.5, 3.5])
    + box_lines([-3, 1, 4.5], [0, 3, 7])
  expected = Report {
    triangles: 36,
    grid: "23 x 9 x 15 cells of 0.5 mm",
    solid: "892 cells, 111.5 mm3, from (-3, 0, 0) to (8, 4, 7)",
    pieces: [
      "main: 772 cells, 96.5 mm3, from (0, 0, 0) to (8, 4, 4)",
      "floating, kept: 120 cells, 15 mm3, from (-3, 1, 4.5) to (0, 3, 7)",
    ],
    filled: ["252 cells, 31.5 mm3, from (4, 0.5, 0.5) to (7.5, 3.5, 3.5)"],
    joined: ["16 cells, 2 mm3, from (-0.5, 1, 3.5) to (0.5, 3, 5)"],
    thickened: [
      "14 cells, 1.75 mm3, from (-1.5, 1, 2.5) to (0, 3, 4.5)",
      "14 cells, 1.75 mm3, from (0, 1, 4) to (1.5, 3, 6)",
    ],
    thickness: 1.5,
  }

  with_tool(() => {
    write_file("chest.obj", chest)
    expect_report("chest.obj --cell 0.5 --thickness 1.5 --thicken --join 1 --fill 40", expected)
  })
}

test "a ball of over 32 cells is refused before any output, but only with --thicken"
    with scenarios {
  command = "cube.obj --thickness {each("6.6", "6.41", "1e308")}"
  with_tool(() => {
    write_file("cube.obj", torso)
    expect run_command("{command} --thicken") == CommandResult {
      exit_code: 2,
      stderr: "onesolid: --thickness can't be over 32 times --cell with --thicken\n",
    }

    expect run_command("{command} --fill 1 --join 1").exit_code == 0
  })
}

test "a grid with no room for the ball is refused before any output" with scenarios {
  with_tool(() => {
    write_file("vast", as_obj(cube(0.0, 1280.0)))
    expect run_command("vast --cell 1 --thickness 4 --thicken") == CommandResult {
      exit_code: 2,
      stderr: "onesolid: that would take over 2 billion cells, so choose a larger --cell\n",
    }
  })
}

test "--thicken brings back a missed blade, but not a distant speck" with scenarios {
  blade = torso
    + box_lines([3, 2.02, 0.05], [6.9, 2.06, 2.9])
    + box_lines([1.02, 1.02, 6.02], [1.06, 1.06, 6.06])
  solid = "8,000 cells, 64 mm3, from (0, 0, 0) to (4, 4, 4)"
  expected = Report {
    triangles: 36,
    grid: "35 x 21 x 31 cells of 0.2 mm",
    solid,
    missed: [
      "210 cells, 1.68 mm3, from (4.2, 2, 0) to (7, 2.2, 3)",
      "1 cell, 0.008 mm3, from (1, 1, 6) to (1.2, 1.2, 6.2)",
    ],
    thickened: ["1,062 cells, 8.496 mm3, from (4, 1.6, 0) to (7.2, 2.6, 3.2)"],
  }

  with_tool(() => {
    write_file("blade.obj", blade)
    expect_report("blade.obj --thicken", expected)
    expect run_command("blade.obj --fill 9 --join 9").stdout.contains("Filled: 0\nJoined: 0\n")
  })
}

test "a removed piece brings back no blade, and doesn't lower the floor" with scenarios {
  stand = box_lines([0, 0, -6], [2, 2, -4]) + box_lines([1, 1.1, -5.9], [6.9, 1.2, -4.1])
  with_tool(() => {
    write_file("stand", stand + box_lines([2, 1.1, -0.9], [6.9, 1.2, 0.9]))
    expect run_command("body stand --cell 1 --thicken --remove 1").stdout
      .contains("Thickened: 1\n  - 9 cells, 9 mm3, from (3, 0, 0) to (7, 3, 2)\n")
  })
}

// The lines under a heading of the report, each from its count of cells on.
fn listed_under(heading: Str, stdout: Str) -> List<Text> {
  var listed = List<Text>(), is_under = false
  for line in stdout.lines() {
    if not line.starts_with(" ") {
      is_under = line.starts_with(heading)
    } else if is_under and not line.contains("removed") {
      listed.push(line.cut(':').1?.trim() else line.trim_prefix("  - "))
    }
  }

  listed
}

fn cells_under(heading: Str, stdout: Str) -> Int {
  listed_under(heading, stdout).sum(line => {
    line.cut(' ').0.replace(",", "").to_int() else panic("it begins with a count")
  })
}

test "a repaired sponge's mesh has just the listed cells and troubles, and stands as before" (
  seed: u64,
  asked: [Bool; 4],
) with scenarios {
  model = boxes_for(any_sponge(seed), overlap: -0.1)
  sizes = "--cell 0.5 --thickness {["0.5", "1", "1.5"][Int(seed % 3)]}"
  var command = "model {sizes} -o out"
  for n, option in ["--fill 0.25", "--join 1", "--thicken", "--remove-floating"] {
    if asked[n] or n == 0 and not asked[1] and not asked[2] { command.add(" {option}") }
  }

  with_tool(() => {
    write_file("model", as_obj(model))
    (first, second) = (run_command(command).stdout, run_command("out {sizes}").stdout)
    expect cells_under("Pieces", second)
      == ["Pieces", "Filled", "Joined", "Thickened"].sum(heading => cells_under(heading, first))
    for heading in ["Sealed hollows", "Parts thinner"] {
      expect listed_under(heading, second) == listed_under(heading, first)
    }

    (floating, all) = (listed_under("Floating after", first), listed_under("Pieces", second))
    expect all.size == floating.size + 1 and floating.all(piece => all.has(piece))
    expect lowest(all) == lowest(listed_under("Pieces", first))
  })
}

fn lowest(listed: [Text]) -> F64? {
  listed.filter_map(line => line.cut(')').0.cut_last(' ').1?.to_float()).min()
}

test "--split gives each floating piece its own file, at its own coordinates" with scenarios {
  parts = box_lines([0, 0, 1], [4, 4, 5])
    + box_lines([5, 0, 0], [7, 1, 3])
    + box_lines([1, 1, 6], [3, 3, 7])
  (body, plume) = (
    "8,000 cells, 64 mm3, from (0, 0, 1) to (4, 4, 5)",
    "500 cells, 4 mm3, from (1, 1, 6) to (3, 3, 7)",
  )
  expected = Report {
    triangles: 36,
    grid: "36 x 21 x 36 cells of 0.2 mm",
    solid: "9,250 cells, 74 mm3, from (0, 0, 0) to (7, 4, 7)",
    pieces: [
      "floating, kept: 750 cells, 6 mm3, from (5, 0, 0) to (7, 1, 3)",
      "main: {body}",
      "floating, kept: {plume}",
    ],
    wrote: [
      "Wrote: 4,800 triangles",
      "Wrote piece 1: 1,100 triangles",
      "Wrote piece 3: 800 triangles",
    ],
  }

  plume_alone = Report { triangles: 800, grid: "11 x 11 x 6 cells of 0.2 mm", solid: plume }

  body_alone = Report {
    triangles: 4800,
    grid: "21 x 21 x 21 cells of 0.2 mm",
    solid: body,
    wrote: ["Wrote: 4,800 triangles"],
  }

  with_tool(() => {
    write_file("parts.obj", parts)
    expect_report("parts.obj -o knight.v2.stl --split", expected)
    expect_report("knight.v2-3.stl", plume_alone)
    expect_report("knight.v2.stl -o again.stl --split", body_alone)
    expect read_file_bytes("again.stl") == read_file_bytes("knight.v2.stl")
  })
}

test "a removed piece gets no file, and a folder's dots don't count" with scenarios {
  shield = "64 cells, 8 mm3, from (4, 1, 4) to (6, 3, 6)"
  expected = Report {
    triangles: 36,
    grid: "19 x 9 x 13 cells of 0.5 mm",
    solid: "640 cells, 80 mm3, from (-3, 0, 0) to (6, 4, 6)",
    pieces: [
      "main: 512 cells, 64 mm3, from (0, 0, 0) to (4, 4, 4)",
      "floating, removed: 64 cells, 8 mm3, from (-3, 0, 1) to (-1, 2, 3)",
      "floating, kept: {shield}",
    ],
    thickness: 1.0,
    thin_parts: ["8 cells, 1 mm3, from (3.5, 1, 3.5) to (4.5, 3, 4.5)"],
    wrote: ["Wrote: 768 triangles", "Wrote piece 3: 192 triangles"],
  }

  shield_alone = Report {
    triangles: 192,
    grid: "5 x 5 x 5 cells of 0.5 mm",
    solid: shield,
    thickness: 1.0,
  }

  with_tool(() => {
    write_file(
      "v1.2/parts.obj",
      torso + box_lines([-3, 0, 1], [-1, 2, 3]) + box_lines([4, 1, 4], [6, 3, 6]),
    )
    expect_report(
      "v1.2/parts.obj --cell 0.5 --thickness 1 --remove 2 -o v1.2/figure --split",
      expected,
    )
    expect read_file_bytes("v1.2/figure-2") is none
    expect_report("v1.2/figure-3 --cell 0.5 --thickness 1", shield_alone)
  })
}

test "it's the repaired solid that's split, and joined pieces take their lowest number"
    with scenarios {
  loose = torso
    + box_lines([-2.2, 1, 1], [-0.2, 3, 3])
    + box_lines([6, 1, 2], [7, 3, 3])
    + box_lines([1, 1, 6], [3, 3, 6.4])
    + box_lines([6, 1, 3.4], [8, 3, 5.4])
  pair = "1,350 cells, 10.8 mm3, from (6, 1, 2) to (8, 3, 5.4)"
  expected = Report {
    triangles: 60,
    grid: "52 x 21 x 33 cells of 0.2 mm",
    solid: "10,450 cells, 83.6 mm3, from (-2.2, 0, 0) to (8, 4, 6.4)",
    pieces: [
      "main: 8,000 cells, 64 mm3, from (0, 0, 0) to (4, 4, 4)",
      "floating, kept: 1,000 cells, 8 mm3, from (-2.2, 1, 1) to (-0.2, 3, 3)",
      "floating, kept: 250 cells, 2 mm3, from (6, 1, 2) to (7, 3, 3)",
      "floating, kept: 1,000 cells, 8 mm3, from (6, 1, 3.4) to (8, 3, 5.4)",
      "floating, kept: 200 cells, 1.6 mm3, from (1, 1, 6) to (3, 3, 6.4)",
    ],
    joined: [
      "100 cells, 0.8 mm3, from (-0.2, 1, 1) to (0, 3, 3)",
      "100 cells, 0.8 mm3, from (6, 1, 3) to (7, 3, 3.4)",
    ],
    thickened: ["192 cells, 1.536 mm3, from (0.8, 0.8, 5.8) to (3.2, 3.2, 6.6)"],
    floating: [pair, "392 cells, 3.136 mm3, from (0.8, 0.8, 5.8) to (3.2, 3.2, 6.6)"],
    wrote: [
      "Wrote: 5,680 triangles",
      "Wrote piece 3: 1,620 triangles",
      "Wrote piece 5: 880 triangles",
    ],
  }

  pair_alone = Report { triangles: 1620, grid: "11 x 11 x 18 cells of 0.2 mm", solid: pair }

  with_tool(() => {
    write_file("loose.obj", loose)
    expect_report("loose.obj --join 0.4 --thicken -o mended.stl --split", expected)
    expect_report("mended-3.stl", pair_alone)
  })
}

test "a blade that comes back floating gets the number after a removed piece's" with scenarios {
  with_tool(() => {
    write_file(
      "blade",
      box_lines([1, 1.1, -1.4], [8.9, 1.2, -1.3]) + box_lines([7.1, 1.1, -1.4], [8.9, 1.2, 2.9]),
    )
    expect run_command("body gem blade --cell 1 --thicken --remove 2 -o out --split").stdout
      .ends_with("Wrote: 108 triangles\nWrote piece 3: 44 triangles\n")
    expect volume_of("out-3") == 6.0 and read_file_bytes("out-2") is none
  })
}

test "--split without -o is refused before any output" with scenarios {
  with_tool(() => {
    write_file("cube.obj", torso)
    expect run_command("cube.obj --split")
      == CommandResult { exit_code: 2, stderr: "onesolid: --split needs -o, to name the files\n" }
  })
}

test "nothing is written if a piece's file would be an input" with scenarios {
  with_tool(() => {
    write_file("out-2", as_obj(cube(0.0, 3.0)))
    expect_refusal(
      "out-2 gem --cell 1 -o out --split",
      2,
      "--split would replace \"./out-2\", which is one of the inputs",
    )
    expect read_file("out-2") == as_obj(cube(0.0, 3.0))
  })
}

test "a piece's file replaces an older one, and other files are left alone" with scenarios {
  with_tool(() => {
    for name in ["out", "out-1", "out-2", "out-3"] { write_file(name, "older") }
    expect run_command("body gem --cell 1 -o out --split").exit_code == 0
    expect (volume_of("out"), volume_of("out-2")) == (27.0, 2.0)
    expect read_file("out-1") == "older" and read_file("out-3") == "older"
  })
}

test "a split stops at a file that can't be written, and lists only those that were"
    with scenarios {
  with_tool(() => {
    write_file("bead", as_obj(cube(6.0, 7.0)))
    write_file("out-2/notes", "This makes it a folder.")
    outcome = run_command("body gem bead --cell 1 -o out --split")
    expect outcome.exit_code == 3 and outcome.stderr.contains("out-2")
    expect outcome.stdout.ends_with("Wrote: 108 triangles\n")
    expect volume_of("out") == 27.0 and read_file_bytes("out-3") is none
  })
}

test "whatever fails, each file of a split is the old one or the whole new one" with scenarios {
  set_time_limit(120s)
  (shown, other) = each(("out", "out-2"), ("out-2", "out"))
  with_tool(() => {
    for name in [shown, other] { write_file(name, "an earlier mesh") }
    check_all_or_nothing("body gem --cell 1 -o out --split", ignored_files: [other])
  })
}

test "two splits of one model at once don't get in each other's way" with scenarios {
  command = "body gem --cell 1 -o out --split"
  with_tool(() => check_concurrent(command, command))
}

test "a split sponge's files are one piece each, and share out the one mesh's cells" (
  seed: u64,
  asked: [Bool; 4],
) with scenarios {
  model = boxes_for(any_sponge(seed), overlap: -0.1)
  var command = "model --cell 0.5 --thickness 1"
  for n, option in ["--fill 0.25", "--join 0.5", "--thicken", "--remove-floating"] {
    if asked[n] { command.add(" {option}") }
  }

  with_tool(() => {
    write_file("model", as_obj(model))
    (whole, apart) = (run_command("{command} -o whole"), run_command("{command} -o out --split"))
    (before, some(wrote)) = apart.stdout.cut_text("Wrote") else panic("a mesh was saved")
    expect apart.exit_code == 0 and before == whole.stdout.cut_text("Wrote").0

    var together = List<Triangle>(), volume = 0.0
    for line in "Wrote{wrote}".lines() {
      name = line.cut(':').0.replace("Wrote", "out").replace(" piece ", "-")
      expect line.ends_with(": {saved_triangles(name).size.with_commas()} triangles")
      alone = run_command("{name} --cell 0.5").stdout
      expect alone.contains("Inside-out parts: 0\n") and alone.contains("Pieces: 1\n")
      together.append(saved_triangles(name))
      volume += F64(cells_under("Pieces", alone)) / 8.0
    }

    expect in_order(together) == in_order(saved_triangles("whole"))
      and volume.is_near(volume_of("whole"), 1e-9)
  })
}

fn in_order(triangles: [Triangle]) -> List<Text> {
  triangles.map(triangle => as_obj([triangle])).sorted()
}
