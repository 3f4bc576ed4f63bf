// --split, and the files that it writes.
import server/scenarios {
  CommandResult, check_all_or_nothing, check_concurrent, read_file, read_file_bytes, run_command,
  write_file,
}
import ../main { with_tool }
import ../shapes { as_obj, box_lines, cube }
import ./models { crest, report_with_crest, torso }
import ./outcomes { Report, expect_refusal, expect_report, volume_of }

test "--split gives each floating piece its own file, at its own coordinates" with scenarios {
  parts = box_lines([0, 0, 1], [4, 4, 5])
    + box_lines([5, 0, 0], [7, 1, 3])
    + box_lines([1, 1, 6], [3, 3, 7])
  (body, plume) = (
    "8,000 cells, 64 mm3, from (0, 0, 1) to (4, 4, 5)",
    "500 cells, 4 mm3, from (1, 1, 6) to (3, 3, 7)",
  )
  expected = Report {
    triangles: 36,
    grid: "36 x 21 x 36 cells of 0.2 mm",
    solid: "9,250 cells, 74 mm3, from (0, 0, 0) to (7, 4, 7)",
    pieces: [
      "floating, kept: 750 cells, 6 mm3, from (5, 0, 0) to (7, 1, 3)",
      "main: {body}",
      "floating, kept: {plume}",
    ],
    wrote: [
      "Wrote: 4,800 triangles",
      "Wrote piece 1: 1,100 triangles",
      "Wrote piece 3: 800 triangles",
    ],
  }

  plume_alone = Report { triangles: 800, grid: "11 x 11 x 6 cells of 0.2 mm", solid: plume }

  body_alone = Report {
    triangles: 4800,
    grid: "21 x 21 x 21 cells of 0.2 mm",
    solid: body,
    wrote: ["Wrote: 4,800 triangles"],
  }

  with_tool(() => {
    write_file("parts.obj", parts)
    expect_report("parts.obj -o knight.v2.stl --split", expected)
    expect_report("knight.v2-3.stl", plume_alone)
    expect_report("knight.v2.stl -o again.stl --split", body_alone)
    expect read_file_bytes("again.stl") == read_file_bytes("knight.v2.stl")
  })
}

test "a removed piece gets no file, and a folder's dots don't count" with scenarios {
  shield = "64 cells, 8 mm3, from (4, 1, 4) to (6, 3, 6)"
  expected = Report {
    triangles: 36,
    grid: "19 x 9 x 13 cells of 0.5 mm",
    solid: "640 cells, 80 mm3, from (-3, 0, 0) to (6, 4, 6)",
    pieces: [
      "main: 512 cells, 64 mm3, from (0, 0, 0) to (4, 4, 4)",
      "floating, removed: 64 cells, 8 mm3, from (-3, 0, 1) to (-1, 2, 3)",
      "floating, kept: {shield}",
    ],
    thickness: 1.0,
    thin_parts: ["8 cells, 1 mm3, from (3.5, 1, 3.5) to (4.5, 3, 4.5)"],
    wrote: ["Wrote: 768 triangles", "Wrote piece 3: 192 triangles"],
  }

  shield_alone = Report {
    triangles: 192,
    grid: "5 x 5 x 5 cells of 0.5 mm",
    solid: shield,
    thickness: 1.0,
  }

  with_tool(() => {
    write_file(
      "v1.2/parts.obj",
      torso + box_lines([-3, 0, 1], [-1, 2, 3]) + box_lines([4, 1, 4], [6, 3, 6]),
    )
    expect_report(
      "v1.2/parts.obj --cell 0.5 --thickness 1 --remove 2 -o v1.2/figure --split",
      expected,
    )
    expect read_file_bytes("v1.2/figure-2") is none
    expect_report("v1.2/figure-3 --cell 0.5 --thickness 1", shield_alone)
  })
}

test "it's the repaired solid that's split, and joined pieces take their lowest number"
    with scenarios {
  loose = torso
    + box_lines([-2.2, 1, 1], [-0.2, 3, 3])
    + box_lines([6, 1, 2], [7, 3, 3])
    + box_lines([1, 1, 6], [3, 3, 6.4])
    + box_lines([6, 1, 3.4], [8, 3, 5.4])
  pair = "1,350 cells, 10.8 mm3, from (6, 1, 2) to (8, 3, 5.4)"
  expected = Report {
    triangles: 60,
    grid: "52 x 21 x 33 cells of 0.2 mm",
    solid: "10,450 cells, 83.6 mm3, from (-2.2, 0, 0) to (8, 4, 6.4)",
    pieces: [
      "main: 8,000 cells, 64 mm3, from (0, 0, 0) to (4, 4, 4)",
      "floating, kept: 1,000 cells, 8 mm3, from (-2.2, 1, 1) to (-0.2, 3, 3)",
      "floating, kept: 250 cells, 2 mm3, from (6, 1, 2) to (7, 3, 3)",
      "floating, kept: 1,000 cells, 8 mm3, from (6, 1, 3.4) to (8, 3, 5.4)",
      "floating, kept: 200 cells, 1.6 mm3, from (1, 1, 6) to (3, 3, 6.4)",
    ],
    joined: [
      "100 cells, 0.8 mm3, from (-0.2, 1, 1) to (0, 3, 3)",
      "100 cells, 0.8 mm3, from (6, 1, 3) to (7, 3, 3.4)",
    ],
    thickened: ["192 cells, 1.536 mm3, from (0.8, 0.8, 5.8) to (3.2, 3.2, 6.6)"],
    floating: [pair, "392 cells, 3.136 mm3, from (0.8, 0.8, 5.8) to (3.2, 3.2, 6.6)"],
    wrote: [
      "Wrote: 5,680 triangles",
      "Wrote piece 3: 1,620 triangles",
      "Wrote piece 5: 880 triangles",
    ],
  }

  pair_alone = Report { triangles: 1620, grid: "11 x 11 x 18 cells of 0.2 mm", solid: pair }

  with_tool(() => {
    write_file("loose.obj", loose)
    expect_report("loose.obj --join 0.4 --thicken -o mended.stl --split", expected)
    expect_report("mended-3.stl", pair_alone)
  })
}

test "a blade that comes back floating gets the number after a removed piece's" with scenarios {
  with_tool(() => {
    write_file(
      "blade",
      box_lines([1, 1.1, -1.4], [8.9, 1.2, -1.3]) + box_lines([7.1, 1.1, -1.4], [8.9, 1.2, 2.9]),
    )
    expect run_command("body gem blade --cell 1 --thicken --remove 2 -o out --split").stdout
      .ends_with("Wrote: 108 triangles\nWrote piece 3: 44 triangles\n")
    expect volume_of("out-3") == 6.0 and read_file_bytes("out-2") is none
  })
}

test "--split without -o is refused before any output" with scenarios {
  with_tool(() => {
    write_file("cube.obj", torso)
    expect run_command("cube.obj --split")
      == CommandResult { exit_code: 2, stderr: "onesolid: --split needs -o, to name the files\n" }
  })
}

test "nothing is written if a piece's file would be an input" with scenarios {
  with_tool(() => {
    write_file("out-2", as_obj(cube(0.0, 3.0)))
    expect_refusal(
      "out-2 gem --cell 1 -o out --split",
      2,
      "--split would replace \"./out-2\", which is one of the inputs",
    )
    expect read_file("out-2") == as_obj(cube(0.0, 3.0))
  })
}

test "the report is still printed if a piece's file would be an input" with scenarios {
  with_tool(() => {
    write_file("body.obj", torso)
    write_file("gem-2.obj", crest)
    expect run_command("body.obj gem-2.obj -o gem.obj --split") == CommandResult {
      exit_code: 2,
      stdout: report_with_crest.text(),
      stderr: "onesolid: --split would replace \"./gem-2.obj\", which is one of the inputs\n",
    }

    expect read_file_bytes("gem.obj") is none
    expect read_file("body.obj") == torso and read_file("gem-2.obj") == crest
  })
}

test "a piece's file replaces an older one, and other files are left alone" with scenarios {
  with_tool(() => {
    for name in ["out", "out-1", "out-2", "out-3"] { write_file(name, "older") }
    expect run_command("body gem --cell 1 -o out --split").exit_code == 0
    expect (volume_of("out"), volume_of("out-2")) == (27.0, 2.0)
    expect read_file("out-1") == "older" and read_file("out-3") == "older"
  })
}

test "a split stops at a file that can't be written, and lists only those that were"
    with scenarios {
  with_tool(() => {
    write_file("bead", as_obj(cube(6.0, 7.0)))
    write_file("out-2/notes", "This makes it a folder.")
    outcome = run_command("body gem bead --cell 1 -o out --split")
    expect outcome.exit_code == 3 and outcome.stderr.contains("out-2")
    expect outcome.stdout.ends_with("Wrote: 108 triangles\n")
    expect volume_of("out") == 27.0 and read_file_bytes("out-3") is none
  })
}

test "whatever fails, each file of a split is the old one or the whole new one" with scenarios {
  set_time_limit(120s)
  (shown, other) = each(("out", "out-2"), ("out-2", "out"))
  with_tool(() => {
    for name in [shown, other] { write_file(name, "an earlier mesh") }
    check_all_or_nothing("body gem --cell 1 -o out --split", ignored_files: [other])
  })
}

test "two splits of one model at once don't get in each other's way" with scenarios {
  command = "body gem --cell 1 -o out --split"
  with_tool(() => check_concurrent(command, command))
}
