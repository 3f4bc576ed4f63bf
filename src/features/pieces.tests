// Floating pieces, their removal, and sealed hollows.
import server/scenarios { CommandResult, read_file, read_file_bytes, run_command, write_file }
import ../main { with_tool }
import ../shapes { as_obj, box_lines, cube, inside_out }
import ./models { crest, report_with_crest, torso }
import ./outcomes { Report, expect_refusal, expect_report, volume_of }

test "parts are joined into one mesh, and a floating one is reported and kept" with scenarios {
  expected = """
    Triangles: 35
    Grid: 6 x 4 x 6 cells of 1 mm
    Solid: 31 cells, 31 mm3, from (0, 0, 0) to (5, 3, 5)
    Band of uncertainty: winding numbers within 0.01 of 0.5 or -0.5
    In the band: 0 cells
    Inside-out parts: 0
    Missed surfaces, too thin to fill a cell: 0
    Pieces: 2
      1. main: 29 cells, 29 mm3, from (0, 0, 0) to (5, 3, 3)
      2. floating, kept: 2 cells, 2 mm3, from (0, 0, 4) to (1, 2, 5)
    Sealed hollows: 0
    Parts thinner than 0.8 mm: 0
    Wrote: 144 triangles

    """
  with_tool(() => {
    expect run_command("body arm gem --cell 1 -o out") == CommandResult { stdout: expected }
    expect volume_of("out") == 31.0
  })
}

test "a floating piece is removed by permission, and is still listed" with scenarios {
  with_tool(() => {
    outcome = run_command("body arm gem --cell 1 -o out {each("--remove 2", "--remove-floating")}")
    expect outcome.stdout.contains("2. floating, removed: 2 cells")
    expect volume_of("out") == 29.0
  })
}

test "nothing is written if --remove names anything but a floating piece" with scenarios {
  number = each(-1, 0, 1, 3)
  with_tool(() => {
    expect_refusal(
      "body gem --cell 1 -o out --remove 2 --remove {number}",
      2,
      "--remove {number} doesn't name a floating piece",
    )
  })
}

test "a sealed hollow is measured after the bead inside it is removed" with scenarios {
  with_tool(() => {
    write_file("rattle", as_obj(cube(0.0, 5.0) + inside_out(cube(1.0, 4.0)) + cube(2.0, 3.0)))
    expect run_command("rattle --cell 1").stdout
      .contains("Sealed hollows: 1\n  - 26 cells, 26 mm3, from (1, 1, 1) to (4, 4, 4)\n")
    expect run_command("rattle --cell 1 --remove 2").stdout
      .contains("Sealed hollows: 1\n  - 27 cells")
  })
}

test "a mirrored piece that's removed is still listed as inside out" with scenarios {
  mirrored = "1,000 cells, 8 mm3, from (-3, 1, 1) to (-1, 3, 3)"
  expected = Report {
    triangles: 24,
    grid: "36 x 21 x 21 cells of 0.2 mm",
    solid: "9,000 cells, 72 mm3, from (-3, 0, 0) to (4, 4, 4)",
    inside_out: [mirrored],
    pieces: [
      "main: 8,000 cells, 64 mm3, from (0, 0, 0) to (4, 4, 4)",
      "floating, removed: {mirrored}",
    ],
    wrote: ["Wrote: 4,800 triangles"],
  }

  with_tool(() => {
    write_file("mirrored.obj", torso + box_lines([-1, 1, 1], [-3, 3, 3]))
    expect_report("mirrored.obj --remove-floating -o body.stl", expected)
  })
}

test "the report ends with the list of pieces if --remove names the main one" with scenarios {
  with_tool(() => {
    write_file("gem.obj", torso + crest)
    expect run_command("gem.obj --remove 1 -o out.stl") == CommandResult {
      exit_code: 2,
      stdout: report_with_crest.text().cut_text("Sealed hollows").0,
      stderr: "onesolid: --remove 1 doesn't name a floating piece\n",
    }

    expect read_file_bytes("out.stl") is none and read_file("gem.obj") == torso + crest
  })
}
