// The band of uncertainty, inside-out parts and --check.
import server/scenarios { run_command, write_file }
import ../main { with_tool }
import ../shapes { as_obj, as_text_stl, box, cube, cuboid, inside_out, point }
import ./outcomes { Report, expect_report, volume_of }

test "the cells in the band are counted and located" with scenarios {
  with_tool(() => {
    write_file("cup", as_obj(box(point(0.0, 0.0, 0.5), point(3.0, 3.0, 3.0))[2..]))
    expect run_command("cup --cell 1").stdout
      .contains("In the band: 9 cells, 9 mm3, from (0, 0, 0) to (3, 3, 1)\n")
  })
}

test "a mirrored part is kept, and reported as inside out" with scenarios {
  with_tool(() => {
    write_file("mirrored", as_obj(inside_out(cube(4.0, 6.0))))
    expect run_command("body mirrored --cell 1 -o out").stdout
      .contains("Inside-out parts: 1\n  - 8 cells")
    expect volume_of("out") == 35.0
  })
}

test "--check compares with the plain version" with scenarios {
  with_tool(() => {
    outcome = run_command("body arm --cell 1 --check")
    expect outcome.exit_code == 0
    expect outcome.stdout.contains("plain version: 0 in the band, 0 outside it\n")
  })
}

test "--check agrees on a cup whose mouth is in the band, and the mesh is saved" with scenarios {
  cup = cuboid([0.0, 0.0, 0.24], [4.0, 4.0, 3.0])[2..]
  arm = cuboid([3.0, 1.0, 1.0], [6.0, 3.0, 2.5])
  expected = Report {
    triangles: 22,
    grid: "13 x 9 x 7 cells of 0.5 mm",
    solid: "432 cells, 54 mm3, from (0, 0, 0) to (6, 4, 3)",
    in_band: "60 cells, 7.5 mm3, from (0, 0, 0) to (4, 4, 0.5)",
    differences: "0 in the band, 0 outside it",
    wrote: ["Wrote: 752 triangles"],
  }

  with_tool(() => {
    write_file("cup.stl", as_text_stl(cup) + as_text_stl(arm))
    expect_report("cup.stl --cell 0.5 --check -o whole.stl", expected)
    expect volume_of("whole.stl") == 54.0
  })
}
