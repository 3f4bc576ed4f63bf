// The band of uncertainty, inside-out parts and --check.
import server/scenarios { run_command, write_file }
import ../main { with_tool }
import ../shapes { as_obj, box, cube, inside_out, point }
import ./outcomes { volume_of }

test "the cells in the band are counted and located" with scenarios {
  with_tool(() => {
    write_file("cup", as_obj(box(point(0.0, 0.0, 0.5), point(3.0, 3.0, 3.0))[2..]))
    expect run_command("cup --cell 1").stdout
      .contains("In the band: 9 cells, 9 mm3, from (0, 0, 0) to (3, 3, 1)\n")
  })
}

test "a mirrored part is kept, and reported as inside out" with scenarios {
  with_tool(() => {
    write_file("mirrored", as_obj(inside_out(cube(4.0, 6.0))))
    expect run_command("body mirrored --cell 1 -o out").stdout
      .contains("Inside-out parts: 1\n  - 8 cells")
    expect volume_of("out") == 35.0
  })
}

test "--check compares with the plain version" with scenarios {
  with_tool(() => {
    outcome = run_command("body arm --cell 1 --check")
    expect outcome.exit_code == 0
    expect outcome.stdout.contains("plain version: 0 in the band, 0 outside it\n")
  })
}
