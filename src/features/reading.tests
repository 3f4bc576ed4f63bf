// Which files the command reads whole, and which it refuses.
import server/scenarios { write_file }
import ../main { with_tool }
import ../shapes { as_text_stl, box_lines, cube, cuboid }
import ./models { torso }
import ./outcomes { Report, expect_refusal, expect_report }

test "an OBJ's later lines are read if they end in a carriage return, or follow a byte-order mark"
    with scenarios {
  arm = box_lines([3, 1, 1], [8, 3, 3])
  contents = torso.replace("\n", "\r\n") + each("# arm\n{arm}".replace("\n", "\r"), "\u{feff}{arm}")
  expected = Report {
    triangles: 24,
    grid: "41 x 21 x 21 cells of 0.2 mm",
    solid: "10,000 cells, 80 mm3, from (0, 0, 0) to (8, 4, 4)",
  }

  with_tool(() => {
    write_file("model", contents)
    expect_report("model", expected)
  })
}

test "an OBJ with a curved surface is refused" with scenarios {
  cloak = "v 0 0 6\nv 4 0 6\nv 0 4 6\nv 4 4 6\ncstype bspline\ndeg 1 1\n"
    + "surf 0 1 0 1 9 10 11 12\nparm u 0 0 1 1\nparm v 0 0 1 1\nend\n"
  with_tool(() => {
    write_file("cloak.obj", torso + cloak)
    expect_refusal(
      "cloak.obj -o out",
      1,
      "\"cloak.obj\": line 21: a curved surface can't be read, so export it as a mesh",
    )
  })
}

test "an OBJ that calls another file is refused" with scenarios {
  with_tool(() => {
    write_file("whole.obj", torso + each("call arm\n", "  call arm.obj 1 2 # its parts"))
    expect_refusal(
      "whole.obj -o out",
      1,
      "\"whole.obj\": line 15: a call of another file can't be read, "
        + "so name that file on the command line",
    )
  })
}

test "an OBJ with a text STL after it is refused" with scenarios {
  with_tool(() => {
    write_file("joined.obj", torso + as_text_stl(cuboid([3.0, 1.0, 1.0], [8.0, 3.0, 3.0])))
    expect_refusal(
      "joined.obj -o out",
      1,
      "\"joined.obj\": line 16: the file mixes OBJ and STL, so give each part its own file",
    )
  })
}

test "a text STL on one line is refused, if it's joined to another or to an OBJ" with scenarios {
  small = as_text_stl(cuboid([8.0, 0.0, 0.0], [10.0, 2.0, 2.0])).replace("\n", " ") + "\n"
  (name, contents, line) = each(
    ("both.stl", small + as_text_stl(cube(0.0, 6.0)), 1),
    ("both.obj", box_lines([0, 0, 0], [6, 6, 6]) + small, 15),
  )
  with_tool(() => {
    write_file(name, contents)
    expect_refusal(
      "{name} -o out",
      1,
      "\"{name}\": line {line}: a facet is run together, so give each of its statements its own line",
    )
  })
}
