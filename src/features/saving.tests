// Writing the file that -o names.
import server/scenarios {
  CommandResult, check_all_or_nothing, check_concurrent, read_file, read_file_bytes, run_command,
  write_file,
}
import ../main { with_tool }
import ./models { torso }
import ./outcomes { Report, expect_refusal }

test "an input is never overwritten" with scenarios {
  with_tool(() => {
    before = read_file("arm")
    expect_refusal("body arm --cell 1 -o ./arm", 2, "--out is one of the inputs")
    expect read_file("arm") == before
  })
}

test "an -o that's an input is refused before any output" with scenarios {
  with_tool(() => {
    write_file("body.obj", torso)
    expect run_command("body.obj -o ./body.obj")
      == CommandResult { exit_code: 2, stderr: "onesolid: --out is one of the inputs\n" }
    expect read_file("body.obj") == torso
  })
}

test "the report is still printed if -o's folder is missing" with scenarios {
  printed = Report {
    triangles: 12,
    grid: "21 x 21 x 21 cells of 0.2 mm",
    solid: "8,000 cells, 64 mm3, from (0, 0, 0) to (4, 4, 4)",
  }

  with_tool(() => {
    write_file("body.obj", torso)
    expect run_command("body.obj -o nowhere/body.stl") == CommandResult {
      exit_code: 3,
      stdout: printed.text(),
      stderr: "onesolid: \"nowhere/body.stl\": no such file or folder\n",
    }

    expect read_file_bytes("nowhere/body.stl") is none and read_file("body.obj") == torso
  })
}

test "whatever fails, the output is the old file or the whole new one" with scenarios {
  with_tool(() => {
    write_file("out", "an earlier mesh")
    check_all_or_nothing("gem --cell 1 -o out")
  })
}

test "two runs that write one file act as if one ran after the other" with scenarios {
  with_tool(() => check_concurrent("gem --cell 1 -o out", "arm --cell 1 -o out"))
}
