// Runs the real main on a simulated machine. The tests of each feature are in features/, where
// outcomes.tests has the helpers that check a run.
import server/scenarios { run_command, write_file }
import ./features/outcomes { expect_refusal }
import ./shapes { as_obj, box, cube, point }

// The machine starts with three models. The arm has a hole and overlaps the body, and the gem
// floats above them.
pub fn with_tool(scene: fn()) {
  files = [
    ("body", as_obj(cube(0.0, 3.0))),
    ("arm", as_obj(box(point(2.0, 1.0, 1.0), point(5.0, 2.0, 2.0))[..11])),
    ("gem", as_obj(box(point(0.0, 0.0, 4.0), point(1.0, 2.0, 5.0)))),
  ]
  scenarios.run(main, autostart: false, files: files.map(file => (file.0, file.1.bytes)), scene)
}

test "only a difference outside the band fails the check" with Stdout = system.FakeStdout.new() {
  report_check(field.Differences { in_band: 3 })
  expect report_check(field.Differences { outside_band: 1 }) fails Failure {
    trouble: :wrong_cells,
    ..,
  }
}

test "each kind of trouble has its message and exit code" with scenarios {
  with_tool(() => {
    write_file("bad", "v 1 2")
    write_file("flat", "v 0 0 0\nv 2 0 0\nv 0 2 0\nf 1 2 3")
    write_file("distant", as_obj(cube(1e8, 1e8 + 2.0)))
    expect_refusal("body bad -o out", 1, "\"bad\": line 1: a vertex needs three finite numbers")
    expect_refusal(
      "flat --cell 1 -o out",
      1,
      "no cell is solid: the model is flat, or thinner than --cell",
    )
    expect_refusal("leg -o out", 2, "\"leg\": no such file or folder")
    expect_refusal(
      "body --cell 0.0001 -o out",
      2,
      "that would take over 2 billion cells, so choose a larger --cell",
    )
    expect_refusal(
      "distant -o out",
      2,
      "an STL file can't hold cells of this size so far from the origin",
    )
    expect_refusal("body --cell 1 -o nowhere/out", 3, "\"nowhere/out\": no such file or folder")
    for command in ["", "body --cell 0", "body --cell -1", "body --cell nan"] {
      expect run_command(command).exit_code == 2
    }
  })
}
