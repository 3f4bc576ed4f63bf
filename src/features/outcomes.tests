// What the tests of the whole command use to check a run: its report, its refusal or its mesh.
import server/scenarios { CommandResult, read_file_bytes, run_command }
import ../geometry { Triangle }
import ../mesh { Mesh }
import ../mesh_file

// A whole report. By default, it's on one piece with no faults, and nothing is repaired or saved.
pub data Report {
  triangles: Int,
  grid: Text,
  solid: Text,
  in_band: Text = "0 cells",
  inside_out: List<Text> = [],
  missed: List<Text> = [],
  differences: Text? = none,   // What --check found.
  pieces: List<Text>? = none,  // Without this, the whole solid is the main piece.

  // A repair's list is none if the repair wasn't asked for.
  filled: List<Text>? = none,
  joined: List<Text>? = none,
  thickened: List<Text>? = none,
  floating: List<Text> = [],

  hollows: List<Text> = [],
  thickness: F64 = 0.8,
  thin_parts: List<Text> = [],
  wrote: List<Text> = [],
}

fn section(title: Str, findings: [Text]) -> Text {
  "{title}: {findings.size}\n" + findings.map(finding => "  - {finding}\n").join("")
}

pub fn Report.text(self) -> Text {
  var text = """
    Triangles: {@triangles.with_commas()}
    Grid: {@grid}
    Solid: {@solid}
    Band of uncertainty: winding numbers within 0.01 of 0.5 or -0.5
    In the band: {@in_band}

    """
  text.add(section("Inside-out parts", @inside_out))
  text.add(section("Missed surfaces, too thin to fill a cell", @missed))
  if @differences is some(counts) {
    text.add("Cells that differ from the plain version: {counts}\n")
  }

  piece_lines: List<Text> = @pieces else ["main: {@solid}"]
  text.add("Pieces: {piece_lines.size}\n")
  for n, line in piece_lines { text.add("  {n + 1}. {line}\n") }

  repairs = [("Filled", @filled), ("Joined", @joined), ("Thickened", @thickened)].filter_map(
    ((title, added)) => section(title, try added)
  )
  if not repairs.is_empty() {
    text.add(repairs.join("") + section("Floating after repairs", @floating))
  }

  text.add(section("Sealed hollows", @hollows))
  text.add(section("Parts thinner than {@thickness} mm", @thin_parts))
  text + @wrote.map(line => "{line}\n").join("")
}

// The command succeeds, and prints just this.
pub fn expect_report(command: Str, expected: Report) {
  expect run_command(command) == CommandResult { stdout: expected.text() }
}

// The command fails with this code and message, and doesn't write the file `out`.
pub fn expect_refusal(command: Str, exit_code: u8, message: Str) {
  outcome = run_command(command)
  expect (outcome.exit_code, outcome.stderr) == (exit_code, "onesolid: {message}\n")
  expect read_file_bytes("out") is none
}

pub fn saved_triangles(name: Str) -> List<Triangle> {
  contents = read_file_bytes(name) else panic("no mesh was saved")
  var saved = Mesh {}
  mesh_file.add_to(edit saved, contents) catch _ { panic("the saved mesh is damaged") }
  saved.triangles()
}

// The volume that a saved mesh encloses, by the divergence theorem.
pub fn volume_of(name: Str) -> F64 {
  var total = 0.0
  for triangle in saved_triangles(name) { total += triangle.a.dot(triangle.b.cross(triangle.c)) }
  total / 6.0
}
