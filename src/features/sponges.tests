// Whole runs on random sponges, which have pieces, hollows and thin parts all at once.
import server/scenarios { run_command, write_file }
import ../geometry { Triangle }
import ../lattice { Cell, Lattice }
import ../main { with_tool }
import ../plain
import ../shapes { as_obj, cuboid, point }
import ../solids { reachable, speckled }
import ./outcomes { saved_triangles, volume_of }

// A sponge's cells are 0.5 mm wide, and begin at (-1, -1, -1).
const sponge = Lattice { sides: [5, 5, 7] }

fn corner_of(cell: Cell, further: F64) -> [F64; 3] {
  var corner = [0.0; 3]
  for axis, place in cell { corner[axis] = (F64(place) + further) / 2.0 - 1.0 }
  corner
}

// At least one of its cells is solid.
fn any_sponge(seed: u64) -> List<Bool> {
  var is_solid = speckled(sponge, seed)
  is_solid[sponge.index([1, 1, 1])] = true
  is_solid
}

// A box for each solid cell, which reaches this much of a cell beyond it on every side.
fn boxes_for(is_solid: [Bool], overlap: F64) -> List<Triangle> {
  var model = List<Triangle>()
  for index, solid in is_solid {
    cell = sponge.cell(index)
    if solid {
      model.append(cuboid(corner_of(cell, -overlap), corner_of(cell, 1.0 + overlap)))
    }
  }

  model
}

fn groups_of(is_marked: [Bool]) -> List<Set<Int>> {
  var groups = List<Set<Int>>()
  for cell, is_member in is_marked {
    if is_member and not groups.any(group => group.has(cell)) {
      groups.push(reachable(sponge, is_marked, cell))
    }
  }

  groups
}

fn described(group: Set<Int>) -> Text {
  var low = [9; 3], high = [0; 3]
  for cell in group {
    for axis, place in sponge.cell(cell) {
      (low[axis], high[axis]) = (min(low[axis], place), max(high[axis], place))
    }
  }

  (from, to) = (corner_of(low, 0.0), corner_of(high, 1.0))
  "{group.size.with_noun("cell", "cells")}, {F64(group.size) / 8.0} mm3, "
    + "from ({from[0]}, {from[1]}, {from[2]}) to ({to[0]}, {to[1]}, {to[2]})"
}

// The lines under a heading of the report, each from its count of cells on.
fn listed_under(heading: Str, stdout: Str) -> List<Text> {
  var listed = List<Text>(), is_under = false
  for line in stdout.lines() {
    if not line.starts_with(" ") {
      is_under = line.starts_with(heading)
    } else if is_under and not line.contains("removed") {
      listed.push(line.cut(':').1?.trim() else line.trim_prefix("  - "))
    }
  }

  listed
}

fn cells_under(heading: Str, stdout: Str) -> Int {
  listed_under(heading, stdout).sum(line => {
    line.cut(' ').0.replace(",", "").to_int() else panic("it begins with a count")
  })
}

fn lowest(listed: [Text]) -> F64? {
  listed.filter_map(line => line.cut(')').0.cut_last(' ').1?.to_float()).min()
}

fn in_order(triangles: [Triangle]) -> List<Text> {
  triangles.map(triangle => as_obj([triangle])).sorted()
}

test "a sponge's pieces, hollows and mesh are those of a plain model" (seed: u64, to_remove: u8)
    with scenarios {
  var is_kept = any_sponge(seed)
  model = boxes_for(is_kept, overlap: 0.1)
  groups = groups_of(is_kept)
  largest = groups.find_where(group => groups.all(other => other.size <= group.size))
  var command = "model --cell 0.5 -o out", expected = "Pieces: {groups.size}\n"
  for n, group in groups {
    is_removed = n != largest and (to_remove >> (n % 8)) & 1 == 1
    role = if n == largest {
      "main"
    } else if is_removed {
      "floating, removed"
    } else {
      "floating, kept"
    }

    expected.add("  {n + 1}. {role}: {described(group)}\n")
    if is_removed {
      command.add(" --remove {n + 1}")
      for cell in group { is_kept[cell] = false }
    }
  }

  sealed = groups_of(is_kept.map(kept => not kept)).filter(group => not group.has(0))
  expected.add("Sealed hollows: {sealed.size}\n")
  for group in sealed.sorted_by(group => -group.size) { expected.add("  - {described(group)}\n") }

  with_tool(() => {
    write_file("model", as_obj(model))
    outcome = run_command(command)
    expect outcome.exit_code == 0 and outcome.stdout.contains("\n{expected}Parts thinner")
    saved = saved_triangles("out")
    for cell, kept in is_kept {
      [x, y, z] = corner_of(sponge.cell(cell), 0.5)
      expect plain.winding_number(saved, point(x, y, z)).is_near(F64(Int(kept)), 1e-9)
    }
  })
}

test "a repaired sponge's mesh has just the listed cells and troubles, and stands as before" (
  seed: u64,
  asked: [Bool; 4],
) with scenarios {
  model = boxes_for(any_sponge(seed), overlap: -0.1)
  sizes = "--cell 0.5 --thickness {["0.5", "1", "1.5"][Int(seed % 3)]}"
  var command = "model {sizes} -o out"
  for n, option in ["--fill 0.25", "--join 1", "--thicken", "--remove-floating"] {
    if asked[n] or n == 0 and not asked[1] and not asked[2] { command.add(" {option}") }
  }

  with_tool(() => {
    write_file("model", as_obj(model))
    (first, second) = (run_command(command).stdout, run_command("out {sizes}").stdout)
    expect cells_under("Pieces", second)
      == ["Pieces", "Filled", "Joined", "Thickened"].sum(heading => cells_under(heading, first))
    for heading in ["Sealed hollows", "Parts thinner"] {
      expect listed_under(heading, second) == listed_under(heading, first)
    }

    (floating, all) = (listed_under("Floating after", first), listed_under("Pieces", second))
    expect all.size == floating.size + 1 and floating.all(piece => all.has(piece))
    expect lowest(all) == lowest(listed_under("Pieces", first))
  })
}

test "a split sponge's files are one piece each, and share out the one mesh's cells" (
  seed: u64,
  asked: [Bool; 4],
) with scenarios {
  model = boxes_for(any_sponge(seed), overlap: -0.1)
  var command = "model --cell 0.5 --thickness 1"
  for n, option in ["--fill 0.25", "--join 0.5", "--thicken", "--remove-floating"] {
    if asked[n] { command.add(" {option}") }
  }

  with_tool(() => {
    write_file("model", as_obj(model))
    (whole, apart) = (run_command("{command} -o whole"), run_command("{command} -o out --split"))
    (before, some(wrote)) = apart.stdout.cut_text("Wrote") else panic("a mesh was saved")
    expect apart.exit_code == 0 and before == whole.stdout.cut_text("Wrote").0

    var together = List<Triangle>(), volume = 0.0
    for line in "Wrote{wrote}".lines() {
      name = line.cut(':').0.replace("Wrote", "out").replace(" piece ", "-")
      expect line.ends_with(": {saved_triangles(name).size.with_commas()} triangles")
      alone = run_command("{name} --cell 0.5").stdout
      expect alone.contains("Inside-out parts: 0\n") and alone.contains("Pieces: 1\n")
      together.append(saved_triangles(name))
      volume += F64(cells_under("Pieces", alone)) / 8.0
    }

    expect in_order(together) == in_order(saved_triangles("whole"))
      and volume.is_near(volume_of("whole"), 1e-9)
  })
}
