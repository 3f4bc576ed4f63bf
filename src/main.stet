// The command itself, and the only module that reads or writes anything.
import cli
import io
import system
import ./extent
import ./field { Field }
import ./grid { Grid, Unfit }
import ./hollows
import ./marks { Marks }
import ./mesh { Mesh }
import ./mesh_file
import ./missed
import ./patched { Patched }
import ./pieces { Permission, Pieces }
import ./repair { Figure, Repair }
import ./report
import ./selection { Selection }
import ./skin { Solid }
import ./split { Split }
import ./surface
import ./thickening
import ./thin

type Inputs = List<cli.File> where it.size > 0
type Length = F64 where it > 0.0 and it.is_finite(), "has to be more than 0"
type Volume = Length

// Joins overlapping, leaky meshes into one closed solid, and reports what may not print.
data Options {
  inputs: Inputs,           // STL or OBJ files, in millimeters
  out: cli.File?,           // write the solid to this file, as binary STL
  split: Bool,              // put each floating piece in its own file, beside that one
  cell: Length = 0.2,       // the size of a cell
  thickness: Length = 0.8,  // the least that the printer can make
  remove: List<Int>,        // leave out the floating piece with this number
  remove_floating: Bool,    // leave out every piece but the largest
  fill: Volume?,            // fill each sealed hollow of at most this volume
  join: Length?,            // join each floating piece to the nearest, across at most this gap
  thicken: Bool,            // build up thin parts, and bring back missed surfaces
  check: Bool,              // compare every cell with the plain version, which is far slower
}

Options is cli.Cli {
  inputs as "MESH",
  out as "-o --out FILE",
  cell as "--cell MM",
  thickness as "--thickness MM",
  remove as "--remove PIECE",
  fill as "--fill MM3",
  join as "--join MM"
}

fn Options.permission(self) -> Permission {
  Permission { all_floating: @remove_floating, named: @remove }
}

spec fn Options.asks_for(self, made: Repair) -> Bool {
  match made {
    :fill(_) => @fill is not none
    :join(_) => @join is not none
    :thicken(_, _) => @thicken
  }
}

spec fn Options.repair_count(self) -> Int {
  Int(@fill is not none) + Int(@join is not none) + Int(@thicken)
}

// In the order that each round tries them.
fn Options.repairs(self) -> List<Repair> {
  claim if succeeds {
    result.size == @repair_count() and every made in result { @asks_for(made) }
  }

  var repairs = List<Repair>()
  if @fill is some(volume) {
    repairs.push(:fill(repair.whole_cells(volume / @cell.powi(3))))
  }

  if @join is some(gap) { repairs.push(:join(repair.whole_cells(gap / @cell))) }
  if @thicken {
    repairs.push(
      repair.thickening_to(@thickness / @cell) else fail Trouble.bad_request.saying(
        "--thickness can't be over {thickening.widest_ball} times --cell with --thicken"
      )
    )
  }

  repairs
}

table Trouble | exit_code: u8 {
  bad_model   | 1
  bad_request | 2
  lost_output | 3
  wrong_cells | 4
}

data Failure { trouble: Trouble, message: Text }

fn Trouble.saying(self, take message: Text) -> Failure { Failure { trouble: self, message } }

fn print(text: Str) {
  claim if succeeds { io.printed() == text.bytes }

  io.write_stdout(text) catch e { fail Trouble.lost_output.saying("the report was lost: {e}") }
}

fn read_inputs(options: Options) -> Mesh {
  var mesh = Mesh {}
  for input in options.inputs {
    contents = io.read(input.path()) catch e { fail Trouble.bad_request.saying("{e}") }
    mesh_file.add_to(edit mesh, contents) catch damage {
      fail Trouble.bad_model.saying("\"{input.text()}\": {damage.message()}")
    }
  }

  mesh
}

// The system has said that these aren't one file.
spec fn are_different(input: Path, out: Path) -> Bool {
  any io.is_same_file(first, second) returned false { first == input and second == out }
}

spec fn is_no_input(path: Path, options: Options) -> Bool {
  every input in options.inputs { are_different(input.path(), path) }
}

fn is_input(path: Path, options: Options) -> Bool {
  claim if succeeds and not result { is_no_input(path, options) }

  for input in options.inputs {
    if io.is_same_file(input.path(), path) { return true }
  }

  false
}

fn protect_inputs(options: Options) {
  claim if succeeds and options.out is some(out) { is_no_input(out.path(), options) }

  out = options.out else return
  is_taken = is_input(out.path(), options) catch e { fail Trouble.bad_request.saying("{e}") }
  if is_taken {
    fail Trouble.bad_request.saying("--out is one of the inputs")
  }
}

fn refusal(unfit: Unfit) -> Failure {
  Trouble.bad_request.saying(match unfit {
    :too_many_cells => "that would take over 2 billion cells, so choose a larger --cell"
    :beyond_precision => "an STL file can't hold cells of this size so far from the origin"
  })
}

fn save_mesh(out: Path, is_solid: Marks, grid: Grid, number: Int?) {
  // With these, the mesh is closed and encloses just these cells (skin.stet).
  proved require grid.lattice.surrounds(is_solid), grid.keeps_planes_apart()
  claim before surface.write(cells, within, count, _) {
    identical(cells, is_solid)
      and identical(within, grid)
      and count == Solid { cells, lattice: grid.lattice }.mesh().size
  }

  // That replaces the file whole, or not at all.
  claim never uses files except [io.save_with]
  claim before io.save_with(path, is_durable, _) { path == out and is_durable }

  count = u32.of(surface.triangle_count(is_solid, grid.lattice))
    else fail Trouble.lost_output.saying("the mesh is too large for STL")
  io.save_with(out, add => { _ = surface.write(is_solid, grid, count, add) }) catch e {
    fail Trouble.lost_output.saying("{e}")
  }

  print(report.written(number, count))
}

// The main piece has no number, and goes into --out itself.
fn path_of(out: cli.File, number: Int?) -> Path {
  n = number else return out.path()
  (start, end) = out.setting().path_text().cut_last('/')
  beside: Path = "{out.setting().parent_folder()}/{split.numbered_name(end else start, n)}"
  beside.any_links()  // A link is followed, as one at --out is.
}

fn stat(path: Path) -> io.Stat? {
  io.stat(path) catch e { fail Trouble.lost_output.saying("{e}") }
}

fn save_pieces(out: cli.File, solid: Split, selection: Selection, options: Options) {
  // Each piece is saved in turn, with just its own cells, and under its own number.
  claim before save_mesh(path, cells, grid, number) {
    last Split.outputs returned outputs
      and solid.is_shared_among(outputs)
      and outputs.get(save_mesh.calls.size) is some(output)
      and solid.is_region(output.region, cells, grid)
      and number == output.number
      and path == path_of(out, number)
      and is_no_input(path, options)
  }

  claim if succeeds {
    last Split.outputs returned outputs
      and save_mesh.calls.size == outputs.size
      and save_mesh never failed
  }

  outputs = solid.outputs(selection)
  for done, output in outputs {
    invariant every i in 0..done { is_no_input(path_of(out, outputs[i].number), options) }

    path = path_of(out, output.number)
    is_taken = is_input(path, options) catch e { fail Trouble.lost_output.saying("{e}") }
    if is_taken {
      fail Trouble.bad_request.saying(
        "--split would replace \"{path}\", which is one of the inputs"
      )
    }
  }

  // Links can lead two names to one file, even one that isn't there until it's been written.
  var written = Set<io.Stat>()
  for done, output in outputs {
    invariant save_mesh.calls.size == done

    path = path_of(out, output.number)
    if stat(path) is some(found) and written.has(found) {
      fail Trouble.lost_output.saying("\"{path}\" leads to another piece's file")
    }

    (cells, grid) = solid.cut_out(output.region)
    save_mesh(path, cells, grid, output.number)
    if stat(path) is some(found) { written.add(found) }
  }
}

fn save(out: cli.File, is_solid: Marks, grid: Grid, selection: Selection, options: Options) {
  proved require grid.lattice.surrounds(is_solid), grid.keeps_planes_apart()

  // These cells are saved in one mesh, or they're what's split.
  claim if succeeds {
    if options.split {
      save_pieces returned _
        and last Split.outputs returned outputs
        and save_mesh.calls.size == outputs.size
    } else {
      save_mesh returned _
    }
  }

  claim before save_mesh(_, cells, within, _) {
    options.split or identical(cells, is_solid) and identical(within, grid)
  }

  claim before save_pieces(_, solid, _, _) {
    identical(solid.is_solid, is_solid) and identical(solid.grid, grid)
  }

  if options.split {
    save_pieces(out, Split(is_solid, grid), selection, options)
  } else {
    save_mesh(out.path(), is_solid, grid, none)
  }
}

// Returns the cells of the missed surfaces that it lists.
fn report_sampling(mesh: Mesh, sampled: Field, grid: Grid) -> Marks {
  print(report.sampling(sampled, grid))
  inside_out = extent.of_connected(sampled.is_inside_out, grid.lattice)
  print(report.findings("Inside-out parts", inside_out, grid))
  is_missed = missed.find(mesh, sampled.is_solid, grid)
  print(report.touching("Missed surfaces, too thin to fill a cell", is_missed, grid))
  is_missed
}

fn report_check(differences: field.Differences) {
  print(report.comparison(differences))
  if differences.outside_band > 0 {
    fail Trouble.wrong_cells.saying("the plain version disagrees outside the band, which is a bug")
  }
}

fn report_printing_risks(kept: Marks, options: Options, grid: Grid) {
  print(report.findings("Sealed hollows", hollows.find(kept, grid.lattice), grid))
  thin_parts = thin.parts(kept, grid.lattice, options.thickness / options.cell)
  print(report.findings(thin_title(options.thickness), thin_parts, grid))
}

fn thin_title(thickness: F64) -> Text { "Parts thinner than {thickness} mm" }

// Lists the pieces, and returns the cells that go into the mesh.
fn choose_cells(selection: Selection) -> Marks {
  Selection { pieces: found, permission, grid } = selection
  main_piece = found.main() else fail Trouble.bad_model.saying(
    "no cell is solid: the model is flat, or thinner than --cell"
  )

  // A wrong number probably comes from a report on another model, so the others can't be trusted.
  for number in permission.named {
    if number == main_piece or not 1 <= number <= found.list.size {
      print(report.piece_list(found, Permission {}, grid))
      fail Trouble.bad_request.saying("--remove {number} doesn't name a floating piece")
    }
  }

  print(report.piece_list(found, permission, grid))
  found.kept_cells(permission)
}

spec fn has_listed_cells(title: Str, cells: Marks, grid: Grid) -> Bool {
  any print(text) returned _ { report.lists_cells(text, title, cells, grid) }
}

// Makes the repairs, and lists what each added and what still floats.
fn repair_and_report(repairs: [Repair], figure: Figure) -> Patched {
  proved require figure.grid.lattice.surrounds(figure.kept)
  claim if succeeds {
    last repair.make(made, start) returned solid
      and identical(made, repairs)
      and identical(start, figure)
      and identical(result, solid)
  }

  claim if succeeds {
    identical(result.kept, figure.kept) and result.lattice == figure.grid.lattice
  }

  claim if succeeds {
    result.added.size == repairs.size
      and every n, made in repairs { has_listed_cells(made.title(), result.added[n], figure.grid) }
  }

  claim if succeeds {
    last repair.floating returned found
      and repair.lists_floating(found, result.is_solid, result.lattice, figure.main_cell)
      and any print(text) returned _ {
        report.lists_findings(text, "Floating after repairs", found, figure.grid)
      }
  }

  (solid, grid) = (repair.make(repairs, figure), figure.grid)
  for n, made in repairs {
    invariant every i in 0..n { has_listed_cells(repairs[i].title(), solid.added[i], grid) }

    print(report.touching(made.title(), solid.added[n], grid))
  }

  floating = repair.floating(solid.is_solid, grid.lattice, figure.main_cell)
  print(report.findings("Floating after repairs", floating, grid))
  solid
}

spec fn has_listed(found: Pieces, options: Options, grid: Grid) -> Bool {
  any print(text) returned _ { report.lists_pieces(text, found, options.permission(), grid) }
}

spec fn has_listed_risks(kept: Marks, options: Options, grid: Grid) -> Bool {
  grid.lattice.surrounds(kept)
    and last hollows.find returned sealed
    and hollows.are_listed(sealed, kept, grid.lattice)
    and (any print(text) returned _ { report.lists_findings(text, "Sealed hollows", sealed, grid) })
    and last thin.parts(searched, _, _) returned thin_parts
    and identical(searched, kept)
    and any print(text) returned _ {
      report.lists_findings(text, thin_title(options.thickness), thin_parts, grid)
    }
}

// These are the kept cells, on the grid that was sampled. Or if the command line asked for repairs,
// they're what those made of the kept cells (patched.stet), and the repairs have been listed.
spec fn is_outcome(is_solid: Marks, grid: Grid, options: Options) -> Bool {
  last field.sample(_, space) returned _
    and last pieces.find returned listed
    and last Pieces.kept_cells returned kept
    and if options.repair_count() == 0 {
      identical(is_solid, kept) and identical(grid, space)
    } else {
      last repair_and_report(repairs, figure) returned solid
        and repairs.size == options.repair_count()
        and (every made in repairs { options.asks_for(made) })
        and space.has_same_marks(kept, grid, solid.kept)
        and (any cell in 0..kept.size {
          listed.number(cell) == listed.main() and space.is_same_cell(cell, grid, figure.main_cell)
        })
        and identical(is_solid, solid.is_solid)
        and identical(grid, figure.grid)
    }
}

fn run(options: Options) {
  // What's saved is the kept cells, with no repair that the command line didn't ask for.
  claim before save(_, saved, grid, _, _) { is_outcome(saved, grid, options) }
  claim before save(_, _, _, _, asked) { asked.split == options.split }
  claim never uses save_mesh except [save]

  // Every solid cell is kept, unless the command line said that its piece may go, and no other is.
  claim before save(_, _, _, _, _) {
    last field.sample returned decided
      and last pieces.find returned listed
      and last Pieces.kept_cells returned kept
      and kept.size == decided.is_solid.size
      and kept.size == listed.regions.size
      and every cell in 0..kept.size {
        kept.contains(cell) == decided.is_solid.contains(cell)
          or (not kept.contains(cell)
            and (options.remove_floating or options.remove.has(listed.number(cell))))
      }
  }

  // A floating piece that the command line named does go.
  claim before save(_, _, _, _, _) {
    last pieces.find returned listed
      and last Pieces.kept_cells returned kept
      and every cell in 0..kept.size {
        number = listed.number(cell)
        if kept.contains(cell) and number != listed.main() {
          not options.remove_floating and not options.remove.has(number)
        }
      }
  }

  // The model that was read is sampled.
  claim before save(_, _, _, _, _) {
    last read_inputs returned model
      and last field.sample(sampled_model, _) returned _
      and identical(sampled_model, model)
  }

  // The pieces are those of the solid cells.
  claim before pieces.find(cells, lattice) {
    last field.sample(_, space) returned decided
      and identical(cells, decided.is_solid)
      and lattice == space.lattice
  }

  // The list has been printed first, and just the pieces that it doesn't call removed are kept.
  claim before save(_, _, _, _, _) {
    last field.sample(_, space) returned _
      and last pieces.find returned listed
      and has_listed(listed, options, space)
      and last Pieces.kept_cells returned kept
      and every cell in 0..kept.size {
        kept.contains(cell)
          == (listed.number(cell) != 0
            and not listed.is_removed(listed.number(cell), options.permission()))
      }
  }

  // The hollows and thin parts of what's saved have been printed too.
  claim before save(_, saved, grid, _, _) { has_listed_risks(saved, options, grid) }

  // A run that succeeds has printed all that, with or without a mesh, and has stated the band.
  claim if succeeds {
    last field.sample(_, space) returned decided
      and (any print(text) returned _ { report.states_band(text, decided.is_uncertain) })
      and last pieces.find returned listed
      and has_listed(listed, options, space)
      and last report_printing_risks(is_solid, _, within) returned _
      and is_outcome(is_solid, within, options)
      and has_listed_risks(is_solid, options, within)
  }

  claim if succeeds and options.out is not none { save returned _ }

  // Only --out is written, or with --split a piece's file, and it's none of the inputs.
  claim never uses files except [files.read, save_mesh]
  claim before save_mesh(path, _, _, number) {
    options.out is some(out)
      and (path == out.path() or options.split and path == path_of(out, number))
      and is_no_input(path, options)
  }

  if options.split and options.out is none {
    fail Trouble.bad_request.saying("--split needs -o, to name the files")
  }

  repairs = options.repairs()
  mesh = read_inputs(options)
  protect_inputs(options)
  grid = Grid.around(mesh.bounds(), options.cell) catch unfit { fail refusal(unfit) }
  room = grid.widened(repair.reach(repairs)) catch unfit { fail refusal(unfit) }
  print(report.plan(mesh.faces.size, grid))

  sampled = field.sample(mesh, grid)
  is_missed = report_sampling(mesh, sampled, grid)
  if options.check {
    report_check(sampled.compare_with_plain(mesh.triangles(), grid))
  }

  found = pieces.find(sampled.is_solid, grid.lattice)
  selection = Selection { pieces: found, permission: options.permission(), grid }
  kept = choose_cells(selection)
  (finished, finished_grid) = if repairs.is_empty() {
    (kept, grid)
  } else {
    (repair_and_report(repairs, Figure(selection, kept, is_missed, room)).is_solid, room)
  }

  // Proving this once spares the claims above a search through the rest of the run.
  prove is_outcome(finished, finished_grid, options)
  report_printing_risks(finished, options, finished_grid)
  if options.out is some(out) { save(out, finished, finished_grid, selection, options) }
}

fn main() -> u8 {
  claim never uses files except [files.read, run]

  options = cli.read<Options>("onesolid") catch e { return cli.report(e) }
  run(options) catch failure {
    return io.report(failure.trouble.exit_code, "onesolid: {system.unquoted_line(failure.message)}")
  }

  0
}
