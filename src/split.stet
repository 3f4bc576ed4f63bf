// Takes the finished solid apart, so that each piece can have a file of its own.
import ./extent { Extent }
import ./grid { Grid }
import ./marks { Marks, Run }
import ./regions { Regions }
import ./selection { Selection }

// These pieces are numbered afresh, from the bottom up, so the code calls them regions.
pub type Split {
  pub readonly is_solid: ProofOnly<Marks>,
  pub readonly grid: Grid,
  regions: Regions,
  boxes: List<Extent>,  // Region n's box and runs are at n - 1.
  runs: List<List<Run>>,
}
  claim @grid.lattice.surrounds(@is_solid), @grid.keeps_planes_apart()

  // Each solid cell is in one region, and each region is one piece.
  claim @regions.are_those_of(@grid.lattice.by_faces(@is_solid))
  claim @boxes.size == @regions.count
  claim every i, box in @boxes { box.is_around(@regions, i + 1, @grid.lattice) }
  claim are_grouped(@runs, @regions, @regions.runs.size)

// Each of the first `count` runs is in its own region's group, and nothing else is in any.
spec fn are_grouped(groups: [List<Run>], found: Regions, count: Int) -> Bool {
  groups.size == found.count
    and 0 <= count <= found.runs.size
    and (every at in 0..count { groups[found.labels[at] - 1].has(found.runs[at]) })
    and every i, group in groups {
      every run in group {
        any at in 0..count { found.runs[at] == run and found.labels[at] == i + 1 }
      }
    }
}

pub fn Split.new(is_solid: Marks, grid: Grid) -> Split {
  proved require grid.lattice.surrounds(is_solid), grid.keeps_planes_apart()
  claim identical(result.is_solid, is_solid), identical(result.grid, grid)

  found = regions.find(is_solid, grid.lattice.face_steps())
  boxes = extent.of_each(found, grid.lattice)
  var runs = List.filled(found.count, List<Run>())
  for index, run in found.runs {
    invariant are_grouped(runs, found, index)

    runs[found.labels[index] - 1].push(run)
  }

  Split { is_solid: proof_only(is_solid), grid, regions: found, boxes, runs }
}

// These cells are in just the places of the region's.
pub spec fn Split.is_region(self, region: Int, cells: Marks, grid: Grid) -> Bool {
  opaque

  any runs: List<Run> {
    (every cell in 0..@is_solid.size {
      marks.cover(runs, cell) == (@regions.label(cell) == region)
    }) and @grid.has_same_runs(runs, grid, cells)
  }
}

// The region's cells, on a grid that just fits them, so that a speck costs little in a large model.
pub fn Split.cut_out(self, region: Int) -> (Marks, Grid) {
  claim result.1.lattice.surrounds(result.0), result.1.keeps_planes_apart()
  claim @is_region(region, result.0, result.1)

  box = @boxes[region - 1]
  snug = @grid.narrowed(box.low, box.high)
  prove every cell in 0..@is_solid.size {
    marks.cover(@runs[region - 1], cell) == (@regions.label(cell) == region)
  }

  prove @grid.shares_runs(@runs[region - 1], snug)
  proof @grid.keeps_planes_of(snug)
  (@grid.runs_in(snug, @runs[region - 1]), snug)
}

// A region, and the number of the file that it goes into. The main piece's file has no number.
pub data Output { region: Int, number: Int? }

// Each region is in exactly one output.
pub spec fn Split.is_shared_among(self, outputs: [Output]) -> Bool {
  (every output in outputs { 1 <= output.region <= @regions.count })
    and (every i in 0..Int(@regions.count) {
      any output in outputs { output.region == i + 1 }
    })
    and every j, output in outputs {
      every i in 0..j { outputs[i].region != output.region }
    }
}

// Each marked region is in exactly one output, and no other is in any.
spec fn are_marked(outputs: [Output], has_output: [Bool]) -> Bool {
  (every output in outputs {
    1 <= output.region <= has_output.size and has_output[output.region - 1]
  })
    and (every i, is_marked in has_output {
      if is_marked {
        any output in outputs { output.region == i + 1 }
      }
    })
    and every j, output in outputs {
      every i in 0..j { outputs[i].region != output.region }
    }
}

// Only the first has no number, and the others' rise, up to `last`.
spec fn numbers_rise(outputs: [Output], last: Int) -> Bool {
  outputs.size > 0 and outputs[0].number is none and every j in 1..outputs.size {
    outputs[j].number is some(n)
      and 1 <= n <= last
      and every i in 1..j { (outputs[i].number else 0) < n }
  }
}

// An output for each region: the main one, and then the others by rising number.
pub fn Split.outputs(self, selection: Selection) -> List<Output> {
  claim @is_shared_among(result)
  claim numbers_rise(result, selection.pieces.list.size + result.size)
  claim result[0].region == @regions.label(selection.main_cell_in(@grid))

  main = Int(@regions.label_of(selection.main_cell_in(@grid)))
  var outputs: List<Output> = [Output { region: main, number: none }]
  var has_output = List.filled(@boxes.size, false)
  has_output[main - 1] = true
  first_cells = selection.first_cells_in(@grid)
  for index, kept in first_cells {
    invariant are_marked(outputs, has_output)
      and numbers_rise(outputs, index)
      and outputs[0].region == main

    region = Int(@regions.label_of(kept else continue))
    if not has_output[region - 1] {
      has_output[region - 1] = true
      outputs.push(Output { region, number: index + 1 })
    }
  }

  // What's left is made only of added cells.
  var number = first_cells.size
  for index in 0..has_output.size {
    invariant are_marked(outputs, has_output)
      and numbers_rise(outputs, number)
      and outputs[0].region == main
    invariant first_cells.size <= number <= first_cells.size + outputs.size
      and every i in 0..index { has_output[i] }

    if not has_output[index] {
      has_output[index] = true
      number += 1
      outputs.push(Output { region: index + 1, number })
    }
  }

  outputs
}

// A file's own name, with the number before its last dot, or at the end if it has none.
pub fn numbered_name(name: Str, number: Int) -> Text {
  (stem, extension) = name.cut_last('.')
  if extension is some(ending) { "{stem}-{number}.{ending}" } else { "{name}-{number}" }
}
