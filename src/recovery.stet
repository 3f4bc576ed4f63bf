// Brings back each missed surface that has a link, which is a cell that touches both it and a kept
// cell. This is the first thing that --thicken does.
import ./lattice { Lattice }
import ./marks { Marks }
import ./regions

// Marks those surfaces and their links. The lattice needs a cell to spare on each side, within its
// margin.
pub fn find(is_missed: Marks, kept: Marks, lattice: Lattice) -> Marks {
  steps = lattice.touching_steps()
  var cells = is_missed.spread(steps).shared_with(kept.spread(steps))
  (surfaces, is_by_link) = (regions.find(is_missed, steps), cells.spread(steps))
  var linked = Set<u32>()
  for run in is_missed.shared_with(is_by_link).runs() { linked.add(surfaces.label_of(run.start)) }
  for index, surface in surfaces.labels {
    if linked.has(surface) { cells.add_run(surfaces.runs[index]) }
  }

  cells
}
