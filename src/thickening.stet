// Lays a ball over each thin cell, at the places where it adds the fewest cells, but at least one.
// A place is a ball's center, as in balls.stet. Each place's cost is counted once, however many
// thin cells it covers.
import ./balls { Rod }
import ./cell_values { CellValues }
import ./lattice { Lattice }
import ./marks { Marks, Run }
import ./shares

// A rod of this ball fits in a word, and its count of cells in a u16.
pub const widest_ball = 32
pub type Width = Int where 2 <= it <= widest_ball

// The cost of a place that doesn't count.
const unfit = u16.max_value()

// Marks the cells of all the balls. Each keeps within the margin, and doesn't reach below `floor`.
pub fn find(
  take is_thin: Marks,
  is_solid: Marks,
  lattice: Lattice,
  floor: Int,
  width: Width,
) -> Marks {
  rods = balls.rods(lattice, width)
  rods_back = rods.map(rod => Rod { start: 1 - rod.end, end: 1 - rod.start })
  costs = CellValues.filled_by<u16>(swept(is_thin, rods_back), place => {
    if has_room(place, lattice, floor, width) { cost_of(place, rods, is_solid) } else { unfit }
  })

  least_costs = CellValues.filled_by<u16>(is_thin, cell => {
    var least = unfit
    for rod in rods_back {
      for cost in costs.between(cell + rod.start, cell + rod.end) { least = min(least, cost) }
    }

    least
  })

  cheapest = shares.filter_map(costs.cells, place => {
    cost = costs.at(place)
    is_cheapest = cost != unfit
      and rods.any(rod => least_costs.between(place + rod.start, place + rod.end).has(cost))
    if is_cheapest { u32(place) } else { none }
  })

  var chosen = Marks(is_solid.size)
  for place in cheapest { chosen.add(place) }
  swept(chosen, rods)
}

// The cells that the rods cover from any of the marked cells.
fn swept(from: Marks, rods: [Rod]) -> Marks {
  var covered = Marks(from.size)
  for run in from.runs() {
    for rod in rods {
      // A place beyond the lattice has no room for a ball.
      (start, end) = (max(run.start + rod.start, 0), min(run.end - 1 + rod.end, from.size))
      if start < end { covered.add_run(Run { start: u32(start), end: u32(end) }) }
    }
  }

  covered
}

fn has_room(place: Int, lattice: Lattice, floor: Int, width: Width) -> Bool {
  [x, y, z] = lattice.cell(place)
  (back, forth) = ((width - 1) / 2, width / 2)
  z - back >= floor
    and lattice.is_within_margin([x - back, y - back, z - back])
    and lattice.is_within_margin([x + forth, y + forth, z + forth])
}

fn cost_of(place: Int, rods: [Rod], is_solid: Marks) -> u16 {
  added = rods.sum(rod => {
    (~is_solid.word_from(place + rod.start) & ((u64(1) << (rod.end - rod.start)) - 1)).count_ones()
  })

  if added == 0 { unfit } else { u16(added) }
}
