// Pockets of empty cells that resin can't drain from. Nothing drains past an edge or a corner.
import ./extent { Extent }
import ./lattice { Lattice }
import ./marks { Marks }

pub fn find(is_solid: Marks, lattice: Lattice) -> List<Extent> {
  spaces = extent.of_connected(is_solid.opposite(), lattice)

  // The first space is the open air, since the first cell is in the margin. A step that wraps
  // around to another row does no harm, as it leads from the margin to the margin.
  copy spaces[1..]
}
