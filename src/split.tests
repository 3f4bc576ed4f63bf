import ./geometry { Point }
import ./lattice { Lattice }
import ./plain_regions
import ./plain_repair { places_of }
import ./solids { marked, speckled }

const space = Grid { lattice: Lattice { sides: [7, 5, 6] }, cell_size: 0.3, start: [-4, 0, 7] }

fn corners_of(is_marked: [Bool], grid: Grid) -> List<Point> {
  places_of(is_marked, grid.lattice).map(cell => grid.corner(cell))
}

test "each piece of a sponge is cut out whole and alone, and stays in its place" (seed: u64) {
  is_solid = speckled(space.lattice, seed)
  labels = plain_regions.labels(is_solid, space.lattice.face_steps())
  parts = Split(Marks.of(is_solid), space)
  for region in 1..=Int(labels.max() else 0) {
    (cells, grid) = parts.cut_out(region)
    expect corners_of(cells.flags(), grid) == corners_of(labels.map(n => n == region), space)
  }
}

test "a speck's grid is just the speck and a margin" {
  is_solid = marked(space.lattice, cell => cell[2] == 1 or cell == [4, 2, 3])
  (cells, grid) = Split(Marks.of(is_solid), space).cut_out(2)
  expect grid.lattice.sides == [3; 3] and cells.runs() == [Run { start: 13, end: 14 }]
}
