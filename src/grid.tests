import ./shapes { cube, point }
import ./solids { points_of, speckled }

fn around_cube(low: F64, high: F64, cell_size: F64) -> Grid {
  Grid.around(Bounds.around(cube(low, high)), cell_size)
}

test "the grid covers the model, with a margin of one cell" {
  grid = Grid.around(Bounds { low: point(-0.7, 0.1, 2.1), high: point(0.7, 0.1, 3.4) }, 0.5)
  expect grid.lattice.sides == [6, 3, 5]
  expect grid.corner([1, 1, 1]) == point(-1.0, 0.0, 2.0)
  expect grid.corner([5, 2, 4]) == point(1.0, 0.5, 3.5)
  expect (grid.sample([1, 1, 1]) - point(-0.75, 0.25, 2.25)).length() < 0.001
}

test "a grid that can't be numbered is refused" {
  expect around_cube(0.0, 1.0, each(1e-4, 1e-30, 1e-320)) fails :too_many_cells
}

test "a grid that an STL file can't hold is refused" {
  expect around_cube(1e8, 1e8 + 8.0, 1.0) fails :beyond_precision
  expect around_cube(1e30, 1e30, 1.0) fails :beyond_precision
  expect around_cube(0.0, 1.0, 1e300) fails :beyond_precision
}

test "a wider grid has the same cells in the same places" (seed: u64, extra: u8) {
  grid = Grid.around(Bounds { low: point(-0.7, 0.1, 2.1), high: point(0.7, 1.1, 3.4) }, 0.5)
  wider = grid.widened(Int(extra) % 4)
  cells = Marks.of(speckled(grid.lattice, seed))
  expect points_of(grid.marks_in(wider, cells).flags(), wider) == points_of(cells.flags(), grid)
}

test "a wider grid has the same limits" {
  expect around_cube(0.0, 1280.0, 1.0).widened(3).lattice.sides == [1289; 3]
  expect around_cube(0.0, 1280.0, 1.0).widened(4) fails :too_many_cells
  expect around_cube(16_777_210.0, 16_777_212.0, 1.0).widened(4) fails :beyond_precision
}
