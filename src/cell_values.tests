import random

test "the values are those of a plain list, with a place for every cell" (seed: u64) {
  var rng = random.new(seed)
  density = rng.float()
  is_marked = List.filled_by(rng.below(200), _ => rng.chance(density))
  cells = List.filled_by(is_marked.size, cell => cell).filter(cell => is_marked[cell])
  var values = CellValues.filled(Marks.of(is_marked), 0)
  for cell in cells { values.set(cell, 3 * cell) }
  expect values == CellValues.filled_by<Int>(Marks.of(is_marked), cell => 3 * cell)
  expect cells.all(cell => values.at(cell) == 3 * cell)
  expect values.cells_where(value => value % 2 == 0).flags()
    == List.filled_by(is_marked.size, cell => is_marked[cell] and cell % 2 == 0)

  start = rng.between(-70, 270)
  end = start + rng.below(140)
  expect values.between(start, end)
    == cells.filter(cell => start <= cell < end).map(cell => 3 * cell)
}
