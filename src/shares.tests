test "each marked cell is visited once and in order, whichever share it falls in" {
  size = 2 * small_share + each(0, 1, 63, 64)
  cells = List.filled_by(size, cell => cell).filter(cell => cell % 5 != 0)
  marked = Marks.of(List.filled_by(size, cell => cell % 5 != 0))
  expect filter_map<Int>(marked, cell => if cell % 3 == 0 { none } else { cell })
    == cells.filter(cell => cell % 3 != 0)
}
