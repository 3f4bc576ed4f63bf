test "exactly at the limit counts, however the division rounds" {
  (cell, micrometers) = each((0.2, 200), (0.1, 100), (0.07, 70), (0.035, 35), (1.3, 1300))
  for count in [1, 2, 3, 7, 29, 2644, 1_000_003, 2_000_000_000] {
    (length, volume) = (F64(count * micrometers) / 1e3, F64(count * micrometers.pow(3)) / 1e9)
    expect (whole_cells(length / cell), whole_cells(volume / cell.powi(3))) == (count, count)
    expect whole_cells(length * (1.0 - 1e-12) / cell) == count - 1
  }
}

expect whole_cells(each(1e300, F64.infinity())) == max_cells

test "the ball that thickens is from 2 to 32 cells wide" {
  (thickness, width) = each((0.01, 2), (1.0, 2), (2.01, 3), (6.4 / 0.2, 32), (2.24 / 0.07, 32))
  expect thickening_to(thickness) == :thicken(thickness, width)
  expect thickening_to(32.001) is none
}
