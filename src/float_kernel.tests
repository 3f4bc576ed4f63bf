test "the falloff is within its limit" {
  for step in 0..3000 {
    square = F32(1.0 + F64(step) / 1000.0).ldexp(step % 33 * 2 - 14)
    expect (F64(falloff(square)) * F64(square).pow(1.5)).is_near(1.0, 0.85 * relative_error)
  }
}
