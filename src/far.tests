test "a multiplied root is within three roundings of the true one" {
  for step in 0..3000 {
    square = F32(1.0 + F64(step) / 1000.0).ldexp(step % 17 * 2 - 16)
    expect (F64(multiplied_root(square)) / F64(square).sqrt()).is_near(1.0, 1.8e-7)
  }
}

test "the short series is good for angles of up to a quarter" {
  for step in 1..=250 {
    angle = F64(step) / 1000.0
    expect (F64(small_angle(F32(angle.tan()))) / angle).is_near(1.0, 2e-6)
  }
}
