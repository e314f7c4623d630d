test "every bit pattern is classified as its float is" {
  for bits in 0..=0xffff {
    pixel = F16.from_bits(u16(bits))
    expect is_finite(pixel) == pixel.to_f32().is_finite()
  }
}
