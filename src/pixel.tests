test "every bit pattern is classified as its float is" {
  for bits in 0..=0xffff {
    pixel = F16.from_bits(u16(bits))
    expect is_finite(pixel) == pixel.to_f32().is_finite()
    expect is_overflow(pixel) == (pixel.to_f32() == F32.infinity())
  }
}

test "every finite pixel's ordinal leads back to its value" {
  for bits in 0..=0xffff {
    pixel = F16.from_bits(u16(bits))
    if is_finite(pixel) { expect value_at(ordinal(pixel)) == pixel.to_f32() }
  }
}

test "ordinals are in the order of their values" {
  for position in -max_ordinal..max_ordinal { expect value_at(position) < value_at(position + 1) }
}
