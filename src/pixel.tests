test "every bit pattern is classified as its float is" {
  for bits in 0..=0xffff {
    pixel = F16.from_bits(u16(bits))
    expect is_finite(pixel) == pixel.to_f32().is_finite()
    expect is_overflow(pixel) == (pixel.to_f32() == F32.infinity())
  }
}

test "every finite pixel's ordinal leads back to its value" {
  for bits in 0..=0xffff {
    pixel = F16.from_bits(u16(bits))
    if is_finite(pixel) { expect value_at(ordinal(pixel)) == pixel.to_f32() }
  }
}

test "ordinals are in the order of their values" {
  for position in -max_ordinal..max_ordinal { expect value_at(position) < value_at(position + 1) }
}

test "a reading is rounded down, from either end of every gap between half floats" {
  for position in 0..max_ordinal {
    (below, above) = (value_at(position), value_at(position + 1))
    expect F64(round_down(below.nextafter(above)).to_f32()) == below
    expect F64(round_down(above.nextafter(below)).to_f32()) == below
    expect F64(round_down(above).to_f32()) == above
  }

  expect round_down(each(65_505.0, 65_520.0, 65_536.0, F64.max_value())).to_f32() == 65_504.0
}
