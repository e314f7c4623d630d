import random

fn background_of(pixels: [F16]) -> Background? { estimate(pixels, try take_census(pixels)) }
fn halves(values: [F64]) -> List<F16> { values.map(value => F16.from_f64(value)) }

// The slow and obvious version, which sorts floats.
fn plain_background(pixels: [F16]) -> Background? {
  values = pixels
    .map(each => F64(each.to_f32()))
    .filter(value => value.is_finite())
    .sorted_by(value => value)
  if values.is_empty() { return none }
  median = (values[(values.size - 1) / 2] + values[values.size / 2]) / 2.0
  percentile = values[values.size * 16 / 100]
  Background {
    median,
    noise: median - percentile,
    is_floored: percentile == median or percentile == values[0],
  }
}

test "the median of an odd and an even number of pixels" {
  expect background_of(halves([9.0, -2.0, 4.0]))?.median == 4.0
  expect background_of(halves([9.0, -2.0, 4.0, 1.0]))?.median == 2.5
  expect background_of(halves([-65504.0, 65504.0]))?.median == 0.0
}

test "NaN and infinite pixels don't move the median, even as the majority" {
  bad = each(F64.nan(), F64.infinity(), -F64.infinity())
  expect background_of(halves([bad, 1.0, bad, 2.0, bad, 7.0, bad]))?.median == 2.0
  expect background_of(halves([bad, bad])) is none
}

test "any bit patterns give what sorting gives" (patterns: List<u16>) {
  pixels = patterns.map(bits => F16.from_bits(bits))
  expect background_of(pixels) == plain_background(pixels)
}

// Neighboring patterns make ties, and straddle the zeros and the edges of the finite range.
test "crowded bit patterns give what sorting gives" (seed: u32, size: u8) {
  var rng = random.new(seed)
  pixels = List.filled_by(size, _ => {
    edge = [0, 0x7bfe, 0x8000, 0xfbfe][rng.below(4)]
    F16.from_bits(u16(edge + rng.below(4)))
  })

  expect background_of(pixels) == plain_background(pixels)
}

test "a large frame's noise is its standard deviation" {
  var rng = random.new(1)
  pixels = List.filled_by(300 * 300, _ => F16.from_f64(500.0 + 20.0 * rng.normal()))
  found = try background_of(pixels)
  expect found == plain_background(pixels)
  expect found.median.is_near(500.0, 0.5) and found.noise.is_near(20.0, 0.5)
}
