// Classifies and orders half-float pixels by their bit patterns.
import half { F16 }

pub const sign_bit = 0x8000
const magnitude_mask = 0x7fff
const infinity_bits = 0x7c00
pub const max_ordinal = infinity_bits - 1

pub const nan = F16.from_bits(0x7e00)
pub const overflow = F16.from_bits(infinity_bits)

// A finite half float's place among all of them. Both zeros are at 0, and a brighter pixel has a
// larger ordinal. A NaN or an infinity has none.
pub type Ordinal = Int where -max_ordinal <= it <= max_ordinal

// A distance from the background, in the pixels' own units.
pub type Height = F64 where it.is_finite() and it > 0.0, "must be a finite number above 0"

// Whether the pixel is neither a NaN nor an infinity, whose exponent bits are all ones.
pub fn is_finite(pixel: F16) -> Bool { (pixel.bits() & magnitude_mask) < infinity_bits }

// Whether the pixel is +infinity, which is what a reading of 65,520 or more is saved as.
pub fn is_overflow(pixel: F16) -> Bool { pixel.bits() == infinity_bits }

// Whether the pixel is finite, and at or above the saturation level.
pub fn reaches(pixel: F16, level: F16) -> Bool {
  is_finite(pixel) and pixel.to_f32() >= level.to_f32()
}

// The result is an Ordinal if the pixel is finite. It's an i16 so that loops use narrow lanes.
pub fn ordinal(pixel: F16) -> i16 {
  magnitude = i16(pixel.bits() & magnitude_mask)
  if pixel.bits() < sign_bit { magnitude } else { -magnitude }
}

pub fn value_at(position: Ordinal) -> F64 {
  bits = if position >= 0 { position } else { sign_bit - position }
  F16.from_bits(u16(bits)).to_f32()
}

pub fn height_above(pixel: F16, median: F64) -> F64 { F64(pixel.to_f32()) - median }

// Returns the largest finite half float that isn't above `reading`. Nothing from `reading` up is
// saved as less, whether the camera rounds to the nearest or down.
pub fn round_down(reading: F64) -> F16 {
  require reading > 0.0

  // It's finite and not above the reading, and no next half float is both.
  claim result.bits() <= max_ordinal and F64(result.to_f32()) <= reading
  claim result.bits() == max_ordinal or not (value_at(result.bits() + 1) <= reading)

  var low: Ordinal = 0, high: Ordinal = max_ordinal
  while low < high {
    // The wanted half float is always from `low` to `high`.
    invariant low >= 0 and value_at(low) <= reading

    // Nothing above `high` could be it.
    invariant high == max_ordinal or not (value_at(high + 1) <= reading)

    middle = high - (high - low) / 2
    if value_at(middle) <= reading { low = middle } else { high = middle - 1 }
  }

  F16.from_bits(u16(low))
}
