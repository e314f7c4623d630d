// Classifies and orders half-float pixels by their bit patterns.
import half { F16 }

pub const sign_bit = 0x8000
const magnitude_mask = 0x7fff
const infinity_bits = 0x7c00
pub const max_ordinal = infinity_bits - 1

// A finite half float's place among all of them. Both zeros are at 0, and a brighter pixel has a
// larger ordinal. A NaN or an infinity has none.
pub type Ordinal = Int where -max_ordinal <= it <= max_ordinal

// Whether the pixel is neither a NaN nor an infinity, whose exponent bits are all ones.
pub fn is_finite(pixel: F16) -> Bool { (pixel.bits() & magnitude_mask) < infinity_bits }

// Whether the pixel is +infinity, which is what a reading of 65,520 or more is saved as.
pub fn is_overflow(pixel: F16) -> Bool { pixel.bits() == infinity_bits }

// The result is an Ordinal if the pixel is finite. It's an i16 so that loops use narrow lanes.
pub fn ordinal(pixel: F16) -> i16 {
  magnitude = i16(pixel.bits() & magnitude_mask)
  if pixel.bits() < sign_bit { magnitude } else { -magnitude }
}

pub fn value_at(position: Ordinal) -> F64 {
  bits = if position >= 0 { position } else { sign_bit - position }
  F16.from_bits(u16(bits)).to_f32()
}
