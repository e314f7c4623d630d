// Classifies half-float pixels by their bit patterns.
import half { F16 }

const magnitude_mask = 0x7fff
const infinity_bits = 0x7c00

// Whether the pixel is neither a NaN nor an infinity, whose exponent bits are all ones.
pub fn is_finite(pixel: F16) -> Bool { (pixel.bits() & magnitude_mask) < infinity_bits }
