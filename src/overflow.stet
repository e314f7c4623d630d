// Tells a star whose core overflowed to +infinity from a stray bad pixel, by the light beside it.
import half { F16 }
import ./frames { Frame }
import ./pixel { height_above, is_finite, is_overflow }
import ./rules

// The least reading that's saved as +infinity.
const overflow_level = 65_520.0

// Even a star that's one pixel wide at half maximum has this share of its height in the next pixel.
const min_rim_share = 1.0 / 16.0

pub fn has_burnt_core(frame: Frame, median: F64) -> Bool {
  claim result == rules.has_burnt_core(frame, median)

  for y in 0..frame.side {
    for x in 0..frame.side {
      if is_overflow(frame.pixel_at(x, y)) and has_rim(frame, x, y, median) { return true }
    }
  }

  false
}

fn has_rim(frame: Frame, x: Int, y: Int, median: F64) -> Bool {
  require 0 <= x < frame.side, 0 <= y < frame.side

  claim result == rules.has_rim_at(frame, x, y, median)

  for row in max(y - 1, 0)..min(y + 2, frame.side) {
    for column in max(x - 1, 0)..min(x + 2, frame.side) {
      if is_lit(frame.pixel_at(column, row), median) { return true }
    }
  }

  false
}

fn is_lit(pixel: F16, median: F64) -> Bool {
  is_finite(pixel) and height_above(pixel, median) >= min_rim_share * (overflow_level - median)
}
