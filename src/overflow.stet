// Tells a star whose core overflowed to +infinity from a stray bad pixel, by the light beside it.
import ./frames { Frame }
import ./neighbors
import ./pixel { height_above, is_overflow }
import ./rules

// The least reading that's saved as +infinity.
const overflow_level = 65_520.0

// Even a star that's one pixel wide at half maximum has this share of its height in the next pixel.
const min_rim_share = 1.0 / 16.0

pub fn has_burnt_core(frame: Frame, median: F64) -> Bool {
  claim result == rules.has_burnt_core(frame, median)

  for index, each in frame.pixels {
    if is_overflow(each) and has_rim(frame, index % frame.side, index / frame.side, median) {
      return true
    }
  }

  false
}

fn has_rim(frame: Frame, x: Int, y: Int, median: F64) -> Bool {
  require 0 <= x < frame.side, 0 <= y < frame.side
  proved require is_overflow(frame.pixel_at(x, y))

  claim result == rules.has_rim_at(frame, x, y, median)

  least_height = min_rim_share * (overflow_level - median)
  neighbors.has_any(frame, x, y, other => height_above(other, median) >= least_height)
}
