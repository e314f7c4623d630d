// The rules for listed pixels and spikes, as MANUAL.md and NOTES.md give them, for the claims.
//
// Like those in rules.stet, these restate the limits, so that they share no slip with the code.
import half { F16 }
import ./bad_pixels { Place }
import ./frames { Frame }
import ./pixel { is_finite }
import ./rules { covers_infinity, covers_level, finite_count, is_flagged, median_of }
import ./window { Window, is_alike }

part proofs/cleaning_rules

pub spec fn is_listed(places: [Place], side: Int, index: Int) -> Bool {
  any place in places {
    place.x < side and place.y < side and place.y * side + place.x == index
  }
}

// Whether `masked` is the frame with NaN for each listed pixel, or +infinity if it's at the level.
pub spec fn is_masked(frame: Frame, places: [Place], level: F16, masked: [F16]) -> Bool {
  masked.size == frame.pixels.size and every index, saved in frame.pixels {
    masked[index].bits()
      == if not is_listed(places, frame.side, index) {
        saved.bits()
      } else if rules.is_at_level(saved, level) {
        0x7c00
      } else {
        0x7e00
      }
  }
}

// A pixel's value less the median, if it's finite and inside the cutout.
spec fn height_at(frame: Frame, x: Int, y: Int, median: F64) -> F64? {
  if not (0 <= x < frame.side and 0 <= y < frame.side) { return none }
  pixel = frame.pixels[y * frame.side + x]
  if is_finite(pixel) { F64(pixel.to_f32()) - median } else { none }
}

pub spec fn is_spike_at(frame: Frame, x: Int, y: Int, median: F64, limit: F64) -> Bool {
  height = height_at(frame, x, y, median) else return false
  height > limit
    and dim_in_row(frame, x, y - 1, median, height)
        + dim_at(frame, x - 1, y, median, height)
        + dim_at(frame, x + 1, y, median, height)
        + dim_in_row(frame, x, y + 1, median, height)
      >= 4
}

spec fn dim_in_row(frame: Frame, x: Int, y: Int, median: F64, height: F64) -> Int {
  dim_at(frame, x - 1, y, median, height)
    + dim_at(frame, x, y, median, height)
    + dim_at(frame, x + 1, y, median, height)
}

spec fn dim_at(frame: Frame, x: Int, y: Int, median: F64, height: F64) -> Int {
  Int(height_at(frame, x, y, median) is some(own) and own < 0.0625 * height)
}

// Whether `despiked` is the frame with NaN for each of its spikes, if any are to be removed.
pub spec fn is_despiked(frame: Frame, level: F16, limit: F64?, despiked: [F16]) -> Bool {
  despiked.size == frame.pixels.size and every index, each in frame.pixels {
    despiked[index].bits()
      == if is_removed(frame, level, limit, index) { 0x7e00 } else { each.bits() }
  }
}

pub spec fn is_removed(frame: Frame, level: F16, limit: F64?, index: Int) -> Bool {
  limit is some(given)
    and not is_flagged(frame, level)
    and is_spike_at(frame, index % frame.side, index / frame.side, median_of(frame.pixels), given)
}

// How many pixels were saved as finite, and aren't once they're cleaned.
pub spec fn removed_count(saved: [F16], cleaned: [F16]) -> Int {
  range_list(0, min(saved.size, cleaned.size))
    .count(index => is_finite(saved[index]) and not is_finite(cleaned[index]))
}
