// Finds hot pixels and cosmic rays, which are sharper than the optics let any star be.
import half { F16 }
import ./cleaning_rules
import ./frames { Frame }
import ./neighbors
import ./pixel { Height, height_above, is_finite }
import ./screening

// A spike has at least this many dim pixels among the eight around it.
const min_dim_neighbors = 4

// A neighbor is dim if it's under this share of the spike's height.
const dim_share = 1.0 / 16.0

// Copies the frame to `despiked`, with NaN for each spike that's more than `limit` high.
pub fn remove(frame: Frame, level: F16, limit: Height, edit despiked: [F16]) {
  require despiked.size == frame.pixels.size

  claim cleaning_rules.is_despiked(frame, level, limit, despiked)

  despiked.copy_from(frame.pixels)

  // Removing the spikes of a frame that's already blank or saturated could hide that.
  :passed(scene) = screening.screen(frame, level) else return
  for index in 0..frame.pixels.size {
    if is_spike(frame, index, scene.sky.median, limit) { despiked[index] = pixel.nan }
  }
}

fn is_spike(frame: Frame, index: Int, median: F64, limit: Height) -> Bool {
  require 0 <= index < frame.pixels.size

  claim result
    == cleaning_rules.is_spike_at(frame, index % frame.side, index / frame.side, median, limit)

  height = height_above(frame.pixels[index], median)
  if not (is_finite(frame.pixels[index]) and height > limit) { return false }

  (x, y) = (index % frame.side, index / frame.side)
  dim = neighbors.count(frame, x, y, other => height_above(other, median) < dim_share * height)
  dim >= min_dim_neighbors
}
