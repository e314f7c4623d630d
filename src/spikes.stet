// Finds hot pixels and cosmic rays, which are sharper than the optics let any star be.
import half { F16 }
import ./background
import ./centroid
import ./frames { Frame }
import ./overflow
import ./pixel { Height, height_above, is_finite }

// A spike has at least this many dim pixels among the eight around it.
const min_dim_neighbors = 4

// A neighbor is dim if it's under this share of the spike's height.
const dim_share = 1.0 / 16.0

// Copies the frame to `despiked`, with NaN for each spike that's more than `limit` high.
pub fn remove(frame: Frame, level: F16, limit: Height, edit despiked: [F16]) {
  require despiked.size == frame.pixels.size

  despiked.copy_from(frame.pixels)
  median = median_unless_flagged(frame, level) else return
  for y in 0..frame.side {
    for x in 0..frame.side {
      if is_spike(frame, x, y, median, limit) { despiked[y * frame.side + x] = pixel.nan }
    }
  }
}

// Returns none if the frame is already blank or saturated. Removing its spikes could hide that.
fn median_unless_flagged(frame: Frame, level: F16) -> F64? {
  census = try background.take_census(frame.pixels)
  if centroid.reaches(frame.pixels, level) { return none }
  median = background.estimate(frame.pixels, census).median
  if census.finite < frame.pixels.size and overflow.has_burnt_star(frame, median) { return none }
  median
}

fn is_spike(frame: Frame, x: Int, y: Int, median: F64, limit: Height) -> Bool {
  require 0 <= x < frame.side, 0 <= y < frame.side

  center = frame.pixel_at(x, y)
  height = height_above(center, median)
  if not (is_finite(center) and height > limit) { return false }

  // The center is never under a share of its own height, so it needn't be skipped.
  var dim = 0
  for row in max(y - 1, 0)..min(y + 2, frame.side) {
    for column in max(x - 1, 0)..min(x + 2, frame.side) {
      neighbor = frame.pixel_at(column, row)
      if is_finite(neighbor) and height_above(neighbor, median) < dim_share * height { dim += 1 }
    }
  }

  dim >= min_dim_neighbors
}
