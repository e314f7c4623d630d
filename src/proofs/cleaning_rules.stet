// What the proofs about cleaning need to know of its rules.
part of cleaning_rules

pub proof fn removals_add_up(saved: [F16], cleaned: [F16]) {
  require saved.size == cleaned.size
  require every index, each in cleaned {
    if is_finite(each) { is_finite(saved[index]) }
  }

  claim cleaned.count(each => not is_finite(each))
    == saved.size - finite_count(saved) + removed_count(saved, cleaned)

  if saved.size > 0 {
    removals_add_up(saved[..saved.size - 1], cleaned[..saved.size - 1])
  }
}

// Whatever is at the level is still there once the frame is cleaned, or else has become +infinity.
pub proof fn level_is_kept(
  frame: Frame,
  places: [Place],
  level: F16,
  limit: F64?,
  masked: Frame,
  despiked: Frame,
) {
  require masked.side == frame.side, is_masked(frame, places, level, masked.pixels)
  require despiked.side == frame.side, is_despiked(masked, level, limit, despiked.pixels)

  claim every area: Window {
    if covers_level(area, frame, level) {
      covers_infinity(area, despiked) or rules.has_saturated_pixel(despiked.pixels, level)
    }
  }
}

pub proof fn spikes_are_alike(hot: Frame, cold: Frame, x: Int, y: Int, median: F64, limit: F64) {
  require is_alike(hot, cold)

  claim is_spike_at(hot, x, y, median, limit) == is_spike_at(cold, x, y, median, limit)

  prove every column: Int, row: Int {
    identical(height_at(hot, column, row, median), height_at(cold, column, row, median))
  }
}
