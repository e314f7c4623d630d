// Shows what more noise and a box around the whole cutout do to the rules' verdict.
part of rules

// Rounding never gives a larger noise a lower limit.
pub proof fn limit_grows(height: F64, less: F64, more: F64) {
  require 0.0 <= less <= more

  claim if height <= 5.0 * less { height <= 5.0 * more }
}

// The rules give the same verdict with more noise, or else faint.
pub proof fn more_noise_only_makes_rules_faint(frame: Frame, settings: Settings, more: Noise) {
  require more >= settings.least_noise

  spec noisier = Settings { ..settings, least_noise: more }
  claim identical(verdict_for(frame, noisier), verdict_for(frame, settings))
    or verdict_for(frame, noisier) is :faint

  if peak_of(frame, settings.near) is some(peak) {
    (low, high) = (noise_for(frame, settings), noise_for(frame, noisier))
    limit_grows(height_in(frame, frame.pixels[peak]), low, high)
    start = window_on(frame, peak, settings.start_size)
    search_ignores_noise(frame, settings.near, low, high, start, settings.start_size, 100)
  }
}

// The noise doesn't steer the search, and is only looked at once that has settled.
proof fn search_ignores_noise(
  frame: Frame,
  near: SearchBox?,
  less: F64,
  more: F64,
  area: Window,
  start_size: WindowSize,
  passes_left: Int,
) {
  require less <= more

  spec after = verdict_from(frame, near, more, area, start_size, passes_left)
  claim identical(after, verdict_from(frame, near, less, area, start_size, passes_left))
    or after is :faint

  if passes_left > 0
      and is_window_inside(area, frame.side)
      and light_in(area, frame, median_of(frame.pixels)) is some(light) {
    next = next_window(area, light.centroid, start_size)
    search_ignores_noise(frame, near, less, more, next, start_size, passes_left - 1)
  }
}

// The rules give the same verdict with a box that covers the cutout as with none.
pub proof fn rules_ignore_whole_box(frame: Frame, settings: Settings, box: SearchBox) {
  require settings.near is none, covers_cutout(box, frame.side)

  spec boxed = Settings { ..settings, near: box }
  claim identical(verdict_for(frame, boxed), verdict_for(frame, settings))

  prove every index in 0..frame.pixels.size {
    is_candidate(frame, box, index) == is_candidate(frame, none, index)
  }

  prove peak_of(frame, box) == peak_of(frame, none)
  if peak_of(frame, none) is some(peak) {
    start = window_on(frame, peak, settings.start_size)
    height = height_in(frame, frame.pixels[peak])
    noise = noise_for(frame, settings)
    floor_ignores_whole_box(frame, box, start, height / 5.0)
    search_ignores_whole_box(frame, box, noise, start, settings.start_size, 100)
  }
}

proof fn floor_ignores_whole_box(frame: Frame, box: SearchBox, area: Window, noise: F64) {
  require covers_cutout(box, frame.side)

  claim has_floored_noise(frame, box, area, noise) == has_floored_noise(frame, none, area, noise)

  prove every index in 0..frame.pixels.size {
    is_candidate(frame, box, index) == is_candidate(frame, none, index)
  }
}

// The search is the same with that box, and ends inside it.
proof fn search_ignores_whole_box(
  frame: Frame,
  box: SearchBox,
  noise: F64,
  area: Window,
  start_size: WindowSize,
  passes_left: Int,
) {
  require covers_cutout(box, frame.side)

  spec found = verdict_from(frame, none, noise, area, start_size, passes_left)
  claim identical(verdict_from(frame, box, noise, area, start_size, passes_left), found)
  claim if found is :ok(light, last) {
    is_centered(last, light.centroid) and is_window_inside(last, frame.side)
  }

  if passes_left > 0 and light_in(area, frame, median_of(frame.pixels)) is some(light) {
    floor_ignores_whole_box(frame, box, area, light.flux / floored_limit(area))
    next = next_window(area, light.centroid, start_size)
    search_ignores_whole_box(frame, box, noise, next, start_size, passes_left - 1)
  }
}
