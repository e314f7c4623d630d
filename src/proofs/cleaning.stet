// Shows that neither what a listed pixel holds nor a box around the whole cutout moves a centroid.
part of cleaning

// This only exists to be proved. `blanked` has NaN at the listed pixels, and is given no list.
pub fn listed_pixels_act_as_nan(
  frame: Frame,
  blanked: Frame,
  settings: Settings,
  filters: Filters,
) -> ProofOnly<Bool> {
  proved require blanked.side == frame.side
  proved require every index, saved in frame.pixels {
    blanked.pixels[index].bits()
      == if is_listed(filters.listed.places, frame.side, index) { 0x7e00 } else { saved.bits() }
  }

  claim result

  var hot = copy frame.pixels, hot_left = copy frame.pixels
  var cold = copy frame.pixels, cold_left = copy frame.pixels
  with_list = measure(frame, settings, filters, edit hot, edit hot_left).verdict
  no_list = Filters { listed: BadPixels.of([]), spike_height: filters.spike_height }
  with_nan = measure(blanked, settings, no_list, edit cold, edit cold_left).verdict

  spec side = frame.side
  proof despiking_is_alike(
    Frame { side, pixels: hot },
    Frame { side, pixels: hot_left },
    Frame { side, pixels: cold },
    Frame { side, pixels: cold_left },
    settings,
    filters.spike_height,
  )

  proof_only(identical(with_list, with_nan) or with_list is :saturated)
}

// The same spikes go from both frames, unless a +infinity is a burnt-out core.
proof fn despiking_is_alike(
  hot: Frame,
  hot_left: Frame,
  cold: Frame,
  cold_left: Frame,
  settings: Settings,
  limit: F64?,
) {
  require is_alike(hot, cold), hot_left.side == hot.side, cold_left.side == hot.side
  require is_despiked(hot, settings.saturation, limit, hot_left.pixels)
  require is_despiked(cold, settings.saturation, limit, cold_left.pixels)

  spec verdict = rules.verdict_for(hot_left, settings)
  claim identical(verdict, rules.verdict_for(cold_left, settings)) or verdict is :saturated

  frames_are_alike(hot, cold, settings)
  if is_flagged(hot, settings.saturation) == is_flagged(cold, settings.saturation) {
    prove every index in 0..hot.pixels.size {
      is_removed(hot, settings.saturation, limit, index)
        == is_removed(cold, settings.saturation, limit, index)
    } by {
      cleaning_rules.spikes_are_alike(
        hot,
        cold,
        index % hot.side,
        index / hot.side,
        median_of(hot.pixels),
        limit else 0.0,
      )
    }

    verdicts_are_alike(hot_left, cold_left, settings)
  } else {
    // Only `hot` has a burnt-out core, so it keeps all its pixels, and is saturated.
    prove identical(hot_left.pixels, hot.pixels)
  }
}

// All that's judged of a whole frame comes from its finite pixels, but for a burnt-out core.
proof fn frames_are_alike(hot: Frame, cold: Frame, settings: Settings) {
  require is_alike(hot, cold)

  claim background.is_same_sky(hot.pixels, cold.pixels)
  claim rules.peak_of(hot, settings.near) == rules.peak_of(cold, settings.near)
  claim rules.has_saturated_pixel(hot.pixels, settings.saturation)
    == rules.has_saturated_pixel(cold.pixels, settings.saturation)
  claim if rules.has_burnt_core(cold, median_of(cold.pixels)) {
    rules.has_burnt_core(hot, median_of(hot.pixels))
  }

  background.only_finite_pixels_count(hot.pixels, cold.pixels)
  prove every index in 0..hot.pixels.size {
    rules.is_peak(hot, settings.near, index) == rules.is_peak(cold, settings.near, index)
  }
}

proof fn verdicts_are_alike(hot: Frame, cold: Frame, settings: Settings) {
  require is_alike(hot, cold)

  spec verdict = rules.verdict_for(hot, settings)
  claim identical(verdict, rules.verdict_for(cold, settings)) or verdict is :saturated

  frames_are_alike(hot, cold, settings)
  if rules.peak_of(hot, settings.near) is some(peak) {
    start = rules.window_on(hot, peak, settings.start_size)
    height = rules.height_in(hot, hot.pixels[peak])
    noise = rules.noise_for(hot, settings)
    floors_are_alike(hot, cold, settings.near, start, height / 5.0)
    searches_are_alike(hot, cold, settings.near, noise, start, settings.start_size, 100)
  }
}

proof fn floors_are_alike(hot: Frame, cold: Frame, near: SearchBox?, area: Window, noise: F64) {
  require is_alike(hot, cold), background.is_same_sky(hot.pixels, cold.pixels)

  claim rules.has_floored_noise(hot, near, area, noise)
    == rules.has_floored_noise(cold, near, area, noise)

  prove every x: Int, y: Int, median: F64 {
    rules.is_beside_floor(hot, x, y, median) == rules.is_beside_floor(cold, x, y, median)
  }

  prove every index in 0..hot.pixels.size {
    rules.may_be_noise(hot, near, index) == rules.may_be_noise(cold, near, index)
  }

  spec threshold = median_of(hot.pixels) + noise
  prove rules.count_beyond(area, hot, near, threshold)
    == rules.count_beyond(area, cold, near, threshold)
}

proof fn edges_are_alike(hot: Frame, cold: Frame, area: Window) {
  require is_alike(hot, cold)

  claim rules.is_cut_off(area, hot) == rules.is_cut_off(area, cold)

  prove every x: Int, y: Int { rules.is_padding(hot, x, y) == rules.is_padding(cold, x, y) }
}

// The search takes the same steps in both frames, until a window touches a +infinity.
proof fn searches_are_alike(
  hot: Frame,
  cold: Frame,
  near: SearchBox?,
  noise: F64,
  area: Window,
  start_size: WindowSize,
  passes_left: Int,
) {
  require is_alike(hot, cold), background.is_same_sky(hot.pixels, cold.pixels)

  spec verdict = rules.verdict_from(hot, near, noise, area, start_size, passes_left)
  claim identical(verdict, rules.verdict_from(cold, near, noise, area, start_size, passes_left))
    or verdict is :saturated

  prove if covers_infinity(area, cold) { covers_infinity(area, hot) }
  edges_are_alike(hot, cold, area)
  window.light_is_alike(area, hot, cold, median_of(hot.pixels))
  if passes_left > 0 and light_in(area, hot, median_of(hot.pixels)) is some(light) {
    floors_are_alike(hot, cold, near, area, light.flux / rules.floored_limit(area))
    next = rules.next_window(area, light.centroid, start_size)
    searches_are_alike(hot, cold, near, noise, next, start_size, passes_left - 1)
  }
}

// This only exists to be proved. It covers the counts as well as the verdict.
pub fn cleaned_measure_ignores_whole_box(
  frame: Frame,
  settings: Settings,
  filters: Filters,
  box: SearchBox,
) -> ProofOnly<Bool> {
  proved require settings.near is none and rules.covers_cutout(box, frame.side)

  claim result

  var masked = copy frame.pixels, left = copy frame.pixels
  var boxed_masked = copy frame.pixels, boxed_left = copy frame.pixels
  without_box = measure(frame, settings, filters, edit masked, edit left)
  boxed = Settings { ..settings, near: box }
  with_box = measure(frame, boxed, filters, edit boxed_masked, edit boxed_left)

  // The filters never look at the box, so both runs measure the same pixels.
  prove identical(boxed_masked, masked)
  proof rules.rules_ignore_whole_box(Frame { side: frame.side, pixels: left }, settings, box)
  proof_only(identical(with_box, without_box))
}
