// Measures one frame: finds the star's centroid, or the reason that it can't be trusted.
import half { F16 }
import ./faintness { is_flux_faint, is_peak_faint }
import ./frames { Frame }
import ./padding
import ./pixel { is_finite, ordinal }
import ./rules {
  covers_infinity, covers_padding, has_overflowed_pixel, has_room_at, has_saturated_pixel,
  is_centered, is_cut_off, is_dim, is_inside_window, is_peak, is_window_inside, median_of,
}
import ./screening { Scene }
import ./search_box { SearchBox }
import ./window { Light, Point, Window, WindowSize, min_size }

part proofs/centroid

// The centroid has settled when it's this near its window's center, in thousandths of a pixel.
const settled_distance = 5
const max_passes = 100

// The noise of one pixel, in the pixels' own units.
pub type Noise = F64 where it.is_finite() and it >= 0.0, "must be a finite number, 0 or more"

// `saturation` is the dimmest pixel that a reading at the level can be saved as.
pub data Settings {
  saturation: F16,
  start_size: WindowSize,
  least_noise: Noise = 0.0,
  near: SearchBox? = none,
}

// Only `ok` holds a centroid. Each Window is the last one that was tried.
pub type Verdict =
  | ok(Light, Window)
  | saturated
  | clipped(Window)
  | faint
  | unsettled
  | lost
  | blank

// `excluded` counts the frame's NaN and infinite pixels, as they were saved. If it was cleaned,
// `removed` counts the finite ones that were left out too.
pub data Measurement { verdict: Verdict, excluded: Size, removed: Size? = none }

pub fn measure(frame: Frame, settings: Settings) -> Measurement {
  claim never allocates
  claim never frees
  claim terminates

  // The verdict is the one that the rules give. The claims below hold whatever those say.
  claim identical(result.verdict, rules.verdict_for(frame, settings))

  // A centroid is inside its final window, which is inside the cutout.
  claim if result.verdict is :ok(light, last) {
    is_inside_window(light.centroid, last) and is_window_inside(last, frame.side)
  }

  // It's also in the box or on its outer edge, so a guider never chases a star that's elsewhere.
  claim if result.verdict is :ok(light, _) and settings.near is some(box) {
    1000 * (box.x - box.reach) - 500 <= light.centroid.x <= 1000 * (box.x + box.reach) + 500
      and 1000 * (box.y - box.reach) - 500 <= light.centroid.y <= 1000 * (box.y + box.reach) + 500
  }

  claim if result.verdict is :lost { settings.near is not none }

  // A guider is only given the light of that window, above the true median, once it has settled.
  claim if result.verdict is :ok(light, last) {
    identical(last.light(frame, median_of(frame.pixels)), some(light))
      and is_centered(last, light.centroid)
      and settings.start_size <= 2 * last.size
      and last.size <= settings.start_size
  }

  // No light is taken from a window that's cut off or burnt out, at any pass, so no centroid is
  // found by way of one.
  claim before Window.light(area, measured, median) {
    identical(measured, frame)
      and not has_saturated_pixel(frame.pixels, settings.saturation)
      and is_window_inside(area, frame.side)
      and not covers_padding(area, frame)
      and not covers_infinity(area, frame)
      and identical(median, median_of(frame.pixels))
  }

  // A pixel at or above the level makes a star saturated, and so does a burnt-out core, wherever
  // they are. Nothing else does but a +infinity.
  claim if has_saturated_pixel(frame.pixels, settings.saturation) { result.verdict is :saturated }
  claim if result.verdict is not :blank and rules.has_burnt_core(frame, median_of(frame.pixels)) {
    result.verdict is :saturated
  }

  claim if result.verdict is :saturated {
    has_saturated_pixel(frame.pixels, settings.saturation) or has_overflowed_pixel(frame.pixels)
  }

  // Whatever noise the frame shows, no speck of the camera's own noise is taken for a star.
  claim every index in 0..frame.pixels.size {
    if is_peak(frame, settings.near, index)
        and rules.height_in(frame, frame.pixels[index]) <= 5.0 * settings.least_noise {
      result.verdict is :faint | :saturated
    }
  }

  // A star with no room for its starting window is clipped, unless it's saturated or its peak is
  // lost in the noise.
  claim every index in 0..frame.pixels.size {
    if is_peak(frame, settings.near, index)
        and not has_room_at(index, settings.start_size, frame.side) {
      result.verdict is :clipped(_) | :saturated
        or (result.verdict is :faint and is_dim(frame, index, settings))
    }
  }

  claim if result.verdict is :clipped(last) { is_cut_off(last, frame) }

  claim result.excluded == frame.pixels.count(each => not is_finite(each))
  claim (result.verdict is :blank) == (result.excluded == frame.pixels.size)

  match screening.screen(frame, settings.saturation) {
    :blank => Measurement { verdict: :blank, excluded: frame.pixels.size }
    :saturated(excluded) => Measurement { verdict: :saturated, excluded }
    :passed(scene) => Measurement {
      verdict: find_star(scene, settings),
      excluded: scene.excluded(),
    }
  }
}

// Starts a window on the peak, and follows the light from there.
fn find_star(scene: Scene, settings: Settings) -> Verdict {
  peak = find_peak(scene, settings.near) else return :lost
  start = Window.on_pixel(scene.frame, peak, settings.start_size)
  if is_peak_faint(scene, settings, peak, start) { return :faint }
  verdict = settle(scene, settings, start)
  if has_left_box(verdict, settings.near) { :lost } else { verdict }
}

// A window that settled outside the box has slid onto something else.
fn has_left_box(verdict: Verdict, near: SearchBox?) -> Bool {
  verdict is :ok(light, _) and near is some(box) and not box.has(light.centroid)
}

// Of pixels that tie, this takes the first. It returns none if there's a box with no finite pixel.
fn find_peak(scene: Scene, near: SearchBox?) -> Size? {
  claim result == rules.peak_of(scene.frame, near)

  frame = scene.frame
  if near is some(box) { return box.find_peak(frame) }
  index = find_ordinal(frame.pixels, i16(scene.census.brightest))
    else panic("the census took its brightest pixel from this frame")

  prove range_list(0, frame.pixels.size)[index] == index
  index
}

simd fn find_ordinal(pixels: [F16], wanted: i16) -> Size? {
  for index in 0..pixels.size {
    if ordinal(pixels[index]) == wanted { return index }
  }

  none
}

// Centers the window on its centroid and shrinks it, until the centroid stays where it is.
fn settle(scene: Scene, settings: Settings, start: Window) -> Verdict {
  spec near = settings.near
  spec noise = rules.noise_for(scene.frame, settings)
  spec verdict = rules.verdict_from(scene.frame, near, noise, start, start.size, max_passes)
  claim identical(result, verdict)
  claim if not is_window_inside(start, scene.frame.side) { result is :clipped(_) | :saturated }
  claim match result {
    :ok(light, last) => is_inside_window(light.centroid, last)
      and is_window_inside(last, scene.frame.side)
      and identical(last.light(scene.frame, scene.sky.median), some(light))
      and is_centered(last, light.centroid)
      and start.size <= 2 * last.size
      and last.size <= start.size
    :clipped(last) => is_cut_off(last, scene.frame)
    :saturated => has_overflowed_pixel(scene.frame.pixels)
    :faint | :unsettled => true
    :lost | :blank => false
  }

  interior = padding.find_interior(scene.frame)
  var current = start
  for pass in 0..max_passes {
    invariant if pass == 0 { current == start } else { is_window_inside(start, scene.frame.side) }
    invariant start.size <= 2 * current.size and current.size <= start.size
    invariant identical(
      rules.verdict_from(scene.frame, near, noise, current, start.size, max_passes - pass),
      verdict,
    )

    // +infinity is among the excluded pixels, so most frames' windows needn't be searched for it.
    if scene.excluded() > 0 and current.touches_overflow(scene.frame) { return :saturated }
    proof window.interior_decides(current, scene.frame, interior)
    if not current.is_within(interior) { return :clipped(current) }
    light = current.light(scene.frame, scene.sky.median) else return :faint
    if has_settled(light.centroid, current.center) {
      if is_flux_faint(scene, settings, light.flux, current) { return :faint }
      return :ok(light, current)
    }

    current = Window { center: light.centroid, size: next_size(current.size, start.size) }
  }

  :unsettled
}

fn has_settled(centroid: Point, center: Point) -> Bool {
  (centroid.x - center.x).abs() <= settled_distance
    and (centroid.y - center.y).abs() <= settled_distance
}

// A window loses an eighth at each pass. It stops at half its starting size, because a noisy
// centroid would otherwise take it down to where it cuts off most of the star's flux.
fn next_size(size: WindowSize, start_size: WindowSize) -> WindowSize {
  max(size - size.ceil_div(8), max(start_size.ceil_div(2), min_size))
}
