// The rules for measuring a frame, as README.md, MANUAL.md and NOTES.md give them, for the claims.
//
// These restate the geometry and the limits, so that they share no slip with the code. Don't
// replace a number here by the code's constant. Lengths are in thousandths of a pixel.
//
// Only a window's sums are elsewhere. `light_in`, in proofs/window.stet, uses the code's formulas.
import half { F16 }
import ./centroid { Noise, Settings, Verdict }
import ./frames { Frame }
import ./pixel { is_finite, max_ordinal, ordinal, value_at }
import ./search_box { SearchBox }
import ./window { Point, Window, WindowSize, light_in }

part proofs/rules

// The verdict

// The first verdict that applies to a frame.
pub spec fn verdict_for(frame: Frame, settings: Settings) -> Verdict {
  if finite_count(frame.pixels) == 0 { return :blank }
  if has_saturated_pixel(frame.pixels, settings.saturation) { return :saturated }
  if has_burnt_core(frame, median_of(frame.pixels)) { return :saturated }
  peak = peak_of(frame, settings.near) else return :lost
  if is_dim(frame, peak, settings) { return :faint }
  start = window_on(frame, peak, settings.start_size)
  noise = noise_for(frame, settings)
  found = verdict_from(frame, settings.near, noise, start, settings.start_size, 100)
  if found is :ok(light, _) and is_astray(light.centroid, settings.near) { :lost } else { found }
}

// The first verdict that applies to the window `area`, or else to those that follow it.
pub spec fn verdict_from(
  frame: Frame,
  near: SearchBox?,
  noise: F64,
  area: Window,
  start_size: WindowSize,
  passes_left: Int,
) -> Verdict {
  if passes_left <= 0 { return :unsettled }
  if covers_infinity(area, frame) { return :saturated }
  if is_cut_off(area, frame) { return :clipped(area) }
  light = light_in(area, frame, median_of(frame.pixels)) else return :faint
  if is_centered(area, light.centroid) {
    if light.flux / (5.0 * F64(area.size)) <= noise { return :faint }
    if has_floored_noise(frame, near, area, light.flux / floored_limit(area)) { return :faint }
    return :ok(light, area)
  }

  next = next_window(area, light.centroid, start_size)
  verdict_from(frame, near, noise, next, start_size, passes_left - 1)
}

pub spec fn next_window(area: Window, centroid: Point, start_size: WindowSize) -> Window {
  Window { center: centroid, size: max(7 * area.size / 8, max((start_size + 1) / 2, 3)) }
}

pub spec fn is_centered(area: Window, point: Point) -> Bool {
  (point.x - area.center.x).abs() <= 5 and (point.y - area.center.y).abs() <= 5
}

// Whether the frame is blank, or saturated by a finite pixel or a burnt-out core.
pub spec fn is_flagged(frame: Frame, level: F16) -> Bool {
  finite_count(frame.pixels) == 0
    or has_saturated_pixel(frame.pixels, level)
    or has_burnt_core(frame, median_of(frame.pixels))
}

// The sky

// The mean of the two middle pixels, among the finite ones alone.
pub spec fn median_of(pixels: [F16]) -> F64 {
  (ranked(pixels, (finite_count(pixels) - 1) / 2) + ranked(pixels, finite_count(pixels) / 2)) / 2.0
}

pub spec fn height_in(frame: Frame, pixel: F16) -> F64 {
  F64(pixel.to_f32()) - median_of(frame.pixels)
}

// The median less the 16th percentile.
pub spec fn noise_of(pixels: [F16]) -> F64 {
  median_of(pixels) - ranked(pixels, finite_count(pixels) * 16 / 100)
}

// Whether the 16th percentile is the same as the median or as the dimmest pixel.
pub spec fn has_floor(pixels: [F16]) -> Bool {
  percentile = ranked(pixels, finite_count(pixels) * 16 / 100)
  percentile == median_of(pixels) or percentile == ranked(pixels, 0)
}

pub spec fn finite_count(pixels: [F16]) -> Int { pixels.count(each => is_finite(each)) }

// The value that sorting the finite pixels would put at index `rank`, or NaN if there are too few.
pub spec fn ranked(pixels: [F16], rank: Int) -> F64 {
  found = range_list(-max_ordinal, max_ordinal + 1)
      .first_where(each => has_rank(pixels, each, rank))
    else return F64.nan()
  value_at(found)
}

// Whether sorting the finite pixels would put `found` at index `rank`.
pub spec fn has_rank(pixels: [F16], found: Int, rank: Int) -> Bool {
  finite_up_to(pixels, found - 1) <= rank < finite_up_to(pixels, found)
}

pub spec fn finite_up_to(pixels: [F16], limit: Int) -> Int {
  pixels.count(each => is_finite(each) and ordinal(each) <= limit)
}

// Saturation

pub spec fn has_saturated_pixel(pixels: [F16], level: F16) -> Bool {
  any each in pixels { is_finite(each) and each.to_f32() >= level.to_f32() }
}

pub spec fn is_at_level(pixel: F16, level: F16) -> Bool {
  pixel.bits() == 0x7c00 or (is_finite(pixel) and pixel.to_f32() >= level.to_f32())
}

pub spec fn has_overflowed_pixel(pixels: [F16]) -> Bool {
  any each in pixels { each.bits() == 0x7c00 }
}

// Whether a +infinity has a rim, on a side or at a corner.
pub spec fn has_burnt_core(frame: Frame, median: F64) -> Bool {
  any y in 0..frame.side {
    any x in 0..frame.side {
      frame.pixels[y * frame.side + x].bits() == 0x7c00 and has_rim_at(frame, x, y, median)
    }
  }
}

// A rim is a finite pixel that's at least a sixteenth of the way from the background to 65,520.
pub spec fn has_rim_at(frame: Frame, x: Int, y: Int, median: F64) -> Bool {
  any row in 0..frame.side {
    any column in 0..frame.side {
      rim = frame.pixels[row * frame.side + column]
      (column - x).abs() <= 1
        and (row - y).abs() <= 1
        and is_finite(rim)
        and F64(rim.to_f32()) - median >= 0.0625 * (65_520.0 - median)
    }
  }
}

// The peak and the box

pub spec fn peak_of(frame: Frame, near: SearchBox?) -> Int? {
  range_list(0, frame.pixels.size).first_where(index => is_peak(frame, near, index))
}

// Whether `index` is the first of the brightest candidates.
pub spec fn is_peak(frame: Frame, near: SearchBox?, index: Int) -> Bool {
  is_candidate(frame, near, index) and every at, other in frame.pixels {
    if is_candidate(frame, near, at) {
      ordinal(other) + Int(at < index) <= ordinal(frame.pixels[index])
    }
  }
}

// Whether the pixel at `index` is finite, and in the box if there is one.
pub spec fn is_candidate(frame: Frame, near: SearchBox?, index: Int) -> Bool {
  0 <= index < frame.pixels.size
    and is_finite(frame.pixels[index])
    and if near is some(box) {
      (index % frame.side - box.x).abs() <= box.reach
        and (index / frame.side - box.y).abs() <= box.reach
    }
}

// Whether there's a box, and the point is more than its reach and half a pixel from its center.
pub spec fn is_astray(point: Point, near: SearchBox?) -> Bool {
  near is some(box)
    and max((point.x - 1000 * box.x).abs(), (point.y - 1000 * box.y).abs()) > 1000 * box.reach + 500
}

pub spec fn covers_cutout(box: SearchBox, side: Int) -> Bool {
  max(box.x, box.y) - box.reach <= 0 and min(box.x, box.y) + box.reach >= side - 1
}

// Windows

pub spec fn window_on(frame: Frame, index: Int, size: WindowSize) -> Window {
  require 0 <= index < frame.pixels.size

  Window { center: Point { x: 1000 * (index % frame.side), y: 1000 * (index / frame.side) }, size }
}

// A window covers part of a pixel if their centers are nearer than half the sum of their sides.
pub spec fn covers(area: Window, x: Int, y: Int) -> Bool {
  (1000 * x - area.center.x).abs() < 500 * (area.size + 1)
    and (1000 * y - area.center.y).abs() < 500 * (area.size + 1)
}

pub spec fn covers_infinity(area: Window, frame: Frame) -> Bool {
  any y in 0..frame.side {
    any x in 0..frame.side {
      covers(area, x, y) and frame.pixels[y * frame.side + x].bits() == 0x7c00
    }
  }
}

pub spec fn covers_level(area: Window, frame: Frame, level: F16) -> Bool {
  any y in 0..frame.side {
    any x in 0..frame.side {
      covers(area, x, y) and is_at_level(frame.pixels[y * frame.side + x], level)
    }
  }
}

pub spec fn is_inside_window(point: Point, area: Window) -> Bool {
  2 * (point.x - area.center.x).abs() < 1000 * area.size
    and 2 * (point.y - area.center.y).abs() < 1000 * area.size
}

// The edge and padding

// Whether the window crosses the cutout's edge, or the inner border of its padding.
pub spec fn is_cut_off(area: Window, frame: Frame) -> Bool {
  not is_window_inside(area, frame.side) or covers_padding(area, frame)
}

pub spec fn is_window_inside(area: Window, side: Int) -> Bool {
  is_inside_cutout(area.center.x, area.center.y, area.size, side)
}

pub spec fn has_room_at(index: Int, size: Int, side: Int) -> Bool {
  side > 0 and is_inside_cutout(1000 * (index % side), 1000 * (index / side), size, side)
}

// The cutout's edges are half a pixel beyond its outer centers.
spec fn is_inside_cutout(x: Int, y: Int, size: Int, side: Int) -> Bool {
  min(x, y) - 500 * size >= -500 and max(x, y) + 500 * size <= 1000 * (side - 1) + 500
}

pub spec fn covers_padding(area: Window, frame: Frame) -> Bool {
  any y in 0..frame.side {
    any x in 0..frame.side { covers(area, x, y) and is_padding(frame, x, y) }
  }
}

// Whether there's no finite pixel in this one's column or row, nor from there to one of the edges.
pub spec fn is_padding(frame: Frame, x: Int, y: Int) -> Bool {
  are_columns_blank(frame, 0, x + 1)
    or are_columns_blank(frame, x, frame.side)
    or are_rows_blank(frame, 0, y + 1)
    or are_rows_blank(frame, y, frame.side)
}

pub spec fn are_columns_blank(frame: Frame, first: Int, end: Int) -> Bool {
  every index, each in frame.pixels { not (is_finite(each) and first <= index % frame.side < end) }
}

pub spec fn are_rows_blank(frame: Frame, first: Int, end: Int) -> Bool {
  every index, each in frame.pixels { not (is_finite(each) and first <= index / frame.side < end) }
}

// Faint stars

// Whether the pixel at `index` is above the background by no more than five times the noise, or
// than five times that of a floored sky's bright side.
pub spec fn is_dim(frame: Frame, index: Int, settings: Settings) -> Bool {
  peak = frame.pixels.get(index) else return false
  if not is_finite(peak) { return false }
  height = height_in(frame, peak)
  start = window_on(frame, index, settings.start_size)
  height <= 5.0 * noise_for(frame, settings)
    or has_floored_noise(frame, settings.near, start, height / 5.0)
}

// The larger of the frame's own noise and the one that was given.
pub spec fn noise_for(frame: Frame, settings: Settings) -> F64 {
  own = noise_of(frame.pixels)
  if own > settings.least_noise { own } else { settings.least_noise }
}

// On a floored sky, the window's flux has to be more than this many times the bright side's noise.
pub spec fn floored_limit(area: Window) -> F64 { F64(area.size) * (5.0 + 0.4 * F64(area.size)) }

// Whether the sky has a floor, and over 16% of it outside `area` is `noise` above the median.
pub spec fn has_floored_noise(frame: Frame, near: SearchBox?, area: Window, noise: F64) -> Bool {
  has_floor(frame.pixels)
    and 100 * count_beyond(area, frame, near, median_of(frame.pixels) + noise)
      > 16 * count_beyond(area, frame, none, -F64.infinity())
}

// How many of the finite pixels that the window doesn't touch are at or above `threshold`, and may
// be noise. With no box, they all may.
pub spec fn count_beyond(area: Window, frame: Frame, near: SearchBox?, threshold: F64) -> Int {
  range_list(0, frame.pixels.size).count(index => {
    not covers(area, index % frame.side, index / frame.side)
      and is_finite(frame.pixels[index])
      and F64(frame.pixels[index].to_f32()) >= threshold
      and may_be_noise(frame, near, index)
  })
}

// A pixel outside the box only counts toward a floored sky's noise if it's beside the floor.
pub spec fn may_be_noise(frame: Frame, near: SearchBox?, index: Int) -> Bool {
  is_candidate(frame, near, index)
    or is_beside_floor(frame, index % frame.side, index / frame.side, median_of(frame.pixels))
}

// Whether one of the eight pixels around this one is finite, and no higher than the median.
pub spec fn is_beside_floor(frame: Frame, x: Int, y: Int, median: F64) -> Bool {
  any row in 0..frame.side {
    any column in 0..frame.side {
      other = frame.pixels[row * frame.side + column]
      max((column - x).abs(), (row - y).abs()) == 1
        and is_finite(other)
        and F64(other.to_f32()) <= median
    }
  }
}
