// Measures one frame: finds the star's centroid, or the reason that it can't be trusted.
import half { F16 }
import ./background { Background, Census }
import ./frames { Frame }
import ./pixel { Ordinal, is_finite, ordinal, value_at }
import ./window { Light, Point, Window, WindowSize, min_size, pixel_width }

// The centroid has settled when it's this near its window's center, in thousandths of a pixel.
const settled_distance = 5
const max_passes = 100

// A star's peak and its flux each have to be more than this many times their noise.
const min_signal_to_noise = 5.0

pub data Settings { saturation: F32, start_size: WindowSize }

// Only `ok` holds a centroid. Each Window is the last one that was tried.
pub type Verdict = ok(Light, Window) | saturated | clipped(Window) | faint | unsettled | blank

// `excluded` counts the frame's NaN and infinite pixels.
pub data Measurement { verdict: Verdict, excluded: Size }

pub fn measure(frame: Frame, settings: Settings) -> Measurement {
  claim never allocates
  claim never frees

  census = background.take_census(frame.pixels)
    else return Measurement { verdict: :blank, excluded: frame.pixels.size }
  verdict = judge(frame, census, settings)
  Measurement { verdict, excluded: frame.pixels.size - census.finite }
}

fn judge(frame: Frame, census: Census, settings: Settings) -> Verdict {
  proved require background.describes(census, frame.pixels)

  if reaches(frame.pixels, settings.saturation) { return :saturated }
  sky = background.estimate(frame.pixels, census)
  if is_faint(value_at(census.brightest) - sky.median, sky.noise) { return :faint }
  peak = find_peak(frame, census.brightest)
  settle(
    frame,
    sky,
    Window { center: peak, size: settings.start_size },
    census.finite < frame.pixels.size,
  )
}

simd fn reaches(pixels: [F16], level: F32) -> Bool {
  pixels.any(each => is_finite(each) and each.to_f32() >= level)
}

fn is_faint(signal: F64, noise: F64) -> Bool { signal <= min_signal_to_noise * noise }

// Of pixels that tie, this takes the first.
fn find_peak(frame: Frame, brightest: Ordinal) -> Point {
  index = find_ordinal(frame.pixels, i16(brightest))
    else panic("the census took its brightest pixel from this frame")
  Point { x: index % frame.side * pixel_width, y: index / frame.side * pixel_width }
}

simd fn find_ordinal(pixels: [F16], wanted: i16) -> Size? {
  for index in 0..pixels.size {
    if ordinal(pixels[index]) == wanted { return index }
  }

  none
}

// Centers the window on its centroid and shrinks it, until the centroid stays where it is.
fn settle(frame: Frame, sky: Background, start: Window, has_excluded: Bool) -> Verdict {
  var current = start
  for _ in 0..max_passes {
    if has_excluded and current.touches_overflow(frame) { return :saturated }
    if not current.fits(frame.side) { return :clipped(current) }
    light = current.light(frame, sky.median) else return :faint
    if has_settled(light.centroid, current.center) {
      // The noise in a sum of size² pixels is `size` times that of one.
      if is_faint(light.flux, sky.noise * F64(current.size)) { return :faint }
      return :ok(light, current)
    }

    current = Window { center: light.centroid, size: next_size(current.size, start.size) }
  }

  :unsettled
}

fn has_settled(centroid: Point, center: Point) -> Bool {
  (centroid.x - center.x).abs() <= settled_distance
    and (centroid.y - center.y).abs() <= settled_distance
}

// A window loses an eighth at each pass. It stops at half its starting size, because a noisy
// centroid would otherwise take it down to where it cuts off most of the star's flux.
fn next_size(size: WindowSize, start_size: WindowSize) -> WindowSize {
  max(size - size.ceil_div(8), max(start_size.ceil_div(2), min_size))
}
