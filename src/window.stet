// Square windows on a cutout, and the light that they hold.
//
// A window can sit between pixels, and then takes the covered part of each pixel on its rim. So it
// can center on a star exactly, and doesn't pull the centroid toward the middle of a pixel.
import half { F16 }
import ./frames { Coordinate, Frame, Side, max_side }
import ./padding { Border, Interior }
import ./pixel { is_finite, is_overflow }
import ./rules { covers, covers_infinity }

part proofs/window

// Positions are in thousandths of a pixel, as they're printed. The first pixel's center is at 0.
pub const pixel_width = 1000
pub const half_pixel = pixel_width / 2

pub type Position = Int where -half_pixel <= it <= max_side * pixel_width
pub data Point { x: Position, y: Position }

const lanes = 16

pub const min_size = 3
pub type WindowSize = Int where min_size <= it <= max_side
pub data Window { center: Point, size: WindowSize }

// The flux is the sum over a window of each pixel less the background.
pub data Light { centroid: Point, flux: F64 }

// A window's extent along one axis.
data Span { center: Position, size: WindowSize }

// Returns the window that's centered on the frame's pixel at `index`.
pub fn Window.on_pixel(frame: Frame, index: Size, size: WindowSize) -> Window {
  require index < frame.pixels.size

  center = Point { x: index % frame.side * pixel_width, y: index / frame.side * pixel_width }
  Window { center, size }
}

fn Window.across(self) -> Span { Span { center: @center.x, size: @size } }
fn Window.down(self) -> Span { Span { center: @center.y, size: @size } }

fn Span.low(self) -> Int { @center - @size * half_pixel }
fn Span.high(self) -> Int { @center + @size * half_pixel }

fn Span.is_between(self, first: Border, end: Border) -> Bool {
  first * pixel_width - half_pixel <= @low() and @high() <= end * pixel_width - half_pixel
}

// Returns the range of the cutout's columns or rows that the span covers any part of.
fn Span.pixels(self, side: Side) -> (Size, Size) {
  first = max(@low() + half_pixel, 0) / pixel_width
  end = (@high() + half_pixel).ceil_div(pixel_width)
  (first, min(end, side))
}

// Returns the share of a column or row that the span covers, and how far the middle of that part
// is from the span's center, in thousandths of a pixel.
fn Span.cover(self, index: Int) -> (F64, F64) {
  require 0 <= index <= max_side

  low = max(@low(), index * pixel_width - half_pixel)
  high = min(@high(), index * pixel_width + half_pixel)
  (F64(high - low) / F64(pixel_width), F64(low + high - 2 * @center) / 2.0)
}

// Returns the position that's `offset` from the center, to the nearest thousandth of a pixel.
fn Span.position_at(self, offset: F64) -> Position {
  position = (F64(@center) + offset).round().to_int(@low(), @high())
    else panic("a mean with no negative weights is inside its window")
  Position.of(position) else panic("a window is only measured inside its cutout")
}

// Whether it crosses neither the cutout's edge nor its padding, though it may touch them.
pub fn Window.is_within(self, interior: Interior) -> Bool {
  @across().is_between(interior.left, interior.right)
    and @down().is_between(interior.top, interior.bottom)
}

// Whether the window covers any part of a pixel that's +infinity. It may cross the cutout's edge.
pub fn Window.touches_overflow(self, frame: Frame) -> Bool {
  claim result == covers_infinity(self, frame)
  claim if result { frame.pixels.any(each => is_overflow(each)) }

  (left, right) = @across().pixels(frame.side)
  (top, bottom) = @down().pixels(frame.side)
  for y in top..bottom {
    for x in left..right {
      if is_overflow(frame.pixel_at(x, y)) { return true }
    }
  }

  false
}

// Counts the finite pixels outside the window that are at or above `threshold`, and whose column
// and row pass `is_wanted`. The window may cross the cutout's edge.
pub fn Window.count_outside(
  self,
  frame: Frame,
  threshold: F64,
  is_wanted: pure fn(Coordinate, Coordinate) -> Bool,
) -> Size {
  claim result == range_list(0, frame.pixels.size).count(index => {
    not covers(self, index % frame.side, index / frame.side)
      and is_finite(frame.pixels[index])
      and F64(frame.pixels[index].to_f32()) >= threshold
      and is_wanted(index % frame.side, index / frame.side)
  })

  (left, right) = @across().pixels(frame.side)
  (top, bottom) = @down().pixels(frame.side)
  var count = 0
  for index, each in frame.pixels {
    if is_finite(each) and F64(each.to_f32()) >= threshold {
      (x, y) = (index % frame.side, index / frame.side)
      is_inside = left <= x < right and top <= y < bottom
      if not is_inside and is_wanted(x, y) { count += 1 }
    }
  }

  count
}

// Returns none if no pixel in the window is above the median. Those below it take away from the
// flux, so that noise cancels, but have no weight in the centroid, which they could push anywhere.
pub simd fn Window.light(self, frame: Frame, median: F64) -> Light? {
  require @is_within(Interior.unpadded(frame.side))

  claim identical(result, light_in(self, frame, median))

  (left, right) = @across().pixels(frame.side)
  (top, bottom) = @down().pixels(frame.side)
  var flux = 0.0, weight = 0.0, moment_x = 0.0, moment_y = 0.0
  for first in left..right by lanes {
    // The sums take the columns from left to right, as `light_in` does, so they round alike.
    invariant identical(
      Sums { flux, weight, moment_x, moment_y },
      window_sums(self, frame, median, first),
    )

    // Each lane adds up one column. Those past the window's right side are never read back.
    var fluxes = [0.0; lanes], weights = [0.0; lanes], moments = [0.0; lanes]
    for y in top..bottom {
      invariant every lane in 0..min(lanes, right - first) {
        identical(
          (fluxes[lane], weights[lane], moments[lane]),
          column_sums(self, frame, median, first + lane, y),
        )
      }

      (height, offset_y) = @down().cover(y)
      row = load_lanes(frame.pixels, y * frame.side + first)
      for lane in 0..lanes {
        value = F64(row[lane].to_f32())
        excess = if value.is_finite() { (value - median) * height } else { 0.0 }
        above = if excess > 0.0 { excess } else { 0.0 }
        fluxes[lane] += excess
        weights[lane] += above
        moments[lane] += above * offset_y
      }
    }

    for lane in 0..min(lanes, right - first) {
      invariant identical(
        Sums { flux, weight, moment_x, moment_y },
        window_sums(self, frame, median, first + lane),
      )

      (width, offset_x) = @across().cover(first + lane)
      flux += fluxes[lane] * width
      weight += weights[lane] * width
      moment_x += weights[lane] * width * offset_x
      moment_y += moments[lane] * width
    }
  }

  if weight == 0.0 { return none }
  x = @across().position_at(moment_x / weight)
  y = @down().position_at(moment_y / weight)
  Light { centroid: Point { x, y }, flux }
}

// Returns the pixels from `start` on, with zeros for any past the end.
inline fn load_lanes(pixels: [F16], start: Int) -> [F16; lanes] {
  require 0 <= start <= pixels.size

  var row = [F16.from_bits(0); lanes]
  if start + lanes <= pixels.size {
    row.copy_from(pixels[start..start + lanes])
  } else {
    row[..pixels.size - start].copy_from(pixels[start..])
  }

  row
}
