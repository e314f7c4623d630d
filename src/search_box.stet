// The part of each cutout where the user's own star is. It's written as X,Y,REACH, such as "3,8,2".
import ./frames { Coordinate, Frame, parse_coordinate }
import ./pixel { is_finite, max_ordinal, ordinal }
import ./rules
import ./window { Point, half_pixel, pixel_width }

// The pixels whose column is within `reach` of `x`, and whose row is within `reach` of `y`. It may
// reach beyond a cutout, or miss it altogether.
pub data SearchBox { x: Coordinate, y: Coordinate, reach: Coordinate }

pub SearchBox is Shown {
  fn text(self) -> Text { "{@x},{@y},{@reach}" }
}

pub SearchBox is FromText {
  misfit = "must be X,Y,REACH, each a whole number from 0 to 65,534"

  fn read(text: Str) -> SearchBox? {
    [x, y, reach] = text.split(',').list() else return none
    SearchBox {
      x: try parse_coordinate(x),
      y: try parse_coordinate(y),
      reach: try parse_coordinate(reach),
    }
  }
}

// The box's outer edge is half a pixel beyond its outer centers, and a point on it counts.
pub fn SearchBox.has(self, point: Point) -> Bool {
  limit = @reach * pixel_width + half_pixel
  (point.x - @x * pixel_width).abs() <= limit and (point.y - @y * pixel_width).abs() <= limit
}

pub fn SearchBox.has_pixel(self, x: Int, y: Int) -> Bool {
  @x - @reach <= x <= @x + @reach and @y - @reach <= y <= @y + @reach
}

// Returns the index of the first of the box's brightest finite pixels, or none if it has none.
pub fn SearchBox.find_peak(self, frame: Frame) -> Size? {
  claim result == rules.peak_of(frame, self)

  var peak: Size? = none, brightest = -max_ordinal - 1
  for y in max(@y - @reach, 0)..min(@y + @reach + 1, frame.side) {
    invariant is_peak_so_far(frame, self, 0, y, peak, brightest)

    for x in max(@x - @reach, 0)..min(@x + @reach + 1, frame.side) {
      invariant is_peak_so_far(frame, self, x, y, peak, brightest)

      each = frame.pixel_at(x, y)
      if is_finite(each) and ordinal(each) > brightest {
        peak = y * frame.side + x
        brightest = ordinal(each)
      }
    }
  }

  prove if peak is some(index) {
    rules.is_peak(frame, self, index) and range_list(0, frame.pixels.size)[index] == index
  }

  peak
}

// Whether `peak` is the box's, among the pixels that come before column `x` of row `y`.
spec fn is_peak_so_far(
  frame: Frame,
  box: SearchBox,
  x: Int,
  y: Int,
  peak: Int?,
  brightest: Int,
) -> Bool {
  match peak {
    some(index) => rules.is_candidate(frame, box, index)
      and comes_before(frame, index, x, y)
      and brightest == ordinal(frame.pixels[index])
      and every at, other in frame.pixels {
        if rules.is_candidate(frame, box, at) and comes_before(frame, at, x, y) {
          ordinal(other) + Int(at < index) <= brightest
        }
      }
    none => brightest < -max_ordinal and every at in 0..frame.pixels.size {
      not (rules.is_candidate(frame, box, at) and comes_before(frame, at, x, y))
    }
  }
}

spec fn comes_before(frame: Frame, index: Int, x: Int, y: Int) -> Bool {
  index / frame.side < y or (index / frame.side == y and index % frame.side < x)
}
