// Finds a camera's bad pixels from dark frames. A cosmic ray only spoils one, so it's outvoted.
import half { F16 }
import ./background
import ./bad_pixels { Place }
import ./frames { Frame, Side, max_side }
import ./pixel { Height, height_above, is_finite }

// In how many frames each pixel was bad, row by row. The side is 0 until there's a frame.
pub type Tally {
  pub readonly limit: Height,
  pub readonly side: Int where 0 <= it <= max_side = 0,
  pub readonly frame_count: Size = 0,
  pub readonly bad_counts: List<Size> = [],
}

pub fn Tally.new(limit: Height) -> Tally { Tally { limit } }

pub data OtherSide { frame_number: Int, side: Side, first_side: Int }

OtherSide is Shown {
  fn text(self) -> LogLine {
    "frame {@frame_number} has a side of {@side}, but the first dark's is {@first_side}"
  }
}

// Returns false, and counts nothing, if the frame's side isn't that of the frames before it.
pub fn Tally.add(edit self, frame: Frame) -> Bool {
  if @frame_count == 0 {
    @side = frame.side
    @bad_counts = List.filled(frame.pixels.size, 0)
  }

  if frame.side != @side { return false }

  // A blank frame has no median, and needs none.
  median = match background.take_census(frame.pixels) {
    some(census) => background.estimate(frame.pixels, census).median
    none => F64.nan()
  }

  for index, each in frame.pixels { @bad_counts[index] += Int(is_bad(each, median, @limit)) }
  @frame_count += 1
  true
}

fn is_bad(pixel: F16, median: F64, limit: Height) -> Bool {
  not is_finite(pixel) or height_above(pixel, median).abs() > limit
}

// Returns the pixels that were bad in more than half of the frames, by row and then column.
pub fn Tally.bad_places(self) -> List<Place> {
  var places = List<Place>()
  for index, count in @bad_counts {
    if 2 * count > @frame_count { places.push(Place { x: index % @side, y: index / @side }) }
  }

  places
}
