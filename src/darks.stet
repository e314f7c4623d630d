// Finds a camera's bad pixels from dark frames. A cosmic ray only spoils one, so it's outvoted.
import half { F16 }
import ./background
import ./bad_pixels { Place }
import ./frames { Frame, Side, max_side }
import ./pixel { Height, height_above, is_finite }
import ./rules { median_of }

// In how many frames each pixel was bad, row by row. The side is 0 until there's a frame.
pub type Tally {
  pub readonly limit: Height,
  pub readonly side: Int where 0 <= it <= max_side = 0,
  pub readonly frame_count: Int = 0,
  pub readonly bad_counts: List<Int> = [],
}
  claim @bad_counts.size == @side * @side
  claim @frame_count >= 0 and (@frame_count == 0) == (@side == 0)
  claim every count in @bad_counts { 0 <= count <= @frame_count }

pub fn Tally.new(limit: Height) -> Tally { Tally { limit } }

// This restates the rule for the claims, so that they share no slip with the code.
spec fn is_bad_in(frame: Frame, pixel: F16, limit: Height) -> Bool {
  distance = F64(pixel.to_f32()) - median_of(frame.pixels)
  not is_finite(pixel) or distance > limit or distance < -limit
}

pub data OtherSide { frame_number: Int, side: Side, first_side: Int }

OtherSide is Shown {
  fn text(self) -> LogLine {
    "frame {@frame_number} has a side of {@side}, but the first dark's is {@first_side}"
  }
}

// Returns false, and counts nothing, if the frame's side isn't that of the frames before it.
pub fn Tally.add(edit self, frame: Frame) -> Bool {
  claim result == (old @frame_count == 0 or frame.side == old @side)
  claim identical(@limit, old @limit)
  claim if not result { identical(self, old self) }
  claim if result { @side == frame.side and @frame_count == old @frame_count + 1 }
  claim if result {
    every index, each in frame.pixels {
      @bad_counts[index]
        == Int(is_bad_in(frame, each, @limit))
          + if old @frame_count == 0 { 0 } else { (old @bad_counts)[index] }
    }
  }

  if @frame_count == 0 {
    @side = frame.side
    @bad_counts = List.filled(frame.pixels.size, 0)
  }

  if frame.side != @side { return false }

  // A blank frame has no median, and needs none.
  median = match background.take_census(frame.pixels) {
    some(census) => background.estimate(frame.pixels, census).median
    none => F64.nan()
  }

  @frame_count += 1
  for index, each in frame.pixels { @bad_counts[index] += Int(is_bad(each, median, @limit)) }
  true
}

fn is_bad(pixel: F16, median: F64, limit: Height) -> Bool {
  not is_finite(pixel) or height_above(pixel, median).abs() > limit
}

// Returns the pixels that were bad in more than half of the frames, by row and then column.
pub fn Tally.bad_places(self) -> List<Place> {
  claim every place in result { place.x < @side }
  claim result.map(place => place.y * @side + place.x)
    == range_list(0, @bad_counts.size).filter(index => 2 * @bad_counts[index] > @frame_count)

  var places = List<Place>()
  for index, count in @bad_counts {
    if count > @frame_count / 2 { places.push(Place { x: index % @side, y: index / @side }) }
  }

  places
}
