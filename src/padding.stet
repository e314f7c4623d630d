// Finds what a camera's padding leaves of a cutout. Padding is the whole rows and columns that have
// no finite pixel, running unbroken from an edge.
import ./frames { Frame, Side, max_side }
import ./pixel { is_finite }
import ./rules { are_columns_blank, is_padding }

// A border between two columns or rows, as the number of them that come before it.
pub type Border = Int where 0 <= it <= max_side

// The inner borders of the padding, or the cutout's edges where there's none.
pub data Interior { left: Border, right: Border, top: Border, bottom: Border }

pub fn Interior.unpadded(side: Side) -> Interior {
  Interior { left: 0, right: side, top: 0, bottom: side }
}

const all_padding = Interior { left: 0, right: 0, top: 0, bottom: 0 }

pub spec fn describes(interior: Interior, frame: Frame) -> Bool {
  max(interior.right, interior.bottom) <= frame.side and every y in 0..frame.side {
    every x in 0..frame.side {
      is_padding(frame, x, y)
        != (interior.left <= x < interior.right and interior.top <= y < interior.bottom)
    }
  }
}

// Of a frame with no padding, this usually reads just four pixels.
pub fn find_interior(frame: Frame) -> Interior {
  claim describes(result, frame)

  first = frame.pixels.find_where(each => is_finite(each)) else return all_padding
  last = frame.pixels.find_last_where(each => is_finite(each)) else return all_padding
  (top, bottom) = (first / frame.side, last / frame.side + 1)

  // Going along the rows reads memory in order, which going down each column wouldn't.
  var left: Border = frame.side, right: Border = 0
  for y in top..bottom {
    invariant left == frame.side or not are_columns_blank(frame, 0, left + 1)
    invariant right == 0 or not are_columns_blank(frame, right - 1, frame.side)
    invariant every index, each in frame.pixels {
      if is_finite(each) and index / frame.side < y { left <= index % frame.side < right }
    }

    row = frame.pixels[y * frame.side..(y + 1) * frame.side]
    if row.find_where(each => is_finite(each)) is some(x) { left = min(left, x) }
    if row.find_last_where(each => is_finite(each)) is some(x) { right = max(right, x + 1) }
    if left == 0 and right == frame.side { break }
  }

  Interior { left, right, top, bottom }
}
