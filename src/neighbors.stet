// The eight pixels around a pixel. Only those that are finite and inside the cutout count.
import half { F16 }
import ./frames { Coordinate, Frame }
import ./pixel { is_finite }

part proofs/neighbors

pub fn has_any(
  frame: Frame,
  x: Coordinate,
  y: Coordinate,
  is_wanted: pure fn(F16) -> Bool,
) -> Bool {
  claim result == any_one_step_away(frame, x, y, is_wanted)

  proof neighbors_are_one_step_away(frame, x, y, is_wanted)
  around(frame, x, y).any(other => is_finite(other) and is_wanted(other))
}

pub fn count(frame: Frame, x: Coordinate, y: Coordinate, is_wanted: pure fn(F16) -> Bool) -> Int {
  var found = 0
  for other in around(frame, x, y) { found += Int(is_finite(other) and is_wanted(other)) }
  found
}

fn around(frame: Frame, x: Coordinate, y: Coordinate) -> [F16; 8] {
  [
    pixel_or_nan(frame, x - 1, y - 1),
    pixel_or_nan(frame, x, y - 1),
    pixel_or_nan(frame, x + 1, y - 1),
    pixel_or_nan(frame, x - 1, y),
    pixel_or_nan(frame, x + 1, y),
    pixel_or_nan(frame, x - 1, y + 1),
    pixel_or_nan(frame, x, y + 1),
    pixel_or_nan(frame, x + 1, y + 1),
  ]
}

fn pixel_or_nan(frame: Frame, x: Int, y: Int) -> F16 {
  if 0 <= x < frame.side and 0 <= y < frame.side { frame.pixel_at(x, y) } else { pixel.nan }
}
