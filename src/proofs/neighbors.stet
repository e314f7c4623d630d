// Shows that `around` has just the pixels that are one step away, as the rules put it.
part of neighbors

pub spec fn any_one_step_away(frame: Frame, x: Int, y: Int, is_wanted: fn(F16) -> Bool) -> Bool {
  any row in 0..frame.side {
    any column in 0..frame.side {
      other = frame.pixels[row * frame.side + column]
      max((column - x).abs(), (row - y).abs()) == 1 and is_finite(other) and is_wanted(other)
    }
  }
}

proof fn neighbors_are_one_step_away(
  frame: Frame,
  x: Coordinate,
  y: Coordinate,
  is_wanted: fn(F16) -> Bool,
) {
  claim around(frame, x, y).any(other => is_finite(other) and is_wanted(other))
    == any_one_step_away(frame, x, y, is_wanted)

  spec eight = around(frame, x, y)

  // Any of the eight that's wanted is one step away.
  prove every row in y - 1..y + 2 {
    every column in x - 1..x + 2 {
      if (column != x or row != y)
          and is_finite(pixel_or_nan(frame, column, row))
          and is_wanted(pixel_or_nan(frame, column, row)) {
        any_one_step_away(frame, x, y, is_wanted)
      }
    }
  }

  prove every at in 0..8 {
    if is_finite(eight[at]) and is_wanted(eight[at]) { any_one_step_away(frame, x, y, is_wanted) }
  } by {
    cases at
  }

  // Any pixel that's one step away is among the eight, which go row by row and skip the middle.
  prove every row in 0..frame.side {
    every column in 0..frame.side {
      if max((column - x).abs(), (row - y).abs()) == 1 {
        place = 3 * (row - y + 1) + column - x + 1
        identical(eight[place - Int(place > 4)], frame.pixels[row * frame.side + column])
      }
    }
  }
}
