// A window's light, added up a pixel at a time, which shows that +infinity adds what NaN does.
part of window

// It's also none where the code would panic, for a centroid that's outside its window.
pub spec fn light_in(area: Window, frame: Frame, median: F64) -> Light? {
  sums = window_sums(area, frame, median, area.across().pixels(frame.side).1)
  if sums.weight == 0.0 { return none }
  x = try nearest_in(area.across(), sums.moment_x / sums.weight)
  y = try nearest_in(area.down(), sums.moment_y / sums.weight)
  Light { centroid: Point { x, y }, flux: sums.flux }
}

spec fn nearest_in(span: Span, offset: F64) -> Position? {
  Position.of(try (F64(span.center) + offset).round().to_int(span.low(), span.high()))
}

spec data Sums { flux: F64, weight: F64, moment_x: F64, moment_y: F64 }

// The flux, weight and moment of the window's rows above `end`, in column `x`.
spec fn column_sums(area: Window, frame: Frame, median: F64, x: Int, end: Int) -> (F64, F64, F64) {
  if end <= area.down().pixels(frame.side).0 or not (0 <= x < frame.side and end <= frame.side) {
    return (0.0, 0.0, 0.0)
  }

  (flux, weight, moment) = column_sums(area, frame, median, x, end - 1)
  (height, offset) = area.down().cover(end - 1)
  excess = excess_of(frame.pixels[(end - 1) * frame.side + x], median, height)
  above = if excess > 0.0 { excess } else { 0.0 }
  (flux + excess, weight + above, moment + above * offset)
}

spec fn excess_of(pixel: F16, median: F64, height: F64) -> F64 {
  value = F64(pixel.to_f32())
  if value.is_finite() { (value - median) * height } else { 0.0 }
}

// The sums over the window's columns to the left of `end`.
spec fn window_sums(area: Window, frame: Frame, median: F64, end: Int) -> Sums {
  if end <= area.across().pixels(frame.side).0 or end > frame.side {
    return Sums { flux: 0.0, weight: 0.0, moment_x: 0.0, moment_y: 0.0 }
  }

  sums = window_sums(area, frame, median, end - 1)
  (flux, weight, moment) =
    column_sums(area, frame, median, end - 1, area.down().pixels(frame.side).1)
  (width, offset) = area.across().cover(end - 1)
  Sums {
    flux: sums.flux + flux * width,
    weight: sums.weight + weight * width,
    moment_x: sums.moment_x + weight * width * offset,
    moment_y: sums.moment_y + moment * width,
  }
}

// Whether the frames are the same, except that `hot` may have +infinity where `cold` has NaN.
pub spec fn is_alike(hot: Frame, cold: Frame) -> Bool {
  hot.side == cold.side and every index, each in hot.pixels {
    each.bits() == cold.pixels[index].bits()
      or (each.bits() == 0x7c00 and cold.pixels[index].bits() == 0x7e00)
  }
}

pub proof fn light_is_alike(area: Window, hot: Frame, cold: Frame, median: F64) {
  require is_alike(hot, cold)

  claim identical(light_in(area, hot, median), light_in(area, cold, median))

  windows_are_alike(area, hot, cold, median, area.across().pixels(hot.side).1)
}

proof fn windows_are_alike(area: Window, hot: Frame, cold: Frame, median: F64, end: Int) {
  require is_alike(hot, cold)

  claim identical(window_sums(area, hot, median, end), window_sums(area, cold, median, end))

  if end > 0 {
    windows_are_alike(area, hot, cold, median, end - 1)
    columns_are_alike(area, hot, cold, median, end - 1, area.down().pixels(hot.side).1)
  }
}

proof fn columns_are_alike(area: Window, hot: Frame, cold: Frame, median: F64, x: Int, end: Int) {
  require is_alike(hot, cold)

  claim identical(column_sums(area, hot, median, x, end), column_sums(area, cold, median, x, end))

  if end > 0 {
    columns_are_alike(area, hot, cold, median, x, end - 1)
    if 0 <= x < hot.side and end <= hot.side {
      index = (end - 1) * hot.side + x
      excess_is_alike(hot.pixels[index], cold.pixels[index], median, area.down().cover(end - 1).0)
    }
  }
}

proof fn excess_is_alike(hot: F16, cold: F16, median: F64, height: F64) {
  require hot.bits() == cold.bits() or (hot.bits() == 0x7c00 and cold.bits() == 0x7e00)

  claim identical(excess_of(hot, median, height), excess_of(cold, median, height))
}

// A window that leaves the interior covers a pixel of padding at one of its own corners.
pub proof fn interior_decides(area: Window, frame: Frame, interior: Interior) {
  require padding.describes(interior, frame)

  claim area.is_within(interior) == not rules.is_cut_off(area, frame)

  if rules.is_window_inside(area, frame.side) {
    (left, right) = area.across().pixels(frame.side)
    (top, bottom) = area.down().pixels(frame.side)

    // The top left corner crosses the left or top border, and the opposite one the other two.
    prove area.is_within(interior)
      or rules.is_padding(frame, left, top)
      or rules.is_padding(frame, right - 1, bottom - 1)
  }
}
