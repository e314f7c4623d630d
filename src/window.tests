import random
import ./samples { Cutout, flat, window_at }

fn lit(x: Int, y: Int, flux: F64) -> Light { Light { centroid: Point { x, y }, flux } }

test "a window may touch each edge, but not cross it" {
  for (x, y, size, side) in [(1000, 1000, 3, 3), (1500, 1500, 4, 4), (7000, 1000, 3, 9)] {
    expect window_at(x, y, size).is_within(Interior.unpadded(side))
  }

  (across, down) = each((-1, 0), (1, 0), (0, -1), (0, 1))
  expect not window_at(1000 + across, 1000 + down, 3).is_within(Interior.unpadded(3))
}

test "a window may touch each border of the padding, but not cross it" {
  interior = Interior { left: 2, right: 5, top: 4, bottom: 7 }
  expect window_at(3000, 5000, 3).is_within(interior)
  (across, down) = each((-1, 0), (1, 0), (0, -1), (0, 1))
  expect not window_at(3000 + across, 5000 + down, 3).is_within(interior)
}

test "the centroid is the mean position of the light above the background" {
  cutout = flat(5, 10.0).with_pixel(2, 1, 40.0).with_pixel(3, 2, 20.0).with_pixel(0, 0, 99.0)
  expect window_at(2000, 2000, 3).light(cutout.frame(), 10.0) == lit(2250, 1250, 40.0)
}

test "a pixel on the rim counts for the part that's covered" {
  // The window ends at x = 3.75, so it has a quarter of pixel 4, with its middle at 3.625.
  cutout = flat(6, 0.0).with_pixel(2, 2, 10.0).with_pixel(4, 2, 160.0)
  expect window_at(2250, 2000, 3).light(cutout.frame(), 0.0) == lit(3300, 2000, 50.0)
}

test "even light has its centroid at the window's center" (x: u8, y: u8) {
  window = window_at(2000 + 7 * Int(x), 2000 + 7 * Int(y), 4)
  found = try window.light(flat(7, 3.0).frame(), 1.0)
  expect found.centroid == window.center and found.flux.is_near(32.0, 1e-4)
}

test "a pixel below the background lowers the flux, and doesn't move the centroid" {
  cutout = flat(3, 10.0).with_pixel(1, 1, 20.0).with_pixel(0, 1, 1.0)
  expect window_at(1000, 1000, 3).light(cutout.frame(), 10.0) == lit(1000, 1000, 1.0)
  expect window_at(1000, 1000, 3).light(cutout.frame(), 20.0) is none
}

test "NaN and infinite pixels add no light" {
  bad = each(F64.nan(), F64.infinity(), -F64.infinity())
  cutout = flat(3, 10.0).with_pixel(1, 1, 20.0).with_pixel(2, 0, bad)
  expect window_at(1000, 1000, 3).light(cutout.frame(), 10.0) == lit(1000, 1000, 10.0)
}

test "a sliver of an overflowed pixel is noticed, even by a window that doesn't fit" {
  cutout = flat(7, 0.0).with_pixel(3, 1, F64.infinity())
  for (x, is_touched) in [(1000, false), (1001, true), (4999, true), (5000, false)] {
    expect window_at(x, 0, 3).touches_overflow(cutout.frame()) == is_touched
  }
}

// The slow and obvious version, which goes over every pixel of the cutout. It returns x and y in
// pixels, and the flux.
fn plain_light(cutout: Cutout, window: Window, median: F64) -> (F64, F64, F64)? {
  x = F64(window.center.x) / 1000.0
  y = F64(window.center.y) / 1000.0
  half_size = F64(window.size) / 2.0
  var flux = 0.0, weight = 0.0, moment_x = 0.0, moment_y = 0.0
  for index, pixel in cutout.pixels {
    (column, row) = (F64(index % cutout.side), F64(index / cutout.side))
    (left, right) = (max(column - 0.5, x - half_size), min(column + 0.5, x + half_size))
    (top, bottom) = (max(row - 0.5, y - half_size), min(row + 0.5, y + half_size))
    if right - left < 1e-9 or bottom - top < 1e-9 or not pixel.to_f32().is_finite() { continue }
    excess = (F64(pixel.to_f32()) - median) * (right - left) * (bottom - top)
    flux += excess
    weight += max(excess, 0.0)
    moment_x += max(excess, 0.0) * (left + right) / 2.0
    moment_y += max(excess, 0.0) * (top + bottom) / 2.0
  }

  if weight == 0.0 { none } else { (moment_x / weight, moment_y / weight, flux) }
}

fn expect_plain_light(cutout: Cutout, window: Window, median: F64) {
  found = window.light(cutout.frame(), median)
  (x, y, flux) = plain_light(cutout, window, median) else {
    expect found is none
    return
  }

  expect found is some(light)
    and F64(light.centroid.x).is_near(x * 1000.0, 0.501)
    and F64(light.centroid.y).is_near(y * 1000.0, 0.501)
    and light.flux.is_near(flux, max(1e-6, 1e-12 * flux.abs()))
}

// Sides up to 40 take from one to three strips of lanes, and small ones run past the last pixel.
test "any window on any bit patterns gives what the plain version gives" (seed: u32) {
  var rng = random.new(seed)
  side = 3 + rng.below(38)
  size = 3 + rng.below(side - 2)
  first_center = (size - 1) * 500
  room = (side - size) * 1000 + 1
  window = window_at(first_center + rng.below(room), first_center + rng.below(room), size)
  pixels = List.filled_by(side * side, _ => F16.from_bits(u16(rng.below(0x10000))))
  cutout = Cutout { side, pixels }
  median = [0.0, 1000.0, 100_000.0][rng.below(3)] * rng.normal()
  expect_plain_light(cutout, window, median)
}

test "a wide window gives what the plain version gives" {
  var rng = random.new(1)
  pixels = List.filled_by(300 * 300, _ => F16.from_f64(500.0 + 20.0 * rng.normal()))
  expect_plain_light(
    Cutout { side: 300, pixels },
    window_at(151_234, 147_891, each(64, 129, 290)),
    500.0,
  )
}

// Some cameras scale their pixels to between 0 and 1.
test "the dimmest light that a half float can hold has the same centroid" {
  unit = 2.0.powi(each(-24, -10, 0, 14))
  cutout = flat(5, 0.0).with_pixel(2, 1, 3.0 * unit).with_pixel(3, 2, unit)
  expect window_at(2000, 2000, 3).light(cutout.frame(), 0.0) == lit(2250, 1250, 4.0 * unit)
}
