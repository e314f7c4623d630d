import ./samples { flat }

fn at(x: Int, y: Int, size: Int) -> Window { Window { center: Point { x, y }, size } }
fn lit(x: Int, y: Int, flux: F64) -> Light { Light { centroid: Point { x, y }, flux } }

test "a window may touch each edge, but not cross it" {
  expect at(1000, 1000, 3).fits(3) and at(1500, 1500, 4).fits(4) and at(7000, 1000, 3).fits(9)
  step = each(-1, 1)
  expect not at(1000 + step, 1000, 3).fits(3) and not at(1000, 1000 + step, 3).fits(3)
}

test "the centroid is the mean position of the light above the background" {
  cutout = flat(5, 10.0).with_pixel(2, 1, 40.0).with_pixel(3, 2, 20.0).with_pixel(0, 0, 99.0)
  expect at(2000, 2000, 3).light(cutout.frame(), 10.0) == lit(2250, 1250, 40.0)
}

test "a pixel on the rim counts for the part that's covered" {
  // The window ends at x = 3.75, so it has a quarter of pixel 4, with its middle at 3.625.
  cutout = flat(6, 0.0).with_pixel(2, 2, 10.0).with_pixel(4, 2, 160.0)
  expect at(2250, 2000, 3).light(cutout.frame(), 0.0) == lit(3300, 2000, 50.0)
}

test "even light has its centroid at the window's center" (x: u8, y: u8) {
  window = at(2000 + 7 * Int(x), 2000 + 7 * Int(y), 4)
  found = try window.light(flat(7, 3.0).frame(), 1.0)
  expect found.centroid == window.center and found.flux.is_near(32.0, 1e-4)
}

test "a pixel below the background lowers the flux, and doesn't move the centroid" {
  cutout = flat(3, 10.0).with_pixel(1, 1, 20.0).with_pixel(0, 1, 1.0)
  expect at(1000, 1000, 3).light(cutout.frame(), 10.0) == lit(1000, 1000, 1.0)
  expect at(1000, 1000, 3).light(cutout.frame(), 20.0) is none
}

test "NaN and infinite pixels add no light" {
  bad = each(F64.nan(), F64.infinity(), -F64.infinity())
  cutout = flat(3, 10.0).with_pixel(1, 1, 20.0).with_pixel(2, 0, bad)
  expect at(1000, 1000, 3).light(cutout.frame(), 10.0) == lit(1000, 1000, 10.0)
}

test "a sliver of an overflowed pixel is noticed, even by a window that doesn't fit" {
  cutout = flat(7, 0.0).with_pixel(3, 1, F64.infinity())
  for (x, is_touched) in [(1000, false), (1001, true), (4999, true), (5000, false)] {
    expect at(x, 0, 3).touches_overflow(cutout.frame()) == is_touched
  }
}
