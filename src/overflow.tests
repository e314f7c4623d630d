import ./samples { flat }

test "a rim is at least a sixteenth of the way from the background to overflow" {
  (median, rim, dimmer) = each((16.0, 4112.0, 4108.0), (49_136.0, 50_176.0, 50_144.0))
  core = flat(5, median).with_pixel(2, 2, F64.infinity())
  expect has_burnt_core(core.with_pixel(3, 2, rim).frame(), median)
  expect not has_burnt_core(core.with_pixel(3, 2, dimmer).frame(), median)
}

test "a rim touches its core at a side or a corner, and doesn't wrap around the cutout" {
  for core in 0..16 {
    for rim in 0..16 {
      (across, down) = ((core % 4 - rim % 4).abs(), (core / 4 - rim / 4).abs())
      cutout = flat(4, 0.0)
        .with_pixel(rim % 4, rim / 4, 9000.0)
        .with_pixel(core % 4, core / 4, F64.infinity())
      expect has_burnt_core(cutout.frame(), 0.0) == (max(across, down) == 1)
    }
  }
}

test "a bad pixel is no rim, and only +infinity is a core" {
  (first, second) = each(
    (F64.infinity(), F64.infinity()),
    (F64.infinity(), F64.nan()),
    (-F64.infinity(), 9000.0),
    (F64.nan(), 9000.0),
  )

  expect not has_burnt_core(
    flat(4, 0.0).with_pixel(1, 1, first).with_pixel(2, 1, second).frame(),
    0.0,
  )
}
