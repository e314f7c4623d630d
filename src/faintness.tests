// Which pixels are a floored sky's noise. The limits are tried in tests/, by whole frames.
import ./samples { Cutout, flat, window_at }

// A sky of 0, with 10 in its last 7 × 7 pixels and in `specks` more of its first row. The patch has
// 13 pixels beside the floor. The window leaves 135 outside it, so 22 are over 16%.
fn patched(specks: Int) -> Cutout {
  var cutout = flat(12, 0.0).with_rows(5, 12, 10.0).with_columns(0, 5, 0.0)
  for x in 3..3 + specks { cutout = cutout.with_pixel(x, 0, 10.0) }
  cutout
}

const star_box = SearchBox { x: 1, y: 1, reach: 1 }

// Whether its bright side shows a noise of 10.
fn is_noisy(cutout: Cutout, near: SearchBox? = star_box) -> Bool {
  :passed(scene) = screening.screen(cutout.frame(), pixel.round_down(60_000.0))
    else panic("no pixel is near the level")
  expect scene.sky.median == 0.0 and scene.sky.is_floored
  shows_noise(scene, near, window_at(1000, 1000, 3), 10.0)
}

test "only a patch's rim counts, but the 16% is of all the finite pixels outside the window" {
  expect not is_noisy(patched(8)) and is_noisy(patched(9))
}

test "the floor may be on a side or at a corner, and is finite and no higher than the median" {
  expect is_noisy(patched(6).with_pixel(11, 11, each(0.0, -1.0)))
  for value in [0.001, F64.nan(), -F64.infinity()] {
    expect not is_noisy(patched(8).with_pixel(11, 11, value))
  }
}

test "a pixel in the box always counts, and so does any pixel if there's no box" {
  expect is_noisy(patched(0), none)
  for (x, y) in [(4, 4), (13, 4), (4, 13), (13, 13)] {
    expect not is_noisy(patched(8), SearchBox { x, y, reach: 1 })
    expect is_noisy(patched(8), SearchBox { x, y, reach: 2 })
  }
}
