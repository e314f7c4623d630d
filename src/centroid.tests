// How a star is found and centered. The rules that flag one each have a file in tests/.
import math { tau }
import random
import ./pixel { round_down }
import ./samples { Cutout, Sky, distance, flat, sky_with_noise_of_10, trail, window_at }

pub fn measured(
  cutout: Cutout,
  saturation: F64 = 60_000.0,
  start_size: Int = 15,
  least_noise: F64 = 0.0,
  near: SearchBox? = none,
) -> Measurement {
  settings = Settings { saturation: round_down(saturation), start_size, least_noise, near }
  measure(cutout.frame(), settings)
}

// Returns how far the centroid is from where the star was put, in pixels.
fn error_in(sky: Sky, start_size: Int = 15) -> F64? {
  :ok(light, _) = measured(sky.cutout(), start_size: start_size).verdict else return none
  distance(light.centroid, sky.x, sky.y)
}

// Accuracy

test "a clean star is found to a hundredth of a pixel, wherever it is in its pixel" {
  sigma = each(0.8, 1.5, 2.0)
  for x in 0..=10 {
    for y in 0..=10 {
      sky = Sky { x: 15.0 + F64(x) / 10.0, y: 12.0 + F64(y) / 10.0, sigma }
      expect (try error_in(sky)) < 0.01
    }
  }
}

test "a window that's small for its star doesn't pull the centroid to a pixel's center" {
  expect (try error_in(Sky {}, each(3, 4, 5, 6))) < 0.04
}

test "a noisy star is found to about a twentieth of a pixel, with nearly all its flux" {
  var squared_error = 0.0
  for seed in 0..200 {
    sky = Sky { x: 15.0 + F64(seed) / 200.0, height: 300.0, noise: 10.0, seed }
    squared_error += (try error_in(sky)).powi(2)
    expect measured(sky.cutout()).verdict is :ok(light, _)
      and (light.flux / (300.0 * tau * 1.5 * 1.5)).is_near(1.0, 0.1)
  }

  expect (squared_error / 200.0).sqrt() < 0.06
}

test "the flux is what's above the median, however noisy the sky is" {
  expect measured(sky_with_noise_of_10().with_pixel(10, 10, 1100.0)).verdict == :ok(
    Light { centroid: Point { x: 10_000, y: 10_000 }, flux: 1000.0 },
    window_at(10_000, 10_000, 15),
  )
}

// Where the window starts, and how it shrinks

test "of two pixels that tie for brightest, the first is measured" {
  cutout = flat(16, 0.0).with_pixel(12, 4, 50.0).with_pixel(3, 11, 50.0)
  expect measured(cutout, start_size: 3).verdict is :ok(light, _)
    and light.centroid == Point { x: 12_000, y: 4000 }
}

test "the window shrinks by an eighth at a time, to half its size and never under 3" {
  expect [15, 13, 11, 9, 8].map(size => next_size(size, 15)) == [13, 11, 9, 8, 8]
  expect next_size(4, 4) == 3 and next_size(3, 4) == 3
}

test "the window shrinks away from a neighbor that it starts on" {
  cutout = Sky {}.cutout().with_pixel(22, 17, 900.0)
  expect measured(cutout).verdict is :ok(light, last)
    and (light.centroid.x - 15_300).abs() < 10
    and (light.centroid.y - 16_600).abs() < 10
    and last.size < 13
}

// Settling, and `unsettled`

test "a centroid has settled when it moves by 0.005 pixels or less" {
  (x, y) = each((3, 4), (5, 4), (4, 3), (4, 5))
  settled = flat(9, 0.0).with_pixel(4, 4, 995.0).with_pixel(x, y, 5.0)
  moving = flat(9, 0.0).with_pixel(4, 4, 994.0).with_pixel(x, y, 6.0)
  expect measured(settled, start_size: 5).verdict is :ok(_, last)
    and last == window_at(4000, 4000, 5)
  expect measured(moving, start_size: 5).verdict is :ok(_, last) and last.size == 4
}

test "a star may settle at its 100th pass, but not at its 101st" {
  expect measured(trail(33.0), start_size: 3).verdict is :ok(_, last)
    and last == window_at(11_083, 16_000, 3)
  expect measured(trail(32.0), start_size: 3).verdict is :unsettled
}

test "a window that's still drifting after its last pass is unsettled" {
  // A trail that brightens slowly toward the right, with a peak beside its dim end.
  var cutout = flat(32, 0.0).with_pixel(5, 14, 520.0)
  for x in 0..32 {
    for y in 15..=17 { cutout = cutout.with_pixel(x, y, 200.0 * 1.03.powi(x)) }
  }

  expect measured(cutout, start_size: 3).verdict is :unsettled
}

// Pixels that aren't finite, and `blank`

test "bad pixels away from the star are counted, and change nothing" {
  clean = Sky {}.cutout()
  spotted = clean
    .with_pixel(0, 0, F64.nan())
    .with_pixel(31, 2, F64.infinity())
    .with_pixel(5, 31, -F64.infinity())
  expect measured(clean).verdict is :ok(_, _)
  expect measured(spotted) == Measurement { verdict: measured(clean).verdict, excluded: 3 }
}

test "a frame with no finite pixel is blank" {
  expect measured(flat(4, each(F64.nan(), F64.infinity())))
    == Measurement { verdict: :blank, excluded: 16 }
}

// The claims leave out the search's own panics, and compare pixels by their bits.
test "a star among garbage keeps the rules" (seed: u32) {
  var rng = random.new(seed)
  side = 8 + rng.below(25)
  (x, y) = (F64(side) * rng.float(), F64(side) * rng.float())
  var cutout = Sky { side, x, y, noise: 20.0 * rng.float(), seed }.cutout()
  for _ in 0..rng.below(6) {
    garbage = [0x7c00, 0xfc00, 0x7e00, 0xffff, 0xfbff, rng.below(0x10000)][rng.below(6)]
    cutout.pixels[rng.below(side * side)] = F16.from_bits(u16(garbage))
  }

  level = F64(900 + rng.below(1000))
  found = measured(cutout, level, 3 + rng.below(6))
  values = cutout.pixels.map(pixel => F64(pixel.to_f32()))
  expect found.excluded == values.count(value => not value.is_finite())
  if values.any(value => value.is_finite() and value >= level) {
    expect found.verdict is :saturated
  }

  :ok(light, last) = found.verdict else return
  expect light.flux > 0.0 and light.flux.is_finite()
  for index, value in values {
    across = (1000 * (index % side) - last.center.x).abs()
    down = (1000 * (index / side) - last.center.y).abs()
    if max(across, down) < 500 * (last.size + 1) { expect value < level or value.is_nan() }
  }
}
