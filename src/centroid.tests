import math { tau }
import random
import ./samples { Cutout, Sky, flat }

fn measured(cutout: Cutout, saturation: F32 = 60_000.0, start_size: Int = 15) -> Measurement {
  measure(cutout.frame(), Settings { saturation, start_size })
}

// Returns how far the centroid is from where the star was put, in pixels.
fn error_in(sky: Sky, start_size: Int = 15) -> F64? {
  :ok(light, _) = measured(sky.cutout(), start_size: start_size).verdict else return none
  (F64(light.centroid.x) / 1000.0 - sky.x).hypot(F64(light.centroid.y) / 1000.0 - sky.y)
}

test "a clean star is found to a hundredth of a pixel, wherever it is in its pixel" {
  sigma = each(0.8, 1.5, 2.0)
  for x in 0..=10 {
    for y in 0..=10 {
      sky = Sky { x: 15.0 + F64(x) / 10.0, y: 12.0 + F64(y) / 10.0, sigma }
      expect (try error_in(sky)) < 0.01
    }
  }
}

test "a window that's small for its star doesn't pull the centroid to a pixel's center" {
  expect (try error_in(Sky {}, each(3, 4, 5, 6))) < 0.04
}

test "a noisy star is found to about a twentieth of a pixel, with nearly all its flux" {
  var squared_error = 0.0
  for seed in 0..200 {
    sky = Sky { x: 15.0 + F64(seed) / 200.0, height: 300.0, noise: 10.0, seed }
    squared_error += (try error_in(sky)).powi(2)
    expect measured(sky.cutout()).verdict is :ok(light, _)
      and (light.flux / (300.0 * tau * 1.5 * 1.5)).is_near(1.0, 0.1)
  }

  expect (squared_error / 200.0).sqrt() < 0.06
}

test "the window shrinks by an eighth at a time, to half its size and never under 3" {
  expect [15, 13, 11, 9, 8].map(size => next_size(size, 15)) == [13, 11, 9, 8, 8]
  expect next_size(4, 4) == 3 and next_size(3, 4) == 3
}

test "the window shrinks away from a neighbor that it starts on" {
  cutout = Sky {}.cutout().with_pixel(22, 17, 900.0)
  expect measured(cutout).verdict is :ok(light, last)
    and (light.centroid.x - 15_300).abs() < 10
    and (light.centroid.y - 16_600).abs() < 10
    and last.size < 13
}

test "a pixel at the saturation level is enough, even at the edge" {
  (x, y) = each((15, 17), (0, 0), (31, 31))
  cutout = Sky {}.cutout().with_pixel(x, y, 2000.0)
  expect measured(cutout, 2000.0).verdict is :saturated
  expect measured(cutout, 2000.5).verdict is not :saturated
  expect measured(flat(3, 2000.0), 2000.0).verdict is :saturated
}

test "a star whose core overflowed to infinity is saturated" {
  expect measured(Sky { height: 70_000.0, x: 15.0, y: 16.0 }.cutout(), 65_535.0)
    == Measurement { verdict: :saturated, excluded: 1 }
}

test "bad pixels away from the star are counted, and change nothing" {
  clean = Sky {}.cutout()
  spotted = clean
    .with_pixel(0, 0, F64.nan())
    .with_pixel(31, 2, F64.infinity())
    .with_pixel(5, 31, -F64.infinity())
  expect measured(clean).verdict is :ok(_, _)
  expect measured(spotted) == Measurement { verdict: measured(clean).verdict, excluded: 3 }
}

test "a star is clipped as soon as its window crosses any edge" {
  for (x, y) in [(7.0, 15.0), (24.0, 15.0), (15.0, 7.0), (15.0, 24.0)] {
    expect measured(Sky { x, y }.cutout(), start_size: 15).verdict is :ok(_, _)
    expect measured(Sky { x, y }.cutout(), start_size: 16).verdict is :clipped(_)
  }

  expect measured(Sky {}.cutout(), start_size: each(33, 65_535)).verdict is :clipped(_)
}

test "a window that fits at first is clipped if the centroid draws it over the edge" {
  cutout = flat(9, 0.0).with_pixel(1, 4, 100.0).with_pixel(0, 4, 60.0)
  expect measured(cutout, start_size: 3).verdict
    == :clipped(Window { center: Point { x: 625, y: 4000 }, size: 3 })
}

test "a clouded frame never gets a centroid" {
  for seed in 0..500 {
    expect measured(Sky { height: 0.0, noise: 10.0, seed }.cutout()).verdict is :faint
  }

  expect measured(flat(each(1, 2, 32), 100.0)).verdict is :faint
}

test "a peak with too little flux around it is faint" {
  cutout = Sky { height: 0.0, noise: 10.0 }.cutout().with_pixel(16, 16, 200.0)
  expect measured(cutout).verdict is :faint
}

test "a window that's still drifting after its last pass is unsettled" {
  // A trail that brightens slowly toward the right, with a peak beside its dim end.
  var cutout = flat(32, 0.0).with_pixel(5, 14, 520.0)
  for x in 0..32 {
    for y in 15..=17 { cutout = cutout.with_pixel(x, y, 200.0 * 1.03.powi(x)) }
  }

  expect measured(cutout, start_size: 3).verdict is :unsettled
}

test "a frame with no finite pixel is blank" {
  expect measured(flat(4, each(F64.nan(), F64.infinity())))
    == Measurement { verdict: :blank, excluded: 16 }
}

// The claims leave out the search's own panics and +infinity, and compare pixels by their bits.
test "a star among garbage keeps the rules" (seed: u32) {
  var rng = random.new(seed)
  side = 8 + rng.below(25)
  (x, y) = (F64(side) * rng.float(), F64(side) * rng.float())
  var cutout = Sky { side, x, y, noise: 20.0 * rng.float(), seed }.cutout()
  for _ in 0..rng.below(6) {
    garbage = [0x7c00, 0xfc00, 0x7e00, 0xffff, 0xfbff, rng.below(0x10000)][rng.below(6)]
    cutout.pixels[rng.below(side * side)] = F16.from_bits(u16(garbage))
  }

  level = F32(900 + rng.below(1000))
  found = measured(cutout, level, 3 + rng.below(6))
  values = cutout.pixels.map(pixel => pixel.to_f32())
  expect found.excluded == values.count(value => not value.is_finite())
  if values.any(value => value.is_finite() and value >= level) {
    expect found.verdict is :saturated
  }

  :ok(light, last) = found.verdict else return
  expect light.flux > 0.0 and light.flux.is_finite()
  for index, value in values {
    across = (1000 * (index % side) - last.center.x).abs()
    down = (1000 * (index / side) - last.center.y).abs()
    if max(across, down) < 500 * (last.size + 1) { expect value < level or value.is_nan() }
  }
}
