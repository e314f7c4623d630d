// A frame is `saturated` by a finite pixel at the level, a burnt-out core or a stray +infinity.
import half { F16 }
import random
import server/scenarios { run_command }
import ../centroid { Measurement, measured }
import ../main { printed, with_tool }
import ../samples { Cutout, Sky, flat, saved, sky_with_noise_of_10 }
import ../search_box { SearchBox }

// The level

test "a pixel at the saturation level is enough, even at the edge" {
  (x, y) = each((15, 17), (0, 0), (31, 31))
  cutout = Sky {}.cutout().with_pixel(x, y, 2000.0)
  expect measured(cutout, 2000.0).verdict is :saturated
  expect measured(cutout, 2001.0).verdict is not :saturated
  expect measured(flat(3, 2000.0), 2000.0).verdict is :saturated
}

test "the level is rounded down to a finite half float" with scenarios {
  with_tool(() => {
    for (level, rounded, dimmer) in [
      ("4000", 4000.0, 3998.0),
      ("4095", 4094.0, 4092.0),
      ("60010", 60_000.0, 59_968.0),
      ("60031", 60_000.0, 59_968.0),
      ("60031.9999", 60_000.0, 59_968.0),
      ("65535", 65_504.0, 65_472.0),
      ("1e39", 65_504.0, 65_472.0),
      ("1e-50", 0.0, -1.0),
    ] {
      for (peak, status) in [(rounded, "saturated"), (dimmer, "ok")] {
        star = flat(9, -100.0).with_pixel(4, 4, peak).saved()
        expect run_command("-s {level} -w 3", input: star).stdout.contains("status={status}")
      }
    }
  })
}

test "a star at the sensor's ceiling is saturated, though it's saved as less" with scenarios {
  flat_topped = flat(9, 100.0).with_star(4, 4, 60_000.0, 60_000.0).saved()
  just_under = flat(9, 100.0).with_star(4, 4, 59_968.0, 30_000.0).saved()
  with_tool(() => {
    expect run_command("-s 60010 -w 5", input: flat_topped + just_under) == printed([
      "frame=1 status=saturated x=- y=- flux=- window=- excluded=0",
      "frame=2 status=ok x=4.000 y=4.000 flux=179468 window=5 excluded=0",
    ])
    expect run_command("-s 60032 -w 5", input: flat_topped)
      == printed(["frame=1 status=ok x=4.000 y=4.000 flux=299500 window=4 excluded=0"])
  })
}

// The level is anywhere from one half float up to the next, and may be a hair from either.
test "a reading at the level is saturated, however it was rounded" (seed: u32) with scenarios {
  var rng = random.new(seed)
  bits = u16(1 + rng.below(0x7bfe))
  [dimmer, below, above] = [bits - 1, bits, bits + 1].map(each => F64(F16.from_bits(each).to_f32()))
    else panic("three were given")
  level = below + (above - below) * [0.0, 1e-9, rng.float(), 1.0 - 1e-9][rng.below(4)]
  reading = level + (above - level) * rng.float() / 2.0

  // `with_pixel` rounds to the nearest, and a camera that rounds down saves `below`.
  sky = flat(5, 0.0)
  (x, y) = (rng.below(5), rng.below(5))
  night = [reading, below, dimmer].flat_map(value => sky.with_pixel(x, y, value).saved())
  with_tool(() => {
    lines = run_command("-s {level} -w 3", input: night).stdout
    expect lines.lines().map(line => line.contains("saturated")) == [true, true, false]
  })
}

// The stars are from 1.6 to 9.4 pixels wide at half maximum.
test "a star that reaches the level is saturated, however bright, wherever it is" (seed: u32) {
  var rng = random.new(seed)
  for _ in 0..20 {
    side = 16 + rng.below(17)
    (x, y) = (F64(side - 1) * rng.float(), F64(side - 1) * rng.float())
    (other_x, other_y) = (F64(side - 1) * rng.float(), F64(side - 1) * rng.float())
    sigma = 0.7 + 3.3 * rng.float().powi(3)
    height = 50_000.0 * 20.0.pow(rng.float())
    neighbor = Sky { side, x: other_x, y: other_y, sigma, height: 60_000.0 * rng.float() }
    cutout = Sky { side, x, y, sigma, height, noise: 20.0, seed }.cutout([neighbor])

    level = F64(60_000 + 5535 * rng.below(2))
    is_at_level = cutout.pixels.any(pixel => F64(pixel.to_f32()) >= min(level, 65_504.0))
    expect (measured(cutout, level, 3 + rng.below(8)).verdict is :saturated) == is_at_level
  }
}

// Burnt-out cores

test "a star whose core overflowed to infinity is saturated" {
  expect measured(Sky { height: 70_000.0, x: 15.0, y: 16.0 }.cutout(), 65_535.0)
    == Measurement { verdict: :saturated, excluded: 1 }
}

test "a burnt-out star is saturated even if a neighbor has the brightest finite pixel" {
  burnt = flat(16, 0.0).with_pixel(4, 4, F64.infinity()).with_pixel(5, 4, 30_000.0)
  expect measured(burnt, start_size: 3).verdict is :saturated
  expect measured(burnt.with_pixel(11, 11, 40_000.0), start_size: 3).verdict is :saturated
}

test "a burnt-out star whose wings fill the cutout is saturated, not faint" {
  cutout = Sky { side: 16, x: 7.6, y: 8.2, sigma: 4.0, height: 200_000.0 }.cutout()
  expect measured(cutout, 65_535.0, 5).verdict is :saturated
}

// A stray +infinity

test "a stray +infinity is only counted, however bright or noisy the sky is" (seed: u32) {
  var rng = random.new(seed)
  (level, noise) = (30_000.0 * rng.float(), 200.0 * rng.float())
  pixels = List.filled_by(32 * 32, _ => F16.from_f64(level + noise * rng.normal()))
  star = Cutout { side: 32, pixels }.with_pixel(25, 25, level + 20_000.0)
  found = measured(star.with_pixel(rng.below(18), rng.below(32), F64.infinity()), start_size: 5)
  expect found.verdict is :ok(_, _) and found.excluded == 1
}

test "a star is saturated if only a later window touches +infinity" {
  // The first window ends at x = 5.5, and the second at 5.875.
  star = flat(9, 0.0).with_pixel(4, 4, 100.0).with_pixel(5, 4, 60.0)
  expect measured(star.with_pixel(6, 4, F64.infinity()), start_size: 3).verdict is :saturated
  expect measured(star.with_pixel(2, 4, F64.infinity()), start_size: 3).verdict is :ok(_, _)
}

test "a +infinity is only counted, unless a window touches it or it has a rim" with scenarios {
  star = flat(10, 0.0).with_star(3, 3, 200.0, 100.0)
  night = saved([
    star.with_pixel(8, 8, F64.infinity()),
    star.with_pixel(5, 5, F64.infinity()),
    star.with_pixel(8, 8, F64.infinity()).with_pixel(7, 8, 30_000.0),
    flat(10, 0.0).with_pixel(8, 8, F64.infinity()),
    flat(2, F64.infinity()),
  ])

  with_tool(() => {
    expect run_command("-s 60000 -w 5", input: night) == printed([
      "frame=1 status=ok x=3.000 y=3.000 flux=600 window=5 excluded=1",
      "frame=2 status=saturated x=- y=- flux=- window=- excluded=1",
      "frame=3 status=saturated x=- y=- flux=- window=- excluded=1",
      "frame=4 status=faint x=- y=- flux=- window=- excluded=1",
      "frame=5 status=blank x=- y=- flux=- window=- excluded=4",
    ])
  })
}

// Which status comes first

test "+infinity comes before clipped, at the first pass or a later one" {
  at_edge = flat(9, 0.0).with_pixel(0, 4, 100.0)
  drawn_over = flat(9, 0.0).with_pixel(1, 4, 100.0).with_pixel(0, 5, 60.0)
  for (star, x, y) in [(at_edge, 1, 4), (drawn_over, 1, 6)] {
    expect measured(star, start_size: 3).verdict is :clipped(_)
    expect measured(star.with_pixel(x, y, F64.infinity()), start_size: 3).verdict is :saturated
  }
}

test "a finite pixel at the level comes before a faint peak, and a stray +infinity after it" {
  dim = sky_with_noise_of_10().with_pixel(10, 10, 150.0)
  expect measured(dim, 150.0).verdict is :saturated
  expect measured(dim.with_pixel(11, 10, F64.infinity())).verdict is :faint
}

test "no noise hides a pixel at the level, or a burnt-out core" {
  noise = each(1000.0, F64.max_value())
  star = flat(9, 0.0).with_pixel(4, 4, 4094.0)
  burnt = star.with_pixel(4, 4, 4096.0).with_pixel(5, 4, F64.infinity())
  expect measured(star, 4095.0, least_noise: noise).verdict is :saturated
  expect measured(burnt, least_noise: noise).verdict is :saturated
  expect measured(star, least_noise: noise).verdict is :faint
}

test "a pixel at the level or a burnt-out core saturates a frame, wherever its box is" {
  near = SearchBox { x: each(4, 100), y: 4, reach: 1 }
  star = flat(16, 0.0).with_pixel(4, 4, 100.0).with_pixel(12, 12, 30_000.0)
  expect measured(star, start_size: 3, near: near).verdict is :ok(_, _) | :lost
  expect measured(star, 30_000.0, 3, near: near).verdict is :saturated
  expect measured(star.with_pixel(13, 12, F64.infinity()), start_size: 3, near: near).verdict
    is :saturated
}
