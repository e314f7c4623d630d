// A sky that's clipped or coarsely counted is floored, and is also judged by its bright side.
import half { F16 }
import math { tau }
import random
import server/scenarios { run_command, write_file }
import ../centroid { measured }
import ../main { printed, with_tool }
import ../samples { Cutout, Sky, clipped_at_zero, distance, flat, from_floored_cameras, saved }
import ../search_box { SearchBox }

// A sky that's clipped to 0, with 10 in its last `bright` pixels.
fn floored_sky(bright: Int) -> Cutout {
  var cutout = flat(32, 0.0)
  for index in 1024 - bright..1024 { cutout.pixels[index] = F16.from_f64(10.0) }
  cutout
}

// Returns a star at 2, 2 on a sky of 0, and a neighbor at 8, 8 whose square rings have these values
// from the outside in. It reaches the cutout's last row and column.
fn beside_rings(core: F64, rings: [F64; 4]) -> Cutout {
  var cutout = flat(12, 0.0).with_star(2, 2, core, core / 2.0)
  for inset, value in rings {
    cutout = cutout.with_square(5 + inset, 5 + inset, 7 - 2 * inset, value)
  }

  cutout
}

// Returns a star and its neighbor, on either side of the middle of a cutout that's small for them.
// They're 3.5 to 6 pixels wide, at any angle, and the neighbor is up to fifty times as bright.
fn crowded_pair(edit rng: random.Rng) -> (Sky, Sky) {
  sigma = 1.5 + rng.float()
  side = (13.5 * sigma).to_int_clamped(20, 34) + rng.below(4)
  (middle, angle) = (F64(side / 2) - rng.float(), tau * rng.float())
  (across, down) = (3.3 * sigma * angle.cos(), 3.3 * sigma * angle.sin())
  star = Sky {
    side,
    x: middle - across,
    y: middle - down,
    sigma,
    noise: 8.0,
    seed: rng.below(1000),
  }

  height = 1000.0 * 50.0.pow(rng.float())
  (star, Sky { side, x: middle + across, y: middle + down, sigma, height })
}

fn box_on(star: Sky) -> SearchBox {
  (x, y) = (star.x.round().to_int_clamped(0, 99), star.y.round().to_int_clamped(0, 99))
  SearchBox { x, y, reach: 2 }
}

// The limits

test "on a floored sky, a peak has to be more than five times the bright side's noise" {
  // Outside a window of 3 in a corner there are 1,020 pixels, and 16% of those is 163.2.
  expect measured(floored_sky(164).with_pixel(0, 0, 50.0), start_size: 3).verdict is :faint
  expect measured(floored_sky(164).with_pixel(0, 0, 50.125), start_size: 3).verdict is :clipped(_)
  expect measured(floored_sky(163).with_pixel(0, 0, 50.0), start_size: 3).verdict is :clipped(_)
}

test "on a floored sky, a flux also has to make up for the light that clipping adds" {
  (size, limit) = each((5, 350.0), (15, 1650.0))
  sky = floored_sky(200)
  expect measured(sky.with_pixel(10, 10, limit), start_size: size).verdict is :faint
  expect measured(sky.with_pixel(10, 10, limit + 1.0), start_size: size).verdict is :ok(_, _)
}

test "a given noise doesn't hide that a sky is floored" {
  noise = each(1.0, 10.0)
  sky = floored_sky(200)
  expect measured(sky.with_pixel(10, 10, 350.0), start_size: 5, least_noise: noise).verdict
    is :faint
  expect measured(sky.with_pixel(10, 10, 351.0), start_size: 5, least_noise: noise).verdict
    is :ok(_, _)
}

// Clouds and stars

test "a clouded frame is faint even if the camera clips the sky to 0" {
  cloud = Sky { height: 0.0, noise: 8.0, seed: 1 }.cutout()
  expect measured(clipped_at_zero(cloud, 100.0), start_size: 7).verdict is :faint
}

// The seeds are fixed, because noise does pass for a star once in a long while.
test "a clouded frame gets no centroid from a camera that hides its noise" {
  (side, start_size) = each((24, 5), (32, 7), (32, 15))
  for seed in 0..100 {
    for cloud in from_floored_cameras(Sky { side, height: 0.0, noise: 8.0, seed }.cutout()) {
      expect measured(cloud, start_size: start_size).verdict is not :ok(_, _)
    }
  }
}

test "those cameras' stars are still found, even wide ones in a small cutout" (seed: u32) {
  var rng = random.new(seed)
  side = 16 + rng.below(17)
  (x, y) = (F64(side / 2) - rng.float(), F64(side / 2) - rng.float())
  (sigma, height) = (1.0 + 1.5 * rng.float(), 400.0 * 100.0.pow(rng.float()))
  for star in from_floored_cameras(Sky { side, x, y, sigma, height, noise: 8.0, seed }.cutout()) {
    expect measured(star, start_size: 7 + rng.below(3)).verdict is :ok(light, _)
      and distance(light.centroid, x, y) < 0.25
  }
}

// With --near, a neighbor's light isn't noise

test "outside the box, only bright pixels beside the sky's floor are its noise" with scenarios {
  var speckled = flat(12, 0.0).with_star(2, 2, 200.0, 100.0)
  for index in 5 * 12..12 * 12 {
    if (index % 12 + index / 12) % 2 == 0 { speckled.pixels[index] = F16.from_f64(64.0) }
  }

  saturating = beside_rings(200.0, [8.0, 256.0, 1024.0, 60_000.0])
  night = saved([
    beside_rings(200.0, [8.0, 256.0, 1024.0, 30_000.0]),
    beside_rings(200.0, [64.0, 256.0, 1024.0, 30_000.0]),
    speckled,
    beside_rings(32.0, [8.0, 256.0, 1024.0, 30_000.0]),
    saturating,
    saturating.with_square(0, 0, 4, F64.nan()),
  ])

  with_tool(() => {
    expect run_command("-s 60000 -w 5 -n 8 --near 2,2,1", input: night) == printed([
      "frame=1 status=ok x=2.000 y=2.000 flux=600 window=5 excluded=0",
      "frame=2 status=ok x=2.000 y=2.000 flux=600 window=5 excluded=0",
      "frame=3 status=faint x=- y=- flux=- window=- excluded=0",
      "frame=4 status=faint x=- y=- flux=- window=- excluded=0",
      "frame=5 status=saturated x=- y=- flux=- window=- excluded=0",
      "frame=6 status=saturated x=- y=- flux=- window=- excluded=16",
    ])
  })
}

test "inside the box, or with none, every bright pixel is a floored sky's noise" with scenarios {
  star_line = "frame=1 status=ok x=2.000 y=2.000 flux=600 window=5 excluded=0 file=night.gsc"
  faint_line = "frame=1 status=faint x=- y=- flux=- window=- excluded=0 file=night.gsc"
  with_tool(() => {
    write_file("night.gsc", beside_rings(200.0, [8.0, 64.0, 64.0, 100.0]).saved())
    for (option, line) in [
      ("--near 2,2,2", star_line),
      ("--near 2,2,9", faint_line),
      ("", faint_line),
    ] {
      expect run_command("-s 60000 -w 5 {option} night.gsc night.gsc") == printed([line, line])
    }
  })
}

test "a bright neighbor doesn't make the star in the box faint on a sky that's clipped to 0" {
  near = SearchBox { x: 5, y: 10, reach: 2 }
  neighbor = Sky { side: 20, x: 14.0, y: 10.0, height: 20_000.0 }
  for seed in 0..100 {
    cutout = Sky { side: 20, x: 5.0, y: 10.0, noise: 8.0, seed }.cutout([neighbor])
    found = measured(clipped_at_zero(cutout, 100.0), start_size: 9, least_noise: 8.0, near: near)
    expect found.verdict is :ok(light, _) and distance(light.centroid, 5.0, 10.0) < 0.05
  }
}

test "no floored sky costs a star that's found beside its neighbor without one" (seed: u32) {
  var rng = random.new(seed)
  (star, neighbor) = crowded_pair(edit rng)
  cutout = star.cutout([neighbor])
  expect measured(cutout, start_size: 7, near: box_on(star)).verdict is :ok(_, _)
  for floored in from_floored_cameras(cutout) {
    expect measured(floored, start_size: 7, near: box_on(star)).verdict is :ok(light, _)
      and distance(light.centroid, star.x, star.y) < 0.25
  }
}

// The seeds are fixed, because noise does pass for a star once in a long while.
test "on those skies, a box whose star has gone gets no centroid" {
  var rng = random.new(1)
  for _ in 0..300 {
    (star, neighbor) = crowded_pair(edit rng)
    for floored in from_floored_cameras(Sky { ..star, height: 0.0 }.cutout([neighbor])) {
      expect measured(floored, start_size: 7, near: box_on(star)).verdict is not :ok(_, _)
    }
  }
}

// MANUAL.md gives this as a limit. The glow is 20 pixels wide at half maximum.
test "with a box, a broad glow on a clipped sky can pass for a star" {
  glow = clipped_at_zero(Sky { sigma: 8.5, height: 300.0, noise: 8.0 }.cutout(), 200.0)
  near = SearchBox { x: 15, y: 17, reach: 2 }
  expect measured(glow, start_size: 9, least_noise: 8.0).verdict is :faint
  expect measured(glow, start_size: 9, least_noise: 8.0, near: near).verdict is :ok(_, _)
}
