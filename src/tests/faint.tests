// A star is `faint` unless its peak and its flux are each over five times their noise.
import half { F16 }
import random
import server/scenarios { run_command }
import ../centroid { measured }
import ../main { printed, with_tool }
import ../samples { Cutout, Sky, clipped_at_zero, flat, sky_with_noise_of_10 }

// Returns what cameras whose frames show little or none of their noise would save of a sky with a
// noise of 10, each with the least noise that README.md says to give.
fn from_quiet_cameras(cutout: Cutout) -> List<(Cutout, F64)> {
  // These leave a quarter, a sixth and a fortieth of the sky above 0.
  subtracted = [106.7, 109.7, 119.6].map(dark => (clipped_at_zero(cutout, dark), 10.0))
  counted = [0.2, 0.3, 0.5, 1.0, 2.0].map(noise => {
    pixels = cutout.pixels.map(pixel => F16.from_f64((F64(pixel.to_f32()) * noise / 10.0).round()))
    (Cutout { ..cutout, pixels }, max(noise, 1.0))
  })

  subtracted + counted
}

// A dark-subtracted sky that's all 0 but for a few specks.
fn specks() -> Cutout {
  flat(9, 0.0)
    .with_pixel(1, 1, 6.0)
    .with_pixel(7, 2, 3.0)
    .with_pixel(0, 5, 5.0)
    .with_pixel(8, 6, 4.0)
    .with_pixel(2, 7, 8.0)
}

// The frame's own noise

test "a clouded frame never gets a centroid" {
  for seed in 0..500 {
    expect measured(Sky { height: 0.0, noise: 10.0, seed }.cutout()).verdict is :faint
  }

  expect measured(flat(each(1, 2, 32), 100.0)).verdict is :faint
}

test "a peak has to be more than five times the noise" {
  sky = sky_with_noise_of_10()
  expect measured(sky.with_star(10, 10, 150.0, 140.0), start_size: 3).verdict is :faint
  expect measured(sky.with_star(10, 10, 150.125, 140.0), start_size: 3).verdict is :ok(_, _)
}

test "a flux has to be more than five times the noise of its window" {
  size = each(3, 8, 15)
  limit = 100.0 + 5.0 * 10.0 * F64(size)
  sky = sky_with_noise_of_10()
  expect measured(sky.with_pixel(10, 10, limit), start_size: size).verdict is :faint
  expect measured(sky.with_pixel(10, 10, limit + 0.5), start_size: size).verdict is :ok(_, _)
}

test "a peak with too little flux around it is faint" {
  cutout = Sky { height: 0.0, noise: 10.0 }.cutout().with_pixel(16, 16, 200.0)
  expect measured(cutout).verdict is :faint
}

test "a window that shrinks away from all its light is faint" {
  // Patches in two corners draw the window off the peak, to the empty sky between them.
  var cutout = flat(129, 0.0).with_pixel(64, 64, 100.0)
  for x in 94..=96 {
    for rise in 29..=32 {
      cutout = cutout.with_pixel(x, 64 - rise, 99.0).with_pixel(x, 64 + rise, 99.0)
    }
  }

  expect measured(cutout, start_size: 65).verdict is :faint
}

test "a star at the edge is only faint if its peak is" {
  sky = sky_with_noise_of_10()
  expect measured(sky.with_pixel(0, 10, 150.0)).verdict is :faint
  expect measured(sky.with_pixel(0, 10, 150.125)).verdict is :clipped(_)
}

// A noise that's given by --noise

test "a peak or a flux of exactly five times the given noise is faint" with scenarios {
  dark = flat(9, 0.0)
  peaks = [40.0, 41.0].flat_map(core => dark.with_star(4, 4, core, 32.0, 32.0).saved())
  fluxes = [64.0, 65.0].flat_map(core => dark.with_star(4, 4, core, 34.0).saved())
  with_tool(() => {
    expect run_command("-s 60000 -w 5 --noise 8", input: peaks + fluxes) == printed([
      "frame=1 status=faint x=- y=- flux=- window=- excluded=0",
      "frame=2 status=ok x=4.000 y=4.000 flux=297 window=5 excluded=0",
      "frame=3 status=faint x=- y=- flux=- window=- excluded=0",
      "frame=4 status=ok x=4.000 y=4.000 flux=201 window=5 excluded=0",
    ])
  })
}

// Most such noises aren't exact as floats. Each here gives a limit that a pixel can be exactly at.
test "a given noise that's a fraction has the same limits" {
  dark = flat(17, 0.0)
  for tenths in 1..=100 {
    noise = F64(tenths) / 10.0
    peak = F64(tenths) / 2.0
    for (height, is_faint_peak) in [(peak, true), (peak + 0.125, false)] {
      found = measured(dark.with_pixel(0, 0, height), least_noise: noise)
      expect (found.verdict is :faint) == is_faint_peak
    }

    for size in 3..=15 {
      star = dark.with_pixel(8, 8, peak * F64(size))
      expect measured(star, start_size: size, least_noise: noise).verdict is :faint
      expect measured(star, start_size: size, least_noise: noise - 1e-9).verdict is :ok(_, _)
    }
  }
}

test "a frame's own noise counts if it's more than the given one" with scenarios {
  // The median is 8 and the noise is 4. The star covers the dots.
  rows = [
    "013213213", "132132132", "322222221", "212...213", "132...232", "322...221", "212222213",
    "132132132", "321321321",
  ].join("")
  pixels = rows.bytes.map(digit => F16.from_f64(4.0 * F64(digit.to_digit(10) else 0)))
  night = [28.0, 32.0].flat_map(
    core => Cutout { side: 9, pixels }.with_star(4, 4, core, 24.0, 24.0).saved()
  )
  with_tool(() => {
    expect run_command("-s 60000 -w 5 --noise 0.5", input: night) == printed([
      "frame=1 status=faint x=- y=- flux=- window=- excluded=0",
      "frame=2 status=ok x=4.000 y=4.000 flux=152 window=5 excluded=0",
    ])
  })
}

test "a cloud on a sky that's nearly all 0 is faint, if the noise is given" with scenarios {
  cloud = specks().with_pixel(4, 4, 16.0).with_pixel(5, 4, 2.0)
  night = cloud.saved() + specks().with_star(4, 4, 200.0, 100.0).saved()
  with_tool(() => {
    for option in ["--noise 10", "-n 10"] {
      expect run_command("-s 60000 -w 5 {option}", input: night) == printed([
        "frame=1 status=faint x=- y=- flux=- window=- excluded=0",
        "frame=2 status=ok x=4.000 y=4.000 flux=600 window=5 excluded=0",
      ])
    }

    for option in ["", "--noise 0"] {
      expect run_command("-s 60000 -w 5 {option}", input: night) == printed([
        "frame=1 status=ok x=4.111 y=4.000 flux=18 window=4 excluded=0",
        "frame=2 status=ok x=4.000 y=4.000 flux=600 window=5 excluded=0",
      ])
    }
  })
}

// The seeds are fixed, because noise does pass for a star once in a long while.
test "a cloud is faint on any camera whose noise is given" {
  start_size = each(5, 12)
  for seed in 0..300 {
    for (cloud, noise) in from_quiet_cameras(Sky { height: 0.0, noise: 10.0, seed }.cutout()) {
      expect measured(cloud, start_size: start_size, least_noise: noise).verdict is :faint
    }
  }
}

test "giving those cameras' noise doesn't cost a star, or move it" (seed: u32) {
  var rng = random.new(seed)
  (x, y) = (12.0 + 8.0 * rng.float(), 12.0 + 8.0 * rng.float())
  sky = Sky { x, y, height: 600.0 * 50.0.pow(rng.float()), noise: 10.0, seed }
  for (star, noise) in from_quiet_cameras(sky.cutout()) {
    found = measured(star, start_size: 12, least_noise: noise)
    expect found.verdict is :ok(_, _) and found == measured(star, start_size: 12)
  }
}

test "the statuses keep their order when a noise is given" with scenarios {
  dark = flat(9, 0.0)
  night = dark.with_star(1, 4, 200.0, 100.0).saved()
    + dark.with_pixel(0, 4, 40.0).saved()
    + dark.with_pixel(4, 4, 256.0).saved()
    + flat(3, F64.nan()).saved()
  with_tool(() => {
    expect run_command("-s 255 -w 5 --noise 10", input: night) == printed([
      "frame=1 status=clipped x=- y=- flux=- window=- excluded=0",
      "frame=2 status=faint x=- y=- flux=- window=- excluded=0",
      "frame=3 status=saturated x=- y=- flux=- window=- excluded=0",
      "frame=4 status=blank x=- y=- flux=- window=- excluded=9",
    ])
  })
}
