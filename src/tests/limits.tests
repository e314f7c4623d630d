// Shows the limits that README.md gives, so change them together. The seeds are fixed, the noise is
// 8, and a star is 1,000 high and 3.5 pixels wide at half maximum.
import half { F16 }
import random
import ../centroid { measured }
import ../samples { Cutout, Sky, distance }

// Adds to each pixel the light that's given for its column and row.
fn brightened(cutout: Cutout, light: fn(Int, Int) -> F64) -> Cutout {
  pixels = List.filled_by(cutout.pixels.size, index => {
    added = light(index % cutout.side, index / cutout.side)
    F16.from_f64(F64(cutout.pixels[index].to_f32()) + added)
  })

  Cutout { ..cutout, pixels }
}

// Each electron is multiplied by a gain of its own, which is 200 on average.
fn multiplied_reading(edit rng: random.Rng) -> F64 {
  var reading = 0.0, chance = rng.float()
  while chance > (-1.0).exp() {
    reading -= 200.0 * (1.0 - rng.float()).ln()
    chance *= rng.float()
  }

  reading
}

test "a trail that's twice as bright, three pixels away, leaves a star ok and over two off" {
  for seed in 0..100 {
    star = Sky { noise: 8.0, seed }
    crossed = brightened(star.cutout(), (_, y) => {
      2000.0 * (-(F64(y) - star.y - 3.0).powi(2) / 4.5).exp()
    })

    expect measured(crossed, least_noise: 8.0).verdict is :ok(light, _)
      and distance(light.centroid, star.x, star.y) > 2.0
  }
}

test "a cloud is often ok on an electron-multiplying camera, at one electron a pixel" {
  var rng = random.new(1), count = 0
  for seed in 0..200 {
    dark = Sky { height: 0.0, noise: 8.0, seed }.cutout()
    cloud = brightened(dark, (_, _) => multiplied_reading(edit rng))
    count += Int(measured(cloud, least_noise: 8.0).verdict is :ok(_, _))
  }

  expect 30 <= count <= 90
}

test "six columns of 0 on a sky of 500 make every frame faint, though five don't" {
  for seed in 0..100 {
    star = brightened(Sky { noise: 8.0, seed }.cutout(), (_, _) => 400.0)
    expect measured(star.with_columns(0, 6, 0.0), least_noise: 8.0).verdict is :faint
    expect measured(star.with_columns(0, 5, 0.0), least_noise: 8.0).verdict is :ok(_, _)
  }
}

test "a steady star's flux varies by about 20% from a window of 9" {
  var rng = random.new(2)
  fluxes = List.filled_by(500, seed => {
    star = Sky { x: 15.0 + rng.float(), y: 16.0 + rng.float(), noise: 8.0, seed }
    :ok(light, _) = measured(star.cutout(), start_size: 9, least_noise: 8.0).verdict
      else panic("the star is bright, and far from the edge")
    light.flux
  })

  expect 1.15 < (try fluxes.max()) / (try fluxes.min()) < 1.25
}
