import random
import ./bad_pixels { Place }
import ./pixel { round_down }
import ./samples { Cutout, Sky, flat }

fn cleaned(
  cutout: Cutout,
  listed: [Place] = [],
  spike_height: Height? = none,
  level: F64 = 60_000.0,
  start_size: Int = 5,
) -> Measurement {
  var workspace = Workspace.new()
  settings = Settings { saturation: round_down(level), start_size }
  workspace.measure(cutout.frame(), settings, Filters {
    listed: BadPixels.of(listed),
    spike_height,
  })
}

test "a spike is more than the height above the median" {
  sky = flat(9, each(-300.0, 0.0, 300.0))
  median = F64(sky.pixels[0].to_f32())
  expect cleaned(sky.with_pixel(4, 4, median + 100.0), spike_height: 100.0).removed == 0
  expect cleaned(sky.with_pixel(4, 4, median + 100.0), spike_height: 99.999).removed == 1
  expect cleaned(sky.with_pixel(4, 4, median - 200.0), spike_height: 100.0).removed == 0
}

test "a spike needs four neighbors that are finite, unlisted and under a sixteenth of its height" {
  // At an edge there are five neighbors, and one here is a sixteenth of the way up.
  hit = flat(9, 500.0).with_pixel(0, 4, 1524.0).with_pixel(0, 3, 564.0)
  expect cleaned(hit.with_pixel(1, 4, each(563.5, -9000.0)), spike_height: 100.0).removed == 1
  for value in [564.0, F64.nan(), -F64.infinity()] {
    expect cleaned(hit.with_pixel(1, 4, value), spike_height: 100.0).removed == 0
  }

  expect cleaned(hit, [Place { x: 1, y: 4 }], 100.0).removed == 1
  expect cleaned(hit, [Place { x: 8, y: 3 }], 100.0).removed == 2
}

test "spikes are found together, so one still counts as another's dim neighbor" {
  (bright, dim) = each((4, 3), (3, 4))
  hits = flat(9, 0.0)
    .with_pixel(0, bright, 4000.0)
    .with_pixel(0, dim, 200.0)
    .with_pixel(0, 2 * bright - dim, F64.nan())
  expect cleaned(hits, spike_height: 100.0).removed == 2
}

test "a burnt-out core's rim isn't removed as a spike, and a stray +infinity doesn't stop the search" {
  stray = flat(11, 0.0).with_pixel(1, 1, F64.infinity()).with_pixel(7, 7, 900.0)
  expect cleaned(stray, spike_height: 100.0)
    == Measurement { verdict: :faint, excluded: 1, removed: 1 }
  expect cleaned(stray.with_pixel(2, 1, 9000.0), spike_height: 100.0)
    == Measurement { verdict: :saturated, excluded: 1, removed: 0 }
}

// The slow and obvious version, from the words of the rules.
fn plain_cleaned(
  cutout: Cutout,
  listed: [Place],
  spike_height: F64?,
  settings: Settings,
) -> Measurement {
  side = cutout.side
  level = F64(settings.saturation.to_f32())
  saved = cutout.pixels.map(each => F64(each.to_f32()))
  var values = copy saved, usable = List<Int>(), removed = 0
  for index, value in saved {
    if listed.has(Place { x: index % side, y: index / side }) {
      values[index] = if value >= level { F64.infinity() } else { F64.nan() }
      removed += Int(value.is_finite())
    } else if value.is_finite() {
      usable.push(index)
    }
  }

  if spike_height is some(limit) and not usable.is_empty() {
    sorted = usable.map(index => saved[index]).sorted_by(value => value)
    median = (sorted[(sorted.size - 1) / 2] + sorted[sorted.size / 2]) / 2.0
    is_saturated = usable.any(index => {
      is_rim = saved[index] - median >= (65_520.0 - median) / 16.0
        and around(index, side).any(other => values[other] == F64.infinity())
      is_rim or saved[index] >= level
    })

    for index in usable {
      height = saved[index] - median
      dim = around(index, side)
        .count(other => saved[other] - median < height / 16.0 and usable.has(other))
      if not is_saturated and height > limit and dim >= 4 {
        values[index] = F64.nan()
        removed += 1
      }
    }
  }

  left = Cutout { side, pixels: values.map(value => F16.from_f64(value)) }
  verdict = centroid.measure(left.frame(), settings).verdict
  Measurement { verdict, excluded: saved.count(value => not value.is_finite()), removed }
}

fn around(index: Int, side: Int) -> List<Int> {
  var others = List<Int>()
  for (across, down) in [(-1, -1), (0, -1), (1, -1), (-1, 0), (1, 0), (-1, 1), (0, 1), (1, 1)] {
    (x, y) = (index % side + across, index / side + down)
    if 0 <= x < side and 0 <= y < side { others.push(y * side + x) }
  }

  others
}

fn any_value(edit rng: random.Rng) -> F64 {
  odd = [F64.nan(), F64.infinity(), -F64.infinity(), 20_000.0, 19_984.0, -500.0]
  if rng.below(3) == 0 { odd[rng.below(6)] } else { 100.0 + 9000.0 * rng.float().powi(4) }
}

// A star of any sharpness among odd pixels, and a list that has some of them and some others.
fn spotted_star(edit rng: random.Rng) -> (Cutout, List<Place>) {
  side = 1 + rng.below(16)
  (x, y) = (F64(side) * (0.3 + 0.4 * rng.float()), F64(side) * (0.3 + 0.4 * rng.float()))
  var cutout =
    Sky { side, x, y, sigma: 0.3 + rng.float(), noise: 5.0, seed: rng.below(1000) }.cutout()
  var listed = List.filled_by(rng.below(4), _ => Place { x: rng.below(20), y: rng.below(20) })
  for _ in 0..rng.below(9) {
    place = Place { x: rng.below(side), y: rng.below(side) }
    cutout = cutout.with_pixel(place.x, place.y, any_value(edit rng))
    if rng.below(3) > 0 { listed.push(place) }
  }

  (cutout, listed)
}

// One workspace serves frames whose sides go up and down.
test "a frame is cleaned as the plain version does it" (seed: u32) {
  var rng = random.new(seed), workspace = Workspace.new()
  for _ in 0..10 {
    (cutout, listed) = spotted_star(edit rng)
    settings = Settings { saturation: round_down(20_010.0), start_size: 3 + rng.below(4) }
    spike_height: Height? = if rng.below(4) == 0 { none } else { 1.0 + 300.0 * rng.float().powi(2) }
    filters = Filters { listed: BadPixels.of(listed), spike_height }
    expect workspace.measure(cutout.frame(), settings, filters)
      == plain_cleaned(cutout, listed, spike_height, settings)
  }
}

test "a listed pixel gives what NaN there would, or else saturated" (seed: u32) {
  var rng = random.new(seed)
  for _ in 0..10 {
    (cutout, listed) = spotted_star(edit rng)
    var blanked = copy cutout
    for place in listed {
      if max(place.x, place.y) < cutout.side {
        blanked = blanked.with_pixel(place.x, place.y, F64.nan())
      }
    }

    spike_height: Height? = if rng.below(2) == 0 { none } else { 50.0 }
    verdict = cleaned(cutout, listed, spike_height, 20_000.0).verdict
    expect verdict is :saturated or verdict == cleaned(blanked, [], spike_height, 20_000.0).verdict
  }
}
