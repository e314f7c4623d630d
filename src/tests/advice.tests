// Follows MANUAL.md's advice for bad pixels and for neighbors, on a noise of 8.
import half { F16 }
import random
import ../bad_pixels { BadPixels, Place }
import ../centroid { Settings }
import ../cleaning { Filters, Workspace }
import ../darks { Tally }
import ../samples { Cutout, Shape, Sky, distance }
import ../search_box { SearchBox }

const noise = 8.0

// These are what MANUAL.md says to give, so change them together.
const dark_count = 10
const bad_height = 2.0 * noise
const spike_height = 10.0 * noise

// A camera whose `width` columns from `first` on read `warmth` above the rest.
data Camera { first: Int = 14, width: Int = 1, warmth: F64 }

// A dark and a clouded frame are alike.
fn Camera.starless(self, edit rng: random.Rng) -> Cutout {
  pixels = List.filled_by(32 * 32, index => {
    is_warm = @first <= index % 32 < @first + @width
    F16.from_f64(100.0 + noise * rng.normal() + if is_warm { @warmth } else { 0.0 })
  })

  Cutout { side: 32, pixels }
}

fn Camera.bad_places(self, edit rng: random.Rng) -> List<Place> {
  var tally = Tally.new(bad_height)
  for _ in 0..dark_count { expect tally.add(@starless(edit rng).frame()) }
  tally.bad_places()
}

// Takes darks, and returns how many of the clouded frames after them are ok.
fn Camera.false_stars(self, frame_count: Int, edit rng: random.Rng, start_size: Int = 15) -> Int {
  filters = Filters { listed: BadPixels.of(@bad_places(edit rng)), spike_height }
  settings = Settings { saturation: F16.from_f64(4000.0), start_size, least_noise: noise }
  var workspace = Workspace.new(), count = 0
  for _ in 0..frame_count {
    cloud = @starless(edit rng)
    count += Int(workspace.measure(cloud.frame(), settings, filters).verdict is :ok(_, _))
  }

  count
}

// The seeds here are all fixed, because noise does pass for a star once in a long while.

test "a column that's 35 above the rest doesn't pass for a star" {
  var rng = random.new(1)
  expect Camera { warmth: 35.0 }.false_stars(500, edit rng) == 0
}

// One that's about as warm as the height is only partly listed, and is the likeliest to pass.
test "a column of any warmth, anywhere, makes under one clouded frame in 1,000 ok" {
  var rng = random.new(2), count = 0
  warmth = F64(each(4, 8, 12, 16, 20, 24, 28, 32, 36, 40, 48, 80, 800))
  for _ in 0..10 {
    camera = Camera { first: rng.below(32), warmth }
    count += camera.false_stars(101, edit rng, start_size: 5 + rng.below(11))
  }

  expect count <= 1
}

test "a clean camera has under one good pixel in 100,000 listed" {
  var rng = random.new(3), count = 0
  for _ in 0..300 { count += Camera { warmth: 0.0 }.bad_places(edit rng).size }
  expect count <= 3
}

// MANUAL.md gives this as a limit.
test "a band of columns that's about as warm as the height can still pass for a star" {
  var rng = random.new(4)
  band = Camera { width: 6, warmth: 20.0 }
  expect 50 <= List.filled_by(10, _ => band.false_stars(100, edit rng)).sum() <= 150
  expect Camera { ..band, warmth: 32.0 }.false_stars(1000, edit rng) == 0
}

// A neighbor that's `ratio` times as bright as the star, and nine pixels from it. Both are 3.5
// pixels wide at half maximum.
data Pairing { shape: Shape = :gaussian, ratio: F64, start_size: Int }

// Returns how far the centroid is from the star, which is anywhere in its pixel, or none if the
// frame isn't ok. The neighbor is at `degrees` from the row.
fn Pairing.error_at(self, degrees: F64, edit rng: random.Rng) -> F64? {
  (x, y) = (15.0 + 2.0 * rng.float(), 15.0 + 2.0 * rng.float())
  star = Sky { x, y, sigma: 3.5 / 2.3548, shape: @shape, noise, seed: rng.below(1_000_000) }
  angle = degrees.to_radians()
  neighbor = Sky {
    ..star,
    x: x + 9.0 * angle.cos(),
    y: y + 9.0 * angle.sin(),
    height: @ratio * star.height,
  }

  settings = Settings {
    saturation: F16.from_f64(60_000.0),
    start_size: @start_size,
    least_noise: noise,
    near: SearchBox { x: 16, y: 16, reach: 2 },
  }

  :ok(light, _) =
    centroid.measure(star.cutout([neighbor]).frame(), settings).verdict else return none
  distance(light.centroid, x, y)
}

test "a neighbor on the diagonal that's fifty times as bright needs a window of 7, and not 9" {
  var rng = random.new(5), missed = 0
  for _ in 0..100 {
    expect (try Pairing { ratio: 50.0, start_size: 7 }.error_at(45.0, edit rng)) < 0.05
    missed += Int(Pairing { ratio: 50.0, start_size: 9 }.error_at(45.0, edit rng) is none)
  }

  expect missed > 50
}

// These are MANUAL.md's figures, so change them together. Each has how far off 99 centroids in 100
// may be, and how far any may be.
const figures = [
  (Pairing { ratio: 1.0, start_size: 9 }, 0.05, 0.1),
  (Pairing { ratio: 20.0, start_size: 7 }, 0.05, 0.1),
  (Pairing { ratio: 50.0, start_size: 7 }, 0.05, 0.3),
  (Pairing { ratio: 50.0, start_size: 6 }, 0.05, 0.1),
  (Pairing { shape: :moffat, ratio: 2.0, start_size: 5 }, 0.07, 0.1),
  (Pairing { shape: :moffat, ratio: 10.0, start_size: 5 }, 0.15, 0.3),
]

test "each figure for a neighbor holds at every angle, and for a dimmer one too" {
  var rng = random.new(6)
  (brightest, usual, worst) = figures[each(0..figures.size)]
  for pairing in [brightest, Pairing { ..brightest, ratio: brightest.ratio / 2.0 }] {
    var unusual = 0
    for step in 0..720 {
      error = try pairing.error_at(F64(step) / 2.0, edit rng)
      expect error < worst
      unusual += Int(error >= usual)
    }

    expect unusual <= 7
  }
}

// MANUAL.md gives this as a limit.
test "a Moffat neighbor that's fifty times as bright spoils even a window of 5, at every angle" {
  var rng = random.new(7)
  pairing = Pairing { shape: :moffat, ratio: 50.0, start_size: 5 }
  errors = List
    .filled_by(360, degrees => pairing.error_at(F64(degrees), edit rng))
    .filter_map(error => error)
  expect errors.size > 180 and errors.all(error => error > 0.3)
}
