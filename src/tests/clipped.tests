// A star is `clipped` if its window crosses the cutout's edge, or into its padding.
import half { F16 }
import random
import server/scenarios { run_command, write_file }
import ../centroid { Measurement, Verdict, measured }
import ../main { printed, with_tool }
import ../samples { Cutout, Sky, flat, saved, window_at }
import ../window { Light, Point, Window }

// Returns a larger cutout that has this one at column `left` of row `top`, and padding around it.
fn padded(inner: Cutout, side: Int, left: Int, top: Int, edit rng: random.Rng) -> Cutout {
  pixels = List.filled_by(side * side, index => {
    (x, y) = (index % side - left, index / side - top)
    if 0 <= x < inner.side and 0 <= y < inner.side {
      inner.pixels[y * inner.side + x]
    } else {
      F16.from_bits([u16(0x7e00), 0xffff, 0xfc00][rng.below(3)])
    }
  })

  Cutout { side, pixels }
}

fn moved(point: Point, across: Int, down: Int) -> Point {
  Point { x: point.x + 1000 * across, y: point.y + 1000 * down }
}

// The cutout's edge

test "a star is clipped as soon as its window crosses any edge" {
  for (x, y) in [(7.0, 15.0), (24.0, 15.0), (15.0, 7.0), (15.0, 24.0)] {
    expect measured(Sky { x, y }.cutout(), start_size: 15).verdict is :ok(_, _)
    expect measured(Sky { x, y }.cutout(), start_size: 16).verdict is :clipped(_)
  }

  expect measured(Sky {}.cutout(), start_size: each(33, 65_535)).verdict is :clipped(_)
}

test "a window that fits at first is clipped if the centroid draws it over the edge" {
  cutout = flat(9, 0.0).with_pixel(1, 4, 100.0).with_pixel(0, 4, 60.0)
  expect measured(cutout, start_size: 3).verdict == :clipped(window_at(625, 4000, 3))
}

// Padding

test "a star that's cut off by padding is clipped" {
  for seed in 0..100 {
    cutout = Sky { x: 15.0, noise: 8.0, seed }.cutout().with_columns(0, 16, F64.nan())
    expect measured(cutout, least_noise: 8.0).verdict is :clipped(_)
  }
}

// The star is anywhere, and may have a neighbor that draws its window on at later passes.
test "a padded cutout is measured as the cutout inside it" (seed: u32) {
  var rng = random.new(seed)
  for _ in 0..20 {
    side = 3 + rng.below(18)
    (x, y) = (F64(side + 2) * rng.float() - 1.5, F64(side + 2) * rng.float() - 1.5)
    neighbor = Sky { side, x: x + 2.0 * rng.normal(), y: y + 2.0 * rng.normal(), height: 900.0 }
    inner = Sky { side, x, y, sigma: 0.7, noise: 8.0, seed }.cutout([neighbor][..rng.below(2)])

    extra = 1 + rng.below(8)
    (left, top) = (rng.below(extra + 1), rng.below(extra + 1))
    start_size = 3 + rng.below(6)
    expected: Verdict = match measured(inner, start_size: start_size).verdict {
      :ok(light, last) => :ok(
        Light { ..light, centroid: moved(light.centroid, left, top) },
        Window { ..last, center: moved(last.center, left, top) },
      )
      :clipped(last) => :clipped(Window { ..last, center: moved(last.center, left, top) })
      other => other
    }

    expect measured(padded(inner, side + extra, left, top, edit rng), start_size: start_size)
      == Measurement { verdict: expected, excluded: (side + extra).pow(2) - side.pow(2) }
  }
}

test "a window may touch padding but not cross it, and any other NaN is only counted"
    with scenarios {
  dark = flat(10, 0.0)
  padded = dark.with_columns(0, 2, F64.nan())
  night = saved([
    padded.with_star(3, 5, 200.0, 100.0),
    padded.with_star(4, 5, 200.0, 100.0),
    dark.with_rows(7, 10, F64.nan()).with_star(4, 5, 200.0, 100.0),
    padded.with_pixel(0, 9, 0.0).with_star(3, 5, 200.0, 100.0),
    dark.with_star(4, 5, 200.0, 100.0).with_columns(5, 6, F64.nan()),
    padded.with_pixel(3, 5, 100.0).with_pixel(4, 5, 200.0),
    padded.with_star(3, 5, 32.0, 16.0),
  ])

  with_tool(() => {
    expect run_command("-s 60000 -w 5 -n 8", input: night) == printed([
      "frame=1 status=clipped x=- y=- flux=- window=- excluded=20",
      "frame=2 status=ok x=4.000 y=5.000 flux=600 window=5 excluded=20",
      "frame=3 status=clipped x=- y=- flux=- window=- excluded=30",
      "frame=4 status=ok x=3.000 y=5.000 flux=600 window=5 excluded=19",
      "frame=5 status=ok x=3.800 y=5.000 flux=500 window=4 excluded=10",
      "frame=6 status=ok x=3.667 y=5.000 flux=300 window=4 excluded=20",
      "frame=7 status=faint x=- y=- flux=- window=- excluded=20",
    ])
  })
}

test "padding may have +infinity, which saturates a star whose window touches it" with scenarios {
  sky = flat(10, 0.0)
    .with_columns(8, 9, F64.nan())
    .with_columns(9, 10, F64.infinity())
    .with_rows(0, 2, F64.nan())
  night = saved([(5, 4), (5, 3), (6, 4), (7, 4)].map(((x, y)) => sky.with_star(x, y, 200.0, 100.0)))
  with_tool(() => {
    expect run_command("-s 60000 -w 5", input: night) == printed([
      "frame=1 status=ok x=5.000 y=4.000 flux=600 window=5 excluded=36",
      "frame=2 status=clipped x=- y=- flux=- window=- excluded=36",
      "frame=3 status=clipped x=- y=- flux=- window=- excluded=36",
      "frame=4 status=saturated x=- y=- flux=- window=- excluded=35",
    ])
  })
}

test "listed columns at the edge are padding, and one's pixel at the level still comes first"
    with scenarios {
  sky = flat(10, 100.0).with_columns(8, 10, 0.0)
  cut_off = sky.with_star(6, 5, 512.0, 200.0)
  night = saved([
    cut_off,
    sky.with_star(5, 5, 512.0, 200.0),
    cut_off.with_pixel(8, 0, 60_000.0),
    cut_off.with_pixel(8, 3, 60_000.0),
  ])

  with_tool(() => {
    write_file("bad.txt", List.filled_by(10, y => "8 {y}\n9 {y}\n").join(""))
    expect run_command("-s 60000 -w 5 --bad-pixels bad.txt", input: night) == printed([
      "frame=1 status=clipped x=- y=- flux=- window=- excluded=0 removed=20",
      "frame=2 status=ok x=5.000 y=5.000 flux=812 window=5 excluded=0 removed=20",
      "frame=3 status=clipped x=- y=- flux=- window=- excluded=0 removed=20",
      "frame=4 status=saturated x=- y=- flux=- window=- excluded=0 removed=20",
    ])
  })
}
