// With --near, the peak is taken from the box, and a star that isn't there is `lost`.
import random
import server/scenarios { run_command, write_file }
import ../centroid { measured }
import ../main { printed, with_tool }
import ../samples { Cutout, Sky, distance, flat, saved, sky_with_noise_of_10, trail, window_at }
import ../search_box { SearchBox }
import ../window { Point }

fn bright_neighbor() -> Cutout { flat(12, 0.0).with_star(8, 3, 1024.0, 256.0) }

// The dimmer star moves, and then goes behind a cloud.
fn two_stars() -> List<u8> {
  saved([
    bright_neighbor().with_star(3, 8, 200.0, 64.0),
    bright_neighbor().with_star(4, 7, 200.0, 64.0).with_pixel(5, 7, 100.0),
    bright_neighbor(),
  ])
}

// Which star is measured

test "the star in the box is measured, and never its brighter neighbor" with scenarios {
  with_tool(() => {
    write_file("night.gsc", two_stars())
    expect run_command("-s 60000 -w 5 --near 3,8,2 night.gsc") == printed([
      "frame=1 status=ok x=3.000 y=8.000 flux=456 window=5 excluded=0",
      "frame=2 status=ok x=4.073 y=7.000 flux=492 window=4 excluded=0",
      "frame=3 status=faint x=- y=- flux=- window=- excluded=0",
    ])
  })
}

// The stars are 3.5 pixels wide at half maximum, and nine pixels apart.
test "the star in the box is found beside a neighbor that's up to about fifty times as bright" (
  seed: u32,
) {
  var rng = random.new(seed)
  near = SearchBox { x: 12, y: 16, reach: 2 }
  for _ in 0..10 {
    (x, y) = (11.0 + 2.0 * rng.float(), 15.0 + 2.0 * rng.float())
    neighbor = Sky { x: x + 9.0, y, height: 950.0 * 50.0.pow(rng.float()) }
    cutout = Sky { x, y, noise: 8.0, seed }.cutout([neighbor])
    expect measured(cutout, start_size: 6, near: near).verdict is :ok(light, _)
      and distance(light.centroid, x, y) < 0.1
  }
}

test "a box that covers the cutout gives the brighter star, as no box does" with scenarios {
  with_tool(() => {
    for option in ["--near 0,0,65534", "--near 65534,65534,65534", "--near 5,6,6", ""] {
      expect run_command("-s 60000 -w 5 {option}", input: two_stars()) == printed([
        "frame=1 status=ok x=8.000 y=3.000 flux=2048 window=5 excluded=0",
        "frame=2 status=ok x=8.000 y=3.000 flux=2048 window=5 excluded=0",
        "frame=3 status=ok x=8.000 y=3.000 flux=2048 window=5 excluded=0",
      ])
    }
  })
}

test "a box has its corners and nothing beyond them, and the first of a tie wins" with scenarios {
  dark = flat(14, 0.0)
  night = saved([
    dark.with_pixels([(2, 6), (5, 9)], 1024.0).with_pixel(7, 8, 100.0),
    dark.with_pixels([(7, 3), (8, 4)], 1024.0).with_pixel(3, 8, 100.0),
    dark.with_pixel(1, 1, 100.0).with_pixel(7, 4, 100.0).with_pixel(3, 8, 100.0),
  ])

  with_tool(() => {
    expect run_command("-s 60000 -w 3 --near 5,6,2", input: night) == printed([
      "frame=1 status=ok x=7.000 y=8.000 flux=100 window=3 excluded=0",
      "frame=2 status=ok x=3.000 y=8.000 flux=100 window=3 excluded=0",
      "frame=3 status=ok x=7.000 y=4.000 flux=100 window=3 excluded=0",
    ])
  })
}

test "the box's peak is found once listed pixels and spikes are removed" with scenarios {
  stars = flat(12, 0.0).with_star(3, 8, 200.0, 64.0, 64.0).with_star(9, 2, 1024.0, 100.0, 100.0)
  with_tool(() => {
    write_file("bad.txt", "6 5\n")
    write_file("a.gsc", stars.with_pixel(6, 5, 30_000.0).saved())
    write_file("b.gsc", saved([
      stars.with_pixel(6, 5, 64.0).with_pixel(6, 9, 1024.0),
      flat(4, 0.0).with_pixel(1, 1, 100.0),
    ]))

    options = "-s 60000 -w 5 --bad-pixels bad.txt --spikes 100 --near 4,7,2"
    expect run_command("{options} a.gsc b.gsc") == printed([
      "frame=1 status=ok x=3.000 y=8.000 flux=712 window=5 excluded=0 removed=1 file=a.gsc",
      "frame=1 status=ok x=3.000 y=8.000 flux=712 window=5 excluded=0 removed=2 file=b.gsc",
      "frame=2 status=lost x=- y=- flux=- window=- excluded=0 removed=0 file=b.gsc",
    ])
  })
}

test "it's the box's peak that's judged against the noise" with scenarios {
  night = saved([40.0, 41.0].map(core => bright_neighbor().with_star(3, 8, core, 40.0)))
  with_tool(() => {
    expect run_command("-s 60000 -w 3 --noise 8 --near 3,8,2", input: night) == printed([
      "frame=1 status=faint x=- y=- flux=- window=- excluded=0",
      "frame=2 status=ok x=3.000 y=8.000 flux=201 window=3 excluded=0",
    ])
  })
}

test "the background and the noise come from the whole cutout, and not from the box" {
  near = SearchBox { x: 10, y: 10, reach: 0 }
  sky = sky_with_noise_of_10()
  expect measured(sky.with_pixel(10, 10, 250.0), start_size: 3, near: near).verdict is :faint
  expect measured(sky.with_pixel(10, 10, 251.0), start_size: 3, near: near).verdict is :ok(light, _)
    and light.flux == 151.0
}

// A box with no finite pixel

test "a frame with no finite pixel in the box is lost, unless it's blank" with scenarios {
  night = saved([
    flat(12, 0.0).with_star(3, 3, 200.0, 64.0).with_square(7, 5, 3, F64.nan()),
    flat(7, 0.0).with_star(3, 3, 200.0, 64.0),
    flat(2, F64.nan()),
    flat(9, 0.0).with_star(3, 3, 1024.0, 256.0).with_star(7, 6, 200.0, 64.0),
  ])

  with_tool(() => {
    expect run_command("-s 60000 -w 5 --near 8,6,1", input: night) == printed([
      "frame=1 status=lost x=- y=- flux=- window=- excluded=9",
      "frame=2 status=lost x=- y=- flux=- window=- excluded=0",
      "frame=3 status=blank x=- y=- flux=- window=- excluded=4",
      "frame=4 status=clipped x=- y=- flux=- window=- excluded=0",
    ])
  })
}

test "a box with only a +infinity is lost, unless that's a burnt-out core" {
  near = SearchBox { x: 4, y: 4, reach: 0 }
  stray = flat(9, 0.0).with_pixel(4, 4, F64.infinity())
  expect measured(stray, near: near).verdict is :lost
  expect measured(stray.with_pixel(5, 4, 30_000.0), near: near).verdict is :saturated
}

// A centroid outside the box

test "a centroid on the box's edge is ok, and one beyond it is lost" with scenarios {
  dark = flat(12, 0.0)
  night = saved([
    dark.with_pixel(5, 5, 64.0).with_pixel(6, 5, 64.0),
    dark.with_pixel(5, 5, 64.0).with_pixel(6, 5, 65.0),
    dark.with_pixel(4, 4, 64.0).with_pixel(4, 3, 64.0),
    dark.with_pixel(4, 4, 64.0).with_pixel(4, 3, 65.0),
    dark.with_star(6, 5, 1024.0, 256.0),
  ])

  with_tool(() => {
    expect run_command("-s 60000 -w 5 --near 4,5,1", input: night) == printed([
      "frame=1 status=ok x=5.500 y=5.000 flux=128 window=4 excluded=0",
      "frame=2 status=lost x=- y=- flux=- window=- excluded=0",
      "frame=3 status=ok x=4.000 y=3.500 flux=128 window=4 excluded=0",
      "frame=4 status=lost x=- y=- flux=- window=- excluded=0",
      "frame=5 status=lost x=- y=- flux=- window=- excluded=0",
    ])
  })
}

test "a centroid is lost a thousandth of a pixel beyond any side of its box" {
  (x, y) = each((3, 4), (5, 4), (4, 3), (4, 5))
  near = SearchBox { x: 4, y: 4, reach: 0 }
  on_edge = flat(9, 0.0).with_pixel(4, 4, 500.0).with_pixel(x, y, 500.0)
  beyond = flat(9, 0.0).with_pixel(4, 4, 499.0).with_pixel(x, y, 501.0)
  expect measured(on_edge, start_size: 5, near: near).verdict is :ok(light, _)
    and light.centroid == Point { x: 2000 + 500 * x, y: 2000 + 500 * y }
  expect measured(beyond, start_size: 5, near: near).verdict is :lost
}

test "a window that slides out of its box is only lost if it would be ok" {
  near = SearchBox { x: 3, y: 4, reach: 0 }
  slid = flat(9, 0.0).with_pixel(3, 4, 100.0).with_pixel(4, 4, 200.0)
  expect measured(slid, start_size: 5, near: near).verdict is :lost
  expect measured(slid, start_size: 5, least_noise: 16.0, near: near).verdict is :faint
  expect measured(slid.with_pixel(6, 4, F64.infinity()), start_size: 5, near: near).verdict
    is :saturated
  expect measured(slid.with_pixel(1, 4, 9000.0), start_size: 5, near: near).verdict is :clipped(_)
  expect measured(trail(32.0), start_size: 3, near: SearchBox { x: 5, y: 14, reach: 0 }).verdict
    is :unsettled
}

test "a window may leave its box and come back" {
  // The first window's rim draws it to x = 16.889, and the next has shrunk away from that light.
  cutout = flat(33, 0.0).with_pixel(16, 16, 100.0).with_pixel(28, 16, 8.0)
  near = SearchBox { x: 16, y: 16, reach: 0 }
  expect measured(cutout, start_size: 25, near: near).verdict is :ok(_, last)
    and last == window_at(16_000, 16_000, 18)
}

test "a window that keeps creeping along a trail is unsettled, even with a box" with scenarios {
  night = saved([20.0, 0.0].map(slope => {
    var cutout = flat(9, 0.0)
    for step in 0..7 {
      cutout = cutout.with_pixel(1 + step, 4, 1024.0 + slope * F64(step))
    }

    cutout
  }))

  with_tool(() => {
    expect run_command("-s 60000 -w 3 --near 2,4,0", input: night) == printed([
      "frame=1 status=unsettled x=- y=- flux=- window=- excluded=0",
      "frame=2 status=ok x=2.000 y=4.000 flux=3072 window=3 excluded=0",
    ])
  })
}
