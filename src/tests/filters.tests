// The command's --bad-pixels and --spikes. cleaning.tests tries their limits.
import server/scenarios { CommandResult, run_command, write_file }
import ../main { centroider, printed, two_frames, with_tool }
import ../samples { flat, saved }

// Listed pixels

test "a listed pixel is measured as NaN" with scenarios {
  sky = flat(11, 100.0)
  night = saved([
    sky.with_star(7, 3, 512.0, 200.0).with_pixel(2, 8, 1024.0),
    sky.with_pixel(2, 8, 1024.0),
    sky.with_star(7, 3, 512.0, 200.0).with_pixel(0, 0, F64.nan()).with_pixel(2, 8, F64.nan()),
    flat(7, 100.0).with_star(3, 3, 512.0, 200.0),
    sky.with_star(7, 5, 512.0, 200.0).with_pixel(8, 5, 1024.0),
  ])

  with_tool(() => {
    write_file("bad.txt", "# guide camera\n2 8\n\n8 5\r\n2 8\n40 1")
    expect run_command("-s 60000 -w 5 --bad-pixels bad.txt", input: night) == printed([
      "frame=1 status=ok x=7.000 y=3.000 flux=812 window=5 excluded=0 removed=2",
      "frame=2 status=faint x=- y=- flux=- window=- excluded=0 removed=2",
      "frame=3 status=ok x=7.000 y=3.000 flux=812 window=5 excluded=2 removed=1",
      "frame=4 status=ok x=3.000 y=3.000 flux=812 window=5 excluded=0 removed=0",
      "frame=5 status=ok x=6.860 y=5.000 flux=712 window=4 excluded=0 removed=2",
    ])
  })
}

test "a listed pixel at the level only saturates a star that it touches or is the core of"
    with scenarios {
  sky = flat(11, 100.0)
  night = saved([
    sky.with_star(7, 5, 512.0, 200.0).with_pixel(0, 0, 60_000.0),
    sky.with_star(3, 6, 512.0, 200.0).with_pixel(2, 8, 60_000.0),
    sky.with_star(7, 5, 512.0, 200.0).with_pixel(10, 10, 60_000.0),
    sky.with_star(7, 3, 30_000.0, 1024.0).with_pixel(1, 8, 30_000.0).with_pixel(2, 8, 60_000.0),
    sky.with_pixel(0, 0, 60_000.0),
    flat(1, 100.0),
  ])

  with_tool(() => {
    write_file("bad.txt", "0 0\n2 8\n")
    expect run_command("-s 60010 -w 5 --bad-pixels bad.txt", input: night) == printed([
      "frame=1 status=ok x=7.000 y=5.000 flux=812 window=5 excluded=0 removed=2",
      "frame=2 status=saturated x=- y=- flux=- window=- excluded=0 removed=2",
      "frame=3 status=saturated x=- y=- flux=- window=- excluded=0 removed=2",
      "frame=4 status=saturated x=- y=- flux=- window=- excluded=0 removed=2",
      "frame=5 status=faint x=- y=- flux=- window=- excluded=0 removed=2",
      "frame=6 status=blank x=- y=- flux=- window=- excluded=0 removed=1",
    ])
  })
}

test "a wrong or unreadable list is refused before any frame is read" with scenarios {
  with_tool(() => {
    write_file("bad.txt", "# guide camera\n2 8\n3 -1\n")
    write_file("night.gsc", flat(11, 100.0).with_star(7, 5, 512.0, 200.0).saved())
    for (list, message) in [
      ("bad.txt", "bad.txt: line 3 isn't a column and a row, each from 0 to 65,534"),
      ("night.gsc", "night.gsc: line 1 isn't a column and a row, each from 0 to 65,534"),
      ("missing", "\"missing\": no such file or folder"),
    ] {
      expect centroider("--bad-pixels {list} night.gsc")
        == CommandResult { exit_code: 2, stderr: "centroider: {message}\n" }
    }
  })
}

test "an empty list still adds its count to each line" with scenarios {
  with_tool(() => {
    write_file("empty", "")
    expect centroider("--bad-pixels empty", input: two_frames()) == printed([
      "frame=1 status=faint x=- y=- flux=- window=- excluded=0 removed=0",
      "frame=2 status=blank x=- y=- flux=- window=- excluded=9 removed=0",
    ])
  })
}

// Spikes

test "spikes are removed, but not from a corner or a saturated frame" with scenarios {
  star = flat(11, 0.0).with_star(7, 5, 512.0, 256.0, 100.0)
  night = saved([
    star.with_pixel(2, 8, 1024.0),
    star.with_pixels([(1, 1), (2, 1), (2, 2), (3, 2)], 1024.0),
    flat(11, 0.0).with_pixel(2, 8, 1024.0),
    star.with_pixel(0, 4, 1024.0),
    star.with_pixel(0, 0, 1024.0),
    star.with_pixel(2, 2, 1024.0).with_pixel(2, 8, 60_000.0),
  ])

  with_tool(() => {
    expect run_command("-s 60000 -w 5 --spikes 100", input: night) == printed([
      "frame=1 status=ok x=7.000 y=5.000 flux=1936 window=5 excluded=0 removed=1",
      "frame=2 status=ok x=7.000 y=5.000 flux=1936 window=5 excluded=0 removed=4",
      "frame=3 status=faint x=- y=- flux=- window=- excluded=0 removed=1",
      "frame=4 status=ok x=7.000 y=5.000 flux=1936 window=5 excluded=0 removed=1",
      "frame=5 status=clipped x=- y=- flux=- window=- excluded=0 removed=0",
      "frame=6 status=saturated x=- y=- flux=- window=- excluded=0 removed=0",
    ])
  })
}

test "a sharp star's core is a spike once four pixels around it are dim" with scenarios {
  sharp = flat(9, 0.0).with_star(4, 4, 1024.0, 100.0, 40.0)
  night = saved([
    flat(9, 0.0).with_star(4, 4, 1024.0, 100.0, 64.0),
    sharp,
    sharp.with_pixel(3, 3, F64.nan()),
  ])
  with_tool(() => {
    expect run_command("-s 60000 -w 5 --spikes 100", input: night) == printed([
      "frame=1 status=ok x=4.000 y=4.000 flux=1680 window=5 excluded=0 removed=0",
      "frame=2 status=ok x=4.000 y=4.000 flux=560 window=4 excluded=0 removed=1",
      "frame=3 status=ok x=4.026 y=4.026 flux=1544 window=4 excluded=1 removed=0",
    ])
  })
}

test "spikes come after the list, and both are counted before the file's name" with scenarios {
  star = flat(11, 0.0).with_star(7, 5, 512.0, 256.0, 100.0)
  with_tool(() => {
    write_file("bad.txt", "0 1\n2 8\n")
    write_file(
      "a.gsc",
      star.with_pixels([(2, 2), (2, 8)], 1024.0).with_pixel(10, 10, F64.nan()).saved(),
    )
    write_file("b.gsc", saved([
      star.with_pixel(0, 4, 1024.0),
      flat(11, 0.0).with_pixel(0, 2, 1024.0).with_pixel(0, 3, F64.nan()),
    ]))

    expect run_command("-s 60000 -w 5 --bad-pixels bad.txt --spikes 100 a.gsc b.gsc") == printed([
      "frame=1 status=ok x=7.000 y=5.000 flux=1936 window=5 excluded=1 removed=3 file=a.gsc",
      "frame=1 status=ok x=7.000 y=5.000 flux=1936 window=5 excluded=0 removed=3 file=b.gsc",
      "frame=2 status=clipped x=- y=- flux=- window=- excluded=1 removed=2 file=b.gsc",
    ])
  })
}
