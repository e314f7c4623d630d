// These tests run the real main on a simulated machine.
import half { F16 }
import random
import server/scenarios { CommandResult, becomes_true, run_command, start_command, write_file }
import ./samples { Sky, flat, saved }

pub fn with_tool(scene: fn()) { scenarios.run(main, autostart: false, scene) }

// What a run gives if it prints just these lines. Tests write each one out, as a user would see it.
pub fn printed(lines: [Str], exit_code: u8 = 0, stderr: Str = "") -> CommandResult {
  CommandResult { exit_code, stdout: lines.join("\n") + "\n", stderr }
}

pub fn centroider(files: Str, input: [u8] = []) -> CommandResult {
  run_command("--saturation 4000 --window 5 {files}", input: input)
}

pub fn two_frames() -> List<u8> { flat(2, 1.0).saved() + flat(3, F64.nan()).saved() }

test "good, saturated and clipped stars" with scenarios {
  good = flat(9, 10.0).with_pixel(3, 4, 310.0).with_pixel(4, 4, 110.0).with_pixel(8, 8, F64.nan())
  input = good.saved() + good.with_pixel(3, 4, 4000.0).saved() + Sky { x: 1.0 }.cutout().saved()
  with_tool(() => {
    expect centroider("", input: input) == printed([
      "frame=1 status=ok x=3.250 y=4.000 flux=400 window=4 excluded=1",
      "frame=2 status=saturated x=- y=- flux=- window=- excluded=1",
      "frame=3 status=clipped x=- y=- flux=- window=- excluded=0",
    ])
  })
}

test "a missing or impossible setting is refused" with scenarios {
  with_tool(() => {
    for (arguments, option) in [
      ("-w 5", "--saturation"),
      ("-w 5 -s 0", "--saturation"),
      ("-w 5 -s -1", "--saturation"),
      ("-w 5 -s nan", "--saturation"),
      ("-w 5 -s 1e309", "--saturation"),
      ("-s 9", "--window"),
      ("-s 9 -w 2", "--window"),
      ("-s 9 -w 65536", "--window"),
      ("-s 9 -w 5 --noise=-1", "--noise"),
      ("-s 9 -w 5 -n -1e-50", "--noise"),
      ("-s 9 -w 5 -n nan", "--noise"),
      ("-s 9 -w 5 -n inf", "--noise"),
      ("-s 9 -w 5 -n 1e309", "--noise"),
      ("-s 9 -w 5 -n ten", "--noise"),
      ("-s 9 -w 5 --spikes 0", "--spikes"),
      ("-s 9 -w 5 --spikes -1", "--spikes"),
      ("-s 9 -w 5 --spikes nan", "--spikes"),
      ("-s 9 -w 5 --spikes inf", "--spikes"),
      ("-s 9 -w 5 --near 3,8", "--near"),
      ("-s 9 -w 5 --near ''", "--near"),
      ("-s 9 -w 5 --near -3,8,2", "--near"),
      ("-s 9 -w 5 --near '3, 8, 2'", "--near"),
      ("-s 9 -w 5 --near 3,8,65535", "--near"),
      ("--find-bad 0", "--find-bad"),
      ("--find-bad -1", "--find-bad"),
      ("--find-bad nan", "--find-bad"),
      ("--find-bad inf", "--find-bad"),
    ] {
      outcome = run_command(arguments, input: two_frames())
      expect outcome.exit_code == 2 and outcome.stdout == ""
      expect outcome.stderr.lines()[0].contains(option)
    }
  })
}

// Returns each way to write an option that has a long name, and perhaps a letter.
fn spellings(name: Str, letter: Str, value: Str) -> List<Text> {
  var ways: List<Text> = ["--{name} {value}", "--{name}={value}"]
  if not letter.is_empty() { ways += ["-{letter} {value}", "-{letter}{value}"] }
  ways
}

test "an option that's given twice is refused, in any spelling, even with the same value"
    with scenarios {
  (others, name, letter, value, other_value) = each(
    ("-w 5", "saturation", "s", "60000", "4000"),
    ("-s 4000", "window", "w", "5", "7"),
    ("-s 4000 -w 5", "noise", "n", "0", "8"),
    ("-s 4000 -w 5", "near", "", "15,16,2", "rubbish"),
    ("-s 4000 -w 5", "bad-pixels", "", "b.txt", "a.txt"),
    ("-s 4000 -w 5", "spikes", "", "80", "100"),
    ("", "find-bad", "", "16", "40"),
  )

  with_tool(() => {
    write_file("a.txt", "7 7\n")
    write_file("b.txt", "0 0\n")
    write_file(
      "night.gsc",
      flat(10, 0.0).with_star(4, 4, 200.0, 100.0).with_pixel(7, 7, 1024.0).saved(),
    )
    for last in spellings(name, letter, value) {
      expect run_command("{others} night.gsc night.gsc {last}").exit_code == 0
      for first in spellings(name, letter, value) + spellings(name, letter, other_value) {
        expect run_command("{first} {others} night.gsc {last}") == CommandResult {
          exit_code: 2,
          stderr: "centroider: --{name} was given twice (see --help)\n",
        }
      }
    }
  })
}

test "each frame gets a line, from a file or standard input" with scenarios {
  with_tool(() => {
    write_file("night", two_frames())
    expected = printed([
      "frame=1 status=faint x=- y=- flux=- window=- excluded=0",
      "frame=2 status=blank x=- y=- flux=- window=- excluded=9",
    ])

    expect centroider("night") == expected
    expect centroider("", input: two_frames()) == expected
    expect centroider("-", input: two_frames()) == expected
    expect centroider("", input: "") == CommandResult {}
  })
}

test "input that's cut short inside a frame is reported after the whole frames" with scenarios {
  with_tool(() => {
    for size in 15..two_frames().size {
      expect centroider("", input: two_frames()[..size]) == printed(
        ["frame=1 status=faint x=- y=- flux=- window=- excluded=0"],
        exit_code: 1,
        stderr: "centroider: -: frame 2, at byte 14, is cut short\n",
      )
    }
  })
}

test "a bad header is reported" with scenarios {
  with_tool(() => {
    for (input, message) in [
      (concat(["SIMPLE  = T"]), "doesn't start with GSC1"),
      (concat(["\n"]), "doesn't start with GSC1"),
      (flat(0, 1.0).saved(), "has a side of 0"),
      (concat(["GSC1", [0xff, 0xff, 0, 0]]), "is cut short"),
    ] {
      expect centroider("", input: input)
        == CommandResult { exit_code: 1, stderr: "centroider: -: frame 1, at byte 0, {message}\n" }
    }
  })
}

test "several files are named, and a bad one doesn't stop the rest" with scenarios {
  with_tool(() => {
    write_file("a", two_frames()[..20])
    write_file("b\nc", two_frames())
    expect centroider("a missing 'b\nc'") == printed(
      [
        "frame=1 status=faint x=- y=- flux=- window=- excluded=0 file=a",
        "frame=1 status=faint x=- y=- flux=- window=- excluded=0 file=b\u{fffd}c",
        "frame=2 status=blank x=- y=- flux=- window=- excluded=9 file=b\u{fffd}c",
      ],
      exit_code: 1,
      stderr: "centroider: a: frame 2, at byte 14, is cut short\n"
        + "centroider: \"missing\": no such file or folder\n",
    )
  })
}

test "a bad file gives exit code 1 wherever it is among good ones" with scenarios {
  with_tool(() => {
    write_file("good", two_frames())
    write_file("cut", two_frames()[..20])
    expect centroider("good good").exit_code == 0
    for files in ["cut good", "good cut", "missing good", "good missing"] {
      expect centroider(files).exit_code == 1
    }
  })
}

// Sides go up and down, so a frame often follows a larger one in the reader's buffer.
test "each line is its own frame's measurement, with the options given" (seed: u32) with scenarios {
  var rng = random.new(seed), night = List<u8>(), expected = ""
  settings = Settings {
    saturation: F16.from_f64(F64(1000 + rng.below(500))),
    start_size: 3 + rng.below(12),
    least_noise: 250.0 * rng.float().powi(2),
  }

  for number in 1..=6 {
    side = 1 + rng.below(32)
    (x, y) = (F64(side) * (0.3 + 0.4 * rng.float()), F64(side) * (0.3 + 0.4 * rng.float()))
    cutout = Sky { side, x, y, noise: 5.0, seed }.cutout()
    night.append(cutout.saved())
    expected.add("{report.line(number, centroid.measure(cutout.frame(), settings))}\n")
  }

  with_tool(() => {
    options = "-s {settings.saturation} -w {settings.start_size} -n {settings.least_noise}"
    expect run_command(options, input: night) == CommandResult { stdout: expected }
  })
}

test "a frame is answered as it arrives, wherever the pipe splits the input" with scenarios {
  lines = [
    "frame=1 status=faint x=- y=- flux=- window=- excluded=0",
    "frame=2 status=blank x=- y=- flux=- window=- excluded=9",
  ]

  with_tool(() => {
    for split in 1..two_frames().size {
      tool = start_command("-s 4000 -w 5")
      tool.type_bytes(two_frames()[..split])
      expect tool.wait_for_exit(1s) is none
      expect tool.stdout() == if split < 14 { "" } else { printed(lines[..1]).stdout }

      tool.type_bytes(two_frames()[split..])
      expect becomes_true(1s, () => tool.stdout() == printed(lines).stdout)
      tool.close_input()
      expect tool.wait_for_exit(1s) == 0
    }
  })
}

test "a listed pixel is measured as NaN" with scenarios {
  sky = flat(11, 100.0)
  night = saved([
    sky.with_star(7, 3, 512.0, 200.0).with_pixel(2, 8, 1024.0),
    sky.with_pixel(2, 8, 1024.0),
    sky.with_star(7, 3, 512.0, 200.0).with_pixel(0, 0, F64.nan()).with_pixel(2, 8, F64.nan()),
    flat(7, 100.0).with_star(3, 3, 512.0, 200.0),
    sky.with_star(7, 5, 512.0, 200.0).with_pixel(8, 5, 1024.0),
  ])

  with_tool(() => {
    write_file("bad.txt", "# guide camera\n2 8\n\n8 5\r\n2 8\n40 1")
    expect run_command("-s 60000 -w 5 --bad-pixels bad.txt", input: night) == printed([
      "frame=1 status=ok x=7.000 y=3.000 flux=812 window=5 excluded=0 removed=2",
      "frame=2 status=faint x=- y=- flux=- window=- excluded=0 removed=2",
      "frame=3 status=ok x=7.000 y=3.000 flux=812 window=5 excluded=2 removed=1",
      "frame=4 status=ok x=3.000 y=3.000 flux=812 window=5 excluded=0 removed=0",
      "frame=5 status=ok x=6.860 y=5.000 flux=712 window=4 excluded=0 removed=2",
    ])
  })
}

test "a listed pixel at the level only saturates a star that it touches or is the core of"
    with scenarios {
  sky = flat(11, 100.0)
  night = saved([
    sky.with_star(7, 5, 512.0, 200.0).with_pixel(0, 0, 60_000.0),
    sky.with_star(3, 6, 512.0, 200.0).with_pixel(2, 8, 60_000.0),
    sky.with_star(7, 5, 512.0, 200.0).with_pixel(10, 10, 60_000.0),
    sky.with_star(7, 3, 30_000.0, 1024.0).with_pixel(1, 8, 30_000.0).with_pixel(2, 8, 60_000.0),
    sky.with_pixel(0, 0, 60_000.0),
    flat(1, 100.0),
  ])

  with_tool(() => {
    write_file("bad.txt", "0 0\n2 8\n")
    expect run_command("-s 60010 -w 5 --bad-pixels bad.txt", input: night) == printed([
      "frame=1 status=ok x=7.000 y=5.000 flux=812 window=5 excluded=0 removed=2",
      "frame=2 status=saturated x=- y=- flux=- window=- excluded=0 removed=2",
      "frame=3 status=saturated x=- y=- flux=- window=- excluded=0 removed=2",
      "frame=4 status=saturated x=- y=- flux=- window=- excluded=0 removed=2",
      "frame=5 status=faint x=- y=- flux=- window=- excluded=0 removed=2",
      "frame=6 status=blank x=- y=- flux=- window=- excluded=0 removed=1",
    ])
  })
}

test "a wrong or unreadable list is refused before any frame is read" with scenarios {
  with_tool(() => {
    write_file("bad.txt", "# guide camera\n2 8\n3 -1\n")
    write_file("night.gsc", flat(11, 100.0).with_star(7, 5, 512.0, 200.0).saved())
    for (list, message) in [
      ("bad.txt", "bad.txt: line 3 isn't a column and a row, each from 0 to 65,534"),
      ("night.gsc", "night.gsc: line 1 isn't a column and a row, each from 0 to 65,534"),
      ("missing", "\"missing\": no such file or folder"),
    ] {
      expect centroider("--bad-pixels {list} night.gsc")
        == CommandResult { exit_code: 2, stderr: "centroider: {message}\n" }
    }
  })
}

test "an empty list still adds its count to each line" with scenarios {
  with_tool(() => {
    write_file("empty", "")
    expect centroider("--bad-pixels empty", input: two_frames()) == printed([
      "frame=1 status=faint x=- y=- flux=- window=- excluded=0 removed=0",
      "frame=2 status=blank x=- y=- flux=- window=- excluded=9 removed=0",
    ])
  })
}

test "spikes are removed, but not from a corner or a saturated frame" with scenarios {
  star = flat(11, 0.0).with_star(7, 5, 512.0, 256.0, 100.0)
  night = saved([
    star.with_pixel(2, 8, 1024.0),
    star.with_pixels([(1, 1), (2, 1), (2, 2), (3, 2)], 1024.0),
    flat(11, 0.0).with_pixel(2, 8, 1024.0),
    star.with_pixel(0, 4, 1024.0),
    star.with_pixel(0, 0, 1024.0),
    star.with_pixel(2, 2, 1024.0).with_pixel(2, 8, 60_000.0),
  ])

  with_tool(() => {
    expect run_command("-s 60000 -w 5 --spikes 100", input: night) == printed([
      "frame=1 status=ok x=7.000 y=5.000 flux=1936 window=5 excluded=0 removed=1",
      "frame=2 status=ok x=7.000 y=5.000 flux=1936 window=5 excluded=0 removed=4",
      "frame=3 status=faint x=- y=- flux=- window=- excluded=0 removed=1",
      "frame=4 status=ok x=7.000 y=5.000 flux=1936 window=5 excluded=0 removed=1",
      "frame=5 status=clipped x=- y=- flux=- window=- excluded=0 removed=0",
      "frame=6 status=saturated x=- y=- flux=- window=- excluded=0 removed=0",
    ])
  })
}

test "a sharp star's core is a spike once four pixels around it are dim" with scenarios {
  sharp = flat(9, 0.0).with_star(4, 4, 1024.0, 100.0, 40.0)
  night = saved([
    flat(9, 0.0).with_star(4, 4, 1024.0, 100.0, 64.0),
    sharp,
    sharp.with_pixel(3, 3, F64.nan()),
  ])
  with_tool(() => {
    expect run_command("-s 60000 -w 5 --spikes 100", input: night) == printed([
      "frame=1 status=ok x=4.000 y=4.000 flux=1680 window=5 excluded=0 removed=0",
      "frame=2 status=ok x=4.000 y=4.000 flux=560 window=4 excluded=0 removed=1",
      "frame=3 status=ok x=4.026 y=4.026 flux=1544 window=4 excluded=1 removed=0",
    ])
  })
}

test "spikes come after the list, and both are counted before the file's name" with scenarios {
  star = flat(11, 0.0).with_star(7, 5, 512.0, 256.0, 100.0)
  with_tool(() => {
    write_file("bad.txt", "0 1\n2 8\n")
    write_file(
      "a.gsc",
      star.with_pixels([(2, 2), (2, 8)], 1024.0).with_pixel(10, 10, F64.nan()).saved(),
    )
    write_file("b.gsc", saved([
      star.with_pixel(0, 4, 1024.0),
      flat(11, 0.0).with_pixel(0, 2, 1024.0).with_pixel(0, 3, F64.nan()),
    ]))

    expect run_command("-s 60000 -w 5 --bad-pixels bad.txt --spikes 100 a.gsc b.gsc") == printed([
      "frame=1 status=ok x=7.000 y=5.000 flux=1936 window=5 excluded=1 removed=3 file=a.gsc",
      "frame=1 status=ok x=7.000 y=5.000 flux=1936 window=5 excluded=0 removed=3 file=b.gsc",
      "frame=2 status=clipped x=- y=- flux=- window=- excluded=1 removed=2 file=b.gsc",
    ])
  })
}

fn first_darks() -> List<u8> {
  dark = flat(5, 100.0)
    .with_pixel(4, 0, 1024.0)
    .with_pixel(1, 2, 0.0)
    .with_pixel(2, 2, 512.0)
    .with_pixel(3, 3, 64.0)
  saved([dark.with_pixel(0, 3, F64.nan()), dark.with_pixel(0, 3, F64.infinity())])
}

fn second_darks() -> List<u8> {
  saved([
    flat(5, 100.0)
      .with_pixel(0, 0, 30_000.0)
      .with_pixel(4, 0, 1024.0)
      .with_pixel(0, 3, 200.0)
      .with_pixel(3, 3, 64.0),
    flat(5, 200.0).with_pixel(4, 0, 1024.0).with_pixel(1, 2, 100.0),
  ])
}

test "the bad pixels are listed from the darks of all the files, or standard input" with scenarios {
  with_tool(() => {
    write_file("a.gsc", first_darks())
    write_file("b.gsc", second_darks())
    write_file("empty", "")
    list = printed(["4 0", "1 2", "0 3"])
    expect run_command("--find-bad 36 a.gsc b.gsc") == list
    expect run_command("--find-bad 36 empty a.gsc -", input: second_darks()) == list
    expect run_command("--find-bad 36", input: first_darks() + second_darks()) == list
    expect run_command("--find-bad 36", input: "") == CommandResult {}
    expect run_command("--find-bad 36 empty") == CommandResult {}
  })
}

test "no list is printed if any dark is damaged, unreadable or of another side" with scenarios {
  with_tool(() => {
    write_file("a.gsc", first_darks())
    write_file("b.gsc", second_darks()[..108])
    write_file("c.gsc", first_darks() + flat(4, 0.0).saved())
    write_file("d.gsc", flat(6, 0.0).saved())
    cut = "centroider: b.gsc: frame 2, at byte 56, is cut short\n"
    missing = "centroider: \"missing\": no such file or folder\n"
    for (files, stderr) in [
      ("a.gsc b.gsc", "{cut}"),
      ("b.gsc a.gsc", "{cut}"),
      ("a.gsc missing", "{missing}"),
      ("missing a.gsc b.gsc a.gsc", "{missing}{cut}"),
      ("c.gsc", "centroider: c.gsc: frame 3 has a side of 4, but the first dark's is 5\n"),
      ("a.gsc d.gsc", "centroider: d.gsc: frame 1 has a side of 6, but the first dark's is 5\n"),
      ("", "centroider: -: frame 2, at byte 56, is cut short\n"),
    ] {
      expect run_command("--find-bad 36 {files}", input: first_darks()[..108])
        == CommandResult { exit_code: 1, stderr }
    }
  })
}

test "finding bad pixels takes no other option, and measuring still needs its own" with scenarios {
  with_tool(() => {
    write_file("empty", "")
    for option in [
      "-s 4000", "-w 5", "-n 0", "--noise 3", "--bad-pixels empty", "--spikes 9", "--near 0,0,0",
    ] {
      expect run_command("--find-bad 36 {option}", input: first_darks()) == CommandResult {
        exit_code: 2,
        stderr: "centroider: --find-bad takes no other option (see --help)\n",
      }
    }

    for (options, needed) in [("--spikes 9", "--saturation"), ("-s 9 --spikes 9", "--window")] {
      expect run_command(options, input: first_darks())
        == CommandResult { exit_code: 2, stderr: "centroider: {needed} is needed (see --help)\n" }
    }
  })
}
