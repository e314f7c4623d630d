// Runs the real main on a simulated machine. The files in tests/ use its helpers too.
import half { F16 }
import random
import server/scenarios { CommandResult, run_command, write_file }
import ./samples { Sky, flat, saved }

pub fn with_tool(scene: fn()) { scenarios.run(main, autostart: false, scene) }

// What a run gives if it prints just these lines. Tests write each one out, as a user would see it.
pub fn printed(lines: [Str], exit_code: u8 = 0, stderr: Str = "") -> CommandResult {
  CommandResult { exit_code, stdout: lines.join("\n") + "\n", stderr }
}

// Runs the command with a level and a window, and any further arguments.
pub fn centroider(arguments: Str, input: [u8] = []) -> CommandResult {
  run_command("--saturation 4000 --window 5 {arguments}", input: input)
}

// A faint frame of 14 bytes, and then a blank one.
pub fn two_frames() -> List<u8> { flat(2, 1.0).saved() + flat(3, F64.nan()).saved() }

// Returns each way to write an option that has a long name, and perhaps a letter.
fn spellings(name: Str, letter: Str, value: Str) -> List<Text> {
  var ways: List<Text> = ["--{name} {value}", "--{name}={value}"]
  if not letter.is_empty() { ways += ["-{letter} {value}", "-{letter}{value}"] }
  ways
}

// The lines

test "good, saturated and clipped stars" with scenarios {
  good = flat(9, 10.0).with_pixel(3, 4, 310.0).with_pixel(4, 4, 110.0).with_pixel(8, 8, F64.nan())
  input = good.saved() + good.with_pixel(3, 4, 4000.0).saved() + Sky { x: 1.0 }.cutout().saved()
  with_tool(() => {
    expect centroider("", input: input) == printed([
      "frame=1 status=ok x=3.250 y=4.000 flux=400 window=4 excluded=1",
      "frame=2 status=saturated x=- y=- flux=- window=- excluded=1",
      "frame=3 status=clipped x=- y=- flux=- window=- excluded=0",
    ])
  })
}

test "a window of an even size, at the edge, on a tie and between two pixels" with scenarios {
  dark = flat(9, 0.0)
  night = saved([
    dark.with_star(2, 4, 200.0, 100.0),
    dark.with_star(1, 4, 200.0, 100.0),
    flat(10, 0.0).with_pixels([(7, 2), (2, 7)], 100.0),
    dark.with_pixels([(4, 4), (6, 4)], 100.0),
  ])

  with_tool(() => {
    expect run_command("-s 60000 -w 4", input: night) == printed([
      "frame=1 status=ok x=2.000 y=4.000 flux=600 window=4 excluded=0",
      "frame=2 status=clipped x=- y=- flux=- window=- excluded=0",
      "frame=3 status=ok x=7.000 y=2.000 flux=100 window=4 excluded=0",
      "frame=4 status=ok x=4.986 y=4.000 flux=198.1 window=3 excluded=0",
    ])
  })
}

// Sides go up and down, so a frame often follows a larger one in the reader's buffer.
test "each line is its own frame's measurement, with the options given" (seed: u32) with scenarios {
  var rng = random.new(seed), night = List<u8>(), expected = ""
  settings = Settings {
    saturation: F16.from_f64(F64(1000 + rng.below(500))),
    start_size: 3 + rng.below(12),
    least_noise: 250.0 * rng.float().powi(2),
  }

  for number in 1..=6 {
    side = 1 + rng.below(32)
    (x, y) = (F64(side) * (0.3 + 0.4 * rng.float()), F64(side) * (0.3 + 0.4 * rng.float()))
    cutout = Sky { side, x, y, noise: 5.0, seed }.cutout()
    night.append(cutout.saved())
    expected.add("{report.line(number, centroid.measure(cutout.frame(), settings))}\n")
  }

  with_tool(() => {
    options = "-s {settings.saturation} -w {settings.start_size} -n {settings.least_noise}"
    expect run_command(options, input: night) == CommandResult { stdout: expected }
  })
}

// Wrong options

test "a missing or impossible setting is refused" with scenarios {
  with_tool(() => {
    for (arguments, option) in [
      ("-w 5", "--saturation"),
      ("-w 5 -s 0", "--saturation"),
      ("-w 5 -s -1", "--saturation"),
      ("-w 5 -s nan", "--saturation"),
      ("-w 5 -s 1e309", "--saturation"),
      ("-s 9", "--window"),
      ("-s 9 -w 2", "--window"),
      ("-s 9 -w 65536", "--window"),
      ("-s 9 -w 5 --noise=-1", "--noise"),
      ("-s 9 -w 5 -n -1e-50", "--noise"),
      ("-s 9 -w 5 -n nan", "--noise"),
      ("-s 9 -w 5 -n inf", "--noise"),
      ("-s 9 -w 5 -n 1e309", "--noise"),
      ("-s 9 -w 5 -n ten", "--noise"),
      ("-s 9 -w 5 --spikes 0", "--spikes"),
      ("-s 9 -w 5 --spikes -1", "--spikes"),
      ("-s 9 -w 5 --spikes nan", "--spikes"),
      ("-s 9 -w 5 --spikes inf", "--spikes"),
      ("-s 9 -w 5 --near 3,8", "--near"),
      ("-s 9 -w 5 --near ''", "--near"),
      ("-s 9 -w 5 --near -3,8,2", "--near"),
      ("-s 9 -w 5 --near '3, 8, 2'", "--near"),
      ("-s 9 -w 5 --near 3,8,65535", "--near"),
      ("--find-bad 0", "--find-bad"),
      ("--find-bad -1", "--find-bad"),
      ("--find-bad nan", "--find-bad"),
      ("--find-bad inf", "--find-bad"),
    ] {
      outcome = run_command(arguments, input: two_frames())
      expect outcome.exit_code == 2 and outcome.stdout == ""
      expect outcome.stderr.lines()[0].contains(option)
    }
  })
}

test "an option that's given twice is refused, in any spelling, even with the same value"
    with scenarios {
  (others, name, letter, value, other_value) = each(
    ("-w 5", "saturation", "s", "60000", "4000"),
    ("-s 4000", "window", "w", "5", "7"),
    ("-s 4000 -w 5", "noise", "n", "0", "8"),
    ("-s 4000 -w 5", "near", "", "15,16,2", "rubbish"),
    ("-s 4000 -w 5", "bad-pixels", "", "b.txt", "a.txt"),
    ("-s 4000 -w 5", "spikes", "", "80", "100"),
    ("", "find-bad", "", "16", "40"),
  )

  with_tool(() => {
    write_file("a.txt", "7 7\n")
    write_file("b.txt", "0 0\n")
    write_file(
      "night.gsc",
      flat(10, 0.0).with_star(4, 4, 200.0, 100.0).with_pixel(7, 7, 1024.0).saved(),
    )
    for last in spellings(name, letter, value) {
      expect run_command("{others} night.gsc night.gsc {last}").exit_code == 0
      for first in spellings(name, letter, value) + spellings(name, letter, other_value) {
        expect run_command("{first} {others} night.gsc {last}") == CommandResult {
          exit_code: 2,
          stderr: "centroider: --{name} was given twice (see --help)\n",
        }
      }
    }
  })
}
