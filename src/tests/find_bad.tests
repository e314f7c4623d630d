// The command's --find-bad. darks.tests tries which pixels are bad.
import server/scenarios { CommandResult, run_command, write_file }
import ../main { printed, with_tool }
import ../samples { flat, saved }

fn first_darks() -> List<u8> {
  dark = flat(5, 100.0)
    .with_pixel(4, 0, 1024.0)
    .with_pixel(1, 2, 0.0)
    .with_pixel(2, 2, 512.0)
    .with_pixel(3, 3, 64.0)
  saved([dark.with_pixel(0, 3, F64.nan()), dark.with_pixel(0, 3, F64.infinity())])
}

fn second_darks() -> List<u8> {
  saved([
    flat(5, 100.0)
      .with_pixel(0, 0, 30_000.0)
      .with_pixel(4, 0, 1024.0)
      .with_pixel(0, 3, 200.0)
      .with_pixel(3, 3, 64.0),
    flat(5, 200.0).with_pixel(4, 0, 1024.0).with_pixel(1, 2, 100.0),
  ])
}

test "the bad pixels are listed from the darks of all the files, or standard input" with scenarios {
  with_tool(() => {
    write_file("a.gsc", first_darks())
    write_file("b.gsc", second_darks())
    write_file("empty", "")
    list = printed(["4 0", "1 2", "0 3"])
    expect run_command("--find-bad 36 a.gsc b.gsc") == list
    expect run_command("--find-bad 36 empty a.gsc -", input: second_darks()) == list
    expect run_command("--find-bad 36", input: first_darks() + second_darks()) == list
    expect run_command("--find-bad 36", input: "") == CommandResult {}
    expect run_command("--find-bad 36 empty") == CommandResult {}
  })
}

test "no list is printed if any dark is damaged, unreadable or of another side" with scenarios {
  with_tool(() => {
    write_file("a.gsc", first_darks())
    write_file("b.gsc", second_darks()[..108])
    write_file("c.gsc", first_darks() + flat(4, 0.0).saved())
    write_file("d.gsc", flat(6, 0.0).saved())
    cut = "centroider: b.gsc: frame 2, at byte 56, is cut short\n"
    missing = "centroider: \"missing\": no such file or folder\n"
    for (files, stderr) in [
      ("a.gsc b.gsc", "{cut}"),
      ("b.gsc a.gsc", "{cut}"),
      ("a.gsc missing", "{missing}"),
      ("missing a.gsc b.gsc a.gsc", "{missing}{cut}"),
      ("c.gsc", "centroider: c.gsc: frame 3 has a side of 4, but the first dark's is 5\n"),
      ("a.gsc d.gsc", "centroider: d.gsc: frame 1 has a side of 6, but the first dark's is 5\n"),
      ("", "centroider: -: frame 2, at byte 56, is cut short\n"),
    ] {
      expect run_command("--find-bad 36 {files}", input: first_darks()[..108])
        == CommandResult { exit_code: 1, stderr }
    }
  })
}

test "finding bad pixels takes no other option, and measuring still needs its own" with scenarios {
  with_tool(() => {
    write_file("empty", "")
    for option in [
      "-s 4000", "-w 5", "-n 0", "--noise 3", "--bad-pixels empty", "--spikes 9", "--near 0,0,0",
    ] {
      expect run_command("--find-bad 36 {option}", input: first_darks()) == CommandResult {
        exit_code: 2,
        stderr: "centroider: --find-bad takes no other option (see --help)\n",
      }
    }

    for (options, needed) in [("--spikes 9", "--saturation"), ("-s 9 --spikes 9", "--window")] {
      expect run_command(options, input: first_darks())
        == CommandResult { exit_code: 2, stderr: "centroider: {needed} is needed (see --help)\n" }
    }
  })
}

test "good darks give no list beside one of another side, or with --noise 0" with scenarios {
  dark = flat(3, 100.0).with_pixel(1, 1, 1024.0)
  with_tool(() => {
    write_file("a.gsc", saved([dark, dark]))
    write_file("b.gsc", flat(4, 100.0).saved())
    expect run_command("--find-bad 16 a.gsc") == printed(["1 1"])
    expect run_command("--find-bad 16 a.gsc b.gsc") == CommandResult {
      exit_code: 1,
      stderr: "centroider: b.gsc: frame 1 has a side of 4, but the first dark's is 3\n",
    }

    expect run_command("--find-bad 16 --noise 0 a.gsc") == CommandResult {
      exit_code: 2,
      stderr: "centroider: --find-bad takes no other option (see --help)\n",
    }
  })
}
