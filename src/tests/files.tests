// Every frame gets one line, in order, and a damaged file is never passed off as a whole one.
import server/scenarios { CommandResult, becomes_true, run_command, start_command, write_file }
import ../main { centroider, printed, two_frames, with_tool }
import ../samples { flat, saved }

// Whole frames

test "each frame gets a line, from a file or standard input" with scenarios {
  with_tool(() => {
    write_file("night", two_frames())
    expected = printed([
      "frame=1 status=faint x=- y=- flux=- window=- excluded=0",
      "frame=2 status=blank x=- y=- flux=- window=- excluded=9",
    ])

    expect centroider("night") == expected
    expect centroider("", input: two_frames()) == expected
    expect centroider("-", input: two_frames()) == expected
    expect centroider("", input: "") == CommandResult {}
  })
}

test "a frame is answered as it arrives, wherever the pipe splits the input" with scenarios {
  lines = [
    "frame=1 status=faint x=- y=- flux=- window=- excluded=0",
    "frame=2 status=blank x=- y=- flux=- window=- excluded=9",
  ]

  with_tool(() => {
    for split in 1..two_frames().size {
      tool = start_command("-s 4000 -w 5")
      tool.type_bytes(two_frames()[..split])
      expect tool.wait_for_exit(1s) is none
      expect tool.stdout() == if split < 14 { "" } else { printed(lines[..1]).stdout }

      tool.type_bytes(two_frames()[split..])
      expect becomes_true(1s, () => tool.stdout() == printed(lines).stdout)
      tool.close_input()
      expect tool.wait_for_exit(1s) == 0
    }
  })
}

// Damage

test "input that's cut short inside a frame is reported after the whole frames" with scenarios {
  with_tool(() => {
    for size in 15..two_frames().size {
      expect centroider("", input: two_frames()[..size]) == printed(
        ["frame=1 status=faint x=- y=- flux=- window=- excluded=0"],
        exit_code: 1,
        stderr: "centroider: -: frame 2, at byte 14, is cut short\n",
      )
    }
  })
}

test "a bad header is reported" with scenarios {
  with_tool(() => {
    for (input, message) in [
      (concat(["SIMPLE  = T"]), "doesn't start with GSC1"),
      (concat(["\n"]), "doesn't start with GSC1"),
      (flat(0, 1.0).saved(), "has a side of 0"),
      (concat(["GSC1", [0xff, 0xff, 0, 0]]), "is cut short"),
    ] {
      expect centroider("", input: input)
        == CommandResult { exit_code: 1, stderr: "centroider: -: frame 1, at byte 0, {message}\n" }
    }
  })
}

test "a bad header ends its file, though whole frames follow it" with scenarios {
  star = flat(7, 0.0).with_star(3, 3, 200.0, 100.0).saved()
  with_tool(() => {
    write_file("bad.txt", "")
    write_file("night.gsc", concat([star, "GSC2", star[4..], star]))
    expect run_command("-s 60000 -w 5 --bad-pixels bad.txt night.gsc") == printed(
      ["frame=1 status=ok x=3.000 y=3.000 flux=600 window=5 excluded=0 removed=0"],
      exit_code: 1,
      stderr: "centroider: night.gsc: frame 2, at byte 104, doesn't start with GSC1\n",
    )
  })
}

// Several files

test "several files are named, and a bad one doesn't stop the rest" with scenarios {
  with_tool(() => {
    write_file("a", two_frames()[..20])
    write_file("b\nc", two_frames())
    expect centroider("a missing 'b\nc'") == printed(
      [
        "frame=1 status=faint x=- y=- flux=- window=- excluded=0 file=a",
        "frame=1 status=faint x=- y=- flux=- window=- excluded=0 file=b\u{fffd}c",
        "frame=2 status=blank x=- y=- flux=- window=- excluded=9 file=b\u{fffd}c",
      ],
      exit_code: 1,
      stderr: "centroider: a: frame 2, at byte 14, is cut short\n"
        + "centroider: \"missing\": no such file or folder\n",
    )
  })
}

test "a bad file gives exit code 1 wherever it is among good ones" with scenarios {
  with_tool(() => {
    write_file("good", two_frames())
    write_file("cut", two_frames()[..20])
    expect centroider("good good").exit_code == 0
    for files in ["cut good", "good cut", "missing good", "good missing"] {
      expect centroider(files).exit_code == 1
    }
  })
}

test "standard input can be one of the files, and is still read after bad ones" with scenarios {
  dark = flat(7, 0.0)
  input = saved([dark, flat(7, 100.0).with_star(3, 3, 512.0, 200.0)])
  with_tool(() => {
    write_file("a.gsc", saved([dark.with_star(3, 3, 200.0, 100.0), dark])[..205])
    expect run_command("-s 60000 -w 5 a.gsc missing.gsc -", input: input) == printed(
      [
        "frame=1 status=ok x=3.000 y=3.000 flux=600 window=5 excluded=0 file=a.gsc",
        "frame=1 status=faint x=- y=- flux=- window=- excluded=0 file=-",
        "frame=2 status=ok x=3.000 y=3.000 flux=812 window=5 excluded=0 file=-",
      ],
      exit_code: 1,
      stderr: "centroider: a.gsc: frame 2, at byte 104, is cut short\n"
        + "centroider: \"missing.gsc\": no such file or folder\n",
    )
  })
}
