// Every frame gets one line, in order, and a damaged file is never passed off as a whole one.
import server/scenarios { CommandResult, becomes_true, start_command, write_file }
import ../main { centroider, printed, two_frames, with_tool }
import ../samples { flat }

// Whole frames

test "each frame gets a line, from a file or standard input" with scenarios {
  with_tool(() => {
    write_file("night", two_frames())
    expected = printed([
      "frame=1 status=faint x=- y=- flux=- window=- excluded=0",
      "frame=2 status=blank x=- y=- flux=- window=- excluded=9",
    ])

    expect centroider("night") == expected
    expect centroider("", input: two_frames()) == expected
    expect centroider("-", input: two_frames()) == expected
    expect centroider("", input: "") == CommandResult {}
  })
}

test "a frame is answered as it arrives, wherever the pipe splits the input" with scenarios {
  lines = [
    "frame=1 status=faint x=- y=- flux=- window=- excluded=0",
    "frame=2 status=blank x=- y=- flux=- window=- excluded=9",
  ]

  with_tool(() => {
    for split in 1..two_frames().size {
      tool = start_command("-s 4000 -w 5")
      tool.type_bytes(two_frames()[..split])
      expect tool.wait_for_exit(1s) is none
      expect tool.stdout() == if split < 14 { "" } else { printed(lines[..1]).stdout }

      tool.type_bytes(two_frames()[split..])
      expect becomes_true(1s, () => tool.stdout() == printed(lines).stdout)
      tool.close_input()
      expect tool.wait_for_exit(1s) == 0
    }
  })
}

// Damage

test "input that's cut short inside a frame is reported after the whole frames" with scenarios {
  with_tool(() => {
    for size in 15..two_frames().size {
      expect centroider("", input: two_frames()[..size]) == printed(
        ["frame=1 status=faint x=- y=- flux=- window=- excluded=0"],
        exit_code: 1,
        stderr: "centroider: -: frame 2, at byte 14, is cut short\n",
      )
    }
  })
}

test "a bad header is reported" with scenarios {
  with_tool(() => {
    for (input, message) in [
      (concat(["SIMPLE  = T"]), "doesn't start with GSC1"),
      (concat(["\n"]), "doesn't start with GSC1"),
      (flat(0, 1.0).saved(), "has a side of 0"),
      (concat(["GSC1", [0xff, 0xff, 0, 0]]), "is cut short"),
    ] {
      expect centroider("", input: input)
        == CommandResult { exit_code: 1, stderr: "centroider: -: frame 1, at byte 0, {message}\n" }
    }
  })
}

// Several files

test "several files are named, and a bad one doesn't stop the rest" with scenarios {
  with_tool(() => {
    write_file("a", two_frames()[..20])
    write_file("b\nc", two_frames())
    expect centroider("a missing 'b\nc'") == printed(
      [
        "frame=1 status=faint x=- y=- flux=- window=- excluded=0 file=a",
        "frame=1 status=faint x=- y=- flux=- window=- excluded=0 file=b\u{fffd}c",
        "frame=2 status=blank x=- y=- flux=- window=- excluded=9 file=b\u{fffd}c",
      ],
      exit_code: 1,
      stderr: "centroider: a: frame 2, at byte 14, is cut short\n"
        + "centroider: \"missing\": no such file or folder\n",
    )
  })
}

test "a bad file gives exit code 1 wherever it is among good ones" with scenarios {
  with_tool(() => {
    write_file("good", two_frames())
    write_file("cut", two_frames()[..20])
    expect centroider("good good").exit_code == 0
    for files in ["cut good", "good cut", "missing good", "good missing"] {
      expect centroider(files).exit_code == 1
    }
  })
}
