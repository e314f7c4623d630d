// These tests run the real main on a simulated machine.
import server/scenarios { CommandResult, run_command, write_file }
import ./samples { flat }

fn with_tool(scene: fn()) { scenarios.run(main, autostart: false, scene) }

fn two_frames() -> List<u8> { flat(2, 1.0).saved() + flat(3, F64.nan()).saved() }

const first_line = "frame=1 excluded=0"
const second_line = "frame=2 excluded=9"

test "each frame gets a line, from a file or standard input" with scenarios {
  with_tool(() => {
    write_file("night", two_frames())
    expected = CommandResult { stdout: "{first_line}\n{second_line}\n" }
    expect run_command("night") == expected
    expect run_command("", input: two_frames()) == expected
    expect run_command("-", input: two_frames()) == expected
    expect run_command("", input: "") == CommandResult {}
  })
}

test "input that's cut short inside a frame is reported after the whole frames" with scenarios {
  with_tool(() => {
    for size in 15..two_frames().size {
      expect run_command("", input: two_frames()[..size]) == CommandResult {
        exit_code: 1,
        stdout: "{first_line}\n",
        stderr: "centroider: -: frame 2, at byte 14, is cut short\n",
      }
    }
  })
}

test "a bad header is reported" with scenarios {
  with_tool(() => {
    for (input, message) in [
      (concat(["SIMPLE  = T"]), "doesn't start with GSC1"),
      (concat(["\n"]), "doesn't start with GSC1"),
      (flat(0, 1.0).saved(), "has a side of 0"),
      (concat(["GSC1", [0xff, 0xff, 0, 0]]), "is cut short"),
    ] {
      expect run_command("", input: input)
        == CommandResult { exit_code: 1, stderr: "centroider: -: frame 1, at byte 0, {message}\n" }
    }
  })
}

test "several files are named, and a bad one doesn't stop the rest" with scenarios {
  with_tool(() => {
    write_file("a", two_frames()[..20])
    write_file("b\nc", two_frames())
    expect run_command("a missing 'b\nc'") == CommandResult {
      exit_code: 1,
      stdout: "{first_line} file=a\n{first_line} file=b\u{fffd}c\n{second_line} file=b\u{fffd}c\n",
      stderr: "centroider: a: frame 2, at byte 14, is cut short\n"
        + "centroider: \"missing\": no such file or folder\n",
    }
  })
}
