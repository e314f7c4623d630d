// The command: reads each file of cutouts, and prints a line for each frame.
must only panic explicitly

import cli
import io
import printf
import ./frames
import ./pixel

// Finds the guide star in each frame of half-float cutouts.
data Options {
  files: List<cli.FileOrDash>,  // files of cutouts, or standard input if there are none
}

Options is cli.Cli { files as "FILE" }

const exit_ok = 0
const exit_bad_file = 1

// Prints a line for each frame, ending in `suffix`, and returns an exit code.
fn report_file(path: Path?, name: Str, suffix: Str) -> u8 {
  frames.each_frame(io.reader_or_stdin(path), (number, frame) => {
    excluded = frame.pixels.count(each => not pixel.is_finite(each))
    Console.print("frame={number} excluded={excluded}{suffix}")
  }) catch e {
    return match e {
      frames.Damaged(damage) => io.report(exit_bad_file, "centroider: {name}: {damage}")
      io.Error(error) => io.report(exit_bad_file, "centroider: {error}")
    }
  }

  exit_ok
}

fn main() -> u8 {
  options = cli.read<Options>("centroider") catch e { return cli.report(e) }
  if options.files.is_empty() { return report_file(none, "-", "") }

  // One bad file doesn't cost the rest of the night.
  var exit_code: u8 = exit_ok
  for file in options.files {
    name = file.text()
    suffix = if options.files.size > 1 { " file={printf.replace_control_chars(name)}" } else { "" }
    exit_code = max(exit_code, report_file(file.path(), name, suffix))
  }

  exit_code
}
