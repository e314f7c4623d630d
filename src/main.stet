// The command: reads each file of cutouts, and prints a line for each frame.
must only panic explicitly

import cli
import io
import printf
import ./bad_pixels { BadPixels }
import ./centroid { Noise, Settings }
import ./cleaning { Filters, Workspace }
import ./frames
import ./pixel { Height }
import ./report
import ./window { WindowSize }

// A reading of the sensor. As an F32, one that's just under a half float would round up to it.
type Level = F64 where it.is_finite() and it > 0.0, "must be a finite number above 0"

// Finds the guide star in each frame of half-float cutouts.
data Options {
  saturation: Level,            // a star with a reading at or above this level is saturated
  window: WindowSize,           // the side of the starting window, in pixels
  noise: Noise = 0.0,           // the least noise of one pixel, such as the camera's read noise
  bad_pixels: cli.File?,        // a file of pixels to leave out, with X Y on each line
  spikes: Height?,              // leave out sharp pixels that are more than this above the median
  files: List<cli.FileOrDash>,  // files of cutouts, or standard input if there are none
}

Options is cli.Cli {
  saturation as "-s --saturation LEVEL",
  window as "-w --window SIZE",
  noise as "-n --noise COUNTS",
  bad_pixels as "--bad-pixels LIST",
  spikes as "--spikes HEIGHT",
  files as "FILE"
}

const exit_ok = 0
const exit_bad_file = 1
const exit_bad_option = 2

// Prints a line for each frame, ending in `suffix`, and returns an exit code.
fn report_file(path: Path?, name: Str, suffix: Str, settings: Settings, filters: Filters?) -> u8 {
  // Each frame gets one line, and the exit code is only 0 if the whole file was read.
  claim Console.print.calls.size == frames.hand_over.calls.size
  claim (result == 0) == (frames.each_frame returned _)

  // No file is given up on without being tried.
  claim io.reader_or_stdin(path) called
  claim after io.reader_or_stdin(_) returned _ { frames.each_frame called }

  var workspace = Workspace.new()
  frames.each_frame(io.reader_or_stdin(path), (number, frame) => {
    measurement = match filters {
      some(given) => workspace.measure(frame, settings, given)
      none => centroid.measure(frame, settings)
    }

    Console.print(report.line(number, measurement) + suffix)
  }) catch e {
    return match e {
      frames.Damaged(damage) => io.report(exit_bad_file, "centroider: {name}: {damage}")
      io.Error(error) => io.report(exit_bad_file, "centroider: {error}")
    }
  }

  exit_ok
}

fn main() -> u8 {
  options = cli.read<Options>("centroider") catch e { return cli.report(e) }
  settings = Settings {
    saturation: pixel.round_down(options.saturation),
    start_size: options.window,
    least_noise: options.noise,
  }

  var listed = BadPixels.of([])
  if options.bad_pixels is some(list) {
    listed = bad_pixels.read(io.reader(list.path())) catch e {
      return match e {
        bad_pixels.WrongLine(line) =>
          io.report(exit_bad_option, "centroider: {list.text()}: {line}")
        io.Error(error) => io.report(exit_bad_option, "centroider: {error}")
      }
    }
  }

  is_filtered = options.bad_pixels is not none or options.spikes is not none
  filters: Filters? = if is_filtered {
    Filters { listed, spike_height: options.spikes }
  } else {
    none
  }

  if options.files.is_empty() { return report_file(none, "-", "", settings, filters) }

  // One bad file doesn't cost the rest of the night.
  var exit_code: u8 = exit_ok
  for file in options.files {
    name = file.text()
    suffix = if options.files.size > 1 { " file={printf.replace_control_chars(name)}" } else { "" }
    exit_code = max(exit_code, report_file(file.path(), name, suffix, settings, filters))
  }

  exit_code
}
