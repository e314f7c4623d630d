// The command: reads each file of cutouts, and prints a line for each frame, or the bad pixels.
must only panic explicitly

import cli
import io
import printf
import ./bad_pixels { BadPixels }
import ./centroid { Noise, Settings }
import ./cleaning { Filters, Workspace }
import ./darks { Tally }
import ./frames { Frame }
import ./pixel { Height }
import ./report
import ./search_box { SearchBox }
import ./window { WindowSize }

const tool_name: Literal = "centroider"

const exit_ok = 0
const exit_bad_file = 1
const exit_bad_option = 2

// A reading of the sensor. As an F32, one that's just under a half float would round up to it.
type Level = F64 where it.is_finite() and it > 0.0, "must be a finite number above 0"

// Finds the guide star in each frame of half-float cutouts. That needs -s and -w.
data Options {
  saturation: Level?,           // a star with a reading at or above this level is saturated
  window: WindowSize?,          // the side of the starting window, in pixels
  noise: Noise?,                // the least noise of one pixel, such as the camera's read noise
  near: SearchBox?,             // only take a star within REACH pixels of column X and row Y
  bad_pixels: cli.File?,        // a file of pixels to leave out, with X Y on each line
  spikes: Height?,              // leave out sharp pixels that are over this far above the median
  find_bad: Height?,            // only list the pixels over this far from the median in most darks
  files: List<cli.FileOrDash>,  // files of cutouts, or standard input if there are none
}

Options is cli.Cli {
  saturation as "-s --saturation LEVEL",
  window as "-w --window SIZE",
  noise as "-n --noise COUNTS",
  near as "--near X,Y,REACH",
  bad_pixels as "--bad-pixels LIST",
  spikes as "--spikes HEIGHT",
  find_bad as "--find-bad HEIGHT",
  files as "FILE"
}

fn Options.is_filtered(self) -> Bool { @bad_pixels is not none or @spikes is not none }

fn Options.has_any_for_measuring(self) -> Bool {
  @saturation is not none
    or @window is not none
    or @noise is not none
    or @near is not none
    or @is_filtered()
}

fn Options.settings(self) -> Settings {
  level = @saturation else fail cli.invalid(tool_name, "--saturation is needed")
  start_size = @window else fail cli.invalid(tool_name, "--window is needed")
  Settings {
    saturation: pixel.round_down(level),
    start_size,
    least_noise: @noise else 0.0,
    near: @near,
  }
}

// A file of frames, or standard input if it has no path.
data Input { path: Path?, name: Str }

fn inputs_from(files: [cli.FileOrDash]) -> List<Input> {
  claim result.size == max(files.size, 1)

  if files.is_empty() { return [Input { path: none, name: "-" }] }
  files.map(file => Input { path: file.path(), name: file.text() })
}

// The error has the file's name.
fn log_unreadable(error: io.Error) { Log.line("{tool_name}: {error}") }

fn log_flaw<T: Shown>(file_name: Str, flaw: T) { Log.line("{tool_name}: {file_name}: {flaw}") }

// Passes each frame to `visit`, logs whatever stops that, and returns an exit code.
fn read_input(input: Input, visit: fn(Int, Frame) fails darks.OtherSide) -> u8 {
  frames.each_frame(io.reader_or_stdin(input.path), visit) catch e {
    match e {
      darks.OtherSide(other) => log_flaw(input.name, other)
      frames.Damaged(damage) => log_flaw(input.name, damage)
      io.Error(error) => log_unreadable(error)
    }

    return exit_bad_file
  }

  exit_ok
}

// Returns none, once it has logged why, if the list is wrong or can't be read.
fn read_list(list: cli.File) -> BadPixels? {
  bad_pixels.read(io.reader(list.path())) catch e {
    match e {
      bad_pixels.WrongLine(line) => log_flaw(list.text(), line)
      io.Error(error) => log_unreadable(error)
    }

    return none
  }
}

// Prints a line for each frame, ending in `suffix`, and returns an exit code.
fn report_file(input: Input, suffix: Str, settings: Settings, filters: Filters?) -> u8 {
  // Each frame gets one line, and the exit code is only 0 if the whole file was read.
  claim Console.print.calls.size == frames.hand_over.calls.size
  claim (result == 0) == (frames.each_frame returned _)

  // No file is given up on without being tried.
  claim io.reader_or_stdin(input.path) called
  claim after io.reader_or_stdin(_) returned _ { frames.each_frame called }

  var workspace = Workspace.new()
  read_input(input, (number, frame) => {
    measurement = match filters {
      some(given) => workspace.measure(frame, settings, given)
      none => centroid.measure(frame, settings)
    }

    Console.print(report.line(number, measurement) + suffix)
  })
}

// Prints a line for each frame of every file, and returns an exit code.
fn report_night(files: [cli.FileOrDash], settings: Settings, filters: Filters?) -> u8 {
  // One bad file doesn't cost the rest of the night.
  var exit_code: u8 = exit_ok
  for input in inputs_from(files) {
    suffix = if files.size > 1 { " file={printf.replace_control_chars(input.name)}" } else { "" }
    exit_code = max(exit_code, report_file(input, suffix, settings, filters))
  }

  exit_code
}

// Adds a file's frames to the tally, and returns an exit code.
fn tally_file(input: Input, edit tally: Tally) -> u8 {
  // The exit code is only 0 if the whole file was read, and each of its frames was counted.
  claim (result == 0) == (frames.each_frame returned _)
  claim if result == 0 {
    tally.frame_count == old tally.frame_count + frames.hand_over.calls.size
  }

  claim io.reader_or_stdin(input.path) called

  read_input(input, (number, frame) => {
    if not tally.add(frame) {
      fail darks.OtherSide { frame_number: number, side: frame.side, first_side: tally.side }
    }
  })
}

// Prints the list of bad pixels, and returns an exit code.
fn find_bad(files: [cli.FileOrDash], limit: Height) -> u8 {
  // Nothing is printed until every file has been read whole, and just then is the exit code 0.
  claim before Console.print(_) {
    tally_file.calls.size == max(files.size, 1) and every tally_file returned code { code == 0 }
  }

  claim tally_file.calls.size == max(files.size, 1)
  claim (result == 0) == every tally_file returned code { code == 0 }

  var tally = Tally.new(limit), exit_code: u8 = exit_ok

  // Every bad file is named, so that one run shows all that's wrong.
  for input in inputs_from(files) { exit_code = max(exit_code, tally_file(input, edit tally)) }

  if exit_code != exit_ok { return exit_code }

  for place in tally.bad_places() { Console.print("{place.x} {place.y}") }
  exit_ok
}

// Returns an exit code, or fails if an option is missing or out of place.
fn run(options: Options) -> u8 {
  if options.find_bad is some(limit) {
    if options.has_any_for_measuring() {
      fail cli.invalid(tool_name, "--find-bad takes no other option")
    }

    return find_bad(options.files, limit)
  }

  settings = options.settings()
  if not options.is_filtered() { return report_night(options.files, settings, none) }
  listed = match options.bad_pixels {
    some(list) => read_list(list) else return exit_bad_option
    none => BadPixels.of([])
  }

  report_night(options.files, settings, Filters { listed, spike_height: options.spikes })
}

fn main() -> u8 {
  run(cli.read<Options>(tool_name, reject_repeats: true)) catch e { cli.report(e) }
}
