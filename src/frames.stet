// Reads cutout files. A file is any number of frames, end to end, and each frame is:
//
//   4 bytes             "GSC1"
//   2 bytes             the length of the cutout's side in pixels, at least 1
//   2 × side² bytes     the pixels as IEEE 754 half floats, row by row
//
// Numbers are little-endian. There's no checksum.
import half { F16 }
import io
import system

const magic = "GSC1"
const header_size = 6
const pixel_size = 2
pub const max_side = 0xffff

pub type Side = Int where 1 <= it <= max_side
pub data Frame { side: Side, pixels: [F16] } where pixels.size == side * side

pub fn Frame.pixel_at(self, x: Int, y: Int) -> F16 {
  require 0 <= x < @side, 0 <= y < @side

  @pixels[y * @side + x]
}

// A column or a row of the largest frame.
pub type Coordinate = Int where 0 <= it < max_side

pub fn parse_coordinate(word: [u8]) -> Coordinate? { Coordinate.of(try word.parse_digits(10)) }

pub table Problem | message: LogLine {
  bad_magic       | "doesn't start with GSC1"
  no_pixels       | "has a side of 0"
  truncated       | "is cut short"
}

pub data Damaged { frame_number: Int, offset: Int, problem: Problem }

Damaged is Shown {
  fn text(self) -> LogLine {
    "frame {@frame_number}, at byte {@offset}, {@problem.message}"
  }
}

// These restate the layout for the claims, so that they share no slip with the code.
spec fn number_at(contents: [u8], at: Int) -> Int {
  if 0 <= at and at + 2 <= contents.size { contents[at] + 256 * contents[at + 1] } else { 0 }
}

spec fn end_of_frame(contents: [u8], start: Int) -> Int {
  start + 6 + 2 * number_at(contents, start + 4) * number_at(contents, start + 4)
}

// Where the file's first `count` frames end.
spec fn end_of_frames(contents: [u8], count: Int) -> Int {
  if count <= 0 { 0 } else { end_of_frame(contents, end_of_frames(contents, count - 1)) }
}

spec fn has_frame_at(contents: [u8], start: Int) -> Bool {
  appears_at(contents, "GSC1", start)
    and number_at(contents, start + 4) > 0
    and end_of_frame(contents, start) <= contents.size
}

spec fn is_frame_at(contents: [u8], start: Int, side: Int, pixels: [F16]) -> Bool {
  has_frame_at(contents, start)
    and side == number_at(contents, start + 4)
    and every i, pixel in pixels { pixel.bits() == number_at(contents, start + 6 + 2 * i) }
}

// Passes each frame to `visit` as soon as it has arrived, with its number, counting from 1.
pub fn each_frame<E>(take reader: io.Reader, visit: fn(Int, Frame) fails E) {
  proved require reader.position() == 0, reader.end == system.no_limit

  claim never uses files except [files.read, visit]

  // Frames are passed on in order, and each is whole and has the file's own pixels.
  claim before hand_over(number, frame, _) {
    number == hand_over.calls.size + 1 and every contents: List<u8> {
      if io.holds(old reader.name, contents) {
        is_frame_at(contents, end_of_frames(contents, number - 1), frame.side, frame.pixels)
      }
    }
  }

  // It only succeeds if those frames are the whole file.
  claim every contents: List<u8> {
    if succeeds and io.holds(old reader.name, contents) {
      end_of_frames(contents, hand_over.calls.size) == contents.size
    }
  }

  // It only reports damage where what comes next isn't a whole frame.
  claim every contents: List<u8> {
    if fails Damaged(damage) and io.holds(old reader.name, contents) {
      damage.frame_number == hand_over.calls.size + 1
        and damage.offset == end_of_frames(contents, hand_over.calls.size)
        and damage.offset < contents.size
        and not has_frame_at(contents, damage.offset)
    }
  }

  var buffer = List<F16>(), frame_number = 0
  while reader.fill(1) > 0 {
    invariant frame_number == hand_over.calls.size
    invariant every contents: List<u8> {
      if io.holds(reader.name, contents) {
        reader.position() == end_of_frames(contents, frame_number)
          and reader.position() <= contents.size
      }
    }

    frame_number += 1
    offset = reader.position()
    side = read_frame(edit reader, edit buffer) catch Problem(problem) {
      fail Damaged { frame_number, offset, problem }
    }

    hand_over(frame_number, Frame { side, pixels: buffer[..side * side] }, visit)
  }
}

// A claim can't name a callback's calls, so every call of `visit` has to go through here.
fn hand_over<E>(number: Int, frame: Frame, visit: fn(Int, Frame) fails E) { visit(number, frame) }

// Leaves the pixels at the start of `buffer`, which only grows for the largest frame so far.
fn read_frame(edit reader: io.Reader, edit buffer: List<F16>) -> Side {
  proved require reader.end == system.no_limit

  claim if succeeds { result * result <= buffer.size }
  claim reader.name == old reader.name and reader.end == old reader.end
  claim every contents: List<u8> {
    if succeeds and io.holds(reader.name, contents) {
      is_frame_at(contents, (old reader).position(), result, buffer[..result * result])
        and reader.position() == end_of_frame(contents, (old reader).position())
    }
  }

  claim every contents: List<u8> {
    if fails Problem and io.holds(reader.name, contents) {
      not has_frame_at(contents, (old reader).position())
    }
  }

  _ = reader.fill(header_size)
  side = parse_header(reader.buffered())
  area = side * side
  frame_size = header_size + area * pixel_size
  if reader.fill(frame_size) < frame_size { fail Problem.truncated }

  buffer.grow_to(area, F16.from_bits(0))
  decode(reader.buffered()[header_size..frame_size], edit buffer[..area])
  reader.skip(frame_size)
  side
}

fn parse_header(bytes: [u8]) -> Side {
  claim succeeds == (appears_at(bytes, "GSC1", 0) and number_at(bytes, 4) > 0)
  claim if succeeds { result == number_at(bytes, 4) }

  if not magic.bytes.starts_with(bytes.first_items(magic.size)) { fail Problem.bad_magic }
  side = bytes.le16(magic.size) else fail Problem.truncated
  Side.of(side) else fail Problem.no_pixels
}

simd fn decode(bytes: [u8], edit pixels: [F16]) {
  require bytes.size == pixels.size * pixel_size

  claim never allocates
  claim never frees
  claim every i, pixel in pixels { pixel.bits() == number_at(bytes, 2 * i) }

  for i in 0..pixels.size { pixels[i] = F16.from_bits(bytes.load_le16(i * pixel_size)) }
}
