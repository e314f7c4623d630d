// Reads cutout files. A file is any number of frames, end to end, and each frame is:
//
//   4 bytes             "GSC1"
//   2 bytes             the length of the cutout's side in pixels, at least 1
//   2 × side² bytes     the pixels as IEEE 754 half floats, row by row
//
// Numbers are little-endian. There's no checksum.
import half { F16 }
import io

const magic = "GSC1"
const header_size = 6
const pixel_size = 2
pub const max_side = 0xffff

pub type Side = Int where 1 <= it <= max_side
pub data Frame { side: Side, pixels: [F16] } where pixels.size == side * side

pub fn Frame.pixel_at(self, x: Int, y: Int) -> F16 {
  require 0 <= x < @side, 0 <= y < @side

  @pixels[y * @side + x]
}

pub table Problem | message: LogLine {
  bad_magic       | "doesn't start with GSC1"
  no_pixels       | "has a side of 0"
  truncated       | "is cut short"
}

pub data Damaged { frame_number: Int, offset: Int, problem: Problem }

Damaged is Shown {
  fn text(self) -> LogLine {
    "frame {@frame_number}, at byte {@offset}, {@problem.message}"
  }
}

// Passes each frame to `visit` as soon as it has arrived, with its number, counting from 1.
pub fn each_frame(take reader: io.Reader, visit: fn(Int, Frame)) {
  var buffer = List<F16>(), frame_number = 0
  while reader.fill(1) > 0 {
    frame_number += 1
    offset = reader.position()
    side = read_frame(edit reader, edit buffer) catch Problem(problem) {
      fail Damaged { frame_number, offset, problem }
    }

    visit(frame_number, Frame { side, pixels: buffer[..side * side] })
  }
}

// Leaves the pixels at the start of `buffer`, which only grows for the largest frame so far.
fn read_frame(edit reader: io.Reader, edit buffer: List<F16>) -> Side {
  claim if succeeds { result * result <= buffer.size }

  _ = reader.fill(header_size)
  side = parse_header(reader.buffered())
  area = side * side
  frame_size = header_size + area * pixel_size
  if reader.fill(frame_size) < frame_size { fail Problem.truncated }

  buffer.grow_to(area, F16.from_bits(0))
  decode(reader.buffered()[header_size..frame_size], edit buffer[..area])
  reader.skip(frame_size)
  side
}

fn parse_header(bytes: [u8]) -> Side {
  if not magic.bytes.starts_with(bytes.first_items(magic.size)) { fail Problem.bad_magic }
  side = bytes.le16(magic.size) else fail Problem.truncated
  Side.of(side) else fail Problem.no_pixels
}

simd fn decode(bytes: [u8], edit pixels: [F16]) {
  require bytes.size == pixels.size * pixel_size

  claim never allocates
  claim never frees

  for i in 0..pixels.size { pixels[i] = F16.from_bits(bytes.load_le16(i * pixel_size)) }
}
