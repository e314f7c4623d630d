import half { F16 }
import random

test "a box is its column, its row and its reach" {
  expect SearchBox.read("3,8,2") == SearchBox { x: 3, y: 8, reach: 2 }
  expect SearchBox.read("0,0,0") == SearchBox { x: 0, y: 0, reach: 0 }
  expect SearchBox.read("65534,065534,0000000000000000000000010")
    == SearchBox { x: 65_534, y: 65_534, reach: 10 }
}

test "any box is read back from its text" (box: SearchBox) { expect SearchBox.read("{box}") == box }

test "a box has just three numbers, with commas between them" {
  expect SearchBox.read(each("", "3", "3,8", "3,8,2,1", "3,8,2,", ",3,8,2", "3 8 2", "3;8;2"))
    is none
}

test "each number is decimal digits, up to 65,534" {
  var numbers: List<Text> = ["3", "8", "2"]
  numbers[each(0..3)] = each(
    "",
    "65535",
    "18446744073709551617",
    "-1",
    "-0",
    "+1",
    " 1",
    "1 ",
    "1\n",
    "1.0",
    "1e1",
    "0x1",
    "1_0",
    "\u{663}",
  )
  expect SearchBox.read(numbers.join(",")) is none
}

// The slow and obvious version, which compares floats.
fn plain_peak(frame: Frame, box: SearchBox) -> Int? {
  values = frame.pixels.map(each => F64(each.to_f32()))
  var peak: Int? = none
  for index, value in values {
    distance = max((index % frame.side - box.x).abs(), (index / frame.side - box.y).abs())
    is_beaten = peak is some(best) and values[best] >= value
    if distance <= box.reach and value.is_finite() and not is_beaten { peak = index }
  }

  peak
}

// Neighboring patterns make ties, and straddle the zeros and the edges of the finite range.
test "a box's peak is the one that the plain version finds" (seed: u32) {
  var rng = random.new(seed)
  for _ in 0..20 {
    side = 1 + rng.below(8)
    pixels = List.filled_by(side * side, _ => {
      F16.from_bits(u16([0, 0x7bfe, 0x8000, 0xfbfe][rng.below(4)] + rng.below(4)))
    })

    frame = Frame { side, pixels }
    box = SearchBox { x: rng.below(10), y: rng.below(10), reach: rng.below(5) }
    expect box.find_peak(frame) == plain_peak(frame, box)
  }
}
