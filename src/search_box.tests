test "a box is its column, its row and its reach" {
  expect SearchBox.read("3,8,2") == SearchBox { x: 3, y: 8, reach: 2 }
  expect SearchBox.read("0,0,0") == SearchBox { x: 0, y: 0, reach: 0 }
  expect SearchBox.read("65534,065534,0000000000000000000000010")
    == SearchBox { x: 65_534, y: 65_534, reach: 10 }
}

test "any box is read back from its text" (box: SearchBox) { expect SearchBox.read("{box}") == box }

test "a box has just three numbers, with commas between them" {
  expect SearchBox.read(each("", "3", "3,8", "3,8,2,1", "3,8,2,", ",3,8,2", "3 8 2", "3;8;2"))
    is none
}

test "each number is decimal digits, up to 65,534" {
  var numbers: List<Text> = ["3", "8", "2"]
  numbers[each(0..3)] = each(
    "",
    "65535",
    "18446744073709551617",
    "-1",
    "-0",
    "+1",
    " 1",
    "1 ",
    "1\n",
    "1.0",
    "1e1",
    "0x1",
    "1_0",
    "\u{663}",
  )
  expect SearchBox.read(numbers.join(",")) is none
}
