import system { FakeDisk }

with Fs, Disk, FileInfo, FileControl = FakeDisk.new()

fn places_in(contents: [u8]) -> List<(Int, Int)> {
  Fs.files["list"] = copy contents
  read(io.reader("list")).places.map(place => (Int(place.x), Int(place.y)))
}

test "a list has a column and a row on each line" {
  expect places_in("2 8\n65534 0\n0 65534") == [(2, 8), (65_534, 0), (0, 65_534)]
  expect places_in("") == []
}

test "spaces, tabs, leading zeros and what Windows adds don't matter" {
  line = each(" 2 8", "2\t8\n", "\t2  \t8 \t\r\n", "002 08\n", "\u{feff}2 8\r\n")
  expect places_in(line) == [(2, 8)]
}

test "blank lines and comments are skipped" {
  expect places_in("# 1 1\n\n \t\r\n#\n  # indented\n2 8\n") == [(2, 8)]
  expect places_in(concat(["# at -10 ", [0xb0], "C, in Latin-1\n2 8\n"])) == [(2, 8)]
}

// README.md gives this as a limit.
test "a list whose lines end in a bare CR is empty if its first is a comment" {
  expect places_in("# camera\r2 8\r3 3\r") == []
}

test "a repeat counts once, and the pixels of smaller frames come first" {
  expect places_in("40 1\n2 8\n1 9\n8 2\n2 8\n3 3\n") == [(3, 3), (2, 8), (8, 2), (1, 9), (40, 1)]
}

test "any other line is refused by its number, counting those that were skipped" {
  for wrong in [
    "3",
    "3 4 5",
    "3,4",
    "3 -1",
    "+3 4",
    "3.0 4",
    "0x3 4",
    "1_0 4",
    "x y",
    "3 4 # hot",
    "65535 0",
    "0 65535",
    "18446744073709551617 0",
    "3\u{b}4",
    "3\r4",
    "3 4\r5 6",
    "\u{c}",
    "3\u{a0}4",
  ] {
    expect places_in("# camera\n\n2 8\r\n{wrong}\nwrong too\n") fails WrongLine { number: 4 }
  }
}
