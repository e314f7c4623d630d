import ./window { Light, Point, Window }

const last = Window { center: Point { x: 7003, y: 65_000_120 }, size: 9 }

fn star_line(flux: F64) -> Text {
  light = Light { centroid: Point { x: 7005, y: 65_000_120 }, flux }
  line(12, Measurement { verdict: :ok(light, last), excluded: 2 })
}

test "a good star's line has its centroid, flux and window" {
  expect star_line(1234.5)
    == "frame=12 status=ok x=7.005 y=65000.120 flux=1234.5 window=9 excluded=2"
}

test "a flux keeps its digits whatever the camera's scale" {
  expect star_line(0.000123456).contains(" flux=0.000123456 ")
  expect star_line(123_456_000.0).contains(" flux=123456000 ")
}

test "a flagged star's line has the reason and no centroid" {
  for (verdict, word) in [
    (Verdict.saturated, "saturated"),
    (Verdict.clipped(last), "clipped"),
    (Verdict.faint, "faint"),
    (Verdict.unsettled, "unsettled"),
    (Verdict.lost, "lost"),
    (Verdict.blank, "blank"),
  ] {
    expect line(1, Measurement { verdict, excluded: 4 })
      == "frame=1 status={word} x=- y=- flux=- window=- excluded=4"
  }
}

// The claims about a centroid stop at its position, so printing mustn't move it.
test "a position is printed exactly" (position: Position) {
  sign = if position < 0 { "-" } else { "" }
  expect in_pixels(position)
    == "{sign}{position.abs() / 1000}.{(position.abs() % 1000).zero_pad(3)}"
}
