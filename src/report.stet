// Words a frame's measurement as a line of output.
import ./centroid { Measurement, Verdict }
import ./window { Position, pixel_width }

// Every line of a run has the same fields. A star that can't be trusted has a dash for each number
// of its own.
pub fn line(frame_number: Int, measurement: Measurement) -> Text {
  var text = "frame={frame_number} status={status(measurement.verdict)}"
  if measurement.verdict is :ok(light, last) {
    text.add(" x={in_pixels(light.centroid.x)} y={in_pixels(light.centroid.y)}")
    text.add(" flux={F32(light.flux)} window={last.size}")
  } else {
    text.add(" x=- y=- flux=- window=-")
  }

  text.add(" excluded={measurement.excluded}")
  if measurement.removed is some(count) { text.add(" removed={count}") }
  text
}

fn status(verdict: Verdict) -> Str {
  match verdict {
    :ok(_, _) => "ok"
    :saturated => "saturated"
    :clipped(_) => "clipped"
    :faint => "faint"
    :unsettled => "unsettled"
    :lost => "lost"
    :blank => "blank"
  }
}

fn in_pixels(position: Position) -> Text { (F64(position) / F64(pixel_width)).to_fixed(3) }
