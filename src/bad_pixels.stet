// A camera's list of bad pixels. As a file it has a column and a row on each line, such as "2 8".
import half { F16 }
import io
import ./cleaning_rules
import ./frames { Coordinate, Frame, parse_coordinate }
import ./pixel { is_overflow, reaches }

pub data Place { x: Coordinate, y: Coordinate }

// A frame has this pixel if its side is more than this.
fn Place.larger_coordinate(self) -> Int { max(@x, @y) }

// A frame's own pixels come first, whatever its side, so a long list doesn't slow a small frame.
pub type BadPixels { pub readonly places: List<Place> }
  claim every i in 0..@places.size {
    every j in 0..i {
      @places[j].larger_coordinate() <= @places[i].larger_coordinate()
    }
  }

pub fn BadPixels.of(places: [Place]) -> BadPixels {
  claim every place: Place { result.places.has(place) == places.has(place) }

  BadPixels { places: Set.of(places).into_list().sorted_by(place => place.larger_coordinate()) }
}

// Copies the frame to `masked`, with NaN for each listed pixel. One that's at the level becomes
// +infinity, since it may be a star's light that put it there.
pub fn BadPixels.mask(self, frame: Frame, level: F16, edit masked: [F16]) {
  require masked.size == frame.pixels.size

  claim cleaning_rules.is_masked(frame, @places, level, masked)

  masked.copy_from(frame.pixels)
  for place in @places {
    if place.larger_coordinate() >= frame.side { break }
    saved = frame.pixel_at(place.x, place.y)
    is_at_level = is_overflow(saved) or reaches(saved, level)
    masked[place.y * frame.side + place.x] = if is_at_level { pixel.overflow } else { pixel.nan }
  }
}

pub data WrongLine { number: Int }

WrongLine is Shown {
  fn text(self) -> LogLine {
    "line {@number} isn't a column and a row, each from 0 to 65,534"
  }
}

const blanks = ascii_set(" \t")

pub fn read(take reader: io.Reader) -> BadPixels {
  var places = List<Place>(), number = 0
  reader.each_line(line => {
    number += 1
    words = line.split_in(blanks).filter(word => not word.is_empty())
    if words.first() is some(first) and not first.starts_with("#") {
      places.push(parse_place(words) else fail WrongLine { number })
    }
  })

  BadPixels.of(places)
}

fn parse_place(words: [[u8]]) -> Place? {
  [column, row] = words else return none
  Place { x: try parse_coordinate(column), y: try parse_coordinate(row) }
}
