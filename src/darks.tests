import ./samples { Cutout, flat }

fn bad_in(darks: [Cutout], limit: Height = 36.0) -> List<Place> {
  var tally = Tally.new(limit)
  for dark in darks { expect tally.add(dark.frame()) }
  tally.bad_places()
}

const spot = Place { x: 2, y: 1 }

test "a pixel is bad if it isn't finite, or is more than the height from the median" {
  for value in [136.125, 63.96875, F64.nan(), F64.infinity(), -F64.infinity()] {
    expect bad_in([flat(3, 100.0).with_pixel(2, 1, value)]) == [spot]
  }

  expect bad_in([flat(3, 100.0).with_pixel(2, 1, each(136.0, 64.0))]) == []
}

test "a pixel has to be bad in more than half of the frames, each by its own median" {
  for count in 0..=6 {
    for spoiled in 0..=count {
      darks = List.filled_by(count, index => {
        level = 100.0 * F64(index)
        flat(3, level).with_pixel(2, 1, if index < spoiled { level + 50.0 } else { level })
      })

      expect bad_in(darks) == if spoiled > count - spoiled { [spot] } else { [] }
    }
  }
}

test "every pixel of a blank frame is bad, and they're listed by row and then column" {
  expect bad_in([flat(2, F64.nan())]).map(place => (place.x, place.y))
    == [(0, 0), (1, 0), (0, 1), (1, 1)]
}

test "a frame of another side is refused" {
  var tally = Tally.new(36.0)
  expect tally.add(flat(3, 0.0).with_pixel(2, 1, 50.0).frame())
  expect not tally.add(flat(each(2, 4), F64.nan()).frame())
  expect tally.bad_places() == [spot]
}
