// The part of each cutout where the user's own star is. It's written as X,Y,REACH, such as "3,8,2".
import ./frames { Coordinate, parse_coordinate }

// The pixels whose column is within `reach` of `x`, and whose row is within `reach` of `y`. It may
// reach beyond a cutout, or miss it altogether.
pub data SearchBox { x: Coordinate, y: Coordinate, reach: Coordinate }

pub SearchBox is Shown {
  fn text(self) -> Text { "{@x},{@y},{@reach}" }
}

pub SearchBox is FromText {
  misfit = "must be X,Y,REACH, each a whole number from 0 to 65,534"

  fn read(text: Str) -> SearchBox? {
    [x, y, reach] = text.split(',').list() else return none
    SearchBox {
      x: try parse_coordinate(x),
      y: try parse_coordinate(y),
      reach: try parse_coordinate(reach),
    }
  }
}
