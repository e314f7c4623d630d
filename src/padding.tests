import ./samples { flat }

test "a frame whose edges each have a finite pixel has no padding" {
  whole = Interior { left: 0, right: 5, top: 0, bottom: 5 }
  expect find_interior(flat(5, 0.0).frame()) == whole
  expect find_interior(flat(5, 0.0).with_columns(1, 4, F64.nan()).frame()) == whole
  expect find_interior(flat(5, 0.0).with_rows(1, 4, F64.nan()).frame()) == whole
  expect find_interior(flat(5, F64.nan()).with_pixel(4, 0, 0.0).with_pixel(0, 4, 0.0).frame())
    == whole
}

test "padding runs in from each edge to the first finite pixel, whatever it's made of" {
  blank = flat(9, each(F64.nan(), F64.infinity(), -F64.infinity()))
  expect find_interior(blank.frame()) == all_padding
  expect find_interior(blank.with_pixel(7, 2, 0.0).frame())
    == Interior { left: 7, right: 8, top: 2, bottom: 3 }

  scattered = blank.with_pixel(4, 2, 0.0).with_pixel(1, 3, -5.0).with_pixel(5, 6, 5.0)
  expect find_interior(scattered.frame()) == Interior { left: 1, right: 6, top: 2, bottom: 7 }
}
