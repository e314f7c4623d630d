// Makes cutouts and windows for the other tests.
import half { F16 }
import random
import ./frames { Frame }
import ./window { Point, Window }

pub data Cutout { side: Int, pixels: List<F16> }

pub fn flat(side: Int, level: F64) -> Cutout {
  Cutout { side, pixels: List.filled(side * side, F16.from_f64(level)) }
}

// A Moffat star has broad wings, as real ones do. Its beta here is 2.5.
pub type Shape = gaussian | moffat

// A star on a background of 100, with normal noise. Either shape is 2.35 sigmas wide at half
// maximum.
pub data Sky {
  side: Int = 32,
  x: F64 = 15.3,
  y: F64 = 16.6,
  sigma: F64 = 1.5,
  shape: Shape = :gaussian,
  height: F64 = 1000.0,
  noise: F64 = 0.0,
  seed: Int = 0,
}

fn Sky.starlight(self, index: Int) -> F64 {
  distance = (F64(index % @side) - @x).hypot(F64(index / @side) - @y) / @sigma
  match @shape {
    :gaussian => @height * (-distance * distance / 2.0).exp()
    :moffat => @height * (1.0 + 0.23048 * distance * distance).pow(-2.5)
  }
}

// Each of the `neighbors` adds just its star.
pub fn Sky.cutout(self, neighbors: [Sky] = []) -> Cutout {
  var rng = random.new(@seed)
  pixels = List.filled_by(@side * @side, index => {
    starlight = @starlight(index) + neighbors.sum(neighbor => neighbor.starlight(index))
    F16.from_f64(100.0 + starlight + @noise * rng.normal())
  })

  Cutout { side: @side, pixels }
}

pub fn Cutout.with_pixel(take self, x: Int, y: Int, value: F64) -> Cutout {
  @pixels[y * @side + x] = F16.from_f64(value)
  self
}

pub fn Cutout.with_pixels(take self, places: [(Int, Int)], value: F64) -> Cutout {
  for (x, y) in places { @pixels[y * @side + x] = F16.from_f64(value) }
  self
}

// Draws a star of five pixels around column `x` of row `y`, or of nine if it's given corners.
pub fn Cutout.with_star(
  take self,
  x: Int,
  y: Int,
  core: F64,
  arms: F64,
  corners: F64? = none,
) -> Cutout {
  sky = if corners is some(value) { @with_square(x - 1, y - 1, 3, value) } else { self }
  sky.with_pixels([(x, y - 1), (x - 1, y), (x + 1, y), (x, y + 1)], arms).with_pixel(x, y, core)
}

pub fn Cutout.with_square(take self, left: Int, top: Int, side: Int, value: F64) -> Cutout {
  @with_pixels(List.filled_by(side * side, at => (left + at % side, top + at / side)), value)
}

// Fills the columns from `first` up to `end`, which is left out.
pub fn Cutout.with_columns(take self, first: Int, end: Int, value: F64) -> Cutout {
  for index in 0..@pixels.size {
    if first <= index % @side < end { @pixels[index] = F16.from_f64(value) }
  }

  self
}

pub fn Cutout.with_rows(take self, first: Int, end: Int, value: F64) -> Cutout {
  for index in first * @side..end * @side { @pixels[index] = F16.from_f64(value) }
  self
}

pub fn Cutout.frame(self) -> Frame { Frame { side: @side, pixels: @pixels } }

// Returns the cutout as the camera software would save it.
pub fn Cutout.saved(self) -> List<u8> {
  var bytes = copy "GSC1".bytes
  bytes.put_le16(u16(@side))
  for pixel in @pixels { bytes.put_le16(pixel.bits()) }
  bytes
}

// Returns a file that has these frames.
pub fn saved(cutouts: [Cutout]) -> List<u8> { cutouts.flat_map(cutout => cutout.saved()) }

// The center is in thousandths of a pixel.
pub fn window_at(x: Int, y: Int, size: Int) -> Window { Window { center: Point { x, y }, size } }

// Returns how far a centroid is from where a star was put, in pixels.
pub fn distance(point: Point, x: F64, y: F64) -> F64 {
  (F64(point.x) / 1000.0 - x).hypot(F64(point.y) / 1000.0 - y)
}

// A background of 100 with a noise of exactly 10, whose dim pixels are all in the last 8 rows.
pub fn sky_with_noise_of_10() -> Cutout {
  var cutout = flat(32, 100.0)
  for index in 24 * 32..32 * 32 { cutout.pixels[index] = F16.from_f64(90.0) }
  cutout
}

// A window creeps along this trail to its bright end, in more passes the flatter it is.
pub fn trail(slope: F64) -> Cutout {
  var cutout = flat(32, 0.0).with_pixel(5, 14, 100.0 + slope * 13.0)
  for x in 0..13 {
    for y in 15..=17 { cutout = cutout.with_pixel(x, y, 100.0 + slope * F64(x)) }
  }

  cutout
}

// What a camera saves if it subtracts a dark frame, and can't store what's left below 0.
pub fn clipped_at_zero(cutout: Cutout, dark: F64) -> Cutout {
  pixels = cutout.pixels.map(pixel => F16.from_f64(max(F64(pixel.to_f32()) - dark, 0.0)))
  Cutout { ..cutout, pixels }
}

// Returns the cutout as each of several cameras would save it. None keeps all the sky's dim side.
pub fn from_floored_cameras(cutout: Cutout) -> List<Cutout> {
  // This one counts in whole steps, which are more than the noise of 8.
  coarse = cutout.pixels.map(pixel => F16.from_f64((F64(pixel.to_f32()) / 10.0).round()))
  [96.0, 98.0, 100.0, 101.0].map(dark => clipped_at_zero(cutout, dark))
    + [Cutout { ..cutout, pixels: coarse }]
}
