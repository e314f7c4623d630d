// Makes cutouts for the other tests.
import half { F16 }
import random
import ./frames { Frame }

pub data Cutout { side: Int, pixels: List<F16> }

pub fn flat(side: Int, level: F64) -> Cutout {
  Cutout { side, pixels: List.filled(side * side, F16.from_f64(level)) }
}

// A Gaussian star on a background of 100, with normal noise.
pub data Sky {
  side: Int = 32,
  x: F64 = 15.3,
  y: F64 = 16.6,
  sigma: F64 = 1.5,
  height: F64 = 1000.0,
  noise: F64 = 0.0,
  seed: Int = 0,
}

pub fn Sky.cutout(self) -> Cutout {
  var rng = random.new(@seed)
  pixels = List.filled_by(@side * @side, index => {
    distance = (F64(index % @side) - @x).hypot(F64(index / @side) - @y) / @sigma
    F16.from_f64(100.0 + @height * (-distance * distance / 2.0).exp() + @noise * rng.normal())
  })

  Cutout { side: @side, pixels }
}

pub fn Cutout.with_pixel(take self, x: Int, y: Int, value: F64) -> Cutout {
  @pixels[y * @side + x] = F16.from_f64(value)
  self
}

pub fn Cutout.frame(self) -> Frame { Frame { side: @side, pixels: @pixels } }

// Returns the cutout as the camera software would save it.
pub fn Cutout.saved(self) -> List<u8> {
  var bytes = copy "GSC1".bytes
  bytes.put_le16(u16(@side))
  for pixel in @pixels { bytes.put_le16(pixel.bits()) }
  bytes
}
