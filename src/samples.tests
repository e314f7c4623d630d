// Makes cutouts for the other tests.
import half { F16 }
import ./frames { Frame }

pub data Cutout { side: Int, pixels: List<F16> }

pub fn flat(side: Int, level: F64) -> Cutout {
  Cutout { side, pixels: List.filled(side * side, F16.from_f64(level)) }
}

pub fn Cutout.with_pixel(take self, x: Int, y: Int, value: F64) -> Cutout {
  @pixels[y * @side + x] = F16.from_f64(value)
  self
}

pub fn Cutout.frame(self) -> Frame { Frame { side: @side, pixels: @pixels } }

// Returns the cutout as the camera software would save it.
pub fn Cutout.saved(self) -> List<u8> {
  var bytes = copy "GSC1".bytes
  bytes.put_le16(u16(@side))
  for pixel in @pixels { bytes.put_le16(pixel.bits()) }
  bytes
}
