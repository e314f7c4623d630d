// Judges a floored sky by its bright side, since its dim side is too flat to show all its noise.
import ./background { percent_beyond_one_sigma }
import ./frames { Coordinate, Frame }
import ./neighbors
import ./pixel { is_finite }
import ./rules
import ./screening { Scene }
import ./search_box { SearchBox }
import ./window { Window }

// Whether the sky is floored, and its bright side shows this much noise outside the star's window.
pub fn hides_noise(scene: Scene, near: SearchBox?, area: Window, noise: F64) -> Bool {
  claim result == rules.has_floored_noise(scene.frame, near, area, noise)

  (frame, sky) = (scene.frame, scene.sky)
  if not sky.is_floored { return false }
  threshold = sky.median + noise
  bright = match near {
    none => area.count_outside(frame, threshold, (_, _) => true)
    some(box) => area.count_outside(frame, threshold, (x, y) => {
      box.has_pixel(x, y) or is_beside_floor(frame, x, y, sky.median)
    })
  }

  prove if near is some(box) {
    every index in 0..frame.pixels.size {
      if is_finite(frame.pixels[index]) {
        (x, y) = (index % frame.side, index / frame.side)
        rules.may_be_noise(frame, near, index)
          == (box.has_pixel(x, y) or is_beside_floor(frame, x, y, sky.median))
      }
    }
  }

  prove bright == rules.count_beyond(area, frame, near, threshold)
  if bright == 0 { return false }
  finite = area.count_outside(frame, -F64.infinity(), (_, _) => true)
  prove finite == rules.count_beyond(area, frame, none, -F64.infinity())
  100 * bright > percent_beyond_one_sigma * finite
}

// Noise is scattered among the floor's pixels. A neighbor's light is a solid patch, of which only
// the rim is beside one.
fn is_beside_floor(frame: Frame, x: Coordinate, y: Coordinate, median: F64) -> Bool {
  claim result == rules.is_beside_floor(frame, x, y, median)

  neighbors.has_any(frame, x, y, other => F64(other.to_f32()) <= median)
}
